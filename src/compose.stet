// Chooses a chime for each room that needs one.
//
// In an attempt, the rooms choose in turn. Each takes the best candidate that the board accepts,
// and a choice is never taken back, so an early one can crowd a later room out. While rooms are
// left out, `compose` goes on to the next of the four attempts in `Attempt`. It keeps the set that
// leaves fewest out, counting the most urgent rooms first, and a tie goes to the earliest.
part proofs/compose

import ./board { Board, Entry, Objection, is_acceptable, is_real_clash, refusals_stand }
import ./candidates
import ./chime { Chime }
import ./difference { Move }
import ./pitch { Pitch }
import ./plan { Plan, Room, Urgency }

// What became of the candidates for one urgency.
pub data Tally {
  tried: Int,
  is_complete: Bool,
  beginning: Int = 0,
  too_close: Int = 0,
  overlap: Int = 0,
}

pub data LeftOut { room: Room, tally: Tally }

// The most urgent of the rooms that are left out come first.
pub data Composition { board: Board, left_out: List<LeftOut> }

// Short tunes are easier to learn, but they're easier to imitate too, and so crowd others out.
type Aim = pleasant | roomy

// Which rooms choose first. Calm rooms that choose last may be crowded out by the others.
type Order = urgent_first | calm_first

table Attempt | order: Order  | aim: Aim {
  first       | :urgent_first | :pleasant
  second      | :urgent_first | :roomy
  third       | :calm_first   | :pleasant
  fourth      | :calm_first   | :roomy
}

table turns_in(order: Order) -> [Urgency; 3] {
  :urgent_first => [:urgent, :normal, :calm]
  :calm_first   => [:calm, :urgent, :normal]
}

type Candidate {
  tune: Chime,
  moves: List<Move>,
  awkwardness: Int,
  nearest: Int = Int.max_value(),  // the difference from the closest chime on the board
  same_opening: Int = 0,           // how many chimes on the board start on the same bell
}

// The candidates that haven't been used or refused. The board only grows, so a tune that's refused
// once would be refused again. `compared` is how many of the board's entries they've met, and
// `all` is the tunes that the pool began with.
type Pool { waiting: List<Candidate>, compared: Size, tally: Tally, all: ProofOnly<List<Chime>> }
  claim every candidate in @waiting { @all.has(candidate.tune) }

// Beyond this much over the minimum, more difference isn't worth a longer or clumsier tune.
const ample_margin = 2

spec fn times_listed(room: Room, entries: [Entry], left_out: [LeftOut]) -> Int {
  entries.count(entry => entry.room == room) + left_out.count(left => left.room == room)
}

// Each room of the plan is either on the board or left out, and no other room is.
spec fn accounts_for(composition: Composition, rooms: [Room]) -> Bool {
  every room: Room {
    times_listed(room, composition.board.entries, composition.left_out) == rooms.count_of(room)
  }
}

// Each entry is for the room that has its number in the plan, and no two are for the same room.
pub spec fn Composition.is_for(self, plan: Plan) -> Bool {
  every i, entry in @board.entries {
    plan.rooms.get(entry.room.number - 1) == entry.room
      and every j in 0..i { @board.entries[j].room.number != entry.room.number }
  }
}

// Each new chime uses only these bells, and suits its room's urgency.
spec fn new_chimes_fit(entries: [Entry], bells: [Pitch]) -> Bool {
  every entry in entries {
    if entry.is_new() {
      candidates.uses_only(entry.chime, bells) and candidates.suits(entry.chime, entry.room.urgency)
    }
  }
}

// None of the room's candidates could join the board, and its tally says how many there were.
spec fn has_tried_all(
  left: LeftOut,
  board: Board,
  plan: Plan,
  seed: Int,
  per_rhythm: Size,
) -> Bool {
  (urgency, bells) = (left.room.urgency, bells_to_try(plan))

  // A spec function can only use ordinary code's result once it knows that the call returns. So the
  // first call says that it does, and the second names the result. Neither is ever run.
  if not (candidates.generate(urgency, bells, per_rhythm, seed) returns _) { return false }
  tried = candidates.generate(urgency, bells, per_rhythm, seed)
  left.tally.tried == tried.tunes.size
    and left.tally.is_complete == tried.is_complete
    and every tune in tried.tunes {
      not is_acceptable(board.entries, plan.retired, tune, plan.minimum)
    }
}

// What's true of every attempt's set, and so of whichever is kept.
spec fn Composition.is_sound(self, plan: Plan, seed: Int, per_rhythm: Size) -> Bool {
  @board.minimum == plan.minimum
    and @board.retired == plan.retired
    and accounts_for(self, plan.rooms)
    and new_chimes_fit(@board.entries, plan.bells)
    // A room is left out only if it has no chime, and each of its candidates would break a rule.
    and every left in @left_out {
      left.room.in_use is none and has_tried_all(left, @board, plan, seed, per_rhythm)
    }
}

// `per_rhythm` limits the search. It's how many melodies to try in each rhythm.
pub fn compose(plan: Plan, seed: Int, per_rhythm: Size) -> Composition {
  claim if fails clash { is_real_clash(plan.rooms, clash) }
  claim if succeeds { result.is_sound(plan, seed, per_rhythm) }
  claim if succeeds { result.is_for(plan) } by { rooms_are_listed_once(result, plan) }

  // If the report says that all the tunes were tried, then no other would have done.
  claim if succeeds {
    every left in result.left_out {
      every tune: Chime {
        if left.tally.is_complete
            and candidates.uses_only(tune, plan.bells)
            and candidates.suits(tune, left.room.urgency) {
          not is_acceptable(result.board.entries, plan.retired, tune, plan.minimum)
        }
      }
    }
  } by {
    complete_searches_miss_nothing(result, plan, seed, per_rhythm)
  }

  var best = make_attempt(plan, :first, seed, per_rhythm)
  for attempt in Attempt.all[1..] {
    // The claims don't depend on which set is kept.
    invariant best.is_sound(plan, seed, per_rhythm)

    if best.left_out.is_empty() { break }
    if attempt.order is :calm_first and not does_order_matter(plan.rooms) { continue }
    next = make_attempt(plan, attempt, seed, per_rhythm)
    if next.shortfall() < best.shortfall() { best = next }
  }

  best
}

// The two orders give the same set, unless both a calm room and another kind need a chime.
fn does_order_matter(rooms: [Room]) -> Bool {
  rooms.any(room => room.in_use is none and room.urgency is :calm)
    and rooms.any(room => room.in_use is none and room.urgency is not :calm)
}

// How many rooms of each urgency are left out. In a comparison, the most urgent decide.
fn Composition.shortfall(self) -> List<Int> {
  Urgency.all.map(urgency => @left_out.count(left => left.room.urgency == urgency))
}

// A tune with a bell that's a whole chime in use would imitate that chime, so trying it would only
// waste the sample. If no other bell is left, they're all tried, for the tally to say what's wrong.
fn bells_to_try(plan: Plan) -> List<Pitch> {
  claim result.is_empty() == plan.bells.is_empty()
  claim every bell in result { plan.bells.has(bell) }
  claim every bell in plan.bells {
    result.has(bell) or any room in plan.rooms { rings_only(room, bell) }
  }

  spare = plan.bells.filter(bell => not plan.rooms.any(room => rings_only(room, bell)))
  if spare.is_empty() { plan.bells } else { spare }
}

fn rings_only(room: Room, bell: Pitch) -> Bool {
  room.in_use is some(in_use) and in_use.steps.size == 1 and in_use.steps[0] == bell
}

fn make_attempt(plan: Plan, attempt: Attempt, seed: Int, per_rhythm: Size) -> Composition {
  claim if fails clash { is_real_clash(plan.rooms, clash) }
  claim if succeeds { result.is_sound(plan, seed, per_rhythm) }

  var board = Board(plan.rooms, plan.minimum, plan.retired), left_out = List<LeftOut>()
  prove every any_room: Room {
    board.entries.count(entry => entry.room == any_room)
      == board.entries.map(entry => entry.room).count_of(any_room)
  }

  turns = turns_in(attempt.order)
  bells = bells_to_try(plan)
  for done, urgency in turns {
    invariant board.minimum == plan.minimum and board.retired == plan.retired
    invariant new_chimes_fit(board.entries, plan.bells)
    invariant every left in left_out { left.room.in_use is none }

    invariant every any_room: Room {
      times_listed(any_room, board.entries, left_out)
        == if any_room.in_use is not none or turns[..done].has(any_room.urgency) {
          plan.rooms.count_of(any_room)
        } else {
          0
        }
    }

    prove not turns[..done].has(urgency) and turns[..done + 1] == turns[..done] + [urgency]
    rooms = plan.rooms.filter(room => room.urgency == urgency and room.in_use is none)
    if rooms.is_empty() { continue }
    generated = candidates.generate(urgency, bells, per_rhythm, seed)
    prove every tune in generated.tunes { candidates.uses_only(tune, plan.bells) }
    var pool = Pool(generated)
    spec (entries_before, left_before) = (board.entries, left_out)
    for at, room in rooms {
      invariant new_chimes_fit(board.entries, plan.bells)
      invariant every left in left_out { has_tried_all(left, board, plan, seed, per_rhythm) }

      // So once the pool is empty, every tune that was generated has been refused.
      invariant pool.all == generated.tunes and pool.drops_only_refused(board)

      invariant every any_room: Room {
        times_listed(any_room, board.entries, left_out)
          == times_listed(any_room, entries_before, left_before) + rooms[..at].count_of(any_room)
      }

      spec earlier = board.entries
      is_placed = pool.place(room, attempt.aim, edit board)

      // A new chime can't make room for one that was left out earlier.
      proof refusals_stand(earlier, board.entries, plan.retired, plan.minimum)
      if not is_placed { left_out.push(LeftOut { room, tally: pool.tally }) }
    }
  }

  Composition { board, left_out: left_out.sorted_by(left => Int(left.room.urgency)) }
}

fn Pool.new(generated: candidates.Candidates) -> Pool {
  claim result.all == generated.tunes and result.waiting.map(each => each.tune) == generated.tunes
  claim result.tally.tried == generated.tunes.size
    and result.tally.is_complete == generated.is_complete

  waiting = generated.tunes.map(tune => {
    moves = difference.moves(tune)
    Candidate { tune, moves, awkwardness: candidates.awkwardness(moves) }
  })

  tally = Tally { tried: waiting.size, is_complete: generated.is_complete }
  Pool { waiting, compared: 0, tally, all: proof_only(generated.tunes) }
}

spec fn Pool.is_waiting(self, tune: Chime) -> Bool {
  any candidate in @waiting { candidate.tune == tune }
}

spec fn Pool.drops_only_refused(self, board: Board) -> Bool {
  every tune in @all {
    @is_waiting(tune) or not is_acceptable(board.entries, board.retired, tune, board.minimum)
  }
}

// Returns false if the board refused every candidate.
fn Pool.place(edit self, room: Room, aim: Aim, edit board: Board) -> Bool {
  require room.in_use is none
  proved require @drops_only_refused(board)
  claim @drops_only_refused(board) and (result or @waiting.is_empty())
  claim (old board.entries).is_prefix_of(board.entries)
  claim board.minimum == old board.minimum
    and board.retired == old board.retired
    and @all == old @all
  claim @tally.tried == old @tally.tried and @tally.is_complete == old @tally.is_complete
  claim every entry in board.entries {
    (old board.entries).has(entry) or (entry.room == room and @all.has(entry.chime))
  }

  claim every other: Room {
    board.entries.count(entry => entry.room == other)
      == (old board.entries).count(entry => entry.room == other) + Int(result and other == room)
  }

  @rank(aim, board)
  while @waiting.pop() is some(candidate) {
    invariant board.minimum == old board.minimum and board.entries == old board.entries
    invariant board.retired == old board.retired and @all == old @all and @drops_only_refused(board)

    refusal = board.offer(room, candidate.tune)
    proof refusals_stand(old board.entries, board.entries, board.retired, board.minimum)
    objection = refusal else return true
    @tally.count(objection)
  }

  false
}

// Sorts the candidates so that the best is last.
fn Pool.rank(edit self, aim: Aim, board: Board) {
  claim @all == old @all and @tally == old @tally
  claim every candidate in old @waiting { @is_waiting(candidate.tune) }

  for entry in board.entries[@compared..] {
    moves = difference.moves(entry.chime)
    for edit candidate in @waiting {
      candidate.nearest = min(candidate.nearest, difference.between_moves(candidate.moves, moves))
      if candidate.tune.steps[0] == entry.chime.steps[0] { candidate.same_opening += 1 }
    }
  }

  @compared = board.entries.size
  @waiting.sort_by(candidate => candidate.merit(aim, board.minimum))
}

// Higher is better, and each field only breaks a tie in those before it.
data Merit {
  distance: Int,  // from the closest chime on the board
  length: Int,    // a tune with more moves is harder to imitate
  ease: Int,      // of learning the tune
}

Merit is Ordered

fn Candidate.merit(self, aim: Aim, minimum: Int) -> Merit {
  match aim {
    :pleasant => Merit {
      distance: min(@nearest - minimum, ample_margin),
      length: 0,  // It earns nothing here, and each move adds to the awkwardness.
      ease: -@awkwardness - @same_opening,
    }
    :roomy => Merit { distance: @nearest, length: @moves.size, ease: -@awkwardness }
  }
}

fn Tally.count(edit self, objection: Objection) {
  match objection {
    :beginning => @beginning += 1
    :too_close => @too_close += 1
    :overlap => @overlap += 1
  }
}
