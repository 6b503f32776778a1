// Chooses a chime for each room that needs one. The most urgent rooms choose first, and each takes
// the best candidate that the board accepts.
import random
import ./board { Board, Objection }
import ./candidates
import ./chime { Chime }
import ./difference { Move }
import ./plan { Plan, Room, Urgency }

// What became of the candidates for one urgency.
pub data Tally {
  tried: Int,
  is_complete: Bool,
  beginning: Int = 0,
  too_close: Int = 0,
  overlap: Int = 0,
}

pub data LeftOut { room: Room, tally: Tally }
pub data Composition { board: Board, left_out: List<LeftOut> }

// Short tunes are easier to learn, but they're easier to imitate too, and so crowd others out.
type Aim = pleasant | roomy

type Candidate {
  tune: Chime,
  moves: List<Move>,
  awkwardness: Int,
  nearest: Int = Int.max_value(),  // the difference from the closest chime on the board
  same_opening: Int = 0,           // how many chimes on the board start on the same bell
}

// The candidates that haven't been used or refused. The board only grows, so a tune that's refused
// once would be refused again. `compared` is how many of the board's entries they've met.
type Pool { waiting: List<Candidate>, compared: Size, tally: Tally }

// Beyond this much over the minimum, more difference isn't worth a longer or clumsier tune.
const ample_margin = 2

// `per_rhythm` limits the search. It's how many melodies to try in each rhythm.
pub fn compose(plan: Plan, seed: Int, per_rhythm: Size) -> Composition {
  pleasant = attempt(plan, :pleasant, seed, per_rhythm)
  if pleasant.left_out.is_empty() { return pleasant }
  roomy = attempt(plan, :roomy, seed, per_rhythm)
  if roomy.shortfall() < pleasant.shortfall() { roomy } else { pleasant }
}

// How many rooms of each urgency are left out. In a comparison, the most urgent decide.
fn Composition.shortfall(self) -> List<Int> {
  Urgency.all.map(urgency => @left_out.count(left => left.room.urgency == urgency))
}

// Within an attempt, a choice is never taken back.
fn attempt(plan: Plan, aim: Aim, seed: Int, per_rhythm: Size) -> Composition {
  var board = Board(plan.rooms, plan.minimum), left_out = List<LeftOut>()
  for urgency in Urgency.all {
    rooms = plan.rooms.filter(room => room.urgency == urgency and room.in_use is none)
    if rooms.is_empty() { continue }
    var rng = random.stream(seed, Int(urgency))
    var pool = Pool(candidates.generate(urgency, plan.bells, per_rhythm, edit rng))
    for room in rooms {
      if not pool.place(room, aim, edit board) {
        left_out.push(LeftOut { room, tally: pool.tally })
      }
    }
  }

  Composition { board, left_out }
}

fn Pool.new(generated: candidates.Candidates) -> Pool {
  waiting = generated.tunes.map(tune => {
    moves = difference.moves(tune)
    Candidate { tune, moves, awkwardness: candidates.awkwardness(moves) }
  })

  tally = Tally { tried: waiting.size, is_complete: generated.is_complete }
  Pool { waiting, compared: 0, tally }
}

// Returns false if the board refused every candidate.
fn Pool.place(edit self, room: Room, aim: Aim, edit board: Board) -> Bool {
  @rank(aim, board)
  while @waiting.pop() is some(candidate) {
    objection = board.offer(room, candidate.tune) else return true
    @tally.count(objection)
  }

  false
}

// Sorts the candidates so that the best is last.
fn Pool.rank(edit self, aim: Aim, board: Board) {
  for entry in board.entries[@compared..] {
    moves = difference.moves(entry.chime)
    for edit candidate in @waiting {
      candidate.nearest = min(candidate.nearest, difference.between_moves(candidate.moves, moves))
      if candidate.tune.steps[0] == entry.chime.steps[0] { candidate.same_opening += 1 }
    }
  }

  @compared = board.entries.size
  @waiting.sort_by(candidate => candidate.merit(aim, board.minimum))
}

fn Candidate.merit(self, aim: Aim, minimum: Int) -> (Int, Int, Int) {
  match aim {
    :pleasant => (min(@nearest - minimum, ample_margin), -@awkwardness - @same_opening, 0)
    :roomy => (@nearest, @moves.size, -@awkwardness)
  }
}

fn Tally.count(edit self, objection: Objection) {
  match objection {
    :beginning => @beginning += 1
    :too_close => @too_close += 1
    :overlap => @overlap += 1
  }
}
