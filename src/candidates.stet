// Makes up tunes that suit an urgency, and rates how pleasant they are.
part proofs/candidates

import random
import ./chime { Chime }
import ./difference { Move }
import ./pitch { Pitch }
import ./plan { Urgency }

// A gap is the number of steps from one note to the next. The average gaps of two urgencies never
// meet, so that staff can hear how urgent a call is before they recall whose it is. `quickest`
// and `slowest` limit the average, in hundredths of a step.
data Pace { fewest_notes: Int, most_notes: Int, gaps: List<Int>, quickest: Int, slowest: Int }

table pace_of(urgency: Urgency) -> Pace {
  :urgent => Pace { fewest_notes: 4, most_notes: 6, gaps: [1, 2], quickest: 100, slowest: 140 }
  :normal => Pace { fewest_notes: 4, most_notes: 6, gaps: [1, 2, 3], quickest: 150, slowest: 225 }
  :calm   => Pace { fewest_notes: 3, most_notes: 5, gaps: [2, 3, 4], quickest: 250, slowest: 350 }
}

// These spec functions say which tunes will do, apart from the code that makes them up.
pub spec fn uses_only(tune: Chime, bells: [Pitch]) -> Bool {
  every step in tune.steps {
    if step is some(bell) { bells.has(bell) }
  }
}

// The steps from each strike to the next, where `steps` ends with a strike.
spec fn gaps_in(steps: [Pitch?]) -> [Int] {
  decreases steps.size

  if steps.size == 0 { return [] }
  before = steps[..steps.size - 1].find_last_where(step => step is not none) else return []
  gaps_in(steps[..before + 1]) + [steps.size - 1 - before]
}

spec fn is_rhythm_for(gaps: [Int], urgency: Urgency) -> Bool {
  (count, span) = (gaps.size, gaps.sum())
  match urgency {
    :urgent =>
      3 <= count <= 5 and gaps.all(gap => 1 <= gap <= 2) and 5 * count <= 5 * span <= 7 * count
    :normal =>
      3 <= count <= 5 and gaps.all(gap => 1 <= gap <= 3) and 6 * count <= 4 * span <= 9 * count
    :calm =>
      2 <= count <= 4 and gaps.all(gap => 2 <= gap <= 4) and 5 * count <= 2 * span <= 7 * count
  }
}

pub spec fn suits(tune: Chime, urgency: Urgency) -> Bool {
  opaque
  is_rhythm_for(gaps_in(tune.steps), urgency)
}

spec fn strikes(tune: Chime) -> Int { tune.steps.count(step => step is not none) }

// A chime has to be short enough to learn, and long enough to be a tune.
pub proof fn suitable_tunes_are_short(tune: Chime, urgency: Urgency) {
  require suits(tune, urgency)
  claim 3 <= strikes(tune) <= 6 and tune.steps.size - 1 <= 14

  gaps_span_the_tune(tune.steps)
}

// A calm call is never taken for an urgent one: the more urgent has fewer steps to the note.
pub proof fn more_urgent_is_quicker(a: Chime, a_urgency: Urgency, b: Chime, b_urgency: Urgency) {
  require suits(a, a_urgency), suits(b, b_urgency), Int(a_urgency) < Int(b_urgency)
  claim (a.steps.size - 1) * (strikes(b) - 1) < (b.steps.size - 1) * (strikes(a) - 1)

  gaps_span_the_tune(a.steps)
  gaps_span_the_tune(b.steps)
}

// `is_complete` is false if these are only a sample of the possible tunes.
pub data Candidates { tunes: List<Chime>, is_complete: Bool }

// Returns different tunes in a random order, with at most `per_rhythm` in each rhythm.
pub fn generate(urgency: Urgency, bells: [Pitch], per_rhythm: Size, seed: Int) -> Candidates {
  require bells.size > 0
  claim every found in result.tunes { uses_only(found, bells) and suits(found, urgency) }

  var rng = random.stream(seed, Int(urgency))
  var tunes = List<Chime>(), is_complete = true
  for gaps in rhythms(urgency) {
    invariant every found in tunes { uses_only(found, bells) and suits(found, urgency) }

    melodies = bells.size.pow(gaps.size + 1)
    if melodies > per_rhythm { is_complete = false }
    for melody in sample_below(melodies, per_rhythm, edit rng) {
      invariant every found in tunes { uses_only(found, bells) and suits(found, urgency) }

      tunes.push(tune(gaps, digits(melody, bells, gaps.size + 1)))
    }
  }

  rng.shuffle(edit tunes)
  Candidates { tunes, is_complete }
}

fn rhythms(urgency: Urgency) -> List<List<Int>> {
  claim every gaps in result { is_rhythm_for(gaps, urgency) }

  pace = pace_of(urgency)
  var found = List<List<Int>>()
  for count in pace.fewest_notes - 1..pace.most_notes {
    for number in 0..pace.gaps.size.pow(count) {
      gaps = digits(number, pace.gaps, count)
      if pace.quickest * count <= 100 * gaps.sum() <= pace.slowest * count { found.push(gaps) }
    }
  }

  found
}

// Writes a number with `count` digits, each of which is one of the symbols.
fn digits<T: Copy>(number: Int, symbols: [T], count: Int) -> List<T> {
  List.filled_by(count, place => symbols[number / symbols.size.pow(place) % symbols.size])
}

// Returns `count` different numbers below `limit`, or all of them, by Floyd's algorithm.
fn sample_below(limit: Int, count: Size, edit rng: random.Rng) -> Set<Int> {
  var chosen = Set<Int>()
  for top in max(limit - count, 0)..limit {
    if not chosen.add(rng.below(top + 1)) { chosen.add(top) }
  }

  chosen
}

fn tune(gaps: [Int], melody: [Pitch]) -> Chime {
  proved require every gap in gaps { gap >= 1 }
  claim gaps_in(result.steps) == gaps and uses_only(result, melody)

  var steps: List<Pitch?> = [melody[0]]
  for index, gap in gaps {
    invariant steps.size > 0 and steps[steps.size - 1] is not none
    invariant gaps_in(steps) == gaps[..index]
    invariant every step in steps {
      if step is some(bell) { melody.has(bell) }
    }

    spec before = steps
    steps.grow_by(gap - 1, none)
    steps.push(melody[index + 1])
    prove steps[..before.size] == before
    prove steps[..steps.size - 1].find_last_where(step => step is not none) == before.size - 1
  }

  Chime { steps }
}

// Bells ring on into each other, so neighboring notes are heard as a chord too.
table awkwardness_of_interval(semitones: Int) -> Int {
  2 or 3 or 4 or 5 or 7 => 1
  0 or 8 or 9 or 12     => 2
  1 or 10               => 3
  6 or 11               => 5
  else                  => 6
}

// Lower is easier to hum and to remember: few notes, and no harsh or wide intervals.
pub fn awkwardness(moves: [Move]) -> Int {
  moves.sum(move => awkwardness_of_interval(move.interval.abs()))
}
