// Makes up tunes that suit an urgency, and rates how pleasant they are.
part proofs/candidates

import random
import ./chime { Chime }
import ./difference { Move }
import ./pitch { Pitch }
import ./plan { Urgency }

// A gap is the number of steps from one note to the next. The average gaps of two urgencies never
// meet, so that staff can hear how urgent a call is before they recall whose it is. `quickest`
// and `slowest` limit the average, in hundredths of a step.
data Pace { fewest_notes: Int, most_notes: Int, gaps: List<Int>, quickest: Int, slowest: Int }

table pace_of(urgency: Urgency) -> Pace {
  :urgent => Pace { fewest_notes: 4, most_notes: 6, gaps: [1, 2], quickest: 100, slowest: 140 }
  :normal => Pace { fewest_notes: 4, most_notes: 6, gaps: [1, 2, 3], quickest: 150, slowest: 225 }
  :calm   => Pace { fewest_notes: 3, most_notes: 5, gaps: [2, 3, 4], quickest: 250, slowest: 350 }
}

// These spec functions say which tunes will do, apart from the code that makes them up.
pub spec fn uses_only(tune: Chime, bells: [Pitch]) -> Bool {
  every step in tune.steps {
    if step is some(bell) { bells.has(bell) }
  }
}

// The steps from each strike to the next, where `steps` ends with a strike.
spec fn gaps_in(steps: [Pitch?]) -> [Int] {
  decreases steps.size

  if steps.size == 0 { return [] }
  before = steps[..steps.size - 1].find_last_where(step => step is not none) else return []
  gaps_in(steps[..before + 1]) + [steps.size - 1 - before]
}

spec fn is_rhythm_for(gaps: [Int], urgency: Urgency) -> Bool {
  (count, span) = (gaps.size, gaps.sum())
  match urgency {
    :urgent =>
      3 <= count <= 5 and gaps.all(gap => 1 <= gap <= 2) and 5 * count <= 5 * span <= 7 * count
    :normal =>
      3 <= count <= 5 and gaps.all(gap => 1 <= gap <= 3) and 6 * count <= 4 * span <= 9 * count
    :calm =>
      2 <= count <= 4 and gaps.all(gap => 2 <= gap <= 4) and 5 * count <= 2 * span <= 7 * count
  }
}

pub spec fn suits(tune: Chime, urgency: Urgency) -> Bool {
  opaque
  is_rhythm_for(gaps_in(tune.steps), urgency)
}

spec fn strikes(tune: Chime) -> Int { tune.steps.count(step => step is not none) }

// A chime has to be short enough to learn, and long enough to be a tune.
pub proof fn suitable_tunes_are_short(tune: Chime, urgency: Urgency) {
  require suits(tune, urgency)
  claim 3 <= strikes(tune) <= 6 and tune.steps.size - 1 <= 14

  gaps_span_the_tune(tune.steps)
}

// A calm call is never taken for an urgent one: the more urgent has fewer steps to the note.
pub proof fn more_urgent_is_quicker(a: Chime, a_urgency: Urgency, b: Chime, b_urgency: Urgency) {
  require suits(a, a_urgency), suits(b, b_urgency), Int(a_urgency) < Int(b_urgency)
  claim (a.steps.size - 1) * (strikes(b) - 1) < (b.steps.size - 1) * (strikes(a) - 1)

  gaps_span_the_tune(a.steps)
  gaps_span_the_tune(b.steps)
}

// `is_complete` is false if these are only a sample of the possible tunes.
pub data Candidates { tunes: List<Chime>, is_complete: Bool }

// Returns different tunes in a random order, with at most `per_rhythm` in each rhythm.
pub fn generate(urgency: Urgency, bells: [Pitch], per_rhythm: Size, seed: Int) -> Candidates {
  require bells.size > 0
  claim every found in result.tunes { uses_only(found, bells) and suits(found, urgency) }

  // There are at most six notes, so a search that has room for that many is complete.
  claim if bells.size.power(6) <= per_rhythm { result.is_complete }
  claim every wanted: Chime {
    if result.is_complete and uses_only(wanted, bells) and suits(wanted, urgency) {
      result.tunes.has(wanted)
    }
  }

  var rng = random.stream(seed, Int(urgency))
  var tunes = List<Chime>(), is_complete = true
  all_rhythms = rhythms(urgency)
  for done, gaps in all_rhythms {
    invariant every found in tunes { uses_only(found, bells) and suits(found, urgency) }
    invariant every wanted: Chime {
      if is_complete
          and uses_only(wanted, bells)
          and all_rhythms[..done].has(gaps_in(wanted.steps)) {
        tunes.has(wanted)
      }
    }

    more = in_rhythm(gaps, bells, per_rhythm, edit rng)
    if not more.is_complete { is_complete = false }
    tunes.append(more.tunes)
  }

  rng.shuffle(edit tunes)
  Candidates { tunes, is_complete }
}

// Each melody has a number, so a sample of the numbers gives a sample of the tunes.
fn in_rhythm(gaps: [Int], bells: [Pitch], most: Size, edit rng: random.Rng) -> Candidates {
  proved require bells.size > 0 and every gap in gaps { gap >= 1 }
  claim every found in result.tunes { is_made_of(found, gaps, bells) }
  claim result.is_complete == (bells.size.power(gaps.size + 1) <= most)
  claim every wanted: Chime {
    if result.is_complete and is_made_of(wanted, gaps, bells) { result.tunes.has(wanted) }
  }

  melodies = bells.size.pow(gaps.size + 1)
  numbers = sample_below(melodies, most, edit rng)
  var tunes = List<Chime>()
  for number in numbers { tunes.push(numbered_tune(gaps, bells, number)) }

  prove every wanted: Chime {
    if melodies <= most and is_made_of(wanted, gaps, bells) {
      numbers.has(melody_number(wanted, bells))
    }
  } by {
    melody_has_a_number(wanted, bells)
  }

  Candidates { tunes, is_complete: melodies <= most }
}

fn numbered_tune(gaps: [Int], bells: [Pitch], number: Int) -> Chime {
  proved require every gap in gaps { gap >= 1 }
  claim is_made_of(result, gaps, bells)
  claim every wanted: Chime {
    if is_made_of(wanted, gaps, bells) and melody_number(wanted, bells) == number {
      wanted == result
    }
  } by {
    melody_has_a_number(wanted, bells)
    rhythm_and_melody_make_the_tune(wanted.steps, result.steps)
  }

  tune(gaps, digits(number, bells, gaps.size + 1))
}

fn rhythms(urgency: Urgency) -> List<List<Int>> {
  claim every gaps in result { is_rhythm_for(gaps, urgency) }
  claim every wanted: List<Int> {
    if is_rhythm_for(wanted, urgency) { result.has(wanted) }
  }

  pace = pace_of(urgency)
  var found = List<List<Int>>()
  for count in pace.fewest_notes - 1..pace.most_notes {
    prove every wanted: List<Int> {
      if is_rhythm_for(wanted, urgency) {
        0 <= number_of(wanted, pace.gaps) < pace.gaps.size.power(wanted.size)
          and is_written_as(wanted, number_of(wanted, pace.gaps), pace.gaps)
      }
    } by {
      number_spells_the_word(wanted, pace.gaps)
    }

    for number in 0..pace.gaps.size.pow(count) {
      invariant every gaps in found { is_rhythm_for(gaps, urgency) }
      invariant every wanted: List<Int> {
        if is_rhythm_for(wanted, urgency)
            and (wanted.size < count
              or (wanted.size == count and number_of(wanted, pace.gaps) < number)) {
          found.has(wanted)
        }
      }

      gaps = digits(number, pace.gaps, count)
      prove every wanted: List<Int> {
        if wanted.size == count and is_written_as(wanted, number, pace.gaps) { wanted == gaps }
      }

      if pace.quickest * count <= 100 * gaps.sum() <= pace.slowest * count { found.push(gaps) }
    }
  }

  found
}

// Writes a number with `count` digits, each of which is one of the symbols.
fn digits<T: Copy>(number: Int, symbols: [T], count: Int) -> List<T> {
  List.filled_by(count, place => symbols[number / symbols.size.pow(place) % symbols.size])
}

// Returns `count` different numbers below `limit`, or all of them, by Floyd's algorithm.
fn sample_below(limit: Int, count: Size, edit rng: random.Rng) -> List<Int> {
  claim if limit <= count {
    every number in 0..limit { result.has(number) }
  }

  var chosen = Set<Int>()
  for top in max(limit - count, 0)..limit {
    invariant if limit <= count {
      every number in 0..top { chosen.has(number) }
    }

    if not chosen.add(rng.below(top + 1)) { chosen.add(top) }
  }

  chosen.keys()
}

fn tune(gaps: [Int], melody: [Pitch]) -> Chime {
  proved require every gap in gaps { gap >= 1 }
  claim gaps_in(result.steps) == gaps and uses_only(result, melody)
  claim melody_in(result.steps) == melody[..gaps.size + 1]

  var steps: List<Pitch?> = [melody[0]]
  for index, gap in gaps {
    invariant steps.size > 0 and steps[steps.size - 1] is not none

    steps.grow_by(gap - 1, none)
    steps.push(melody[index + 1])
  }

  Chime { steps }
}

// Bells ring on into each other, so neighboring notes are heard as a chord too.
table awkwardness_of_interval(semitones: Int) -> Int {
  2 or 3 or 4 or 5 or 7 => 1
  0 or 8 or 9 or 12     => 2
  1 or 10               => 3
  6 or 11               => 5
  else                  => 6
}

// Lower is easier to hum and to remember: few notes, and no harsh or wide intervals.
pub fn awkwardness(moves: [Move]) -> Int {
  moves.sum(move => awkwardness_of_interval(move.interval.abs()))
}
