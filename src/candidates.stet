// Makes up tunes that suit an urgency, and rates how pleasant they are.
import random
import ./chime { Chime }
import ./difference { Move }
import ./pitch { Pitch }
import ./plan { Urgency }

// A gap is the number of steps from one note to the next. The average gaps of two urgencies never
// meet, so that staff can hear how urgent a call is before they recall whose it is.
data Pace { fewest_notes: Int, most_notes: Int, gaps: List<Int>, quickest: F64, slowest: F64 }

table pace_of(urgency: Urgency) -> Pace {
  :urgent => Pace { fewest_notes: 4, most_notes: 6, gaps: [1, 2], quickest: 1.0, slowest: 1.4 }
  :normal => Pace { fewest_notes: 4, most_notes: 6, gaps: [1, 2, 3], quickest: 1.5, slowest: 2.25 }
  :calm   => Pace { fewest_notes: 3, most_notes: 5, gaps: [2, 3, 4], quickest: 2.5, slowest: 3.5 }
}

// `is_complete` is false if these are only a sample of the possible tunes.
pub data Candidates { tunes: List<Chime>, is_complete: Bool }

// Returns different tunes in a random order, with at most `per_rhythm` in each rhythm.
pub fn generate(
  urgency: Urgency,
  bells: [Pitch],
  per_rhythm: Size,
  edit rng: random.Rng,
) -> Candidates {
  require bells.size > 0

  var tunes = List<Chime>(), is_complete = true
  for gaps in rhythms(pace_of(urgency)) {
    melodies = bells.size.pow(gaps.size + 1)
    if melodies > per_rhythm { is_complete = false }
    for melody in sample_below(melodies, per_rhythm, edit rng) {
      tunes.push(tune(gaps, digits(melody, bells, gaps.size + 1)))
    }
  }

  rng.shuffle(edit tunes)
  Candidates { tunes, is_complete }
}

fn rhythms(pace: Pace) -> List<List<Int>> {
  var found = List<List<Int>>()
  for count in pace.fewest_notes - 1..pace.most_notes {
    for number in 0..pace.gaps.size.pow(count) {
      gaps = digits(number, pace.gaps, count)
      if pace.quickest <= F64(gaps.sum()) / F64(count) <= pace.slowest { found.push(gaps) }
    }
  }

  found
}

// Writes a number with `count` digits, each of which is one of the symbols.
fn digits<T: Copy>(number: Int, symbols: [T], count: Int) -> List<T> {
  List.filled_by(count, place => symbols[number / symbols.size.pow(place) % symbols.size])
}

// Returns `count` different numbers below `limit`, or all of them, by Floyd's algorithm.
fn sample_below(limit: Int, count: Size, edit rng: random.Rng) -> Set<Int> {
  var chosen = Set<Int>()
  for top in max(limit - count, 0)..limit {
    if not chosen.add(rng.below(top + 1)) { chosen.add(top) }
  }

  chosen
}

fn tune(gaps: [Int], melody: [Pitch]) -> Chime {
  var steps: List<Pitch?> = [melody[0]]
  for index, gap in gaps {
    steps.grow_by(gap - 1, none)
    steps.push(melody[index + 1])
  }

  Chime { steps }
}

// Bells ring on into each other, so neighboring notes are heard as a chord too.
table awkwardness_of_interval(semitones: Int) -> Int {
  2 or 3 or 4 or 5 or 7 => 1
  0 or 8 or 9 or 12     => 2
  1 or 10               => 3
  6 or 11               => 5
  else                  => 6
}

// Lower is easier to hum and to remember: few notes, and no harsh or wide intervals.
pub fn awkwardness(moves: [Move]) -> Int {
  moves.sum(move => awkwardness_of_interval(move.interval.abs()))
}
