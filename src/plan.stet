// The innkeeper's plan: her bells, her rooms, the chimes that they already have, those that she has
// retired, and her comments. This file says what a plan holds, and each part has one job:
// plan_reading reads its file, plan_writing writes that, plan_changes carries out --replace and
// --closed, and plan_meaning says what the file's lines mean, for the claims.
part plan_reading, plan_writing, plan_changes, plan_meaning

import unicode
import ./chime { Chime }
import ./naming { name_key }
import ./pitch { Pitch }
import ./text_file { BadLine, Mistake }

// The most urgent comes first.
pub type Urgency = urgent | normal | calm

// A room's place in the plan, from 1.
pub type RoomNumber = Int where it >= 1

// `is_replaced` is true if the room's chime was retired in this run, and `is_closed` if the room is
// closed for this run. Neither is saved.
pub data Room {
  number: RoomNumber,
  name: Text,
  urgency: Urgency,
  in_use: Chime?,
  is_replaced: Bool = false,
  is_closed: Bool = false,
}

pub type Minimum = Int where it >= 1

// Outside this range, notes blur into one or no longer sound like a tune.
pub type StepMs = Int where 20 <= it <= 2000

pub const default_minimum = 4
pub const default_step_ms = 180

// What a line of the plan gives. A room goes by its number, and `end` is after the last line.
pub type Subject = bells | minimum | step | room(Int) | retired(Chime) | end

// `text` begins with its #, and `above` is the next line that isn't blank or a comment.
pub data Comment { text: Text, above: Subject }

pub type Plan {
  pub readonly bells: List<Pitch>,
  pub readonly minimum: Minimum,
  pub readonly step_ms: StepMs,
  pub readonly rooms: List<Room>,
  pub readonly retired: List<Chime>,
  pub readonly comments: List<Comment>,
}
  claim not @bells.is_empty()
  claim is_numbered(@rooms)
  claim have_own_names(@rooms)
  claim every comment in @comments { has_line_for(comment.above, @rooms, @retired) }

spec fn has_line_for(subject: Subject, rooms: [Room], retired: [Chime]) -> Bool {
  match subject {
    :room(number) => 1 <= number <= rooms.size
    :retired(tune) => retired.has(tune)
    else => true
  }
}

pub spec fn is_numbered(rooms: [Room]) -> Bool {
  every index, room in rooms { room.number == index + 1 }
}

spec fn have_own_names(rooms: [Room]) -> Bool {
  every j, room in rooms {
    not name_key(room.name).is_empty()
      and every i in 0..j { name_key(rooms[i].name) != name_key(room.name) }
  }
}

pub fn Plan.put_in_use(edit self, number: Int, in_use: Chime) { @rooms[number - 1].in_use = in_use }
