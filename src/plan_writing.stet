// Writes a plan in the form that `parse` reads.
part of plan

pub fn Plan.written(self) -> Text {
  claim every room in @rooms { result.contains(room.line()) }
  claim every tune in @retired { result.contains(retired_line(tune)) }
  claim every comment in @comments { result.contains(comment.text + "\n") }

  groups = @comments.group_by(comment => comment.above)
  var text = comment_lines(groups, :bells)
  text += "bells: {@bells.map(bell => pitch.name(bell)).join(" ")}\n"
  text += comment_lines(groups, :minimum) + "minimum difference: {@minimum}\n"
  text += comment_lines(groups, :step) + "step: {@step_ms} ms\n\n"
  for done, room in @rooms {
    invariant every comment in @comments {
      if has_line_for(comment.above, @rooms[..done], []) and comment.above is not :end {
        text.contains(comment.text + "\n")
      }
    }

    text += comment_lines(groups, :room(room.number)) + room.line()
  }

  tunes = Set.of(@retired).keys()
  for done, tune in tunes {
    invariant every earlier in tunes[..done] { text.contains(retired_line(earlier)) }
    invariant every comment in @comments {
      if has_line_for(comment.above, @rooms, tunes[..done]) and comment.above is not :end {
        text.contains(comment.text + "\n")
      }
    }

    text += comment_lines(groups, :retired(tune)) + retired_line(tune)
  }

  text + comment_lines(groups, :end)
}

fn comment_lines(groups: Map<Subject, List<Comment>>, above: Subject) -> Text {
  claim if groups.get(above) is some(all) {
    every comment in all { result.contains(comment.text + "\n") }
  }

  group = groups.get(above) else return ""
  var lines = ""
  for comment in group { lines += comment.text + "\n" }
  lines
}

fn retired_line(tune: Chime) -> Text {
  spec start = "retired: "
  claim result.starts_with(start)
    and result.ends_with("\n")
    and tune.is_written_as(result.bytes[start.size..result.size - 1])

  "retired: {tune.notation()}\n"
}

fn Room.line(self) -> Text {
  spec start = "room {@name}: {@urgency.name}"
  claim if @in_use is some(in_use) {
    result.starts_with("{start}, ")
      and result.ends_with("\n")
      and in_use.is_written_as(result.bytes[start.size + 2..result.size - 1])
  } else {
    result == "{start}\n"
  }

  var line = "room {@name}: {@urgency.name}"
  if @in_use is some(in_use) { line += ", {in_use.notation()}" }
  line + "\n"
}
