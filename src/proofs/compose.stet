part of compose

proof fn rooms_are_listed_once(composition: Composition, plan: Plan) {
  require accounts_for(composition, plan.rooms)
  claim composition.is_for(plan)

  entries = composition.board.entries
  prove every i, entry in entries {
    plan.rooms.get(entry.room.number - 1) == entry.room
      and every j in 0..i { entries[j].room != entry.room }
  }
}

// No tune is lost by keeping to `bells_to_try`.
proof fn whole_chimes_rule_bells_out(composition: Composition, plan: Plan) {
  require accounts_for(composition, plan.rooms)
  require every left in composition.left_out { left.room.in_use is none }
  claim every tune: Chime {
    if candidates.uses_only(tune, plan.bells)
        and is_acceptable(composition.board.entries, plan.retired, tune, plan.minimum) {
      candidates.uses_only(tune, bells_to_try(plan))
    }
  }

  entries = composition.board.entries
  prove every room in plan.rooms {
    room.in_use is none or any entry in entries { entry.room == room }
  }

  board.lone_bells_are_refused(entries, plan.retired, plan.minimum)
}

// This covers tunes on all the listed bells, and not just on those that were tried.
proof fn complete_searches_miss_nothing(
  composition: Composition,
  plan: Plan,
  seed: Int,
  per_rhythm: Size,
) {
  require accounts_for(composition, plan.rooms)
  require every left in composition.left_out {
    left.room.in_use is none and has_tried_all(left, composition.board, plan, seed, per_rhythm)
  }

  claim every left in composition.left_out {
    every tune: Chime {
      if left.tally.is_complete
          and candidates.uses_only(tune, plan.bells)
          and candidates.suits(tune, left.room.urgency) {
        not is_acceptable(composition.board.entries, plan.retired, tune, plan.minimum)
      }
    }
  }

  whole_chimes_rule_bells_out(composition, plan)
}
