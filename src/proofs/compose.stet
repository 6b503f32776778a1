part of compose

proof fn rooms_are_listed_once(composition: Composition, plan: Plan) {
  require accounts_for(composition, plan.rooms)
  claim composition.is_for(plan)

  entries = composition.board.entries
  prove every i, entry in entries {
    plan.rooms.get(entry.room.number - 1) == entry.room
      and every j in 0..i { entries[j].room != entry.room }
  }
}
