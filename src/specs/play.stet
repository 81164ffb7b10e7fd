// The terms that the claims in play.stet use. None of this is built into the program.
part of play

// Some drive has no move now, and had one earlier.
spec fn has_put_out(now: Game, earlier: Game) -> Bool {
  (earlier.drive.has_move() and not now.drive.has_move()) or any at, opponent in earlier.opponents {
    opponent.drive.has_move() and not now.opponents[at].drive.has_move()
  }
}

// The rules allow this block as the next choice.
spec fn Play.allows(self, block: BlockId) -> Bool {
  match @step {
    :placing | :warned(_) => @game.drive.room(block) > 0
    :choosing_erase => @game.drive.can_erase(block)
    :moving(from, destinations) => @game.drive.can_move(from, destinations + [block])
  }
}

// What an allowed choice of a block does, at each step.
spec fn has_chosen(now: Play, earlier: Play, block: BlockId) -> Bool fails Refusal {
  match earlier.step {
    :placing | :warned(_) => has_written_or_warned(now, earlier, block)
    :choosing_erase => has_moved_or_erased(now, earlier, block, [])
    :moving(from, destinations) => has_moved_or_erased(now, earlier, from, destinations + [block])
  }
}

// A write that gives up the last chance to win back a page, if nothing more is deleted, has to be
// chosen twice in a row. Any other is made at once, and is followed by the next write's deletes.
spec fn has_written_or_warned(now: Play, earlier: Play, block: BlockId) -> Bool fails Refusal {
  written = earlier.game.drive.after_write(earlier.game.history.incoming(), block)
  if earlier.game.drive.can_win_back()
      and written.is_past_erasing()
      and earlier.step != :warned(block) {
    now.step == :warned(block) and identical(now.game, earlier.game)
  } else {
    now.step is :placing
      and now.game.drive == written.after_deletes(now.game.history.just_deleted())
      and now.game.rounds == earlier.game.rounds + 1
  }
}

// An erase happens all at once, when its last survivor has a place, and doesn't use up a turn.
spec fn has_moved_or_erased(now: Play, earlier: Play, from: BlockId, chosen: [BlockId]) -> Bool {
  if chosen.size < earlier.game.drive.survivors(from) {
    now.step is :moving(block, destinations)
      and block == from
      and destinations == chosen
      and identical(now.game, earlier.game)
  } else {
    now.step is :placing
      and is_erased(now.game.drive, earlier.game.drive, from, chosen)
      and now.game.rounds == earlier.game.rounds
  }
}
