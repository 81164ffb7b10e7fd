// The proofs about Play that aren't about a single call.
part of play

// A player who isn't out always has a block to choose, if need be after e or Esc. Nobody goes out
// partway through an erase.
pub proof fn player_is_never_stuck(play: Play) {
  claim play.game.drive.is_out() == every block: BlockId {
    not Play { game: play.game, step: :placing }.allows(block)
      and not Play { game: play.game, step: :choosing_erase }.allows(block)
  }

  claim if play.step is :moving(_, _) {
    not play.game.drive.is_out() and any block: BlockId { play.allows(block) }
  }

  if play.step is :moving(from, destinations) {
    next_survivor_has_a_place(play.game.drive, from, destinations)
  }
}

// The rest show that after a move is taken back and made again, the game goes on as it would have.
// Only proofs use them. They're functions because a lemma can't call a method that edits.

// Taking back a write and making it again changes only the number left.
pub fn write_is_redone(play: Play, block: BlockId) -> ProofOnly<Bool> {
  proved require play.step is :placing | :warned(_)
  claim result

  var made = copy play
  made.choose(block)
  var again = copy made
  again.take_back()
  if made.game.drive == play.game.drive or again.objection is not none { return proof_only(true) }

  again.choose(block)
  if again.step is :warned(_) { again.choose(block) }
  proof_only(identical(again, Play { ..made, take_backs_left: made.take_backs_left - 1 }))
}

// So does taking back the erase that this choice finishes, and making it again.
pub fn erase_is_redone(play: Play, block: BlockId) -> ProofOnly<Bool> {
  proved require play.step is :choosing_erase | :moving(_, _)
  claim result

  var made = copy play
  made.choose(block)
  var again = copy made
  again.take_back()
  if made.game.drive == play.game.drive or again.objection is not none { return proof_only(true) }

  // The take-back worked. Without this step, the proof needs the longer search.
  prove identical(again.game, play.game) and again.take_backs_left == made.take_backs_left - 1
  again.start_erase()
  if play.step is :moving(from, destinations) { again.choose_again(from, destinations) }
  again.choose(block)
  proof_only(identical(again, Play { ..made, take_backs_left: made.take_backs_left - 1 }))
}

// Makes the choices of an unfinished erase, one at a time.
fn Play.choose_again(edit self, from: BlockId, destinations: [BlockId]) {
  proved require @step is :choosing_erase
  proved require @game.drive.can_erase(from) and @game.drive.can_move(from, destinations)
  proved require destinations.size < @game.drive.survivors(from)
  claim identical(@game, old @game) and @take_backs_left == old @take_backs_left
  claim @step is :moving(id, chosen) and id == from and chosen == destinations

  @choose(from)
  for at, to in destinations {
    invariant identical(@game, old @game) and @take_backs_left == old @take_backs_left
    invariant @step is :moving(id, chosen) and id == from and chosen == destinations[..at]

    @choose(to)
  }
}

// The number left has no say in what a later choice does.
pub fn number_left_is_ignored(play: Play, left: TakeBacks, block: BlockId) -> ProofOnly<Bool> {
  claim result

  var one = copy play, other = Play { ..play, take_backs_left: left }
  one.choose(block)
  other.choose(block)
  proof_only(identical(other, Play { ..one, take_backs_left: left }))
}
