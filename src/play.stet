// A game in progress, and what each choice of a block or take-back does to it. It knows nothing
// about the screen. The terms that its claims use are in specs/play.stet.
import ./game { Game, keeps_drives_that_are_out }
import ./rules/drive {
  BlockId, Drive, Refusal, has_same_files, has_same_wear, is_erased, next_survivor_has_a_place,
}

part specs/play, proofs/play

const max_take_backs = 3

type TakeBacks = Int where 0 <= it <= max_take_backs

// What the next choice of a block means.
pub type Step =
  | placing
  // The player has been warned that writing to this block would be the end of all erasing.
  | warned(BlockId)
  | choosing_erase
  // The drive itself doesn't change until every survivor has a destination.
  | moving(from: BlockId, destinations: List<BlockId>)

// Why the player's key was refused. A `Refusal` is just one kind: the drive's reason for refusing a
// block. The others are about take-backs, of which a drive knows nothing.
pub type Objection =
  | bad_choice(Refusal)
  | no_take_backs_left
  | nothing_to_take_back
  // A drive that's out never changes, so the write that put it out has to stand.
  | drive_went_out

pub type Play {
  pub readonly game: Game,
  pub readonly step: Step = :placing,
  // Why the last choice or take-back was refused, if it was.
  pub readonly objection: Objection? = none,
  // The game just before the latest move, unless that has been taken back. A move is a write that
  // was taken, or an erase that was finished.
  before_move: Game? = none,
  pub readonly take_backs_left: TakeBacks = max_take_backs,
}
  // An unfinished erase is an allowed one, with a survivor still to place.
  claim if @step is :moving(from, destinations) {
    @game.drive.can_erase(from)
      and @game.drive.can_move(from, destinations)
      and destinations.size < @game.drive.survivors(from)
  }

  // No other key writes, erases or wears anything.
  claim every pub method except [choose, take_back] { @game.drive == old @game.drive }

  // Only a move gives something to take back.
  claim every pub method except [choose, take_back] { identical(@before_move, old @before_move) }

  // Any drive that was out before the latest move is still as it was.
  claim if @before_move is some(earlier) {
    earlier.machine == @game.machine
      and earlier.puzzle == @game.puzzle
      and keeps_drives_that_are_out(@game, earlier)
  }

  // No key changes the puzzle, or a drive that's out.
  claim every pub method {
    @game.machine == old @game.machine
      and @game.puzzle == old @game.puzzle
      and keeps_drives_that_are_out(@game, old @game)
  }

  // Nothing gives a take-back, and a game never goes back, by a write or by a heart, without using
  // one.
  claim every pub method {
    @take_backs_left <= old @take_backs_left
      and if @take_backs_left == old @take_backs_left {
        @game.rounds >= old @game.rounds and every id: BlockId {
          @game.drive.blocks[id].wear >= old @game.drive.blocks[id].wear
        }
      }
  }

  // Only a take-back uses one.
  claim every pub method except [take_back] { @take_backs_left == old @take_backs_left }

pub fn Play.new(take game: Game) -> Play {
  claim result.take_backs_left == 3 and result.before_move is none

  Play { game }
}

// The player's drive, with the moves of any unfinished erase.
pub fn Play.shown_drive(self) -> Drive {
  claim never panics
  claim has_same_files(result, @game.drive) and has_same_wear(result, @game.drive)

  :moving(from, destinations) = @step else return @game.drive
  @game.drive.after_moves(from, destinations) catch _ {
    panic("each move was tried as it was chosen")
  }
}

// The file that's waiting for a block: the next survivor during an erase, or else the incoming
// one.
pub fn Play.file_in_hand(self) -> Text {
  claim never panics
  claim match @step {
    :moving(from, destinations) =>
      result == @game.drive.blocks[from].live_files()[destinations.size]
    else => result == @game.history.incoming()
  }

  :moving(from, _) = @step else return @game.history.incoming()
  @shown_drive().blocks[from].first_survivor() else panic("a survivor is left to move")
}

// Once the player is out, the rivals take the next write alone.
pub fn Play.play_on(edit self) {
  claim if old @game.drive.is_out() {
    @game.rounds == old @game.rounds + 1
  } else {
    identical(self, old self)
  }

  if @game.drive.is_out() { @game.play_on() }
}

pub fn Play.start_erase(edit self) {
  claim identical(@game, old @game) and @step is :choosing_erase

  (@step, @objection) = (:choosing_erase, none)
}

pub fn Play.cancel(edit self) {
  claim identical(@game, old @game) and @step is :placing

  (@step, @objection) = (:placing, none)
}

pub fn Play.choose(edit self, block: BlockId) {
  claim (@objection is none) == (old self).allows(block)
  claim if @objection is none { has_chosen(self, old self, block) }

  // A refused choice changes nothing, but it does come between a warning and its answer.
  claim if @objection is not none {
    identical(@game, old @game)
      and if old @step is :warned(_) { @step is :placing } else { @step == old @step }
  }

  // Whatever the step, no file is lost unless its delete has just arrived, and a block gains wear
  // only by being emptied. These two don't go through `has_chosen`, so they'd catch a slip there.
  claim every file: Text {
    @game.drive.copies(file) >= old @game.drive.copies(file)
      or (@game.rounds > old @game.rounds and @game.history.just_deleted().has(file))
  }

  claim every id: BlockId {
    @game.drive.blocks[id].wear
      == old @game.drive.blocks[id].wear + Int(@game.drive.room(id) > old @game.drive.room(id))
  }

  // A choice that changes the drive is a move, and is then the one to take back.
  claim if @game.drive == old @game.drive {
    identical(@before_move, old @before_move)
  } else {
    @before_move is some(game) and identical(game, old @game)
  }

  earlier = @game
  @objection = none
  progress = apply(edit @game, @step, block) catch refusal {
    @objection = :bad_choice(refusal)
    Progress.unfinished(if @step is :warned(_) { :placing } else { @step })
  }

  @step = if progress is :unfinished(step) { step } else { :placing }
  if progress is :made_move { @before_move = earlier }
}

// Takes back the latest move. During an erase or a warning, it only cancels that.
pub fn Play.take_back(edit self) {
  claim if old @step is not :placing {
    identical(self, Play { ..old self, step: :placing, objection: none })
  } else if old @take_backs_left == 0 {
    identical(self, Play { ..old self, objection: :no_take_backs_left })
  } else if old @before_move is some(game) {
    if has_put_out(old @game, game) {
      identical(self, Play { ..old self, objection: :drive_went_out })
    } else {
      identical(self, Play { game, take_backs_left: old @take_backs_left - 1 })
    }
  } else {
    identical(self, Play { ..old self, objection: :nothing_to_take_back })
  }

  if @step is not :placing { return @cancel() }
  if @take_backs_left == 0 { return @refuse(:no_take_backs_left) }
  earlier = @before_move else return @refuse(:nothing_to_take_back)
  if @game.has_gone_out_since(earlier) { return @refuse(:drive_went_out) }

  (@game, @before_move, @objection) = (earlier, none, none)
  @take_backs_left -= 1
}

fn Play.refuse(edit self, objection: Objection) { @objection = objection }

// What came of a choice. If it's unfinished, the game is unchanged, and this step is next.
type Progress = made_move | unfinished(Step)

// Carries out the choice of a block.
fn apply(edit game: Game, step: Step, block: BlockId) -> Progress {
  match step {
    :placing | :warned(_) => {
      if step != :warned(block) and game.drive.is_dead_end(game.history.incoming(), block) {
        return :unfinished(:warned(block))
      }

      game.place(block)
      :made_move
    }
    :choosing_erase => {
      if game.drive.erase_refusal(block) is some(refusal) { fail refusal }
      continue_erase(edit game, block, [])
    }
    :moving(from, destinations) => continue_erase(edit game, from, destinations + [block])
  }
}

fn continue_erase(edit game: Game, from: BlockId, take destinations: List<BlockId>) -> Progress {
  if game.drive.after_moves(from, destinations).blocks[from].live_pages() > 0 {
    return :unfinished(:moving(from, destinations))
  }

  game.erase(from, destinations)
  :made_move
}
