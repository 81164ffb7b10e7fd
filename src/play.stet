// A game in progress, and what each choice of a block does to it. It knows nothing about the
// screen.
import ./game { Game }
import ./rules/drive { BlockId, Drive, Refusal }

// What the next choice of a block means.
pub type Step =
  | placing
  // The player has been warned that writing to this block would be the end of all erasing.
  | warned(BlockId)
  | choosing_erase
  // The drive itself doesn't change until every survivor has a destination.
  | moving(from: BlockId, destinations: List<BlockId>)

pub type Play {
  pub readonly game: Game,
  pub readonly step: Step = :placing,
  // Why the last choice was refused, if it was.
  pub readonly refusal: Refusal? = none,
}

pub fn Play.new(take game: Game) -> Play { Play { game } }

// The player's drive, with the moves of any unfinished reclaim.
pub fn Play.shown_drive(self) -> Drive {
  :moving(from, destinations) = @step else return @game.drive
  @game.drive.after_moves(from, destinations) catch _ {
    panic("each move was tried as it was chosen")
  }
}

// The file that's waiting for a block: the next survivor during a reclaim, or else the incoming
// one.
pub fn Play.file_in_hand(self) -> Text {
  :moving(from, _) = @step else return @game.history.incoming()
  @shown_drive().blocks[from].first_survivor() else panic("a survivor is left to move")
}

// Once the player is out, the rivals take the next write alone.
pub fn Play.play_on(edit self) {
  if @game.drive.is_dead() { @game.play_on() }
}

pub fn Play.start_erase(edit self) { (@step, @refusal) = (:choosing_erase, none) }

pub fn Play.cancel(edit self) { (@step, @refusal) = (:placing, none) }

pub fn Play.choose(edit self, block: BlockId) {
  @refusal = none
  @step = @apply(block) catch refusal {
    @refusal = refusal
    if @step is :warned(_) { :placing } else { @step }
  }
}

// Carries out the choice of a block, and returns the next step.
fn Play.apply(edit self, block: BlockId) -> Step {
  match @step {
    :placing | :warned(_) => {
      if @step != :warned(block) and @game.drive.is_dead_end(@game.history.incoming(), block) {
        return :warned(block)
      }

      @game.place(block)
      :placing
    }
    :choosing_erase => {
      if @game.drive.reclaim_refusal(block) is some(refusal) { fail refusal }
      @continue_reclaim(block, [])
    }
    :moving(from, destinations) => @continue_reclaim(from, destinations + [block])
  }
}

fn Play.continue_reclaim(edit self, from: BlockId, take destinations: List<BlockId>) -> Step {
  if @game.drive.after_moves(from, destinations).blocks[from].live_pages() > 0 {
    return :moving(from, destinations)
  }

  @game.reclaim(from, destinations)
  :placing
}
