// The state of the interface, and what each choice does to it. It knows nothing about the screen.
import ./drive { BlockId, Drive, Refusal }

const files: List<Text> = ["app.log", "cat.jpg", "app.log", "todo.txt"]

// What the next choice of a block means.
pub type Step =
  | placing
  // The player has been warned that writing to this block would be the end of all erasing.
  | warned(BlockId)
  | choosing_erase
  // The drive itself doesn't change until every survivor has a destination.
  | moving(from: BlockId, destinations: List<BlockId>)

pub type App {
  pub readonly drive: Drive,
  pub readonly step: Step = :placing,
  // Why the last choice was refused, if it was.
  pub readonly refusal: Refusal? = none,
}

pub fn App.new() -> App { App { drive: Drive.new() } }

pub fn App.incoming(self) -> Text { files[@drive.writes % files.size] }

// The player's drive, with the moves of any unfinished reclaim.
pub fn App.shown_drive(self) -> Drive {
  :moving(from, destinations) = @step else return @drive
  @drive.after_moves(from, destinations) catch _ { panic("each move was tried as it was chosen") }
}

pub fn App.start_erase(edit self) { (@step, @refusal) = (:choosing_erase, none) }

pub fn App.cancel(edit self) { (@step, @refusal) = (:placing, none) }

pub fn App.choose(edit self, block: BlockId) {
  @refusal = none
  @step = @apply(block) catch refusal {
    @refusal = refusal
    if @step is :warned(_) { :placing } else { @step }
  }
}

// Carries out the choice of a block, and returns the next step.
fn App.apply(edit self, block: BlockId) -> Step {
  match @step {
    :placing | :warned(_) => {
      if @step != :warned(block) and @drive.is_dead_end(@incoming(), block) {
        return :warned(block)
      }

      @drive.write(@incoming(), block)
      :placing
    }
    :choosing_erase => {
      if @drive.reclaim_refusal(block) is some(refusal) { fail refusal }
      @continue_reclaim(block, [])
    }
    :moving(from, destinations) => @continue_reclaim(from, destinations + [block])
  }
}

fn App.continue_reclaim(edit self, from: BlockId, take destinations: List<BlockId>) -> Step {
  if @drive.after_moves(from, destinations).blocks[from].live_pages() > 0 {
    return :moving(from, destinations)
  }

  @drive.reclaim(from, destinations)
  :placing
}
