// The state of the whole interface: the menu's choices, and the game if one is under way.
import ./game { Game }
import ./machine { Machine }
import ./play { Play }
import ./workload { Puzzle, last_puzzle }

pub type Dialog = help | leaving

pub data App {
  puzzle: Puzzle,
  // The menu is shown while this is none.
  play: Play? = none,
  dialog: Dialog? = none,
}

pub fn App.start(edit self, machine: Machine) { @play = Play.new(Game.new(machine, @puzzle)) }

// The puzzle numbers go round in a circle.
pub fn App.next_puzzle(edit self) { @puzzle = @puzzle % last_puzzle + 1 }

// Goes back to the menu, but asks first if that would throw away a game.
pub fn App.ask_to_leave(edit self) {
  if @play is some(play) and play.game.drive.score > 0 and not play.game.drive.is_out() {
    @dialog = :leaving
  } else {
    @leave()
  }
}

pub fn App.leave(edit self) { (@play, @dialog) = (none, none) }
