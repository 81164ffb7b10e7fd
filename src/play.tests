import ./level { Level }
import ./rules/planner
import ./rules/rival

// The trick is to play as Sorter does, and park cold files in every worn block.
pub type Strategy = trick | by_job

// Plays a whole game. Returns it, and the keys that were pressed.
pub fn played(strategy: Strategy, level: Level, puzzle: Int) -> (Game, Text) {
  var play = Play.new(Game.new(level, puzzle)), pressed = ""
  while not play.game.drive.is_dead() {
    var drive = copy play.game.drive
    keys = match strategy {
      :trick => rival.turn_keys(:sorter, 6, edit drive, play.game.history)
      :by_job => planner.turn_keys(drive, play.game.history.incoming())
    }

    for key in keys.bytes {
      if key == 'e' { play.start_erase() } else { play.choose(key - '1') }
      expect play.refusal is none
    }

    pressed.add(keys)
  }

  while not play.game.is_over() { play.play_on() }
  (play.game, pressed)
}

fn wins(strategy: Strategy, level: Level) -> Int {
  outcomes = List.filled_by(100, index => played(strategy, level, index + 1).0.outcome())
  outcomes.count(outcome => outcome is some(:won(_)))
}

test "of the first 100 puzzles with deletes, the trick wins few, and grouping by job wins most" {
  (level, in_readme) = each((Level.print_shop, (0, 92)), (Level.film_studio, (2, 72)))
  (trick, by_job) = (wins(:trick, level), wins(:by_job, level))
  expect trick <= 30 and by_job >= 50
  expect (trick, by_job) == in_readme
}
