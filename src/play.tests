import ./machine { Machine }
import ./rules/strategy { Strategy }

// Does what these keys do in a game.
pub fn press(edit play: Play, keys: Str) {
  for key in keys.bytes {
    match key {
      'e' => play.start_erase()
      'u' => play.take_back()
      '\x1b' => play.cancel()
      else => play.choose(key - '1')
    }
  }
}

// A finished game, and the keys that were pressed in it.
pub data Played { game: Game, keys: Text }

pub fn played(strategy: Strategy, machine: Machine, puzzle: Int) -> Played {
  var play = Play.new(Game.new(machine, puzzle)), pressed = ""
  while not play.game.drive.is_out() {
    var drive = copy play.game.drive
    keys = strategy.take_turn(edit drive, play.game.history)
    for key in keys.chars {
      press(edit play, "{key}")
      expect play.objection is none
    }

    pressed.add(keys)
  }

  while not play.game.is_over() { play.play_on() }
  Played { game: play.game, keys: pressed }
}

fn wins(strategy: Strategy, machine: Machine) -> Int {
  outcomes = List.filled_by(100, index => played(strategy, machine, index + 1).game.outcome())
  outcomes.count(outcome => outcome is some(:won(_)))
}

test "of the first 100 puzzles with deletes, careful play wins few, and grouping by job wins most" {
  (machine, in_readme) = each((Machine.print_shop, (0, 92)), (Machine.film_studio, (2, 72)))
  (careful, by_job) = (wins(:careful, machine), wins(:by_job, machine))
  expect careful <= 30 and by_job >= 50
  expect (careful, by_job) == in_readme
}
