import random
import ./level { Level }
import ./rules/history { History }
import ./rules/strategy { Strategy }
import ./workload

// Does what these keys do in a game.
fn Play.press(edit self, keys: Str) {
  for key in keys.bytes {
    match key {
      'e' => @start_erase()
      'u' => @take_back()
      '\x1b' => @cancel()
      else => @choose(key - '1')
    }
  }
}

// A finished game, and the keys that were pressed in it.
pub data Played { game: Game, keys: Text }

pub fn played(strategy: Strategy, level: Level, puzzle: Int) -> Played {
  var play = Play.new(Game.new(level, puzzle)), pressed = ""
  while not play.game.drive.is_dead() {
    var drive = copy play.game.drive
    keys = strategy.take_turn(edit drive, play.game.history)
    for key in keys.chars {
      play.press("{key}")
      expect play.refusal is none
    }

    pressed.add(keys)
  }

  while not play.game.is_over() { play.play_on() }
  Played { game: play.game, keys: pressed }
}

fn wins(strategy: Strategy, level: Level) -> Int {
  outcomes = List.filled_by(100, index => played(strategy, level, index + 1).game.outcome())
  outcomes.count(outcome => outcome is some(:won(_)))
}

test "of the first 100 puzzles with deletes, careful play wins few, and grouping by job wins most" {
  (level, in_readme) = each((Level.print_shop, (0, 92)), (Level.film_studio, (2, 72)))
  (careful, by_job) = (wins(:careful, level), wins(:by_job, level))
  expect careful <= 30 and by_job >= 50
  expect (careful, by_job) == in_readme
}

fn play_after(keys: Str, level: Level = :print_shop, puzzle: Int = 3) -> Play {
  var play = Play.new(Game.new(level, puzzle))
  play.press(keys)
  play
}

// A workload can't be compared, so this has the rest of what a player could notice.
data State {
  drives: List<Drive>,
  history: History,
  rounds: Int,
  step: Step,
  refusal: Objection?,
  left: Int,
}

fn Play.state(self) -> State {
  State {
    drives: [@game.drive] + @game.opponents.map(opponent => opponent.drive),
    history: @game.history,
    rounds: @game.rounds,
    step: @step,
    refusal: @refusal,
    left: @take_backs_left,
  }
}

fn state_after(keys: Str) -> State { play_after(keys).state() }

test "a take-back restores the game from before the latest write or erase" {
  (move, between) = (each("2", "e122"), each("", "e\x1b", "e6\x1b", "e2\x1b"))
  expect state_after("1111{move}{between}u") == State { ..state_after("1111"), left: 2 }
}

test "only the latest move can be taken back" {
  keys = each("", "11u", "11ue1\x1b")
  expect state_after("{keys}u") == State { ..state_after(keys), refusal: :nothing_to_take_back }
}

test "a fourth take-back is refused" {
  keys = "1u1u1u" + each("", "1")
  expect state_after("{keys}u") == State { ..state_after(keys), refusal: :no_take_backs_left }
}

// On Film studio's puzzle 1, the last of these gives the warning.
const until_warned = "123456123456123456123456"

test "during an erase or a warning, a take-back only cancels it, even with none left" {
  keys = each("", "1u1u1u") + each("1e", "1e6", "11e1", "11e11", "11e12", until_warned)
  expect play_after(keys, :film_studio, 1).step is not :placing
  expect play_after("{keys}u", :film_studio, 1).state()
    == play_after("{keys}\x1b", :film_studio, 1).state()
}

test "the write that put the player out can't be taken back, even once the rivals play on" {
  var play = play_after("1111222233334444555566666", :weather, 1)
  expect play.game.drive.is_dead()
  for _ in 0..each(0, 1, 60) { play.play_on() }
  out = play.state()
  play.take_back()
  expect play.state() == State { ..out, refusal: :drive_went_out }
}

test "the write that put a rival out can't be taken back, but any other move can" {
  level = each(Level.print_shop, :film_studio)
  keys = played(:by_job, level, 2).keys
  var play = play_after("", level, 2), earlier = play.state(), standing = List<Int>()
  for key in keys.chars {
    play.press("{key}")
    if play.step is not :placing { continue }

    var undone = copy play
    undone.take_back()
    if undone.refusal is none {
      expect undone.state() == State { ..earlier, left: 2 }
    } else {
      expect undone.state() == State { ..play.state(), refusal: :drive_went_out }
      standing.push(play.game.rounds)
    }

    earlier = play.state()
  }

  expect standing == play.state().drives.map(drive => drive.writes).sorted()
}

// Splits a game's keys into its moves.
fn moves_of(keys: Str, level: Level, puzzle: Int) -> List<Text> {
  var play = play_after("", level, puzzle), moves = List<Text>(), move = ""
  for key in keys.chars {
    play.press("{key}")
    move.push_char(key)
    if play.step is :placing { moves.push(replace(edit move, "")) }
  }

  moves
}

test "any move that's taken back and made again leaves the rest of the game as it was" (
  level: Level,
  puzzle: workload.Puzzle,
  seed: u32,
) {
  var plain = play_after("", level, puzzle), redone = copy plain, rng = random.new(seed)
  for move in moves_of(played(:careful, level, puzzle).keys, level, puzzle) {
    plain.press(move)
    redone.press(move)
    if rng.below(20) == 0 {
      redone.press("u")
      redone.press(if redone.refusal is none { move } else { "\x1b" })
    }

    expect State { ..redone.state(), left: 3 } == plain.state()
  }
}

// The model never goes back. It keeps the keys that still count, and plays them from the start.
test "any keys leave the game that the moves still standing would make" (
  level: Level,
  puzzle: workload.Puzzle,
  seed: u32,
) {
  var play = play_after("", level, puzzle), rng = random.new(seed)
  var standing = List<Text>(), unfinished = "", has_moved = false, taken_back = 0
  keys = "123456123456eee\x1buu"
  for _ in 0..60 {
    at = rng.below(keys.size)
    (key, was) = (keys[at..at + 1], play.state())
    play.press(key)
    if play.game.drive.is_dead() { break }

    if key == "u" and was.step is :placing and has_moved and taken_back < 3 {
      _ = standing.pop()
      (has_moved, taken_back) = (false, taken_back + 1)
    } else if play.state().drives != was.drives {
      standing.push(unfinished + key)
      has_moved = true
    }

    unfinished = if play.step is :placing { "" } else { unfinished + key }
    if key == "u" {
      replayed = play_after(standing.join(""), level, puzzle).state()
      expect State { ..play.state(), refusal: none } == State { ..replayed, left: 3 - taken_back }
    }
  }
}
