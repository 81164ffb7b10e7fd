// What u does: first to the state of a game, and then on the screen.
import random
import ../game { Game }
import ../machine { Machine }
import ../play { Objection, Play, Step, played, press }
import ../rules/drive { Drive }
import ../rules/history { History }
import ../workload
import ./screen {
  Screen, Sitting, before_last_page, menu, nearly_full, new_game, screen_after, scripted,
}

fn play_after(keys: Str, machine: Machine = :print_shop, puzzle: Int = 3) -> Play {
  var play = Play.new(Game.new(machine, puzzle))
  press(edit play, keys)
  play
}

// A workload can't be compared, so this has the rest of what a player could notice.
data State {
  drives: List<Drive>,
  history: History,
  rounds: Int,
  step: Step,
  objection: Objection?,
  left: Int,
}

fn Play.state(self) -> State {
  State {
    drives: [@game.drive] + @game.opponents.map(opponent => opponent.drive),
    history: @game.history,
    rounds: @game.rounds,
    step: @step,
    objection: @objection,
    left: @take_backs_left,
  }
}

fn state_after(keys: Str) -> State { play_after(keys).state() }

test "a take-back restores the game from before the latest write or erase" {
  (move, between) = (each("2", "e122"), each("", "e\x1b", "e6\x1b", "e2\x1b"))
  expect state_after("1111{move}{between}u") == State { ..state_after("1111"), left: 2 }
}

test "only the latest move can be taken back" {
  keys = each("", "11u", "11ue1\x1b")
  expect state_after("{keys}u") == State { ..state_after(keys), objection: :nothing_to_take_back }
}

test "a fourth take-back is refused" {
  keys = "1u1u1u" + each("", "1")
  expect state_after("{keys}u") == State { ..state_after(keys), objection: :no_take_backs_left }
}

// On Film studio's puzzle 1, the last of these gives the warning.
const until_warned = "123456123456123456123456"

test "during an erase or a warning, a take-back only cancels it, even with none left" {
  keys = each("", "1u1u1u") + each("1e", "1e6", "11e1", "11e11", "11e12", until_warned)
  expect play_after(keys, :film_studio, 1).step is not :placing
  expect play_after("{keys}u", :film_studio, 1).state()
    == play_after("{keys}\x1b", :film_studio, 1).state()
}

test "the write that put the player out can't be taken back, even once the rivals play on" {
  var play = play_after("{nearly_full}66", :weather, 1)
  expect play.game.drive.is_out()
  for _ in 0..each(0, 1, 60) { play.play_on() }
  out = play.state()
  play.take_back()
  expect play.state() == State { ..out, objection: :drive_went_out }
}

test "the write that put a rival out can't be taken back, but any other move can" {
  machine = each(Machine.print_shop, :film_studio)
  keys = played(:by_job, machine, 2).keys
  var play = play_after("", machine, 2), earlier = play.state(), standing = List<Int>()
  for key in keys.chars {
    press(edit play, "{key}")
    if play.step is not :placing { continue }

    var undone = copy play
    undone.take_back()
    if undone.objection is none {
      expect undone.state() == State { ..earlier, left: 2 }
    } else {
      expect undone.state() == State { ..play.state(), objection: :drive_went_out }
      standing.push(play.game.rounds)
    }

    earlier = play.state()
  }

  expect standing == play.state().drives.map(drive => drive.score).sorted()
}

// Splits a game's keys into its moves.
fn moves_of(keys: Str, machine: Machine, puzzle: Int) -> List<Text> {
  var play = play_after("", machine, puzzle), moves = List<Text>(), move = ""
  for key in keys.chars {
    press(edit play, "{key}")
    move.push_char(key)
    if play.step is :placing { moves.push(replace(edit move, "")) }
  }

  moves
}

test "any move that's taken back and made again leaves the rest of the game as it was" (
  machine: Machine,
  puzzle: workload.Puzzle,
  seed: u32,
) {
  var plain = play_after("", machine, puzzle), redone = copy plain, rng = random.new(seed)
  for move in moves_of(played(:careful, machine, puzzle).keys, machine, puzzle) {
    press(edit plain, move)
    press(edit redone, move)
    if rng.below(20) == 0 {
      press(edit redone, "u")
      press(edit redone, if redone.objection is none { move } else { "\x1b" })
    }

    expect State { ..redone.state(), left: 3 } == plain.state()
  }
}

// The model never goes back. It keeps the keys that still count, and plays them from the start.
test "any keys leave the game that the moves still standing would make" (
  machine: Machine,
  puzzle: workload.Puzzle,
  seed: u32,
) {
  var play = play_after("", machine, puzzle), rng = random.new(seed)
  var standing = List<Text>(), unfinished = "", has_moved = false, taken_back = 0
  keys = "123456123456eee\x1buu"
  for _ in 0..60 {
    at = rng.below(keys.size)
    (key, was) = (keys[at..at + 1], play.state())
    press(edit play, key)
    if play.game.drive.is_out() { break }

    if key == "u" and was.step is :placing and has_moved and taken_back < 3 {
      _ = standing.pop()
      (has_moved, taken_back) = (false, taken_back + 1)
    } else if play.state().drives != was.drives {
      standing.push(unfinished + key)
      has_moved = true
    }

    unfinished = if play.step is :placing { "" } else { unfinished + key }
    if key == "u" {
      replayed = play_after(standing.join(""), machine, puzzle).state()
      expect State { ..play.state(), objection: none } == State { ..replayed, left: 3 - taken_back }
    }
  }
}

// On the screen.

// Starts puzzle 3 of Print shop.
const print_shop = "nn5"

// The screen's text, with a message in place of the usual question.
fn with_message(screen: Screen, message: Str) -> Text {
  expect screen.message() == "Write it to which block?"
  screen.text.replace("Write it to which block?", message)
}

const stale = "░░░░░░░░"

test "u takes back a write, and the arrival of the next with its deletes" {
  slipped = screen_after(menu, "{print_shop}11")
  expect slipped.contains("Write 3 ") and slipped.block(0)[1..] == [stale, "ink.log", "", ""]

  back = screen_after(menu, "{print_shop}11u")
  expect back == screen_after(menu, "{print_shop}1").with_left(2)
  expect back.contains("Write 2   ink.log") and back.deletes().count("menu.") == 4
  expect back.text.count(" 1 written  0 moved  ■···♥3  ····♥3") == 3
  expect back.block(0)[1..] == ["card.pdf", "", "", ""]
  expect back.keys() == "1-6 write there   e erase a block   u take back (2)   ? help   q menu"

  mended = screen_after(menu, "{print_shop}11u2")
  expect mended.contains("Write 3 ") and mended.deletes().count("card.") == 3
  expect mended.block(0)[1..] == [stale, "", "", ""]
  expect mended.block(1)[1..] == ["ink.log", "", "", ""]
}

test "u takes back a whole erase, and nothing before it" {
  erased = screen_after(menu, "{print_shop}1111e122")
  expect erased.block(0) == ["1 ♥♥", "", "", "", ""]
  expect erased.block(1)[1..] == ["ink.log", "menu.doc", "", ""]

  back = screen_after(menu, "{print_shop}1111e122u")
  expect back == screen_after(menu, "{print_shop}1111").with_left(2)
  expect back.block(0) == ["1 ♥♥♥", stale, stale, "ink.log", "menu.doc"]
  expect back.block(1) == ["2 ♥♥♥", "", "", "", ""]
  expect back.contains("You     4 written  0 moved") and back.contains("Write 5   card.doc")
  expect screen_after(menu, "{print_shop}1111e122uu").text
    == with_message(back, "Nothing to take back.")
}

test "a canceled erase, a refused key and the help aren't moves" {
  expect screen_after(menu, "{print_shop}1111e12u") == screen_after(menu, "{print_shop}1111")
  expect screen_after(menu, "{print_shop}1111e12u1").contains("Block 1 is full.")

  back = screen_after(menu, "{print_shop}1111e12u1?\x1bu")
  expect back == screen_after(menu, "{print_shop}111").with_left(2)
  expect back.contains("Write 4   menu.doc") and back.block(0)[4] == ""
}

test "Alt-u is Esc and then u, also during an erase" {
  expect screen_after(menu, "{print_shop}11e1\x1bu")
    == screen_after(menu, "{print_shop}1").with_left(2)
}

test "a game has three take-backs" {
  start = screen_after(menu, print_shop)
  expect start.contains("u take back (3)")
  expect screen_after(menu, "{print_shop}u").text == with_message(start, "Nothing to take back.")

  spent = start.with_left(0)
  expect screen_after(menu, "{print_shop}1u1u1u") == spent
  expect screen_after(menu, "{print_shop}1u1u1uu").text
    == with_message(spent, "No take-backs left.")

  kept = screen_after(menu, "{print_shop}1u1u1uu1u")
  expect kept.text
    == with_message(screen_after(menu, "{print_shop}1").with_left(0), "No take-backs left.")
  expect kept.block(0)[1] == "card.pdf"
}

test "each new game has three again, and nothing to take back" {
  lost = "11u1u1u{nearly_full}66"
  (keys, fresh) =
    each(("{print_shop}1u1u1uu1uqy5", print_shop), ("{lost}a", "1"), ("{lost}n", "n1"))
  expect screen_after(menu, keys) == screen_after(menu, fresh)
    and screen_after(menu, keys).contains("back (3)")
  expect screen_after(menu, "{keys}u").text
    == with_message(screen_after(menu, fresh), "Nothing to take back.")
}

test "u only dismisses the warning, which then comes again" {
  waiting = "6" + "123456".repeat(3) + "12345"
  warned = screen_after(menu, "{waiting}6")
  expect warned.message()
    == "After that, only a delete could make room to erase. Press e, or 6 to insist."

  dismissed = screen_after(menu, "{waiting}6u")
  expect dismissed == screen_after(menu, waiting)
  expect dismissed.contains("Write 24 ") and dismissed.contains("u take back (3)")
  expect screen_after(menu, "{waiting}6u6") == warned
}

test "a write that needed the warning needs it again once it's taken back" {
  start = scripted(:print_shop, "{before_last_page} c-a")
  for keys in ["", "6", "66"] {
    expect screen_after(start, "{nearly_full}66u{keys}")
      == screen_after(start, "{nearly_full}{keys}").with_left(2)
  }
}

test "u says so if the latest write put a rival out, and uses no take-back" {
  keys = played(:careful, :weather, 2).keys
  var sitting = Sitting.new(new_game(:weather, 2))
  for key in keys.chars {
    _ = sitting.screens("{key}")
    if sitting.play().game.opponents[0].drive.is_out() { break }
  }

  out = sitting.screen()
  expect out.score_of("Greedy").starts_with("Greedy 59 written")
  expect out.score_of("Greedy").ends_with("out")

  sitting.press("u")
  expect sitting.screen().text
    == out.text.replace(out.message(), "That write put a drive out, so it can't be taken back.")
}

test "after three writes are taken back and made again, every screen is as it would have been" {
  keys = played(:careful, :weather, 2).keys
  var plain = Sitting.new(new_game(:weather, 2)), redone = Sitting.new(new_game(:weather, 2))
  for key in keys[..3].chars { _ = redone.screens("{key}u{key}") }

  expected = plain.screens(keys)[3..].map(screen => screen.with_left(0))
  expect redone.screens(keys[3..]) == expected and redone.play().take_backs_left == 0
  expect redone.play().game.opponents.map(opponent => opponent.drive.score) == [59, 72]
}
