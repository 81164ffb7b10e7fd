import random
import ./game { Game }
import ./play { Play, played }
import ./rules/drive { Drive }
import ./rules/history { Write }
import ./tests/screen { Screen, Sitting, menu, nearly_full, new_game, opening, screen_after }
import ./workload

// Starts puzzle 1 of the first machine, and fills the drive without erasing.
const lose_quickly = "1{nearly_full}66"

test "the menu starts the chosen machine and puzzle" {
  expect screen_after(menu, "").contains("4  Observatory")
  expect screen_after(menu, "nn2").contains("Laptop, puzzle 3")
  expect screen_after(menu, "nn2").contains("You     0 written")
  expect screen_after(menu, "5").contains("Print shop, puzzle 1")
  expect screen_after(menu, "6").contains("Film studio, puzzle 1")
}

test "the last puzzle is followed by the first" {
  var app = App { puzzle: 99_999 }
  app.next_puzzle()
  expect app.puzzle == 1
}

test "leaving asks first, but only if there's a game to lose" {
  expect screen_after(menu, "11q").contains("Leave this game?")
  expect screen_after(menu, "11q2eu" + each("n", "\x1b")) == screen_after(menu, "11")
  expect screen_after(menu, "11qy") == screen_after(menu, "")
  expect screen_after(menu, "1q") == screen_after(menu, "")
  expect screen_after(menu, "{lose_quickly}q") == screen_after(menu, "")
}

test "after a game, but not during one, a replays it and n starts the next" {
  expect screen_after(menu, "{lose_quickly}a") == screen_after(menu, "1")
  expect screen_after(menu, "{lose_quickly}n") == screen_after(menu, "n1")
  expect screen_after(menu, "11an") == screen_after(menu, "11")
}

test "the help fits the screen, and goes back to where it was opened" {
  keys = each("", "11", "11e1")
  expect screen_after(menu, "{keys}?").contains("When a block wears out, move them into it.")
  expect screen_after(menu, "{keys}?").contains("Esc back")
  expect screen_after(menu, "{keys}?2u" + each("\x1b", "\r", "?", "q")) == screen_after(menu, keys)
}

test "the help explains deletes, and all of it shows on the smallest screen" {
  screen = screen_after(menu, "?")
  words = screen.text.words().list().join(" ")
  expect words.contains("deletes of other files, marked × in the history.")
  for ending in ["whole block.", "win.", "full drive.", "to erase.", "them into it."] {
    expect screen.lines().any(line => line.ends_with(ending))
  }

  expect not screen.contains("…")
}

test "a terminal that's too small pauses the game" {
  var sitting = Sitting.new(menu, size: (80, 24))
  _ = sitting.screens("11")
  sitting.session.resize(each((77, 24), (80, 23)))
  expect sitting.screen().contains("The game needs 78 columns and 24 rows.")

  _ = sitting.screens("2")
  sitting.session.resize((80, 24))
  expect sitting.screen() == screen_after(menu, "11", size: (80, 24))
}

// The other tests use the smallest terminal, and this carries what they show over to larger ones.
test "on a larger terminal, each screen is the same, in the middle, with nothing around it" {
  keys = each("", "?", "1{opening}", "1{opening}e2", "11q", lose_quickly)
  (size, right, down) = each(((80, 24), 1, 0), ((100, 30), 11, 3))
  var expected = tui.Frame.new(size)
  for row, runs in screen_after(menu, keys).runs {
    var column = 0
    for piece in runs {
      expected.put(right + column, down + row, piece.text, piece.style)
      column += piece.text.char_count()
    }
  }

  expect screen_after(menu, keys, size: size).runs == expected.runs()
}

test "any keys are safe, and nothing is cut off" (puzzle: workload.Puzzle, seed: u32) {
  var sitting = Sitting.new(App { puzzle }), rng = random.new(seed)
  keys = "123456123456123456eee\x1b\x1banq?u"
  for _ in 0..150 {
    at = rng.below(keys.size)
    if sitting.app.play is none and keys[at] == 'q' { continue }
    sitting.press(keys[at..at + 1])
    sitting.wait(100ms)
    expect not sitting.screen().contains("…")
  }
}

// Works out the recent writes from the rows under the board, as a player would. A write that no
// row marks comes out with an empty name.
fn history_on(screen: Screen) -> List<Write> {
  expect screen.history_title().starts_with("The last 28 writes")
  var files = List.filled(28, Text("")), deletes = List.filled(28, List<Text>())
  for line in screen.history() {
    for row in line.words().list().chunks(2) {
      for at, mark in row[1].char_list() {
        if mark == '■' { files[at].add(row[0]) }
        if mark == '×' { deletes[at].push(row[0]) }
      }
    }
  }

  List.filled_by(28, at => Write { file: files[at], deletes: deletes[at] })
}

test "the player is shown every write and delete that the rivals are given" {
  puzzle = each(1, 2, 99_999)
  var sitting = Sitting.new(new_game(each(Machine.all), puzzle)), rng = random.new(puzzle)
  keys = "123456123456123456ee\x1bu"
  var seen = Set<Text>()
  loop {
    screen = sitting.screen()
    play = sitting.play()
    history = play.game.history
    expect history_on(screen) == history.writes
    seen.extend(history.writes.map(write => write.file))

    named = screen.deletes().trim_prefix("Just deleted: ").replace(",", "")
    expect named.words().map(file => copy file) == history.just_deleted()
    if play.game.is_over() {
      // No file's row went untried.
      expect seen == Set.of(play.game.machine.files())
      return
    }

    at = rng.below(keys.size)
    sitting.press(keys[at..at + 1])
    sitting.wait(100ms)
  }
}

// What the screen should say of a block: its title, and then a line for each page.
fn block_lines(drive: Drive, id: Int) -> List<Text> {
  block = drive.blocks[id]
  hearts = ["♥♥♥", "♥♥", "♥", "worn"][block.wear]
  var lines: List<Text> = ["{id + 1} {hearts}"]
  for page in block.pages {
    lines.push(if page.is_live { page.file } else { "░░░░░░░░" })
  }

  lines.grow_to(5, "")
  lines
}

// A player's row, with single spaces: the score, and the drive in miniature.
fn score_row(name: Str, drive: Drive) -> Text {
  var row = "{name} {drive.score} written {drive.moves} moved"
  for block in drive.blocks {
    row.add(" " + block.pages.map(page => if page.is_live { "■" } else { "░" }).join(""))
    row.add("·".repeat(4 - block.pages.size) + ["♥3", "♥2", "♥1", ""][block.wear])
  }

  if drive.is_out() { "{row} out" } else { row }
}

fn single_spaced(line: Text) -> Text { line.words().list().join(" ") }

// The proofs end at Play, so this covers the way there from the keys, and back to the screen.
test "each key makes its own move and no other, and the screen shows the result" {
  (machine, puzzle) = (each(Machine.all), each(3, 4))
  var sitting = Sitting.new(new_game(machine, puzzle)), rng = random.new(puzzle)
  var twin = Play.new(Game.new(machine, puzzle))
  keys = "123456123456123456eeee\x1b07anuy "
  while not twin.game.drive.is_out() {
    at = rng.below(keys.size)
    match keys[at] {
      '1'..='6' => twin.choose(keys[at] - '1')
      'e' => twin.start_erase()
      'u' => twin.take_back()
      '\x1b' => twin.cancel()
      else => {}
    }

    sitting.press(keys[at..at + 1])
    screen = sitting.screen()
    play = sitting.play()
    expect play.step == twin.step and play.game.history == twin.game.history
    expect play.game.drive == twin.game.drive
    expect screen.contains("Your drive died") == twin.game.drive.is_out()

    shown = twin.shown_drive()
    for id in 0..6 { expect screen.block(id) == block_lines(shown, id) }

    rows = screen.scores().map(single_spaced)
    expect rows.has(score_row("You", shown))
    for opponent in twin.game.opponents {
      expect rows.has(score_row(opponent.rival.title, opponent.drive))
    }

    heading = if twin.step is :moving(_, _) { "Move" } else { "Write {twin.game.rounds + 1}" }
    expect twin.game.drive.is_out()
      or single_spaced(screen.heading()).starts_with("{heading} {twin.file_in_hand()} ")
  }

  expect twin.game.drive.moves > 0 and twin.take_backs_left < 3
}

// Presses these keys one at a time. Returns the history on the screen at each write.
fn histories_during(edit sitting: Sitting, keys: Str) -> List<List<Write>> {
  var histories = sitting.screens(keys).map(history_on)
  histories.dedup()
  histories
}

test "a gives the same writes and deletes however I play, and n gives the machine's next puzzle" {
  (key, machine) = each(("5", Machine.print_shop), ("6", Machine.film_studio))
  var sitting = Sitting.new(menu)
  first = histories_during(edit sitting, key + played(:by_job, machine, 1).keys)
  second = histories_during(edit sitting, "a" + played(:careful, machine, 1).keys)
  expect 60 < second.size < first.size and second == first[..second.size]
  expect second.any(history => not history[27].deletes.is_empty())

  sitting.press("n")
  expect sitting.screen() == screen_after(menu, "n{key}")
}
