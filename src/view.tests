// A Session runs the view with no terminal.
import random
import ./game { Game }
import ./play { Play }
import ./rules/drive { Drive }
import ./rules/history { Write }
import ./workload

// Starts puzzle 1 of the first level, and fills the drive without erasing.
const lose_quickly = "1" + "1111222233334444555566666"

fn App.screen(edit self, edit session: ui.Session) -> Text {
  session.render((edit provider) => with ui.View = edit provider { show(edit self) }).text()
}

// Returns the text on the screen after these keys are typed.
fn screen_after(keys: Str, size: (Int, Int) = (80, 24)) -> Text {
  var app = App { puzzle: 1 }, session = ui.Session.new(size)
  session.send_keys(keys, uses_alt: false)
  app.screen(edit session)
}

test "the menu starts the chosen level and puzzle" {
  expect screen_after("").contains("4  Observatory")
  expect screen_after("nn2").contains("Laptop, puzzle 3")
  expect screen_after("nn2").contains("You     0 written")
  expect screen_after("5").contains("Print shop, puzzle 1")
  expect screen_after("6").contains("Film studio, puzzle 1")
}

test "the last puzzle is followed by the first" {
  var app = App { puzzle: 99_999 }
  app.next_puzzle()
  expect app.puzzle == 1
}

test "leaving asks first, but only if there's a game to lose" {
  expect screen_after("11q").contains("Leave this game?")
  expect screen_after("11q2eu" + each("n", "\x1b")) == screen_after("11")
  expect screen_after("11qy") == screen_after("")
  expect screen_after("1q") == screen_after("")
  expect screen_after("{lose_quickly}q") == screen_after("")
}

test "after a game, but not during one, a replays it and n starts the next" {
  expect screen_after("{lose_quickly}a") == screen_after("1")
  expect screen_after("{lose_quickly}n") == screen_after("n1")
  expect screen_after("11an") == screen_after("11")
}

test "the help fits the screen, and goes back to where it was opened" {
  keys = each("", "11", "11e1")
  expect screen_after("{keys}?").contains("When a block wears out, move them into it.")
  expect screen_after("{keys}?").contains("Esc back")
  expect screen_after("{keys}?2u" + each("\x1b", "\r", "?", "q")) == screen_after(keys)
}

test "the help explains deletes, and all of it shows on the smallest screen" {
  screen = screen_after("?", size: (78, 24))
  words = screen.words().list().join(" ")
  expect words.contains("deletes of other files, marked × in the history.")
  for ending in ["whole block.", "win.", "full drive.", "to erase.", "them into it."] {
    expect screen.lines().any(line => line.ends_with(ending))
  }

  expect not screen.contains("…")
}

test "a terminal that's too small pauses the game" {
  var app = App { puzzle: 1 }, session = ui.Session.new((80, 24))
  session.send_keys("11")
  _ = app.screen(edit session)
  session.resize(each((77, 24), (80, 23)))
  expect app.screen(edit session).contains("The game needs 78 columns and 24 rows.")

  session.send_keys("2")
  _ = app.screen(edit session)
  session.resize((80, 24))
  expect app.screen(edit session) == screen_after("11")
}

test "any keys are safe, and nothing is cut off" (puzzle: workload.Puzzle, seed: u32) {
  var app = App { puzzle }, session = ui.Session.new((78, 24)), rng = random.new(seed)
  keys = "123456123456123456eee\x1b\x1banq?u"
  for _ in 0..150 {
    at = rng.below(keys.size)
    if app.play is none and keys[at] == 'q' { continue }
    session.send_keys(keys[at..at + 1], uses_alt: false)
    session.advance(100ms)
    expect not app.screen(edit session).contains("…")
  }
}

// Works out the recent writes from the rows under the board, as a player would. A write that no
// row marks comes out with an empty name.
fn history_on(screen: Str) -> List<Write> {
  lines = screen.lines()
  heading = lines.find_where(line => line.starts_with("The last 28 writes")) else panic("{screen}")
  scores = lines.find_where(line => line.starts_with("You  ")) else panic("{screen}")
  var files = List.filled(28, Text("")), deletes = List.filled(28, List<Text>())
  for line in lines[heading + 1..scores] {
    for row in line.words().list().chunks(2) {
      for at, mark in row[1].char_list() {
        if mark == '■' { files[at].add(row[0]) }
        if mark == '×' { deletes[at].push(row[0]) }
      }
    }
  }

  List.filled_by(28, at => Write { file: files[at], deletes: deletes[at] })
}

test "the player is shown every write and delete that the rivals are given" {
  puzzle = each(1, 2, 99_999)
  var app = App { puzzle }, session = ui.Session.new((78, 24)), rng = random.new(puzzle)
  app.start(each(Level.all))
  keys = "123456123456123456ee\x1bu"
  var seen = Set<Text>()
  loop {
    screen = app.screen(edit session)
    play = app.play else panic("a game is under way")
    history = play.game.history
    expect history_on(screen) == history.writes
    seen.extend(history.writes.map(write => write.file))

    named = screen.lines()[9].trim_prefix("Just deleted: ").replace(",", "")
    expect named.words().map(file => copy file) == history.just_deleted()
    if play.game.is_over() {
      // No file's row went untried.
      expect seen == Set.of(play.game.level.files())
      return
    }

    at = rng.below(keys.size)
    session.send_keys(keys[at..at + 1], uses_alt: false)
    session.advance(100ms)
  }
}

// What the screen should say of a block: its title, and then a line for each page.
fn block_lines(drive: Drive, id: Int) -> List<Text> {
  block = drive.blocks[id]
  life = ["♥♥♥", "♥♥", "♥", "worn"][block.wear]
  var lines: List<Text> = ["{id + 1} {life}"]
  for page in block.pages {
    lines.push(if page.is_live { page.file } else { "░░░░░░░░" })
  }

  lines.grow_to(5, "")
  lines
}

// The same, read from the screen, without the border or the guesses beside the names.
fn block_on(screen: Str, id: Int) -> List<Text> {
  screen.lines()[1..6].map(line => {
    name = line.char_list()[13 * id + 1..13 * id + 9].map(letter => "{letter}").join("")
    copy name.replace("─", "").trim()
  })
}

// A player's row, with single spaces: the score, and the drive in miniature.
fn score_row(name: Str, drive: Drive) -> Text {
  var row = "{name} {drive.writes} written {drive.moves} moved"
  for block in drive.blocks {
    row.add(" " + block.pages.map(page => if page.is_live { "■" } else { "░" }).join(""))
    row.add("·".repeat(4 - block.pages.size) + ["♥3", "♥2", "♥1", ""][block.wear])
  }

  if drive.is_dead() { "{row} out" } else { row }
}

// The proofs end at Play, so this covers the way there from the keys, and back to the screen.
test "each key makes its own move and no other, and the screen shows the result" {
  (level, puzzle) = (each(Level.all), each(3, 4))
  var app = App { puzzle }, session = ui.Session.new((78, 24)), rng = random.new(puzzle)
  app.start(level)
  var twin = Play.new(Game.new(level, puzzle))
  keys = "123456123456123456eeee\x1b07anuy "
  while not twin.game.drive.is_dead() {
    at = rng.below(keys.size)
    match keys[at] {
      '1'..='6' => twin.choose(keys[at] - '1')
      'e' => twin.start_erase()
      'u' => twin.take_back()
      '\x1b' => twin.cancel()
      else => {}
    }

    session.send_keys(keys[at..at + 1], uses_alt: false)
    screen = app.screen(edit session)
    play = app.play else panic("a game is under way")
    expect play.step == twin.step and play.game.history == twin.game.history
    expect play.game.drive == twin.game.drive
    expect screen.contains("Your drive died") == twin.game.drive.is_dead()

    shown = twin.shown_drive()
    for id in 0..6 { expect block_on(screen, id) == block_lines(shown, id) }

    rows = screen.lines().map(line => line.words().list().join(" "))
    expect rows.has(score_row("You", shown))
    for opponent in twin.game.opponents {
      expect rows.has(score_row(opponent.rival.title, opponent.drive))
    }

    heading = if twin.step is :moving(_, _) { "Move" } else { "Write {twin.game.rounds + 1}" }
    expect twin.game.drive.is_dead() or rows[7].starts_with("{heading} {twin.file_in_hand()} ")
  }

  expect twin.game.drive.moves > 0 and twin.take_backs_left < 3
}

test "grouping by job wins a game on each machine with deletes, through the real keys" {
  (key, level) = each(("5", Level.print_shop), ("6", Level.film_studio))
  (game, keys) = play.played(:by_job, level, 2)
  screen = screen_after("n{key}{keys}")
  expect screen.contains("You    {game.drive.writes} written") and screen.contains("You win!")
}

// Presses these keys one at a time. Returns the history on the screen at each write.
fn App.histories(edit self, edit session: ui.Session, keys: Str) -> List<List<Write>> {
  var histories = List<List<Write>>()
  for key in keys.chars {
    session.send_keys("{key}")
    histories.push(history_on(@screen(edit session)))
  }

  histories.dedup()
  histories
}

test "a gives the same writes and deletes however I play, and n gives the machine's next puzzle" {
  (key, level) = each(("5", Level.print_shop), ("6", Level.film_studio))
  var app = App { puzzle: 1 }, session = ui.Session.new((78, 24))
  first = app.histories(edit session, key + play.played(:by_job, level, 1).1)
  second = app.histories(edit session, "a" + play.played(:trick, level, 1).1)
  expect 60 < second.size < first.size and second == first[..second.size]
  expect second.any(history => not history[27].deletes.is_empty())

  session.send_keys("n")
  expect app.screen(edit session) == screen_after("n{key}", size: (78, 24))
}

// Starts puzzle 3 of Print shop.
const print_shop = "nn5"

// The smallest screen after these keys.
fn small_screen(keys: Str) -> Text { screen_after(keys, size: (78, 24)) }

// The same screen, with another number of take-backs left.
fn with_left(screen: Str, left: Int) -> Text {
  screen.replace("u take back (3)", "u take back ({left})")
}

// The same screen, with a message in place of the usual question.
fn with_message(screen: Str, message: Str) -> Text {
  expect screen.lines()[8] == "Write it to which block?"
  screen.replace("Write it to which block?", message)
}

const stale = "░░░░░░░░"

test "u takes back a write, and the arrival of the next with its deletes" {
  slipped = small_screen("{print_shop}11")
  expect slipped.contains("Write 3 ") and block_on(slipped, 0)[1..] == [stale, "ink.log", "", ""]

  back = small_screen("{print_shop}11u")
  expect back == with_left(small_screen("{print_shop}1"), 2)
  expect back.contains("Write 2   ink.log") and back.lines()[9].count("menu.") == 4
  expect back.count(" 1 written  0 moved  ■···♥3  ····♥3") == 3
  expect block_on(back, 0)[1..] == ["card.pdf", "", "", ""]
  expect back.lines()[23] == "1-6 write there   e erase a block   u take back (2)   ? help   q menu"

  mended = small_screen("{print_shop}11u2")
  expect mended.contains("Write 3 ") and mended.lines()[9].count("card.") == 3
  expect block_on(mended, 0)[1..] == [stale, "", "", ""]
  expect block_on(mended, 1)[1..] == ["ink.log", "", "", ""]
}

test "u takes back a whole erase, and nothing before it" {
  erased = small_screen("{print_shop}1111e122")
  expect block_on(erased, 0) == ["1 ♥♥", "", "", "", ""]
  expect block_on(erased, 1)[1..] == ["ink.log", "menu.doc", "", ""]

  back = small_screen("{print_shop}1111e122u")
  expect back == with_left(small_screen("{print_shop}1111"), 2)
  expect block_on(back, 0) == ["1 ♥♥♥", stale, stale, "ink.log", "menu.doc"]
  expect block_on(back, 1) == ["2 ♥♥♥", "", "", "", ""]
  expect back.contains("You     4 written  0 moved") and back.contains("Write 5   card.doc")
  expect small_screen("{print_shop}1111e122uu") == with_message(back, "Nothing to take back.")
}

test "a canceled erase, a refused key and the help aren't moves" {
  expect small_screen("{print_shop}1111e12u") == small_screen("{print_shop}1111")
  expect small_screen("{print_shop}1111e12u1").contains("Block 1 is full.")

  back = small_screen("{print_shop}1111e12u1?\x1bu")
  expect back == with_left(small_screen("{print_shop}111"), 2)
  expect back.contains("Write 4   menu.doc") and block_on(back, 0)[4] == ""
}

test "Alt-u is Esc and then u, also during an erase" {
  expect small_screen("{print_shop}11e1\x1bu") == with_left(small_screen("{print_shop}1"), 2)
}

test "a game has three take-backs" {
  start = small_screen(print_shop)
  expect start.contains("u take back (3)")
  expect small_screen("{print_shop}u") == with_message(start, "Nothing to take back.")

  spent = with_left(start, 0)
  expect small_screen("{print_shop}1u1u1u") == spent
  expect small_screen("{print_shop}1u1u1uu") == with_message(spent, "No take-backs left.")

  kept = small_screen("{print_shop}1u1u1uu1u")
  expect kept == with_message(with_left(small_screen("{print_shop}1"), 0), "No take-backs left.")
  expect block_on(kept, 0)[1] == "card.pdf"
}

test "each new game has three again, and nothing to take back" {
  lost = "11u1u1u" + lose_quickly[1..]
  (keys, fresh) =
    each(("{print_shop}1u1u1uu1uqy5", print_shop), ("{lost}a", "1"), ("{lost}n", "n1"))
  expect small_screen(keys) == small_screen(fresh) and small_screen(keys).contains("back (3)")
  expect small_screen("{keys}u") == with_message(small_screen(fresh), "Nothing to take back.")
}

test "u only dismisses the warning, which then comes again" {
  waiting = "6" + "123456".repeat(3) + "12345"
  warned = small_screen("{waiting}6")
  expect warned.lines()
    .has("After that, only a delete could make room to erase. Press e, or 6 to insist.")

  dismissed = small_screen("{waiting}6u")
  expect dismissed == small_screen(waiting)
  expect dismissed.contains("Write 24 ") and dismissed.contains("u take back (3)")
  expect small_screen("{waiting}6u6") == warned
}
