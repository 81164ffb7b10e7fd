// A Session runs the view with no terminal.
import codec
import sha256 { Sha256 }
import ./level { Level }
import ./rules/rival { Rival, turn_keys }
import ./workload { Puzzle }

// Returns the text on the screen after these keys are typed, and then some time has passed.
fn screen_after(keys: Str, puzzle: Puzzle = 1, seconds: Size = 0, level: Level = :weather) -> Text {
  screen_of(Game.new(level, puzzle), keys, seconds)
}

fn screen_of(take game: Game, keys: Str, seconds: Size) -> Text {
  var play = Play.new(game), session = ui.Session.new((78, 24))
  session.send_keys(keys, uses_alt: false)
  for _ in 0..10 * seconds {
    _ = session.render((edit provider) => with ui.View = edit provider { show(edit play) })
    session.advance(100ms)
  }

  session.render((edit provider) => with ui.View = edit provider { show(edit play) }).text()
}

// The numbers of the blocks that the game would start to erase, after these keys.
fn erasable_after(keys: Str, puzzle: Puzzle) -> List<Int> {
  [1, 2, 3, 4, 5, 6].filter(block => {
    screen_after("{keys}e{block}", puzzle).contains("It's still alive in block {block}.")
  })
}

// Ten writes, which leave only gps.db alive in block 1.
const opening = "2112122133"

// Fills the drive in order, up to its last free page.
const nearly_full = "11112222333344445555666"

test "the board shows the drive, the incoming write, the history and the scores" {
  expect screen_after(opening).lines()
    == """
      ERASE BY THE BLOCK                                   Weather station, puzzle 1
      ╭ 1 ♥♥♥ ────╮╭ 2 ♥♥♥ ────╮╭ 3 ♥♥♥ ────╮╭ 4 ♥♥♥ ────╮╭ 5 ♥♥♥ ────╮╭ 6 ♥♥♥ ────╮
      │gps.db    -││░░░░░░░░░░░││temp.log  1││           ││           ││           │
      │░░░░░░░░░░░││rain.log  0││wind.log  2││           ││           ││           │
      │░░░░░░░░░░░││cert.pem  -││           ││           ││           ││           │
      │░░░░░░░░░░░││98.zip    -││           ││           ││           ││           │
      ╰───────────╯╰───────────╯╰───────────╯╰───────────╯╰───────────╯╰───────────╯
      Write 11  rain.log ··■·■···■···■···■···■······■  hot, about every 4 writes
      Write it to which block?

      The last 28 writes, with the newest at the right
      wind.log ■··■··■··■■··■·■···■····■·■·    98.zip   ·······················■····
      temp.log ·■···■·■···■··■··■···■···■··    99.zip   ····························
      rain.log ··■·■···■···■···■···■······■    ui.ttf   ····························
      boot.img ····························    mast.cfg ····························
      site.map ····························    gps.db   ··················■·········
      logo.png ····························
      help.txt ····························
      cert.pem ······················■·····

      You    10 written  0 moved  ■░░░♥3  ░■■■♥3  ■■··♥3  ····♥3  ····♥3  ····♥3
      Greedy 10 written  0 moved  ░■░■♥3  ░■■░♥3  ■■··♥3  ····♥3  ····♥3  ····♥3
      Sorter 10 written  0 moved  ░░■░♥3  ■■■·♥3  ░■■·♥3  ····♥3  ····♥3  ····♥3
      1-6 write there   e erase a block   u take back (3)   ? help   q menu
      """.lines()
}

test "every level's files fit on the board" {
  files = each(Level.all).files()
  expect files.size <= 2 * history_rows and Set.of(files).size == files.size
  expect files.all(file => file.size <= name_width)
}

test "a full block is refused" { expect screen_after("11111").contains("Block 1 is full.") }

test "erasing asks where each survivor goes, and then costs a heart" {
  expect screen_after("{opening}e").contains("Erase which block?")
  expect screen_after("{opening}e2").contains("Move      rain.log")
  expect screen_after("{opening}e24").contains("Move      cert.pem")
  expect screen_after("{opening}e24").contains("│temp.log  1││rain.log  0│")

  erased = screen_after("{opening}e2455")
  expect erased.contains("│gps.db    -││           ││temp.log  1││rain.log  0││cert.pem  -│")
  expect erased.contains("2 ♥♥ ") and erased.contains("Write 11") and erased.contains(" 3 moved")
}

test "Esc takes back an unfinished erase" {
  expect screen_after("{opening}e24\x1b") == screen_after(opening)
}

test "a refused erase or move says why, and asks again" {
  expect screen_after("e1").contains("Block 1 is already empty.")
  expect screen_after("1e11").contains("Block 1 is the one being erased.")
  expect screen_after("1e112") == screen_after("1e12")
}

test "a write that gives up the last chance to win back a page has to be chosen twice in a row" {
  expect screen_after("{nearly_full}6").contains("That leaves no room to erase, ever.")
  expect screen_after("{nearly_full}6").contains("23 written")
  expect screen_after("{nearly_full}616") == screen_after("{nearly_full}6")
  expect screen_after("{nearly_full}66").contains("You    24 written")
}

test "there's no warning if the only erases that a write rules out would win nothing back" {
  keys = "11212221344433e23555e3456266e526333e63555e35666e563333e6555e3e133335111e51666e161111"
    + "e6555e15111166"
  expect erasable_after(keys, puzzle: 2) == [2, 4]
  expect erasable_after("{keys}6", puzzle: 2).is_empty()
  expect screen_after(keys, puzzle: 2).contains("You    68 written")
  expect screen_after("{keys}6", puzzle: 2).contains("You    69 written")
}

test "once the player is out, keys do nothing, and the rivals play on" {
  expect screen_after("{nearly_full}66").contains("The writes go on without you")
  expect screen_after("{nearly_full}66ue11") == screen_after("{nearly_full}66")

  ending = screen_after("{nearly_full}66", seconds: 10)
  expect ending.contains("died after 24 writes: it had no room to use its last 18 erases.")
  expect ending.contains("\nSorter wins, 52 writes ahead of you.")
}

test "a whole game can be won" {
  keys = "112211332233444e1111145555e333336666e44444e55555e44e34443333e55555"
    + "e66666e3e233332e5e155552221111e22222e66666e11111e22222e666e4664444"
  ending = screen_after(keys, puzzle: 4)
  expect ending.contains("Your drive died after 84 writes: every block is full and worn out.")
  expect ending.contains("You win! You outlasted both rivals, by 8 writes.")
}

test "a tie isn't a win" {
  keys = "11211223323e11341114e3e13344335e31115153333e44e545455546666e55"
    + "55e454444e66666e4e244442222e66666e22222e66666e2222e32333e535555"
  expect screen_after(keys, puzzle: 32).contains("You outlasted Greedy. You tied with Sorter")
}

// The two lines that end the game of these keys, once all three drives have these scores.
fn ending_of(level: Level, puzzle: Puzzle, keys: Str, scores: (Int, Int, Int)) -> (Text, Text) {
  lines = screen_after(keys, puzzle, seconds: 1, level: level).lines()
  expect lines[20].starts_with("You    {scores.0} written") and lines[20].ends_with("out")
  expect lines[21].starts_with("Greedy {scores.1} written") and lines[21].ends_with("out")
  expect lines[22].starts_with("Sorter {scores.2} written") and lines[22].ends_with("out")
  (lines[7], lines[8])
}

test "a perfect game that's tied is told that no drive can do better" {
  shop = "11112222333e11e21341144224e35252656633335e3333e4e5634e6e344435e1e255"
    + "35663366111e4e522122e64444e25555662626e11e4e5111444e642552556666"
  studio = "11112232243343555e3566663e633e534455565e333e533555e45444466e444e3e56"
    + "3e1e24343e613551e4155412424226e16e2661111e62e1222111166664e22222"
  (level, puzzle, keys, greedy) =
    each((Level.print_shop, 134, shop, 84), (Level.film_studio, 1442, studio, 77))

  (cause, told) = ending_of(level, puzzle, keys, scores: (96, greedy, 96))
  expect cause == "Your drive died after 96 writes: every block is full and worn out."
  expect told == "You outlasted Greedy. You tied with Sorter, and no drive can do better."
}

test "a tie at 95 is told that one more write would win, and that write does" {
  tie = "1111222233343e1e24455e3451516661162233332e52555e6e2e35666e52e4e16442"
    + "44122113133555e4e6e11544e54466665155513e221e4e6426e3666233323444"
  expect ending_of(:print_shop, 42, tie, scores: (95, 83, 95)).1
    == "You outlasted Greedy. You tied with Sorter, so one more write would win."

  win = "1213212424454e22561e426542646e152143e6143131e336e1e436e5351e2352156e"
    + "32315612332e646e5e23446525e14526e4156212e3e613e51453564356436564"
  expect ending_of(:print_shop, 42, win, scores: (96, 83, 95)).1
    == "You win! You outlasted both rivals, by 1 write."
}

test "a rival's perfect game wins as any other does" {
  keys = "1231214142e1415261564153e2216562323e6662e36363e4e24e1e63412163e52164"
    + "e3216345633e12e45354e2121524e5e611426465e32e4563455633344e545555"
  expect ending_of(:print_shop, 134, keys, scores: (95, 84, 96)).1
    == "You outlasted Greedy. Sorter wins, 1 write ahead of you."
}

test "outlasting one rival isn't a win" {
  keys = "111212332334244e111114e1566e2555111162e62226666e33333e44444e33"
    + "3e6336666e44444e6e56666555e4454e2422224e55555e22222e5555e353333"
  expect screen_after(keys, puzzle: 14, seconds: 1)
    .contains("You outlasted Greedy. Sorter wins, 1 write ahead")
}

test "a tie between the rivals isn't a win for either" {
  ending = screen_after("{nearly_full}66", puzzle: 154, seconds: 5, level: :observatory)
  expect ending.contains("\nGreedy 57 written") and ending.contains("\nSorter 57 written")
  expect ending.lines().has("Greedy and Sorter tie, 33 writes ahead of you.")
}

test "in every order of finishing, the verdict names all who came first, and only one can win" {
  scores = [24, 28, 32, 94, 95, 96]
  (player, greedy, sorter) = (each(scores), each(scores), each(scores))
  var play = Play.new(game.finished_game(player, greedy, sorter))
  var session = ui.Session.new((78, 24))
  screen = session.render((edit provider) => with ui.View = edit provider { show(edit play) })
  line = screen.text().lines()[8]
  expect line.ends_with(".")

  best = max(player, max(greedy, sorter))
  is_tie = [player, greedy, sorter].count(score => score == best) > 1
  expect line.contains(" tie") == is_tie
  expect line.contains("You win") == (player == best and not is_tie)
  expect line.contains("You tied") == (player == best and is_tie)
  expect line.contains(" {(best - player).with_noun("write", "writes")} ahead") == (player < best)
  expect line.contains("one more write would win") == (player == best and is_tie and best < 96)
  expect line.contains("no drive can do better") == (player == best and is_tie and best == 96)
  for (name, score) in [("Greedy", greedy), ("Sorter", sorter)] {
    expect line.contains("{name} wins") == (score == best and not is_tie)
    expect line.replace("You outlasted {name}.", "").contains(name) == (score == best)
  }

  color: Color = if player == best and not is_tie { :green } else { :yellow }
  expect screen.runs()[8] == [run(line.pad_end(78), Style { color, bold: true })]
}

// The keys for a whole game that copies a rival, apart from how often it parks cold files.
fn keys_copying(model: Rival, parks: Int, level: Level, puzzle: Puzzle) -> Text {
  var (writes, history) = workload.start(level, puzzle)
  var played = Drive.new(), keys = ""
  history.record(writes.next())
  while not played.is_dead() {
    keys.add(turn_keys(model, parks, edit played, history))
    history.record(writes.next())
    played.delete(history.just_deleted())
  }

  keys
}

fn ending_after_copying(model: Rival, parks: Int, level: Level, puzzle: Puzzle) -> Text {
  screen_after(keys_copying(model, parks, level, puzzle), puzzle, seconds: 3, level: level)
}

// The player can make every move that a rival makes, and it gets them the same score.
test "with no deletes, copying Greedy loses, copying Sorter ties, and careful play wins" {
  (level, greedy, sorter, careful) = each(
    (Level.weather, 59, 72, 80),
    (Level.laptop, 67, 84, 88),
    (Level.build, 66, 78, 86),
    (Level.observatory, 55, 66, 69),
  )

  loss = ending_after_copying(:greedy, 0, level, puzzle: 2)
  expect loss.contains("\nYou    {greedy} written")
  expect loss.lines().has("Sorter wins, {sorter - greedy} writes ahead of you.")

  tie = ending_after_copying(:sorter, 1, level, puzzle: 2)
  expect tie.contains("\nYou    {sorter} written")
  expect tie.lines().has("You outlasted Greedy. You tied with Sorter, so one more write would win.")

  win = ending_after_copying(:sorter, 6, level, puzzle: 2)
  expect win.contains("\nYou    {careful} written")
  expect win.lines().has("You win! You outlasted both rivals, by {careful - sorter} writes.")
}

// A change to any character or color on the board means recording these hashes again.
test "each machine keeps every screen of a whole game, and its colors" {
  (level, recorded) = each(
    (Level.weather, "f37d82cde61def80"),
    (Level.laptop, "fd1873083d0c16d3"),
    (Level.build, "48b21734ef078229"),
    (Level.observatory, "666d537975b8018f"),
    (Level.print_shop, "b02e077ff6679afb"),
    (Level.film_studio, "c006c08f5207f61a"),
  )

  var play = Play.new(Game.new(level, 2)), session = ui.Session.new((78, 24)), hash = Sha256.new()
  for key in keys_copying(:sorter, 6, level, puzzle: 2).chars {
    session.send_keys("{key}")
    screen = session.render((edit provider) => with ui.View = edit provider { show(edit play) })
    expect level.has_deletes() or not screen.text().contains("×")
    for Run { text, style, .. } in screen.runs().flat_map(row => row) {
      hash.add("{text} {style.color} {style.bold} {style.dim} {style.reverse}\n")
    }
  }

  expect play.game.drive.is_dead() and (level.has_deletes() or play.game.is_over())
  expect codec.hex(hash.digest()[..8]) == recorded
}

// A game whose writes are a script for `game.scripted_game`. The letters from a on stand for the
// level's files in order, x for its last, and a dot for one that has no row.
fn scripted(level: Level, script: Str) -> Game {
  files = level.files()
  game.scripted_game(level, script, letter => match letter {
    '.' => "other"
    'x' => files[files.size - 1]
    else => files[Int(letter) - Int('a')]
  })
}

fn scripted_screen(level: Level, script: Str, keys: Str, seconds: Size = 0) -> Text {
  screen_of(scripted(level, script), keys, seconds)
}

const three_deleted = "a b c d x-abc e"

test "deletes show in the drives, the history and a line of their own before any key" {
  expect scripted_screen(:weather, three_deleted, "1111").lines()
    == """
      ERASE BY THE BLOCK                                   Weather station, puzzle 1
      ╭ 1 ♥♥♥ ────╮╭ 2 ♥♥♥ ────╮╭ 3 ♥♥♥ ────╮╭ 4 ♥♥♥ ────╮╭ 5 ♥♥♥ ────╮╭ 6 ♥♥♥ ────╮
      │░░░░░░░░░░░││           ││           ││           ││           ││           │
      │░░░░░░░░░░░││           ││           ││           ││           ││           │
      │░░░░░░░░░░░││           ││           ││           ││           ││           │
      │boot.img  -││           ││           ││           ││           ││           │
      ╰───────────╯╰───────────╯╰───────────╯╰───────────╯╰───────────╯╰───────────╯
      Write 5   gps.db   ···························■  cold, no rhythm seen
      Write it to which block?
      Just deleted: wind.log, temp.log, rain.log
      The last 28 writes, with the newest at the right
      wind.log ·······················■···×    98.zip   ····························
      temp.log ························■··×    99.zip   ····························
      rain.log ·························■·×    ui.ttf   ····························
      boot.img ··························■·    mast.cfg ····························
      site.map ····························    gps.db   ···························■
      logo.png ····························
      help.txt ····························
      cert.pem ····························

      You     4 written  0 moved  ░░░■♥3  ····♥3  ····♥3  ····♥3  ····♥3  ····♥3
      Greedy  4 written  0 moved  ░░░■♥3  ····♥3  ····♥3  ····♥3  ····♥3  ····♥3
      Sorter  4 written  0 moved  ░░░■♥3  ····♥3  ····♥3  ····♥3  ····♥3  ····♥3
      1-6 write there   e erase a block   u take back (3)   ? help   q menu
      """.lines()
}

test "a delete frees no page until its block is erased, and is named until its write is taken" {
  waiting = scripted_screen(:weather, three_deleted, "1111")
  expect scripted_screen(:weather, three_deleted, "1111e1\x1b") == waiting
  expect scripted_screen(:weather, three_deleted, "11111").contains("Block 1 is full.")

  erased = scripted_screen(:weather, three_deleted, "1111e12")
  expect erased.contains("│           ││boot.img  -││           │")
  expect erased.contains("You     4 written  1 moved  ····♥2  ■···♥3  ····♥3")
  expect erased.contains("Write 5   gps.db")

  for keys in ["1", "e", "e1", "e12"] {
    screen = scripted_screen(:weather, three_deleted, "1111{keys}")
    expect screen.lines().has("Just deleted: wind.log, temp.log, rain.log")
  }

  expect not scripted_screen(:weather, three_deleted, "11112").contains("deleted")
}

test "the delete of a file from before the game shows, and changes no drive" {
  deleted = scripted_screen(:weather, "a | b c-a", "1").lines()
  kept = scripted_screen(:weather, "a | b c", "1").lines()
  expect deleted.any(line => line.starts_with("wind.log ·························■·×"))
  expect deleted[..7] == kept[..7] and deleted[20..] == kept[20..]
}

test "where files are deleted, the guess says how long one lives" {
  script = "b a . . . . .-a .-b . b . a . . . a-b . . . . . . . .-a . | a . b"
  screen = scripted_screen(:print_shop, script, "11")
  expect screen.contains("\nink.log  ·■····×····■···■·······×·■··")
  expect screen.contains("│ink.log   4│")
  expect screen.lines()
    .has("Write 3   card.doc ■······×·■·····×···········■  warm, lives about 7 writes")
}

test "a page shows no guess if its file has no whole life, or has missed two beats" {
  past = ". . .-c . d . . .-d . . . . . . . . . . . |"
  late = scripted_screen(:print_shop, "{past} c . d . . . . . .", "12122233")
  expect late.contains("│card.ps   -│") and late.contains("│card.pdf  -│")

  due = scripted_screen(:print_shop, "{past} c . . d . . . . .", "12212233")
  expect due.contains("│card.pdf  1│")
}

test "the longest guess and the longest list of deletes both fit" {
  screen = scripted_screen(:print_shop, "x {". ".repeat(26)}| x-efij", "")
  expect screen.contains("warm, lives about 27 writes")
  expect screen.lines().has("Just deleted: menu.doc, menu.jpg, sign.doc, sign.jpg")
}

// With the keys of `nearly_full`, this leaves only a alive in block 1, and x waiting.
const before_last_page = "b b b a b c d e f f g g h h i i j j k l m n o x"

test "the warning takes no account of a delete that's coming, and says that one could" {
  warned = scripted_screen(:print_shop, "{before_last_page} c-a", "{nearly_full}6")
  expect warned == scripted_screen(:print_shop, "{before_last_page} c", "{nearly_full}6")
  expect warned.lines()
    .has("After that, only a delete could make room to erase. Press e, or 6 to insist.")

  expect not warned.contains("ever")
}

test "a delete that comes with the next write saves the drive" {
  script = "{before_last_page} c-a"
  expect scripted_screen(:print_shop, script, "{nearly_full}66").contains("No page is free.")

  erased = scripted_screen(:print_shop, script, "{nearly_full}66e1")
  expect erased.contains("You    24 written  0 moved  ····♥2") and erased.contains("Write 25")
}

test "a delete that comes one write later finds the drive out, and leaves it as it was" {
  script = "{before_last_page} c d-a" + " b c".repeat(10)
  out = scripted_screen(:print_shop, script, "{nearly_full}66").lines()
  expect out[7] == "Your drive died after 24 writes: it had no room to use its last 18 erases."

  later = scripted_screen(:print_shop, script, "{nearly_full}66e1", seconds: 1).lines()
  expect later[11].words().list()[..2] is ["ink.log", marks] and marks.contains("×")
  expect later[5].starts_with("│ink.log") and later[7] == out[7] and later[20] == out[20]

  var played = scripted(:print_shop, script)
  for round in 0..24 { played.place(round / 4) }
  expect played.opponents.all(opponent => game.live_files(opponent.drive).has("ink.log"))
  played.play_on()
  expect played.opponents.all(opponent => not game.live_files(opponent.drive).has("ink.log"))
}

test "a write that needed the warning needs it again once it's taken back" {
  script = "{before_last_page} c-a"
  for keys in ["", "6", "66"] {
    expect scripted_screen(:print_shop, script, "{nearly_full}66u{keys}")
      == scripted_screen(:print_shop, script, "{nearly_full}{keys}").replace("back (3)", "back (2)")
  }
}

test "u says so if the latest write put a rival out, and uses no take-back" {
  keys = keys_copying(:sorter, 6, :weather, puzzle: 2)
  var play = Play.new(Game.new(:weather, 2)), session = ui.Session.new((78, 24)), pressed = 0
  while not play.game.opponents[0].drive.is_dead() {
    session.send_keys(keys[pressed..pressed + 1])
    _ = session.render((edit provider) => with ui.View = edit provider { show(edit play) })
    pressed += 1
  }

  var expected = screen_after(keys[..pressed], puzzle: 2).lines().map(line => copy line)
  expect expected[21].starts_with("Greedy 59 written") and expected[21].ends_with("out")
  expected[8] = "That write put a drive out, so it can't be taken back."
  expect screen_after("{keys[..pressed]}u", puzzle: 2) == expected.join("\n")
}

// Presses these keys one at a time, and returns the screen after each.
fn Play.screens(edit self, keys: Str) -> List<Text> {
  var session = ui.Session.new((78, 24)), screens = List<Text>()
  for key in keys.chars {
    session.send_keys("{key}")
    screen = session.render((edit provider) => with ui.View = edit provider { show(edit self) })
    screens.push(screen.text())
  }

  screens
}

test "after three writes are taken back and made again, every screen is as it would have been" {
  keys = keys_copying(:sorter, 6, :weather, puzzle: 2)
  var plain = Play.new(Game.new(:weather, 2)), redone = Play.new(Game.new(:weather, 2))
  for key in keys[..3].chars { _ = redone.screens("{key}u{key}") }

  expected = plain.screens(keys)[3..].map(screen => screen.replace("back (3)", "back (0)"))
  expect redone.screens(keys[3..]) == expected and redone.take_backs_left == 0
  expect redone.game.opponents.map(opponent => opponent.drive.writes) == [59, 72]
}
