import codec
import sha256 { Sha256 }
import ./app { App }
import ./machine { Machine }
import ./play { played }
import ./tests/screen {
  Sitting, before_last_page, nearly_full, new_game, opening, screen_after, scripted, weather,
}

test "the board shows the drive, the incoming write, the history and the scores" {
  expect screen_after(weather, opening).text == """
    ERASE BY THE BLOCK                                   Weather station, puzzle 1
    ╭ 1 ♥♥♥ ────╮╭ 2 ♥♥♥ ────╮╭ 3 ♥♥♥ ────╮╭ 4 ♥♥♥ ────╮╭ 5 ♥♥♥ ────╮╭ 6 ♥♥♥ ────╮
    │gps.db    -││░░░░░░░░░░░││temp.log  1││           ││           ││           │
    │░░░░░░░░░░░││rain.log  0││wind.log  2││           ││           ││           │
    │░░░░░░░░░░░││cert.pem  -││           ││           ││           ││           │
    │░░░░░░░░░░░││98.zip    -││           ││           ││           ││           │
    ╰───────────╯╰───────────╯╰───────────╯╰───────────╯╰───────────╯╰───────────╯
    Write 11  rain.log ··■·■···■···■···■···■······■  hot, about every 4 writes
    Write it to which block?

    The last 28 writes, with the newest at the right
    wind.log ■··■··■··■■··■·■···■····■·■·    98.zip   ·······················■····
    temp.log ·■···■·■···■··■··■···■···■··    99.zip   ····························
    rain.log ··■·■···■···■···■···■······■    ui.ttf   ····························
    boot.img ····························    mast.cfg ····························
    site.map ····························    gps.db   ··················■·········
    logo.png ····························
    help.txt ····························
    cert.pem ······················■·····

    You    10 written  0 moved  ■░░░♥3  ░■■■♥3  ■■··♥3  ····♥3  ····♥3  ····♥3
    Greedy 10 written  0 moved  ░■░■♥3  ░■■░♥3  ■■··♥3  ····♥3  ····♥3  ····♥3
    Sorter 10 written  0 moved  ░░■░♥3  ■■■·♥3  ░■■·♥3  ····♥3  ····♥3  ····♥3
    1-6 write there   e erase a block   u take back (3)   ? help   q menu
    """
}

test "every machine's files fit on the board" {
  files = each(Machine.all).files()
  expect files.size <= 2 * history_rows and Set.of(files).size == files.size
  expect files.all(file => file.size <= name_width)
}

test "a full block is refused" {
  expect screen_after(weather, "11111").contains("Block 1 is full.")
}

test "erasing asks where each survivor goes, and then costs a heart" {
  expect screen_after(weather, "{opening}e").contains("Erase which block?")
  expect screen_after(weather, "{opening}e2").contains("Move      rain.log")
  expect screen_after(weather, "{opening}e24").contains("Move      cert.pem")
  expect screen_after(weather, "{opening}e24").contains("│temp.log  1││rain.log  0│")

  erased = screen_after(weather, "{opening}e2455")
  expect erased.contains("│gps.db    -││           ││temp.log  1││rain.log  0││cert.pem  -│")
  expect erased.contains("2 ♥♥ ") and erased.contains("Write 11") and erased.contains(" 3 moved")
}

// These are written out, so that a slip in look.stet can't change the tests too.
const bold = Style { bold: true }
const dim = Style { dim: true }
const bold_red = Style { color: :red, bold: true }

test "the borders and the line of keys show which blocks can be chosen" {
  expect screen_after(weather, opening).borders() == [dim, dim, bold, bold, bold, bold]

  choosing = screen_after(weather, "{opening}e")
  expect choosing.borders() == [bold, bold, bold, dim, dim, dim]
  expect choosing.keys() == "1-6 erase that block   Esc cancel"

  moving = screen_after(weather, "{opening}e2")
  expect moving.borders() == [dim, bold_red, bold, bold, bold, bold]
  expect moving.keys() == "1-6 move it there   Esc cancel the whole erase"
}

test "a file's color shows its heat, and the one in hand is in reverse" {
  (keys, in_hand) = each((opening, "rain.log"), ("{opening}e24", "cert.pem"))
  screen = screen_after(weather, keys)
  for file in ["temp.log", "wind.log", "rain.log", "gps.db", "cert.pem", "98.zip"] {
    style = Style {
      color: if file.ends_with(".log") { :red } else { :cyan },
      reverse: file == in_hand,
    }

    expect screen.page_styles(file) == [style] and screen.history_style(file) == style
  }

  expect screen.page_styles("░").size >= 4 and screen.page_styles("░").all(style => style == dim)
  expect screen_after(new_game(:laptop, 1), "1111").history_style("book.tex").color == :yellow
}

test "e starts an unfinished erase again" {
  again = screen_after(weather, "{opening}e24e")
  expect again == screen_after(weather, "{opening}e")
  expect again.block(1).has("rain.log") and again.block(3)[1..] == ["", "", "", ""]
  expect again.score_of("You").contains(" 0 moved")
}

test "a worn-out block can't be erased, and another can be chosen with no second e" {
  keys = "1e121e121e121"
  worn = screen_after(weather, keys)
  expect worn.block(0)[0] == "1 worn" and worn.score_of("You").contains(" 4 written  3 moved")

  message = "Block 1 is worn out, and can't be erased again."
  expect screen_after(weather, "{keys}e1").message_runs() == [run(message.pad_end(78), bold_red)]
  expect screen_after(weather, "{keys}e12").message()
    == "It's still alive in block 2. Move it to which block?"
}

test "an erase needs room for its survivors, and may take the last free page" {
  expect screen_after(weather, "{nearly_full}e2").message()
    == "The other blocks have no room for what's alive in block 2."
  expect screen_after(weather, "{nearly_full}e214").message() == "Block 4 is full."

  erased = screen_after(weather, "{nearly_full}e2146")
  expect erased.block(0) == ["1 ♥♥", "", "", "", ""] and erased.block(5).last() == "gps.db"
  expect erased.heading().starts_with("Write 24 ")
}

test "Esc cancels an unfinished erase" {
  expect screen_after(weather, "{opening}e24\x1b") == screen_after(weather, opening)
}

test "a refused erase or move says why, and asks again" {
  expect screen_after(weather, "e1").contains("Block 1 is already empty.")
  expect screen_after(weather, "1e11").contains("Block 1 is the one being erased.")
  expect screen_after(weather, "1e112") == screen_after(weather, "1e12")
}

test "a write that gives up the last chance to win back a page has to be chosen twice in a row" {
  expect screen_after(weather, "{nearly_full}6").contains("That leaves no room to erase, ever.")
  expect screen_after(weather, "{nearly_full}6").contains("23 written")
  expect screen_after(weather, "{nearly_full}616") == screen_after(weather, "{nearly_full}6")
  expect screen_after(weather, "{nearly_full}66").contains("You    24 written")
}

// The numbers of the blocks that the game would start to erase, after these keys.
fn erasable_after(start: App, keys: Str) -> List<Int> {
  [1, 2, 3, 4, 5, 6].filter(block => {
    screen_after(start, "{keys}e{block}").contains("It's still alive in block {block}.")
  })
}

test "there's no warning if the only erases that a write rules out would win nothing back" {
  start = new_game(:weather, 2)
  keys = "11212221344433e23555e3456266e526333e63555e35666e563333e6555e3e133335111e51666e161111"
    + "e6555e15111166"
  expect erasable_after(start, keys) == [2, 4]
  expect erasable_after(start, "{keys}6").is_empty()
  expect screen_after(start, keys).contains("You    68 written")
  expect screen_after(start, "{keys}6").contains("You    69 written")
}

// A change to any character or color on the board means recording these hashes again.
test "each machine keeps every screen of a whole game, and its colors" {
  (machine, recorded) = each(
    (Machine.weather, "f37d82cde61def80"),
    (Machine.laptop, "fd1873083d0c16d3"),
    (Machine.build, "48b21734ef078229"),
    (Machine.observatory, "666d537975b8018f"),
    (Machine.print_shop, "b02e077ff6679afb"),
    (Machine.film_studio, "c006c08f5207f61a"),
  )

  var sitting = Sitting.new(new_game(machine, 2)), hash = Sha256.new()
  for screen in sitting.screens(played(:careful, machine, 2).keys) {
    expect machine.has_deletes() or not screen.contains("×")
    for Run { text, style, .. } in screen.runs.flat_map(row => row) {
      hash.add("{text} {style.color} {style.bold} {style.dim} {style.reverse}\n")
    }
  }

  ended = sitting.play().game
  expect ended.drive.is_out() and (machine.has_deletes() or ended.is_over())
  expect codec.hex(hash.digest()[..8]) == recorded
}

const three_deleted = "a b c d x-abc e"

test "deletes show in the drives, the history and a line of their own before any key" {
  expect screen_after(scripted(:weather, three_deleted), "1111").text == """
    ERASE BY THE BLOCK                                   Weather station, puzzle 1
    ╭ 1 ♥♥♥ ────╮╭ 2 ♥♥♥ ────╮╭ 3 ♥♥♥ ────╮╭ 4 ♥♥♥ ────╮╭ 5 ♥♥♥ ────╮╭ 6 ♥♥♥ ────╮
    │░░░░░░░░░░░││           ││           ││           ││           ││           │
    │░░░░░░░░░░░││           ││           ││           ││           ││           │
    │░░░░░░░░░░░││           ││           ││           ││           ││           │
    │boot.img  -││           ││           ││           ││           ││           │
    ╰───────────╯╰───────────╯╰───────────╯╰───────────╯╰───────────╯╰───────────╯
    Write 5   gps.db   ···························■  cold, no rhythm seen
    Write it to which block?
    Just deleted: wind.log, temp.log, rain.log
    The last 28 writes, with the newest at the right
    wind.log ·······················■···×    98.zip   ····························
    temp.log ························■··×    99.zip   ····························
    rain.log ·························■·×    ui.ttf   ····························
    boot.img ··························■·    mast.cfg ····························
    site.map ····························    gps.db   ···························■
    logo.png ····························
    help.txt ····························
    cert.pem ····························

    You     4 written  0 moved  ░░░■♥3  ····♥3  ····♥3  ····♥3  ····♥3  ····♥3
    Greedy  4 written  0 moved  ░░░■♥3  ····♥3  ····♥3  ····♥3  ····♥3  ····♥3
    Sorter  4 written  0 moved  ░░░■♥3  ····♥3  ····♥3  ····♥3  ····♥3  ····♥3
    1-6 write there   e erase a block   u take back (3)   ? help   q menu
    """
}

test "a delete frees no page until its block is erased, and is named until its write is taken" {
  start = scripted(:weather, three_deleted)
  waiting = screen_after(start, "1111")
  expect screen_after(start, "1111e1\x1b") == waiting
  expect screen_after(start, "11111").contains("Block 1 is full.")

  erased = screen_after(start, "1111e12")
  expect erased.contains("│           ││boot.img  -││           │")
  expect erased.contains("You     4 written  1 moved  ····♥2  ■···♥3  ····♥3")
  expect erased.contains("Write 5   gps.db")

  for keys in ["1", "e", "e1", "e12"] {
    screen = screen_after(start, "1111{keys}")
    expect screen.deletes() == "Just deleted: wind.log, temp.log, rain.log"
  }

  expect not screen_after(start, "11112").contains("deleted")
}

test "the delete of a file from before the game shows, and changes no drive" {
  deleted = screen_after(scripted(:weather, "a | b c-a"), "1")
  kept = screen_after(scripted(:weather, "a | b c"), "1")
  expect deleted.history().any(line => line.starts_with("wind.log ·························■·×"))
  expect deleted.title() == kept.title() and deleted.blocks() == kept.blocks()
  expect deleted.scores() == kept.scores() and deleted.keys() == kept.keys()
}

test "where files are deleted, the guess says how long one lives" {
  script = "b a . . . . .-a .-b . b . a . . . a-b . . . . . . . .-a . | a . b"
  screen = screen_after(scripted(:print_shop, script), "11")
  expect screen.contains("\nink.log  ·■····×····■···■·······×·■··")
  expect screen.contains("│ink.log   4│")
  expect screen.heading()
    == "Write 3   card.doc ■······×·■·····×···········■  warm, lives about 7 writes"
}

test "a page shows no guess if its file has no whole life, or has missed two beats" {
  past = ". . .-c . d . . .-d . . . . . . . . . . . |"
  late = screen_after(scripted(:print_shop, "{past} c . d . . . . . ."), "12122233")
  expect late.contains("│card.ps   -│") and late.contains("│card.pdf  -│")

  due = screen_after(scripted(:print_shop, "{past} c . . d . . . . ."), "12212233")
  expect due.contains("│card.pdf  1│")
}

test "the longest guess and the longest list of deletes both fit" {
  screen = screen_after(scripted(:print_shop, "x {". ".repeat(26)}| x-efij"), "")
  expect screen.contains("warm, lives about 27 writes")
  expect screen.deletes() == "Just deleted: menu.doc, menu.jpg, sign.doc, sign.jpg"
}

test "the warning takes no account of a delete that's coming, and says that one could" {
  warned = screen_after(scripted(:print_shop, "{before_last_page} c-a"), "{nearly_full}6")
  expect warned == screen_after(scripted(:print_shop, "{before_last_page} c"), "{nearly_full}6")
  expect warned.message()
    == "After that, only a delete could make room to erase. Press e, or 6 to insist."

  expect not warned.contains("ever")
}

test "a delete that comes with the next write saves the drive" {
  start = scripted(:print_shop, "{before_last_page} c-a")
  expect screen_after(start, "{nearly_full}66").contains("No page is free.")

  erased = screen_after(start, "{nearly_full}66e1")
  expect erased.contains("You    24 written  0 moved  ····♥2") and erased.contains("Write 25")
}

test "a delete that comes one write later finds the drive out, and leaves it as it was" {
  start = scripted(:print_shop, "{before_last_page} c d-a" + " b c".repeat(10))
  out = screen_after(start, "{nearly_full}66")
  expect out.heading()
    == "Your drive died after 24 writes: it had no room to use its last 18 erases."

  later = screen_after(start, "{nearly_full}66e1", seconds: 1)
  expect later.history()[0].words().list()[..2] is ["ink.log", marks] and marks.contains("×")
  expect later.block(0).last() == "ink.log"
  expect later.heading() == out.heading() and later.score_of("You") == out.score_of("You")

  var played = (start.play else panic("a game is under way")).game
  for round in 0..24 { played.place(round / 4) }
  expect played.opponents.all(opponent => game.live_files(opponent.drive).has("ink.log"))
  played.play_on()
  expect played.opponents.all(opponent => not game.live_files(opponent.drive).has("ink.log"))
}
