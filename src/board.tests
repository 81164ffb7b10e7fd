// A Session runs the view with no terminal.
import ./level { Level }

// Returns the text on the screen after these keys are typed.
fn screen_after(keys: Str) -> Text {
  var play = Play.new(Game.new(:weather, 1)), session = ui.Session.new((78, 24))
  session.send_keys(keys, uses_alt: false)
  frame = session.render((edit provider) => with ui.View = edit provider { show(edit play) })
  frame.text()
}

// Ten writes, which leave only gps.db alive in block 1.
const opening = "1211212233"

// Fills the drive in order, up to its last free page.
const nearly_full = "11112222333344445555666"

test "the board shows the drive, the incoming write, the history and the scores" {
  expect screen_after(opening).lines()
    == """
      ERASE BY THE BLOCK                                   Weather station, puzzle 1
      ╭ 1 ♥♥♥ ────╮╭ 2 ♥♥♥ ────╮╭ 3 ♥♥♥ ────╮╭ 4 ♥♥♥ ────╮╭ 5 ♥♥♥ ────╮╭ 6 ♥♥♥ ────╮
      │░░░░░░░░░░░││░░░░░░░░░░░││temp.log  1││           ││           ││           │
      │gps.db    -││rain.log  0││wind.log  2││           ││           ││           │
      │░░░░░░░░░░░││cert.pem  -││           ││           ││           ││           │
      │░░░░░░░░░░░││98.zip    -││           ││           ││           ││           │
      ╰───────────╯╰───────────╯╰───────────╯╰───────────╯╰───────────╯╰───────────╯
      Write 11  rain.log ■····■···■····■······■·····■  hot, about every 5 writes
      Write it to which block?

      The last 28 writes, with the newest at the right
      wind.log ·■·■··■·■·■·■··■■·■···■···■·    98.zip   ························■···
      temp.log ··■·■··■···■·■···■··■····■··    99.zip   ····························
      rain.log ■····■···■····■······■·····■    ui.ttf   ····························
      boot.img ····························    mast.cfg ····························
      site.map ····························    gps.db   ···················■········
      logo.png ····························
      help.txt ····························
      cert.pem ·······················■····

      You    10 written  0 moved  ░■░░♥3  ░■■■♥3  ■■··♥3  ····♥3  ····♥3  ····♥3
      Greedy 10 written  0 moved  ░░■░♥3  ■░■■♥3  ■■··♥3  ····♥3  ····♥3  ····♥3
      Sorter 10 written  0 moved  ░░░■♥3  ■■■·♥3  ░■■·♥3  ····♥3  ····♥3  ····♥3
      1-6 write there   e erase a block   q quit
      """.lines()
}

test "every level's files fit on the board" {
  files = each(Level.all).files()
  expect files.size <= 2 * history_rows and Set.of(files).size == files.size
  expect files.all(file => file.size <= name_width)
}

test "a full block is refused" { expect screen_after("11111").contains("Block 1 is full.") }

test "erasing asks where each survivor goes, and then costs a heart" {
  expect screen_after("{opening}e").contains("Erase which block?")
  expect screen_after("{opening}e2").contains("Move      rain.log")
  expect screen_after("{opening}e24").contains("Move      cert.pem")
  expect screen_after("{opening}e24").contains("│temp.log  1││rain.log  0│")

  erased = screen_after("{opening}e2455")
  expect erased.contains("│░░░░░░░░░░░││           ││temp.log  1││rain.log  0││cert.pem  -│")
  expect erased.contains("2 ♥♥ ") and erased.contains("Write 11") and erased.contains(" 3 moved")
}

test "Esc takes back an unfinished erase" {
  expect screen_after("{opening}e24\x1b") == screen_after(opening)
}

test "a refused erase or move says why, and asks again" {
  expect screen_after("e1").contains("Block 1 is already empty.")
  expect screen_after("1e11").contains("Block 1 is the one being erased.")
  expect screen_after("1e112") == screen_after("1e12")
}

test "a write that would end all erasing has to be chosen twice in a row" {
  expect screen_after("{nearly_full}6").contains("That leaves no room to erase, ever.")
  expect screen_after("{nearly_full}6").contains("23 written")
  expect screen_after("{nearly_full}616") == screen_after("{nearly_full}6")
  expect screen_after("{nearly_full}66").contains("You    24 written")
}
