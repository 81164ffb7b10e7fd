// Runs the whole interface with no terminal, and reads its screen by the names of the rows.
import extra/term_ui as ui
import extra/tui { Run, Style }
import ../app { App }
import ../game { Game }
import ../machine { Machine }
import ../play { Play }
import ../view
import ../workload { Puzzle }

// The columns and rows of the smallest terminal that the game accepts.
const smallest = (78, 24)

// Where a test starts from.

pub const menu = App { puzzle: 1 }

pub const weather = new_game(:weather, 1)

pub fn playing(take game: Game) -> App { App { puzzle: game.puzzle, play: Play.new(game) } }

pub fn new_game(machine: Machine, puzzle: Puzzle) -> App { playing(Game.new(machine, puzzle)) }

// A game whose writes are a script for `game.scripted_game`. The letters from a on stand for the
// machine's files in order, x for its last, and a dot for one that has no row.
pub fn scripted(machine: Machine, script: Str) -> App {
  files = machine.files()
  playing(game.scripted_game(machine, script, letter => match letter {
    '.' => "other"
    'x' => files[files.size - 1]
    else => files[Int(letter) - Int('a')]
  }))
}

// Ten writes, which leave only gps.db alive in block 1 on Weather station's puzzle 1.
pub const opening = "2112122133"

// Fills the drive in order, up to its last free page.
pub const nearly_full = "11112222333344445555666"

// A script that, with the keys of `nearly_full`, leaves only a alive in block 1, and x waiting.
pub const before_last_page = "b b b a b c d e f f g g h h i i j j k l m n o x"

// Returns the screen after these keys are typed, and then some time has passed.
pub fn screen_after(
  take start: App,
  keys: Str,
  seconds: Size = 0,
  size: (Int, Int) = smallest,
) -> Screen {
  var sitting = Sitting.new(start, size)
  sitting.press(keys)
  for _ in 0..10 * seconds {
    _ = sitting.screen()
    sitting.wait(100ms)
  }

  sitting.screen()
}

// The interface on a terminal of its own, for a test that looks at it between keys.
pub data Sitting { app: App, session: ui.Session }

pub fn Sitting.new(take app: App, size: (Int, Int) = smallest) -> Sitting {
  Sitting { app, session: ui.Session.new(size) }
}

pub fn Sitting.press(edit self, keys: Str) { @session.send_keys(keys, uses_alt: false) }

pub fn Sitting.wait(edit self, time: Duration) { @session.advance(time) }

// The keys and the time take effect only here, when the view runs.
pub fn Sitting.screen(edit self) -> Screen {
  frame = @session.render((edit provider) => with ui.View = edit provider { view.show(edit @app) })
  Screen { text: frame.text(), runs: frame.runs() }
}

// Presses these keys one at a time, and returns the screen after each.
pub fn Sitting.screens(edit self, keys: Str) -> List<Screen> {
  keys.char_list().map(key => {
    @press("{key}")
    @screen()
  })
}

pub fn Sitting.play(self) -> Play { @app.play else panic("a game is under way") }

// `runs` has each row with its styles, so two screens are equal only if their colors are too.
pub data Screen { text: Text, runs: List<List<Run>> }

pub fn Screen.contains(self, words: Str) -> Bool { @text.contains(words) }

pub fn Screen.lines(self) -> List<Text> { @text.lines().map(line => copy line) }

// The rows of the board on the smallest terminal, from the top.
const title_row = 0
const blocks_row = 1
const heading_row = 7
const message_row = 8
const deletes_row = 9
const history_row = 10
const scores_row = 20
const keys_row = 23

pub fn Screen.title(self) -> Text { @lines()[title_row] }

// The six blocks side by side, with their borders.
pub fn Screen.blocks(self) -> List<Text> { @lines()[blocks_row..heading_row] }

// A block's title, and then a line for each page, without the border or the guesses.
pub fn Screen.block(self, id: Int) -> List<Text> {
  @blocks()[..5].map(line => {
    name = line.char_list()[13 * id + 1..13 * id + 9].map(letter => "{letter}").join("")
    copy name.replace("─", "").trim()
  })
}

// The file that's waiting for a block, or why the player is out.
pub fn Screen.heading(self) -> Text { @lines()[heading_row] }

// The question, the warning, the objection or the verdict.
pub fn Screen.message(self) -> Text { @lines()[message_row] }

pub fn Screen.message_runs(self) -> List<Run> { @runs[message_row] }

pub fn Screen.deletes(self) -> Text { @lines()[deletes_row] }

pub fn Screen.history_title(self) -> Text { @lines()[history_row] }

pub fn Screen.history(self) -> List<Text> { @lines()[history_row + 1..scores_row] }

// The player's row, and then each rival's.
pub fn Screen.scores(self) -> List<Text> { @lines()[scores_row..scores_row + 3] }

pub fn Screen.score_of(self, name: Str) -> Text {
  @scores().first_where(row => row.starts_with(name)) else panic("{name} has no row")
}

pub fn Screen.keys(self) -> Text { @lines()[keys_row] }

// The style of each block's border.
pub fn Screen.borders(self) -> List<Style> {
  @runs[blocks_row].flat_map(run => List.filled(run.text.count("╭"), run.style))
}

// The styles of the pages that show this name.
pub fn Screen.page_styles(self, name: Str) -> List<Style> {
  styles_in(@runs[blocks_row..heading_row], name)
}

// The style of a file's name in the history.
pub fn Screen.history_style(self, file: Str) -> Style {
  [style] = styles_in(@runs[history_row..scores_row], file) else panic("{file} needs one row")
  style
}

fn styles_in(rows: [List<Run>], words: Str) -> List<Style> {
  rows.flat_map(row => row).filter(run => run.text.contains(words)).map(run => run.style)
}

// The same screen, with another number of take-backs left.
pub fn Screen.with_left(self, left: Int) -> Screen {
  (three, other) = ("u take back (3)", "u take back ({left})")
  Screen {
    text: @text.replace(three, other),
    runs: @runs.map(row => row.map(run => Run { ..run, text: run.text.replace(three, other) })),
  }
}
