// The menu and the dialogs, and which screen is shown.
import extra/term_ui as ui
import extra/tui
import ./app { App }
import ./board
import ./controls
import ./help
import ./machine { Machine }
import ./look { digit_keys, heat_style, muted, run, strong }
import ./rules/rival { Rival }

const screen_width = 78
const screen_height = 24

const logo = [
  ("█▀▀ █▀█ █▀█ █▀▀ █▀▀", "  █▀▄ █ █  ▀█▀ █ █ █▀▀", "  █▀▄ █   █▀█ █▀▀ █ █"),
  ("█▀  █▀▄ █▀█ ▀▀█ █▀ ", "  █▀▄ ▀█▀   █  █▀█ █▀ ", "  █▀▄ █   █ █ █   █▀▄"),
  ("▀▀▀ ▀ ▀ ▀ ▀ ▀▀▀ ▀▀▀", "  ▀▀   ▀    ▀  ▀ ▀ ▀▀▀", "  ▀▀  ▀▀▀ ▀▀▀ ▀▀▀ ▀ ▀"),
]

// This runs again after every key or timer, so it changes the state only inside a handler.
pub fn show(edit app: App) {
  ui.with_size((columns, rows) => {
    if columns < screen_width or rows < screen_height {
      ui.text("The game needs {screen_width} columns and {screen_height} rows. Ctrl-C quits.")
      return
    }

    margin = ((columns - screen_width) / 2, (rows - screen_height) / 2)
    ui.column(height: :fill, padding: margin, children: () => {
      if app.dialog is some(:help) { return show_help(edit app) }
      if app.play is none { show_menu(edit app) } else { show_game(edit app) }
      if ui.is_pressed(:char('?')) { app.dialog = :help }
    })

    if app.dialog is some(:leaving) { show_leaving(edit app) }
  })
}

fn show_menu(edit app: App) {
  ui.spacer()
  for (left, middle, right) in logo {
    ui.styled_text(
      [run(left, heat_style(:hot)), run(middle, heat_style(:warm)), run(right, heat_style(:cold))],
      wraps: false,
      align: :center,
    )
  }

  ui.column(gap: 1, padding: (5, 1), children: () => {
    ui.text(
      "Your drive writes one page at a time, but can only erase whole blocks, and every erase "
        + "wears a block down. Put files that will go stale together in the same block, and "
        + "outlast two rivals who get the same writes."
    )

    ui.column(
      () => for rival in Rival.all { ui.label("{rival.title} {rival.habit}.", style: muted) }
    )
    ui.label("Choose a machine for puzzle {app.puzzle}:")
    ui.column(
      () => for index, machine in Machine.all {
        heading = "  {index + 1}  {machine.title.pad_end(17)}"
        ui.styled_text([run(heading, strong), run(machine.summary)], wraps: false)
        if ui.is_pressed(:char(digit_keys[index])) { app.start(machine) }
      }
    )
  })

  ui.spacer()
  ui.label("1-{Machine.all.size} play   n next puzzle   ? how to play   q quit", style: muted)
  if ui.is_pressed(:char('n')) { app.next_puzzle() }
  if ui.is_pressed(:char('q')) { ui.quit() }
}

fn show_game(edit app: App) {
  edit play = app.play else panic("a game is under way")
  board.show(play)
  controls.handle(edit play)

  machine = play.game.machine
  if play.game.drive.is_out() {
    if ui.is_pressed(:char('a')) { app.start(machine) }
    if ui.is_pressed(:char('n')) {
      app.next_puzzle()
      app.start(machine)
    }
  }

  if ui.is_pressed(:char('q')) { app.ask_to_leave() }
}

fn show_help(edit app: App) {
  ui.column(height: :fill, gap: 1, children: () => help.show())
  for key in [tui.Key.escape, :enter, :char('?'), :char('q')] {
    if ui.is_pressed(key) { app.dialog = none }
  }
}

fn show_leaving(edit app: App) {
  ui.dialog("leave", "Leave this game?", () => {
    ui.label("y leave   n keep playing")
    if ui.is_pressed(:char('y')) { app.leave() }
    if ui.is_pressed(:char('n')) or ui.is_pressed(:escape) { app.dialog = none }
  })
}
