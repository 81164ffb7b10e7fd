// Draws a game in progress. Its keys are in controls.stet, and its messages in wording.stet.
import extra/term_ui as ui
import extra/tui { Color, Run, Style }
import ./game { Game }
import ./look { alarm, heat_style, muted, name_width, run, strong, timeline }
import ./play { Play }
import ./rules/drive { BlockId, Drive, Page, block_ids, pages_per_block }
import ./rules/history { History }
import ./verdict { verdict }
import ./wording

const block_width = 13
const history_rows = 8

pub fn show(play: Play) {
  shown = play.shown_drive()
  ui.row(() => {
    ui.label("ERASE BY THE BLOCK", style: strong)
    ui.spacer()
    ui.label("{play.game.machine.title}, puzzle {play.game.puzzle}", style: muted)
  })

  ui.row(() => for id in block_ids { show_block(play, shown, id) })
  if play.game.drive.is_out() { show_ending(play.game) } else { show_question(play) }
  show_deletes(play.game.history.just_deleted())
  ui.spacer()
  show_history(play.game, play.file_in_hand())
  ui.spacer()
  show_score("You", shown, play.game.history)
  for opponent in play.game.opponents {
    show_score(opponent.rival.title, opponent.drive, play.game.history)
  }

  ui.label(wording.keys(play), style: muted)
}

fn show_block(play: Play, shown: Drive, id: BlockId) {
  block = shown.blocks[id]
  hearts = if block.is_worn_out() { "worn" } else { "♥".repeat(block.hearts()) }
  ui.panel(
    "{id + 1} {hearts}",
    width: :fixed(block_width),
    height: :fixed(pages_per_block + 2),
    border_style: border_style(play, shown, id),
    children: () => for page in block.pages { show_page(play, page) },
  )
}

// A live page shows how many more writes it's likely to last.
fn show_page(play: Play, page: Page) {
  if not page.is_live { return ui.label("░".repeat(block_width - 2), style: muted) }

  history = play.game.history
  guess = if page.file == history.incoming() {
    "0"
  } else if history.forecast(page.file) is some(forecast) {
    "{forecast.due_in}"
  } else {
    "-"
  }

  style = Style { ..heat_style(history.heat(page.file)), reverse: page.file == play.file_in_hand() }
  ui.label(page.file.pad_end(name_width) + guess.pad_start(3), style: style)
}

// The blocks that can be chosen now stand out from the others.
fn border_style(play: Play, shown: Drive, id: BlockId) -> Style {
  if play.step is :moving(from, _) and from == id { return alarm }
  is_open = if play.step is :choosing_erase {
    shown.erase_refusal(id) is none
  } else {
    shown.blocks[id].free_pages() > 0
  }

  if is_open { strong } else { muted }
}

fn show_question(play: Play) {
  file = play.file_in_hand()
  ui.styled_text(
    [run(wording.heading(play).pad_end(10), strong)]
      + timeline(play.game.history, file, true)
      + [run("  {wording.rhythm(play.game, file)}")],
    wraps: false,
  )

  if play.objection is some(objection) {
    return ui.label(wording.objection(objection), style: alarm)
  }

  ui.label(wording.question(play), style: if play.step is :warned(_) { alarm } else { Style {} })
}

fn show_deletes(files: [Text]) {
  if not files.is_empty() { ui.label(wording.deletes(files), style: strong) }
}

fn show_ending(game: Game) {
  ui.label(wording.why_out(game.drive))
  outcome = game.outcome() else return ui.label(wording.rivals_play_on, style: muted)
  color: Color = if outcome is :won(_) { :green } else { :yellow }
  ui.label(verdict(game, outcome), style: Style { color, bold: true })
}

// Shows all of the history that the rivals are given.
fn show_history(game: Game, in_hand: Str) {
  ui.label(wording.history_title, style: muted)
  ui.row(height: :fixed(history_rows), gap: 4, children: () => {
    for files in game.machine.files().chunks(history_rows) {
      ui.column(
        () => for file in files {
          ui.styled_text(timeline(game.history, file, file == in_hand), wraps: false)
        }
      )
    }
  })
}

// One row for a player: the score, and the drive in miniature, with each block's erases left.
fn show_score(name: Str, drive: Drive, history: History) {
  var runs: List<Run> = [
    run("{name.pad_end(7)}{"{drive.score}".pad_start(2)} written", strong),
    run(" {"{drive.moves}".pad_start(2)} moved ", muted),
  ]

  for block in drive.blocks {
    runs.push(run(" "))
    for page in block.pages {
      runs.push(
        if page.is_live { run("■", heat_style(history.heat(page.file))) } else { run("░", muted) }
      )
    }

    runs.push(run("·".repeat(block.free_pages()), muted))
    runs.push(run(if block.is_worn_out() { "   " } else { "♥{block.hearts()} " }))
  }

  if drive.is_out() { runs.push(run("out", alarm)) }
  ui.styled_text(runs, wraps: false)
}
