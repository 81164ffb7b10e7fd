// The screen of a game in progress, and its keys.
import extra/term_ui as ui
import extra/tui { Color, Run, Style }
import ./game { Game, Outcome }
import ./look { alarm, digit_keys, heat_style, muted, name_width, run, strong, timeline }
import ./play { Objection, Play }
import ./rules/drive {
  BlockId, Drive, Page, Refusal, block_ids, max_wear, max_writes, pages_per_block,
  takes_at_most_96_writes,
}
import ./rules/history { History, window }
import ./rules/rival { Rival }

const block_width = 13
const history_rows = 8

// How long each write takes when the rivals play on alone.
const rival_pace = 100ms

// This runs again after every key, so it changes the state only inside a handler.
pub fn show(edit play: Play) {
  shown = play.shown_drive()
  is_out = play.game.drive.is_out()
  ui.row(() => {
    ui.label("ERASE BY THE BLOCK", style: strong)
    ui.spacer()
    ui.label("{play.game.machine.title}, puzzle {play.game.puzzle}", style: muted)
  })

  ui.row(() => for id in block_ids { show_block(play, shown, id) })
  if is_out { show_ending(play.game) } else { show_question(play) }
  show_deletes(play.game.history.just_deleted())
  ui.spacer()
  show_history(play.game, play.file_in_hand())
  ui.spacer()
  show_score("You", shown, play.game.history)
  for opponent in play.game.opponents {
    show_score(opponent.rival.title, opponent.drive, play.game.history)
  }

  ui.label(keys_text(play), style: muted)

  if not is_out {
    handle_keys(edit play)
  } else if not play.game.is_over() and ui.every("play on", rival_pace) {
    play.play_on()
  }
}

fn handle_keys(edit play: Play) {
  for id in block_ids {
    if ui.is_pressed(:char(digit_keys[id])) { play.choose(id) }
  }

  if ui.is_pressed(:char('e')) { play.start_erase() }
  if ui.is_pressed(:char('u')) { play.take_back() }
  if ui.is_pressed(:escape) { play.cancel() }
}

fn show_block(play: Play, shown: Drive, id: BlockId) {
  block = shown.blocks[id]
  hearts = if block.is_worn_out() { "worn" } else { "♥".repeat(max_wear - block.wear) }
  ui.panel(
    "{id + 1} {hearts}",
    width: :fixed(block_width),
    height: :fixed(pages_per_block + 2),
    border_style: border_style(play, shown, id),
    children: () => for page in block.pages { show_page(play, page) },
  )
}

// A live page shows how many more writes it's likely to last.
fn show_page(play: Play, page: Page) {
  if not page.is_live { return ui.label("░".repeat(block_width - 2), style: muted) }

  history = play.game.history
  guess = if page.file == history.incoming() {
    "0"
  } else if history.forecast(page.file) is some(forecast) {
    "{forecast.due_in}"
  } else {
    "-"
  }

  style = Style { ..heat_style(history.heat(page.file)), reverse: page.file == play.file_in_hand() }
  ui.label(page.file.pad_end(name_width) + guess.pad_start(3), style: style)
}

// The blocks that can be chosen now stand out from the others.
fn border_style(play: Play, shown: Drive, id: BlockId) -> Style {
  if play.step is :moving(from, _) and from == id { return alarm }
  is_open = if play.step is :choosing_erase {
    shown.erase_refusal(id) is none
  } else {
    shown.blocks[id].free_pages() > 0
  }

  if is_open { strong } else { muted }
}

fn show_question(play: Play) {
  history = play.game.history
  file = play.file_in_hand()
  heading = if play.step is :moving(_, _) { "Move" } else { "Write {play.game.drive.score + 1}" }
  rhythm = if history.forecast(file) is some(forecast) {
    wording = if play.game.machine.has_deletes() { "lives about" } else { "about every" }
    "{history.heat(file)}, {wording} {forecast.beat.with_noun("write", "writes")}"
  } else {
    "cold, no rhythm seen"
  }

  ui.styled_text(
    [run(heading.pad_end(10), strong)] + timeline(history, file, true) + [run("  {rhythm}")],
    wraps: false,
  )

  if play.objection is some(objection) { return ui.label(objection_text(objection), style: alarm) }
  ui.label(question(play), style: if play.step is :warned(_) { alarm } else { Style {} })
}

fn question(play: Play) -> Text {
  match play.step {
    :placing if play.game.drive.free_pages() == 0 => "No page is free. Press e to erase a block."
    :placing => "Write it to which block?"
    :warned(block) if play.game.machine.has_deletes() =>
      "After that, only a delete could make room to erase. Press e, or {block + 1} to insist."
    :warned(block) =>
      "That leaves no room to erase, ever. Press e to erase first, or {block + 1} to insist."
    :choosing_erase => "Erase which block?"
    :moving(from, _) => "It's still alive in block {from + 1}. Move it to which block?"
  }
}

fn show_deletes(files: [Text]) {
  if not files.is_empty() { ui.label("Just deleted: {files.join(", ")}", style: strong) }
}

fn show_ending(game: Game) {
  unused = game.drive.blocks.sum(block => max_wear - block.wear)
  cause = if unused == 0 {
    "every block is full and worn out"
  } else {
    "it had no room to use its last {unused.with_noun("erase", "erases")}"
  }

  ui.label("Your drive died after {game.drive.score} writes: {cause}.")
  outcome = game.outcome() else return ui.label("The writes go on without you.", style: muted)
  color: Color = if outcome is :won(_) { :green } else { :yellow }
  ui.label(verdict(game, outcome), style: Style { color, bold: true })
}

fn verdict(game: Game, outcome: Outcome) -> Text {
  // Only a tie for first says what more could be done, and it goes by the limit on any drive.
  claim result.ends_with(", so one more write would win.")
    == (outcome is :tied(_, 0) and game.drive.score < 96)
  claim result.ends_with(", and no drive can do better.")
    == (outcome is :tied(_, 0) and game.drive.score == 96)

  proof takes_at_most_96_writes(game.drive)  // So a score that isn't 96 is below it.
  beaten = game.outlasted().map(rival => "You outlasted {rival.title}. ").join("")
  match outcome {
    :won(margin) => "You win! You outlasted both rivals, by {margin.with_noun("write", "writes")}."
    :lost(winner, margin) =>
      "{beaten}{winner.title} wins, {margin.with_noun("write", "writes")} ahead of you."
    :tied(leaders, 0) if game.drive.score == max_writes =>
      "{beaten}You tied with {titles(leaders)}, and no drive can do better."
    :tied(leaders, 0) => "{beaten}You tied with {titles(leaders)}, so one more write would win."
    :tied(leaders, margin) =>
      "{titles(leaders)} tie, {margin.with_noun("write", "writes")} ahead of you."
  }
}

fn titles(rivals: [Rival]) -> Text { rivals.map(rival => rival.title).join(" and ") }

fn objection_text(objection: Objection) -> Text {
  match objection {
    :bad_choice(refusal) => refusal_text(refusal)
    :no_take_backs_left => "No take-backs left."
    :nothing_to_take_back => "Nothing to take back."
    :drive_went_out => "That write put a drive out, so it can't be taken back."
  }
}

fn refusal_text(refusal: Refusal) -> Text {
  match refusal {
    :full(block) => "Block {block + 1} is full."
    :worn_out(block) => "Block {block + 1} is worn out, and can't be erased again."
    :empty(block) => "Block {block + 1} is already empty."
    :no_room(block) => "The other blocks have no room for what's alive in block {block + 1}."
    :being_erased(block) => "Block {block + 1} is the one being erased. Choose another."
    :wrong_count => "Each live page needs one place to go."
  }
}

// Shows all of the history that the rivals are given.
fn show_history(game: Game, in_hand: Str) {
  ui.label("The last {window} writes, with the newest at the right", style: muted)
  ui.row(height: :fixed(history_rows), gap: 4, children: () => {
    for files in game.machine.files().chunks(history_rows) {
      ui.column(
        () => for file in files {
          ui.styled_text(timeline(game.history, file, file == in_hand), wraps: false)
        }
      )
    }
  })
}

// One row for a player: the score, and the drive in miniature, with each block's erases left.
fn show_score(name: Str, drive: Drive, history: History) {
  var runs: List<Run> = [
    run("{name.pad_end(7)}{"{drive.score}".pad_start(2)} written", strong),
    run(" {"{drive.moves}".pad_start(2)} moved ", muted),
  ]

  for block in drive.blocks {
    runs.push(run(" "))
    for page in block.pages {
      runs.push(
        if page.is_live { run("■", heat_style(history.heat(page.file))) } else { run("░", muted) }
      )
    }

    runs.push(run("·".repeat(block.free_pages()), muted))
    runs.push(run(if block.is_worn_out() { "   " } else { "♥{max_wear - block.wear} " }))
  }

  if drive.is_out() { runs.push(run("out", alarm)) }
  ui.styled_text(runs, wraps: false)
}

fn keys_text(play: Play) -> Text {
  if play.game.drive.is_out() {
    return "a try the same writes again   n next puzzle   q menu"
  }

  match play.step {
    :placing | :warned(_) =>
      "1-6 write there   e erase a block   u take back ({play.take_backs_left})   ? help   q menu"
    :choosing_erase => "1-6 erase that block   Esc cancel"
    :moving(_, _) => "1-6 move it there   Esc cancel the whole erase"
  }
}
