// What the screen shows, and what each key does.
import extra/term_ui as ui
import extra/tui { Style }
import ./app { App }
import ./drive { Block, BlockId, Drive, Refusal, block_count, max_wear, pages_per_block }

const block_keys = ['1', '2', '3', '4', '5', '6']
const block_width = 13

const strong = Style { bold: true }
const muted = Style { dim: true }
const alarm = Style { color: :red, bold: true }

// This runs again after every key, so it changes the state only inside a handler.
pub fn show(edit app: App) {
  shown = app.shown_drive()
  ui.row(() => {
    for id in 0..block_count {
      show_block(id, shown.blocks[id], border_style(app, shown, id))
    }
  })

  ui.label(prompt(app, shown), style: strong)
  ui.label(warning(app), style: alarm)
  ui.spacer()
  ui.label(keys_text(app), style: muted)

  for block in 0..block_count {
    if ui.is_pressed(:char(block_keys[block])) { app.choose(block) }
  }

  if ui.is_pressed(:char('e')) { app.start_erase() }
  if ui.is_pressed(:escape) { app.cancel() }
  if ui.is_pressed(:char('q')) { ui.quit() }
}

fn show_block(id: BlockId, block: Block, border: Style) {
  life = if block.is_worn_out() { "worn" } else { "♥".repeat(max_wear - block.wear) }
  ui.panel(
    "{id + 1} {life}",
    width: :fixed(block_width),
    height: :fixed(pages_per_block + 2),
    border_style: border,
    children: () => {
      for page in block.pages {
        if page.is_live { ui.label(page.file) } else { ui.label("░░░░░░░░░░░", style: muted) }
      }
    },
  )
}

// The blocks that can be chosen now stand out from the others.
fn border_style(app: App, shown: Drive, id: BlockId) -> Style {
  if app.step is :moving(from, _) and from == id { return alarm }
  is_open = if app.step is :choosing_erase {
    shown.reclaim_refusal(id) is none
  } else {
    shown.blocks[id].free_pages() > 0
  }

  if is_open { strong } else { muted }
}

fn prompt(app: App, shown: Drive) -> Text {
  match app.step {
    :placing | :warned(_) => "Write {shown.writes + 1}: {app.incoming()}"
    :choosing_erase => "Erase which block?"
    :moving(from, _) => {
      survivor = shown.blocks[from].first_survivor() else panic("a survivor is left to move")
      "Block {from + 1} still holds {survivor}. Move it to which block?"
    }
  }
}

fn warning(app: App) -> Text {
  if app.refusal is some(refusal) { return refusal_text(refusal) }
  :warned(block) = app.step else return ""
  "That leaves no room to erase, ever. Press e to erase first, or {block + 1} to insist."
}

fn refusal_text(refusal: Refusal) -> Text {
  match refusal {
    :full(block) => "Block {block + 1} is full."
    :worn_out(block) => "Block {block + 1} is worn out, and can't be erased again."
    :empty(block) => "Block {block + 1} is already empty."
    :no_room(block) => "The other blocks have no room for what's alive in block {block + 1}."
    :being_erased(block) => "Block {block + 1} is the one being erased. Choose another."
    :wrong_count => "Each live page needs one place to go."
  }
}

fn keys_text(app: App) -> Str {
  match app.step {
    :placing | :warned(_) => "1-6 write there   e erase a block   q quit"
    :choosing_erase => "1-6 erase that block   Esc cancel"
    :moving(_, _) => "1-6 move it there   Esc cancel the whole erase"
  }
}
