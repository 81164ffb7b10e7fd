// What the screen shows, and what each key does.
import extra/term_ui as ui
import extra/tui { Style }
import ./app { App }
import ./drive { Block, BlockId, Refusal, block_count, pages_per_block }

const block_keys = ['1', '2', '3', '4', '5', '6']
const block_width = 13

const muted = Style { dim: true }
const alarm = Style { color: :red, bold: true }

// This runs again after every key, so it changes the state only inside a handler.
pub fn show(edit app: App) {
  ui.row(() => {
    for id, block in app.drive.blocks { show_block(id, block) }
  })

  ui.label("Write {app.drive.writes + 1}: {app.incoming()}")
  if app.refusal is some(refusal) { ui.label(refusal_text(refusal), style: alarm) }

  for block in 0..block_count {
    if ui.is_pressed(:char(block_keys[block])) { app.choose(block) }
  }

  if ui.is_pressed(:char('q'), help: "quit") { ui.quit() }
  ui.spacer()
  ui.key_help()
}

fn show_block(id: BlockId, block: Block) {
  ui.panel("{id + 1}", width: :fixed(block_width), height: :fixed(pages_per_block + 2), () => {
    for page in block.pages {
      if page.is_live { ui.label(page.file) } else { ui.label("░░░░░░░░░░░", style: muted) }
    }
  })
}

fn refusal_text(refusal: Refusal) -> Text {
  match refusal {
    :full(block) => "Block {block + 1} is full."
    :worn_out(block) => "Block {block + 1} is worn out, and can't be erased again."
    :empty(block) => "Block {block + 1} is already empty."
    :no_room(block) => "The other blocks have no room for what's alive in block {block + 1}."
    :being_erased(block) => "Block {block + 1} is the one being erased. Choose another."
    :wrong_count => "Each live page needs one place to go."
  }
}
