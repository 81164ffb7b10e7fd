// The page that explains the game.
import extra/term_ui as ui
import extra/tui { Style }
import ./look { heat_style, muted, run, strong }
import ./rules/drive { max_wear }

pub fn show() {
  ui.row(() => {
    ui.label("HOW TO PLAY", style: strong)
    ui.spacer()
    ui.label("Esc back", style: muted)
  })

  ui.text(
    "Each write is one page of one file, and you choose its block. The file's old copy goes "
      + "stale, and stays in the way until you erase its whole block."
  )

  ui.text(
    "To erase a block, you first move its live pages to free pages elsewhere, so keep some "
      + "free. Each erase costs the block one of its {max_wear} hearts. With none left it's "
      + "worn: you can fill it once more, but never erase it. Your drive dies when it has no free "
      + "page and can't get one. Take more writes than both rivals to win."
  )

  ui.text(
    "On some machines a write can arrive with deletes of other files, marked × in the history. "
      + "Their pages go stale at once, which may save a full drive."
  )

  ui.column(() => {
    legend("wind.log  2", heat_style(:hot), "Hot: short-lived, with about 2 writes to go.")
    legend(
      "book.tex  9",
      heat_style(:warm),
      "Warm: lives longer. 0 means that this write replaces it.",
    )
    legend("cat.jpg   -", heat_style(:cold), "Cold: no rhythm seen, though its name may be a hint.")
    legend("░░░░░░░░░░░", muted, "Stale: an old or deleted copy, which costs nothing to erase.")
  })

  ui.column(() => {
    ui.label("Tips", style: strong)
    ui.label("Every page that you move is a write that you won't get to take.")
    ui.label("Give files with similar numbers the same block, so that it all dies at once.")
    ui.label("Files whose names start alike may be deleted together. Give them one block.")
    ui.label("Cold files waste a block's hearts. When a block wears out, move them into it.")
  })
}

fn legend(page: Str, style: Style, meaning: Str) {
  ui.styled_text([run("  "), run(page, style), run("   {meaning}")], wraps: false)
}
