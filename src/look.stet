// The styles and small pictures that the screens share.
import extra/tui { Run, Style }
import ./rules/history { Heat, History, Write }

pub const strong = Style { bold: true }
pub const muted = Style { dim: true }
pub const alarm = Style { color: :red, bold: true }

pub const digit_keys = ['1', '2', '3', '4', '5', '6']

// No file's name is longer than this.
pub const name_width = 8

pub table heat_style(heat: Heat) -> Style {
  :hot  => Style { color: :red }
  :warm => Style { color: :yellow }
  :cold => Style { color: :cyan }
}

pub fn run(text: Str, style: Style = Style {}) -> Run { Run { text, style } }

// A file's name, and then a mark for each recent write, with the incoming one at the right.
pub fn timeline(history: History, file: Str, is_in_hand: Bool) -> List<Run> {
  style = heat_style(history.heat(file))
  [run(file.pad_end(name_width), Style { ..style, reverse: is_in_hand }), run(" ")]
    + history.writes.map(write => mark(write, file, style))
}

fn mark(write: Write, file: Str, style: Style) -> Run {
  if write.file == file { return run("■", style) }
  if write.deletes.has(file) { run("×", strong) } else { run("·", muted) }
}
