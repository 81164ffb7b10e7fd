// The messages on the board, apart from the verdict.
import ./game { Game }
import ./play { Objection, Play }
import ./rules/drive { Drive, Refusal }
import ./rules/history { window }

pub const history_title = "The last {window} writes, with the newest at the right"
pub const rivals_play_on = "The writes go on without you."

pub fn heading(play: Play) -> Text {
  if play.step is :moving(_, _) { "Move" } else { "Write {play.game.drive.score + 1}" }
}

// A file's heat and its beat.
pub fn rhythm(game: Game, file: Str) -> Text {
  forecast = game.history.forecast(file) else return "cold, no rhythm seen"
  phrase = if game.machine.has_deletes() { "lives about" } else { "about every" }
  "{game.history.heat(file)}, {phrase} {forecast.beat.with_noun("write", "writes")}"
}

pub fn question(play: Play) -> Text {
  match play.step {
    :placing if play.game.drive.free_pages() == 0 => "No page is free. Press e to erase a block."
    :placing => "Write it to which block?"
    :warned(block) if play.game.machine.has_deletes() =>
      "After that, only a delete could make room to erase. Press e, or {block + 1} to insist."
    :warned(block) =>
      "That leaves no room to erase, ever. Press e to erase first, or {block + 1} to insist."
    :choosing_erase => "Erase which block?"
    :moving(from, _) => "It's still alive in block {from + 1}. Move it to which block?"
  }
}

pub fn objection(reason: Objection) -> Text {
  match reason {
    :bad_choice(refusal) => refusal_text(refusal)
    :no_take_backs_left => "No take-backs left."
    :nothing_to_take_back => "Nothing to take back."
    :drive_went_out => "That write put a drive out, so it can't be taken back."
  }
}

fn refusal_text(refusal: Refusal) -> Text {
  match refusal {
    :full(block) => "Block {block + 1} is full."
    :worn_out(block) => "Block {block + 1} is worn out, and can't be erased again."
    :empty(block) => "Block {block + 1} is already empty."
    :no_room(block) => "The other blocks have no room for what's alive in block {block + 1}."
    :being_erased(block) => "Block {block + 1} is the one being erased. Choose another."
    :wrong_count => "Each live page needs one place to go."
  }
}

pub fn deletes(files: [Text]) -> Text { "Just deleted: {files.join(", ")}" }

pub fn why_out(drive: Drive) -> Text {
  unused = drive.blocks.sum(block => block.hearts())
  cause = if unused == 0 {
    "every block is full and worn out"
  } else {
    "it had no room to use its last {unused.with_noun("erase", "erases")}"
  }

  "Your drive died after {drive.score} writes: {cause}."
}

pub fn keys(play: Play) -> Text {
  if play.game.drive.is_out() {
    return "a try the same writes again   n next puzzle   q menu"
  }

  match play.step {
    :placing | :warned(_) =>
      "1-6 write there   e erase a block   u take back ({play.take_backs_left})   ? help   q menu"
    :choosing_erase => "1-6 erase that block   Esc cancel"
    :moving(_, _) => "1-6 move it there   Esc cancel the whole erase"
  }
}
