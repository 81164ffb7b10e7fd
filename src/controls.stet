// What moves a game along: the player's keys, and once the player is out, the rivals' timer.
import extra/term_ui as ui
import ./look { digit_keys }
import ./play { Play }
import ./rules/drive { block_ids }

// How long each write takes when the rivals play on alone.
const rival_pace = 100ms

// This runs again after every key, so it changes the state only inside a handler.
pub fn handle(edit play: Play) {
  if not play.game.drive.is_out() {
    handle_keys(edit play)
  } else if not play.game.is_over() and ui.every("play on", rival_pace) {
    play.play_on()
  }
}

fn handle_keys(edit play: Play) {
  for id in block_ids {
    if ui.is_pressed(:char(digit_keys[id])) { play.choose(id) }
  }

  if ui.is_pressed(:char('e')) { play.start_erase() }
  if ui.is_pressed(:char('u')) { play.take_back() }
  if ui.is_pressed(:escape) { play.cancel() }
}
