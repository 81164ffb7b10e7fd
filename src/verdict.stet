// The sentence that says how a game ended.
import ./game { Game, Outcome }
import ./rules/drive { max_writes, takes_at_most_96_writes }
import ./rules/rival { Rival }

pub fn verdict(game: Game, outcome: Outcome) -> Text {
  // Only a tie for first says what more could be done, and it goes by the limit on any drive.
  claim result.ends_with(", so one more write would win.")
    == (outcome is :tied(_, 0) and game.drive.score < 96)
  claim result.ends_with(", and no drive can do better.")
    == (outcome is :tied(_, 0) and game.drive.score == 96)

  proof takes_at_most_96_writes(game.drive)  // So a score that isn't 96 is below it.
  beaten = game.outlasted().map(rival => "You outlasted {rival.title}. ").join("")
  match outcome {
    :won(margin) => "You win! You outlasted both rivals, by {margin.with_noun("write", "writes")}."
    :lost(winner, margin) =>
      "{beaten}{winner.title} wins, {margin.with_noun("write", "writes")} ahead of you."
    :tied(leaders, 0) if game.drive.score == max_writes =>
      "{beaten}You tied with {titles(leaders)}, and no drive can do better."
    :tied(leaders, 0) => "{beaten}You tied with {titles(leaders)}, so one more write would win."
    :tied(leaders, margin) =>
      "{titles(leaders)} tie, {margin.with_noun("write", "writes")} ahead of you."
  }
}

fn titles(rivals: [Rival]) -> Text { rivals.map(rival => rival.title).join(" and ") }
