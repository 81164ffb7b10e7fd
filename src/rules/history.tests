// Each letter is a write of the file with that name.
fn history_of(letters: Str) -> History {
  var history = History.new(letters[..1])
  for letter in letters[1..].chars { history.record("{letter}") }
  history
}

test "a forecast counts down from the average gap" {
  expect history_of("a..a....a").forecast("a") == Forecast { gap: 4, due_in: 4 }
  expect history_of("a..a....a...").forecast("a") == Forecast { gap: 4, due_in: 1 }
  expect history_of("aa").forecast("a") == Forecast { gap: 1, due_in: 1 }
}

test "a late file is expected next, until it has missed two beats" {
  expect history_of("a..a.....").forecast("a") == Forecast { gap: 3, due_in: 1 }
  expect history_of("a..a......").forecast("a") is none
}

test "a file is cold unless it shows a rhythm" {
  history = history_of("wh.c...hw")
  expect history.heat("h") == :hot and history.heat("w") == :warm
  expect history.heat("c") == :cold and history.heat("unseen") == :cold
}

test "old writes are forgotten" {
  expect history_of("a" + ".".repeat(26) + "a").forecast("a")?.gap == 27
  expect history_of("a" + ".".repeat(27) + "a").forecast("a") is none
}
