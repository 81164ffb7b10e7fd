// Each letter is a write of the file with that name.
fn history_of(letters: Str) -> History {
  var history = History.new(letters[..1])
  for letter in letters[1..].chars { history.record("{letter}") }
  history
}

test "a forecast counts down from the average gap" {
  expect history_of("a..a....a").forecast("a") == Forecast { gap: 4, due_in: 4 }
  expect history_of("a..a....a...").forecast("a") == Forecast { gap: 4, due_in: 1 }
  expect history_of("aa").forecast("a") == Forecast { gap: 1, due_in: 1 }
}

test "a late file is expected next, until it has missed two beats" {
  expect history_of("a..a.....").forecast("a") == Forecast { gap: 3, due_in: 1 }
  expect history_of("a..a......").forecast("a") is none
}

test "a file is cold unless it shows a rhythm" {
  history = history_of("wh.c...hw")
  expect history.heat("h") == :hot and history.heat("w") == :warm
  expect history.heat("c") == :cold and history.heat("unseen") == :cold
}

test "a file is hot up to a gap of 6 writes, and warm from 7" {
  for gap in 1..=27 {
    heat = history_of("a" + ".".repeat(gap - 1) + "a").heat("a")
    expect heat == if gap <= 6 { Heat.hot } else { :warm }
  }
}

test "uneven gaps are averaged to the nearest write, and a half rounds up" {
  expect history_of("a.....a.....a......a").heat("a") == :hot  // 6, 6 and 7
  expect history_of("a.....a......a").heat("a") == :warm       // 6 and 7
}

test "old writes are forgotten" {
  expect history_of("a" + ".".repeat(26) + "a").forecast("a")?.gap == 27
  expect history_of("a" + ".".repeat(27) + "a").forecast("a") is none
}
