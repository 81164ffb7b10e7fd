// Each small letter is a write of the file with that name. A capital is a write of some other file,
// which comes with a delete of the small letter's.
fn history_of(letters: Str) -> History {
  writes = letters.char_list().map(letter => {
    if letter is 'A'..='Z' {
      Write { file: ".", deletes: ["{letter.lower_ascii()}"] }
    } else {
      Write { file: "{letter}" }
    }
  })

  var history = History.new(writes[0])
  for write in writes[1..] { history.record(write) }
  history
}

test "a forecast counts down from the average life" {
  expect history_of("a..a....a").forecast("a") == Forecast { beat: 4, due_in: 4 }
  expect history_of("a..a....a...").forecast("a") == Forecast { beat: 4, due_in: 1 }
  expect history_of("aa").forecast("a") == Forecast { beat: 1, due_in: 1 }
}

test "a late file is expected next, until it has missed two beats" {
  expect history_of("a..a.....").forecast("a") == Forecast { beat: 3, due_in: 1 }
  expect history_of("a..a......").forecast("a") is none
}

test "a file is cold unless it shows a rhythm" {
  history = history_of("wh.c...hw")
  expect history.heat("h") == :hot and history.heat("w") == :warm
  expect history.heat("c") == :cold and history.heat("unseen") == :cold
}

test "a file is hot up to a life of 6 writes, and warm from 7" {
  for life in 1..=27 {
    heat = history_of("a" + ".".repeat(life - 1) + "a").heat("a")
    expect heat == if life <= 6 { Heat.hot } else { :warm }
  }
}

test "uneven lives are averaged to the nearest write, and a half rounds up" {
  expect history_of("a.....a.....a......a").heat("a") == :hot  // 6, 6 and 7
  expect history_of("a.....a......a").heat("a") == :warm       // 6 and 7
}

test "old writes are forgotten" {
  expect history_of("a" + ".".repeat(26) + "a").forecast("a")?.beat == 27
  expect history_of("a" + ".".repeat(27) + "a").forecast("a") is none
}

test "a life ends at the next write or delete, and the beat is the average of the whole ones" {
  first = history_of(".a....A....a...a.......A.a..")  // 5, 4 and 8
  expect first.forecast("a") == Forecast { beat: 6, due_in: 4 } and first.heat("a") == :hot

  second = history_of("b......B.b.....B...........b")  // 7 and 6
  expect second.forecast("b") == Forecast { beat: 7, due_in: 7 } and second.heat("b") == :warm
}

test "a delete ends no life unless the file's last mark is a write" {
  history = history_of("..C................c........")
  expect history.forecast("c") is none and history.heat("c") == :cold
  expect history_of("a.A......Aa").forecast("a")?.beat == 2
  expect history_of("a" + ".".repeat(26) + "Aa").forecast("a") is none
}

test "missed beats count from the last write, and not from a delete" {
  late = history_of("....d..D.............d......")
  expect late.forecast("d") is none and late.heat("d") == :cold

  due = history_of("....d..D..............d.....")
  expect due.forecast("d") == Forecast { beat: 3, due_in: 1 } and due.heat("d") == :hot
  expect history_of("a..A..").forecast("a") == Forecast { beat: 3, due_in: 1 }
  expect history_of("a..A...").forecast("a") is none
}

test "with no deletes, the beat is the average distance between writes" (marks: [Bool; window]) {
  history = history_of(marks.map(is_written => if is_written { "a" } else { "." }).join(""))
  columns = List.filled_by(window, at => at).filter(at => marks[at])
  if columns.size < 2 {
    expect history.average_life("a") is none
  } else {
    life = F64(columns[columns.size - 1] - columns[0]) / F64(columns.size - 1)
    expect history.average_life("a") == life.round().to_int()
  }
}
