pub fn first_writes(level: Level, puzzle: Puzzle, count: Size) -> List<Text> {
  var workload = start(level, puzzle).0
  List.filled_by(count, _ => workload.next().file)
}

test "a puzzle number decides the writes" {
  level = each(Level.all)
  expect first_writes(level, 7, 100) == first_writes(level, 7, 100)
  expect first_writes(level, 7, 100) != first_writes(level, 8, 100)
}

test "every file gets written, and the keepsakes only once" (level: Level, puzzle: Puzzle) {
  writes = first_writes(level, puzzle, 200)
  expect Set.of(writes) == Set.of(level.files())
  for job in level.jobs() {
    count = writes.count(file => file == job.files[0])
    expect (count == 1) == (job.schedule is :once)
  }
}

test "a job writes its files together" (puzzle: Puzzle) {
  writes = first_writes(:laptop, puzzle, 100)
  for at in 0..99 {
    expect (writes[at] == "mail.db") == (writes[at + 1] == "mail.idx")
  }
}

test "the sun is recorded by day, and the stars by night" (puzzle: Puzzle) {
  for at, file in first_writes(:observatory, puzzle, 100) {
    is_night = window + at is 36..=71 | 108..=143
    if file == "sun.raw" { expect not is_night }
    if file == "star.raw" { expect is_night }
  }
}

test "no file is written three times running" (level: Level, puzzle: Puzzle) {
  writes = first_writes(level, puzzle, 100)
  for at in 2..100 {
    expect writes[at] != writes[at - 1] or writes[at] != writes[at - 2]
  }
}

// A workload that makes these writes, and then goes on as the level's first puzzle does.
pub fn scripted(level: Level, writes: [Write]) -> Workload {
  Workload { ..start(level, 1).0, pending: writes }
}
