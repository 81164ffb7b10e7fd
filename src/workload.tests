import codec
import sha256 { Sha256 }

pub fn first_writes(machine: Machine, puzzle: Puzzle, count: Size) -> List<Text> {
  var workload = start(machine, puzzle).0
  List.filled_by(count, _ => workload.next().file)
}

test "a puzzle number decides the writes" {
  machine = each(Machine.all)
  expect first_writes(machine, 7, 100) == first_writes(machine, 7, 100)
  expect first_writes(machine, 7, 100) != first_writes(machine, 8, 100)
}

test "every file gets written, and the keepsakes only once" (machine: Machine, puzzle: Puzzle) {
  writes = first_writes(machine, puzzle, 200)
  expect Set.of(writes) == Set.of(machine.files())
  for job in machine.jobs() {
    count = writes.count(file => file == job.files[0])
    expect (count == 1) == (job.schedule is :once)
  }
}

test "a job writes its files together" (puzzle: Puzzle) {
  writes = first_writes(:laptop, puzzle, 100)
  for at in 0..99 {
    expect (writes[at] == "mail.db") == (writes[at + 1] == "mail.idx")
  }
}

test "the sun is recorded by day, and the stars by night" (puzzle: Puzzle) {
  for at, file in first_writes(:observatory, puzzle, 100) {
    is_night = window + at is 36..=71 | 108..=143
    if file == "sun.raw" { expect not is_night }
    if file == "star.raw" { expect is_night }
  }
}

fn has_three_running(writes: [Text]) -> Bool {
  writes.chunks_by(file => copy file).any(run => run.size >= 3)
}

test "no file is written three times running" (machine: Machine, puzzle: Puzzle) {
  expect not has_three_running(first_writes(machine, puzzle, 100))
}

test "Print shop's shortest job is never idle for long enough to leave the log alone" {
  expect not has_three_running(first_writes(:print_shop, 760, 100))
}

// A workload that makes these writes, and then goes on as the machine's first puzzle does.
pub fn scripted(machine: Machine, writes: [Write]) -> Workload {
  Workload { ..start(machine, 1).0, pending: writes }
}

// The writes of a puzzle, from the start of its opening history.
fn writes_with_opening(machine: Machine, puzzle: Puzzle) -> List<Write> {
  var (workload, history) = start(machine, puzzle)
  history.writes + List.filled_by(200, _ => workload.next())
}

// A player can come back to a puzzle by its number, so these hashes should never change.
test "each machine's puzzles keep their writes and deletes" {
  (machine, recorded) = each(
    (Machine.weather, "1d3ad7551c69b488"),
    (Machine.laptop, "12f915000627257f"),
    (Machine.build, "688f2f1273c21b21"),
    (Machine.observatory, "10a853588eca438d"),
    (Machine.print_shop, "6b8d6806debe3f33"),
    (Machine.film_studio, "b4595fdbe0ca32c4"),
  )

  var hash = Sha256.new()
  for puzzle in List.filled_by(100, index => index + 1) + [last_puzzle] {
    for write in writes_with_opening(machine, puzzle) {
      hash.add("{write.file} {write.deletes.join(" ")}\n")
    }
  }

  expect codec.hex(hash.digest()[..8]) == recorded
}

test "a batch makes all of its writes in order, and then its files are deleted together" (
  machine: Machine,
  puzzle: Puzzle,
) {
  writes = writes_with_opening(machine, puzzle)
  for job in machine.jobs() {
    var written = List<Text>(), rounds = 0
    for write in writes {
      if write.deletes.any(file => job.files.has(file)) {
        expect written == job.files and write.deletes.sorted() == Set.of(written).keys().sorted()
        (written, rounds) = ([], rounds + 1)
      }

      if job.files.has(write.file) { written.push(write.file) }
    }

    expect if job.schedule is :batch(_) { rounds >= 2 } else { rounds == 0 }
  }
}

test "Print shop's jobs overlap, have different lengths, and are told apart by name" (
  puzzle: Puzzle,
) {
  writes = writes_with_opening(:print_shop, puzzle)
  jobs = Machine.print_shop.files().group_by(file => copy file.cut('.').0)
  expect jobs.values().map(files => files.size) == [1, 3, 4, 4, 4]

  var rounds = List<Int>()
  for files in jobs.values()[1..] {
    rounds.push(writes.count(write => write.deletes == files))

    // Some other job's file comes between two of its own.
    own = writes.filter(write => write.file != "ink.log").map(write => files.has(write.file))
    expect own.chunks_by(is_own => is_own).any(run => run[0] and run.size < files.size)
  }

  expect rounds[0] > rounds[1] > rounds[3] and rounds[2] >= rounds[3] > 0
}

test "Film studio's footage far outlives the history, and is replaced by write 76" (
  puzzle: Puzzle,
) {
  writes = writes_with_opening(:film_studio, puzzle)[window..]
  footage = Machine.film_studio.files().filter(file => file[..4] is "dawn" | "city")
  expect footage.size == 8
  for file in footage {
    shot = writes.find_where(write => write.file == file) else panic("{file} isn't written")
    deleted = writes.find_where(write => write.deletes.has(file)) else panic("{file} stays")
    expect deleted - shot >= 40 and writes[deleted..76].any(write => write.file == file)
  }
}

test "some of Film studio's previews are rewritten before they're deleted" (puzzle: Puzzle) {
  file = each("pre1.mp4", "pre2.mp4")
  marks = writes_with_opening(:film_studio, puzzle)
    .filter(write => write.file == file or write.deletes.has(file))
    .map(write => if write.file == file { "■" } else { "×" })

  expect marks.join("").starts_with("■■×■■×■■×")
}
