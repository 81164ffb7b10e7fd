import ./level { Level }
import ./workload { Puzzle }

// Plays one turn for each letter, which is the name of the incoming file.
fn drive_after(rival: Rival, past: Str, letters: Str) -> Drive {
  var history = History.new("."), drive = Drive.new()
  for letter in past.chars { history.record("{letter}") }
  for letter in letters.chars {
    history.record("{letter}")
    drive = rival.play(drive, history)
  }

  drive
}

fn files_in(block: Block) -> Text { block.pages.map(page => page.file).join("") }

test "Greedy fills one block at a time" {
  expect drive_after(:greedy, "hh", "hAhBh").blocks.map(files_in) == ["hAhB", "h", "", "", "", ""]
}

test "Sorter keeps a hot file away from cold ones" {
  expect drive_after(:sorter, "hh", "hAhBh").blocks.map(files_in) == ["hhh", "AB", "", "", "", ""]
}

test "a rival that never has to move a page gets every page that the drive has in it" {
  drive = drive_after(each(Rival.all), "", "h".repeat(100))
  expect drive.writes == 6 * 4 * 4 and drive.moves == 0 and drive.is_dead()
}

test "a rival finds a legal move for any writes" (rival: Rival, letters: List<u8>, variety: u8) {
  names = letters.map(letter => "{Char('a' + letter % (1 + variety % 26))}").join("")
  drive = drive_after(rival, "", names.repeat(10).first_bytes(100))
  expect drive.is_dead() or drive.writes == min(10 * letters.size, 100)
}

// Plays as Sorter does, but parks cold files in every block that wears out. It's what the help
// tells a person to do.
fn play_carefully(take drive: Drive, history: History) -> Drive {
  while Rival.sorter.block_to_reclaim(drive, history) is some(id) {
    drive.reclaim(id, Rival.sorter.destinations(drive, id, history))
    park_cold_files(edit drive, id, history)
  }

  Rival.sorter.play(drive, history)
}

data Scores { greedy: Int, sorter: Int, careful: Int }

fn scores(level: Level, puzzle: Puzzle) -> Scores {
  var (writes, history) = workload.start(level, puzzle)
  var greedy = Drive.new(), sorter = Drive.new(), careful = Drive.new()
  while not (greedy.is_dead() and sorter.is_dead() and careful.is_dead()) {
    history.record(writes.next())
    greedy = Rival.greedy.play(greedy, history)
    sorter = Rival.sorter.play(sorter, history)
    careful = play_carefully(careful, history)
  }

  Scores { greedy: greedy.writes, sorter: sorter.writes, careful: careful.writes }
}

test "on every level, sorting pays, and careful play can beat both rivals" {
  level = each(Level.all)
  games = List.filled_by(30, index => scores(level, index + 1))
  expect games.count(game => game.sorter > game.greedy) >= 24

  wins = games.count(game => game.careful > max(game.greedy, game.sorter))
  expect wins >= if level is :observatory { 6 } else { 20 }
}
