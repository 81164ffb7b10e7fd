import ./rules/drive { block_count, block_ids, pages_per_block }
import ./rules/strategy { Strategy }

// Writes to the first block that has room, and never erases.
fn Game.place_anywhere(edit self) {
  @place(@drive.blocks.find_where(block => block.free_pages() > 0) else panic("a page is free"))
}

pub fn live_files(drive: Drive) -> List<Text> {
  drive.blocks
    .flat_map(block => block.pages)
    .filter(page => page.is_live)
    .map(page => page.file)
    .sorted()
}

test "all three drives get the same writes" (machine: Machine, puzzle: Puzzle) {
  var game = Game.new(machine, puzzle)
  for round in 1..=24 {
    game.place_anywhere()
    for opponent in game.opponents {
      expect opponent.drive.score == round and live_files(opponent.drive) == live_files(game.drive)
    }
  }
}

test "the rivals move the same whatever the future holds" (puzzle: Puzzle, other: Puzzle) {
  var game = Game.new(:laptop, puzzle)
  for _ in 0..24 {
    var twin = Game { ..game, workload: workload.start(:weather, other).0 }
    game.place_anywhere()
    twin.place_anywhere()
    expect twin.opponents == game.opponents
  }
}

test "a refused write and an erase both leave the same write waiting" {
  var game = Game.new(:weather, 1)
  for _ in 0..4 { game.place(0) }
  waiting = game
  expect game.place(0) fails :full(0)
  game.erase(0, List.filled(game.drive.blocks[0].live_pages(), 1))
  expect game.history == waiting.history and game.opponents == waiting.opponents
}

test "the rivals play on after the player is out" {
  var game = Game.new(:weather, 1)
  for round in 0..24 { game.place(round % 6) }
  expect game.drive.is_out() and not game.is_over()

  while not game.is_over() { game.play_on() }
  expect game.opponents.map(opponent => opponent.drive.score) == [64, 76]
  expect game.drive.score == 24 and game.outlasted().is_empty()
}

data Scores { greedy: Int, sorter: Int, careful: Int }

fn scores(machine: Machine, puzzle: Puzzle) -> Scores {
  var (workload, history) = workload.start(machine, puzzle)
  var greedy = Drive.new(), sorter = Drive.new(), careful = Drive.new()
  history.record(workload.next())
  while not (greedy.is_out() and sorter.is_out() and careful.is_out()) {
    next = workload.next()
    if not greedy.is_out() {
      greedy = Rival.greedy.play(greedy, history).after_deletes(next.deletes)
    }

    if not sorter.is_out() {
      sorter = Rival.sorter.play(sorter, history).after_deletes(next.deletes)
    }

    if not careful.is_out() {
      _ = Strategy.careful.take_turn(edit careful, history)
      careful.delete(next.deletes)
    }

    history.record(next)
  }

  Scores { greedy: greedy.score, sorter: sorter.score, careful: careful.score }
}

test "with no deletes, sorting pays, and careful play can beat both rivals" {
  machine = each(Machine.weather, :laptop, :build, :observatory)
  games = List.filled_by(30, index => scores(machine, index + 1))
  expect games.count(game => game.sorter > game.greedy) >= 24

  wins = games.count(game => game.careful > max(game.greedy, game.sorter))
  expect wins >= if machine is :observatory { 6 } else { 20 }
}

// Plays the whole game. After some rounds, the player only erases when there's no other move.
// Returns the finished game, and the writes that came in.
fn game_given_up_after(machine: Machine, puzzle: Puzzle, rounds: Int) -> (Game, List<Text>) {
  var game = Game.new(machine, puzzle), writes = List<Text>()
  while not game.is_over() {
    writes.push(game.history.incoming())
    if game.drive.is_out() {
      game.play_on()
      continue
    }

    if game.rounds < rounds or game.drive.free_pages() == 0 { game.erase_anything() }
    game.place_anywhere()
  }

  (game, writes)
}

// Erases the block that wins back most, if the drive is getting full.
fn Game.erase_anything(edit self) {
  if @drive.free_pages() > pages_per_block { return }
  from = @drive.worth_erasing().max_by(id => @drive.blocks[id].stale_pages()) else return
  free = block_ids
    .filter(id => id != from)
    .flat_map(id => List.filled(@drive.blocks[id].free_pages(), id))

  @erase(from, free[..@drive.blocks[from].live_pages()])
}

test "the writes and the rivals' scores don't depend on when the player goes out" {
  (machine, puzzle) = (each(Machine.all), each(1, 2, 99_999))
  alone = scores(machine, puzzle)
  var player_scores = Set<Int>()
  for rounds in [0, 30, 100] {
    (game, writes) = game_given_up_after(machine, puzzle, rounds)
    expect writes == workload.first_writes(machine, puzzle, writes.size)
    expect game.opponents.map(opponent => opponent.drive.score) == [alone.greedy, alone.sorter]
    player_scores.add(game.drive.score)
  }

  expect player_scores.size > 1
}

// A drive that went out after this many writes, from 24 to 96.
fn drive_out_after(score: Int) -> Drive {
  var drive = Drive.new()
  before_last_filling = score - block_count * pages_per_block
  while drive.score < before_last_filling {
    id = drive.blocks.find_where(block => not block.is_worn_out()) else panic("a heart is left")
    for _ in 0..min(pages_per_block, before_last_filling - drive.score) { drive.write("hot", id) }
    drive.delete(["hot"])
    drive.erase(id, [])
  }

  for id in block_ids {
    for page in 0..pages_per_block { drive.write("cold {id} {page}", id) }
  }

  expect drive.is_out() and drive.score == score
  drive
}

// A finished game with these scores.
pub fn finished_game(player: Int, greedy: Int, sorter: Int) -> Game {
  Game {
    ..Game.new(:weather, 1),
    drive: drive_out_after(player),
    opponents: [
      Opponent { rival: :greedy, drive: drive_out_after(greedy) },
      Opponent { rival: :sorter, drive: drive_out_after(sorter) },
    ],
  }
}

// A game whose writes are the words of a script. "x-ab" is a write of x that comes with deletes of
// a and b, and `name` gives each letter's file. Any words before a bar are history from before the
// game began.
pub fn scripted_game(machine: Machine, script: Str, name: fn(Char) -> Text) -> Game {
  writes = script.replace("|", "").words().map(word => {
    files = word.replace("-", "").char_list().map(name)
    Write { file: files[0], deletes: files[1..] }
  })

  first = script.words().list().find("|") else 0
  var history = History.new(Write { file: "" })
  for write in List.filled(window, Write { file: "" }) + writes[..first + 1] {
    history.record(write)
  }

  Game {
    ..Game.new(machine, 1),
    workload: workload.scripted(machine, writes[first + 1..]),
    history,
  }
}

fn game_of(script: Str) -> Game { scripted_game(:weather, script, letter => "{letter}") }

fn Game.drives(self) -> List<Drive> { [@drive] + @opponents.map(opponent => opponent.drive) }

test "deletes reach all three drives as their write arrives, and no sooner" {
  var game = game_of("a b c d x-abc")
  for _ in 0..3 { game.place(0) }
  expect game.drives().all(drive => live_files(drive) == ["a", "b", "c"])
  game.place(0)
  expect game.drives().all(drive => live_files(drive) == ["d"] and drive.score == 4)
}

test "a file that no drive has can be deleted, and each later write makes one copy" {
  var game = game_of("a | b c-a a b c-a a b")
  for live in ["b", "bc", "abc", "bc", "bc", "abc"] {
    game.place_anywhere()
    expect game.drives().all(drive => live_files(drive).join("") == live)
  }
}

// Neither rival can erase anything after these 24 writes, since every page is alive.
const all_alive = "a b c d e f g h i j k l m n o p q r s t u v w x"

test "the incoming write's deletes can save any of the three drives" {
  var game = game_of("{all_alive} y-abcd")
  for _ in 0..24 { game.place_anywhere() }
  expect game.drives().all(drive => drive.free_pages() == 0 and not drive.is_out())

  game.erase(0, [])
  game.place(0)
  expect game.drives().all(drive => drive.score == 25)
}

test "a later delete doesn't reach a drive that's out, whoever plays on" {
  // The rivals put a, b, c and d in one block, and the player spreads them out.
  for (saving, written) in [("abcd", [24, 25, 25]), ("agms", [25, 24, 24])] {
    var game = game_of("{all_alive} y-{saving} z-efghijkl")
    for round in 0..24 { game.place(round % 6) }
    earlier = game.drives()
    if game.drive.is_out() {
      game.play_on()
    } else {
      game.erase(0, [])
      game.place(0)
    }

    expect game.drives().map(drive => drive.score) == written
    for at, drive in game.drives() {
      expect (drive == earlier[at]) == (drive.score == 24)
      expect live_files(drive).has("e") == (drive.score == 24)
    }
  }
}
