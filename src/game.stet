// One game: the player and the rivals each have a drive, and all of them get the same writes and
// deletes.
import ./machine { Machine }
import ./rules/drive { BlockId, Drive, has_same_wear, is_erased }
import ./rules/history { History, Write, window }
import ./rules/rival { Rival }
import ./workload { Puzzle, Workload, replay }

// A `Rival` is an automatic player's habits. An opponent is a rival in one game, with its drive.
pub data Opponent { rival: Rival, drive: Drive }

// How a game ended. A margin is the number of writes between the player and the best rival.
pub type Outcome =
  | won(margin: Int)
  | lost(winner: Rival, margin: Int)
  // Nobody won. These rivals share the best score, and so does the player if the margin is 0.
  | tied(leaders: List<Rival>, margin: Int)

pub type Game {
  pub readonly machine: Machine,
  pub readonly puzzle: Puzzle,
  workload: Workload,
  pub readonly history: History,
  // The number of writes that have been dealt with, not counting the incoming one.
  pub readonly rounds: Size = 0,
  pub readonly drive: Drive,
  pub readonly opponents: List<Opponent>,
}
  // The incoming writes and their deletes are the puzzle's, in order and with none dropped. The
  // history ends with the write that's waiting, so it has nothing of the future.
  claim replay(@machine, @puzzle, @rounds + 1) is some(run)
    and identical(@workload, run.rest)
    and @history.writes == (run.opening + run.writes).last_items(window)

  // Each rival plays once, and has the same place in every game.
  claim @opponents.size == Rival.all.size
    and every at, opponent in @opponents { opponent.rival == Rival.all[at] }

  // Nobody who's still playing has skipped a write, or taken an extra one.
  claim @drive.is_out() or @drive.score == @rounds
  claim every opponent in @opponents { opponent.drive.is_out() or opponent.drive.score == @rounds }

  claim has_its_files(@drive, @machine, @puzzle)
  claim every opponent in @opponents { has_its_files(opponent.drive, @machine, @puzzle) }

  // The rivals' drives change only by a turn in each round, whatever the player does.
  claim every method {
    @machine == old @machine
      and @puzzle == old @puzzle
      and if @rounds == old @rounds {
        @opponents == old @opponents
      } else {
        @rounds == old @rounds + 1
          and have_taken_turns(@opponents, old @opponents, old @history, @history.just_deleted())
      }
  }

  claim every method { keeps_drives_that_are_out(self, old self) }

// A drive that's out never changes.
pub spec fn keeps_drives_that_are_out(now: Game, earlier: Game) -> Bool {
  (now.drive == earlier.drive or not earlier.drive.is_out())
    and every at, opponent in earlier.opponents {
      now.opponents[at].drive == opponent.drive or not opponent.drive.is_out()
    }
}

// The drive has exactly one current copy of each file among the puzzle's writes that it has taken
// and not since seen deleted, and none of any other. Even if it's out, the last deletes that it saw
// came with the first write that it hasn't taken.
spec fn has_its_files(drive: Drive, machine: Machine, puzzle: Puzzle) -> Bool {
  replay(machine, puzzle, drive.score + 1) is some(run)
    and every file: Text { drive.copies(file) == Int(is_kept(file, run.writes)) }
}

// The file was written before the last of these writes, and no later one came with its delete.
spec fn is_kept(file: Str, writes: [Write]) -> Bool {
  any at in 0..writes.size - 1 {
    writes[at].file == file
      and every later in at + 1..writes.size { not writes[later].deletes.has(file) }
  }
}

// One more write keeps what was kept, and the file before it, apart from what it deletes.
proof fn kept_after_one_more(writes: [Write], next: Write) {
  require writes.size > 0

  claim every file: Text {
    is_kept(file, writes + [next])
      == (not next.deletes.has(file)
        and (writes[writes.size - 1].file == file or is_kept(file, writes)))
  }
}

pub fn Game.new(machine: Machine, puzzle: Puzzle) -> Game {
  claim result.machine == machine and result.puzzle == puzzle and result.rounds == 0
  claim every block in result.drive.blocks { block.pages.is_empty() and block.wear == 0 }
  claim every opponent in result.opponents { opponent.drive == result.drive }

  var (workload, history) = workload.start(machine, puzzle)
  history.record(workload.next())
  drive = Drive.new()
  opponents = Rival.all.map(rival => Opponent { rival, drive })
  Game { machine, puzzle, workload, history, drive, opponents }
}

// Writes the incoming file to a block of the player's drive, which ends the round.
pub fn Game.place(edit self, block: BlockId) {
  // The rivals' moves follow from what the player was shown. The workload has no say in them.
  claim if succeeds {
    have_taken_turns(@opponents, old @opponents, old @history, @history.just_deleted())
  }

  claim if succeeds {
    @drive.copies((old @history).incoming())
      == Int(not @history.just_deleted().has((old @history).incoming()))
  }

  claim succeeds == (old @drive.room(block) > 0)
  claim if succeeds {
    written = (old @drive).after_write((old @history).incoming(), block)
    @drive == written.after_deletes(@history.just_deleted()) and @rounds == old @rounds + 1
  }

  claim has_same_wear(@drive, old @drive)
  claim if fails { identical(self, old self) }

  @play_round(block)
}

// Gives the next write to the rivals alone, to see how long they last once the player is out.
pub fn Game.play_on(edit self) {
  proved require @drive.is_out()

  claim have_taken_turns(@opponents, old @opponents, old @history, @history.just_deleted())
  claim @drive == old @drive and @rounds == old @rounds + 1

  @play_round(none) catch _ { panic("only the player's write can be refused") }
}

// Everyone who's still playing takes the incoming write, and then the next one arrives, with its
// deletes. A drive may be out in between, but nothing looks at it until they have had the chance to
// save it. `block` is the player's choice, or none once the player is out.
fn Game.play_round(edit self, block: BlockId?) {
  proved require block is not none or @drive.is_out()

  if block is some(to) { @drive.write(@history.incoming(), to) }
  next = @workload.next()
  proof if replay(@machine, @puzzle, @rounds + 1) is some(run) {
    kept_after_one_more(run.writes, next)
  }

  if block is not none { @drive.delete(next.deletes) }
  @opponents = after_turns(@opponents, @history, next.deletes)
  @rounds += 1
  @history.record(next)
}

// Each rival who was still playing has made the move that it makes from its own drive and this
// history alone, and has only then had the next write's deletes.
spec fn have_taken_turns(
  now: [Opponent],
  earlier: [Opponent],
  history: History,
  deletes: [Text],
) -> Bool {
  now.size == earlier.size and every at, opponent in earlier {
    now[at].rival == opponent.rival
      and if opponent.drive.is_out() {
        now[at].drive == opponent.drive
      } else {
        now[at].drive == opponent.rival.play(opponent.drive, history).after_deletes(deletes)
      }
  }
}

fn after_turns(opponents: [Opponent], history: History, next_deletes: [Text]) -> List<Opponent>
    uses nothing {
  opponents.map(opponent => {
    if opponent.drive.is_out() { return opponent }  // No delete may bring it back.
    played = opponent.rival.play(opponent.drive, history)
    Opponent { ..opponent, drive: played.after_deletes(next_deletes) }
  })
}

// Erasing doesn't end the player's turn, so the same write is still waiting afterward.
pub fn Game.erase(edit self, block: BlockId, destinations: [BlockId]) {
  claim identical(self, Game { ..old self, drive: @drive })
  claim succeeds == (old @drive).can_erase_with(block, destinations)
  claim if succeeds {
    is_erased(@drive, old @drive, block, destinations)
  } else {
    @drive == old @drive
  }

  @drive.erase(block, destinations)
}

pub fn Game.is_over(self) -> Bool {
  claim result
    == (not @drive.has_move() and every opponent in @opponents { not opponent.drive.has_move() })

  @drive.is_out() and @opponents.all(opponent => opponent.drive.is_out())
}

// Returns true if any drive is out that was still playing at an earlier point of this game.
pub fn Game.has_gone_out_since(self, earlier: Game) -> Bool {
  has_gone_out(@drive, earlier.drive)
    or any at, opponent in @opponents { has_gone_out(opponent.drive, earlier.opponents[at].drive) }
}

fn has_gone_out(now: Drive, earlier: Drive) -> Bool { now.is_out() and not earlier.is_out() }

// The rivals whose drives took fewer writes than the player's. A tie doesn't count.
pub fn Game.outlasted(self) -> List<Rival> {
  claim every opponent in @opponents {
    result.has(opponent.rival) == (opponent.drive.score < @drive.score)
  }

  @opponents.filter(opponent => opponent.drive.score < @drive.score).map(opponent => opponent.rival)
}

// Returns none while any drive can still take a write.
pub fn Game.outcome(self) -> Outcome? {
  claim never panics
  claim (result is not none) == @is_over()
  claim if result is some(outcome) {
    match outcome {
      :won(margin) => margin > 0 and any rival: Rival { @is_best(rival, @drive.score - margin) }
      :lost(winner, margin) => margin > 0 and @is_best(winner, @drive.score + margin)
      :tied(leaders, margin) => margin >= 0
        and not leaders.is_empty()
        and every rival: Rival { leaders.has(rival) == @is_best(rival, @drive.score + margin) }
    }
  }

  // The player wins by taking more writes than every rival, and in no other way.
  claim (result is some(:won(_)))
    == (@is_over() and every opponent in @opponents { opponent.drive.score < @drive.score })

  // So does a rival, by taking more than the player and the other rival.
  claim every opponent in @opponents {
    (result is some(:lost(winner, _)) and winner == opponent.rival)
      == (@is_over() and @drive.score < opponent.drive.score and every other in @opponents {
        other.rival == opponent.rival or other.drive.score < opponent.drive.score
      })
  }

  if not @is_over() { return none }
  best = @opponents.map(opponent => opponent.drive.score).max() else panic("there are rivals")
  if @drive.score > best { return :won(@drive.score - best) }

  margin = best - @drive.score
  leaders =
    @opponents.filter(opponent => opponent.drive.score == best).map(opponent => opponent.rival)

  if margin > 0 and leaders is [winner] { :lost(winner, margin) } else { :tied(leaders, margin) }
}

// This rival has this score, and no rival has more.
spec fn Game.is_best(self, rival: Rival, score: Int) -> Bool {
  (any opponent in @opponents { opponent.rival == rival and opponent.drive.score == score })
    and every opponent in @opponents { opponent.drive.score <= score }
}
