// The source of the writes. It's the only thing that knows the future.
import random
import ./machine { Batch, Job, Machine, Schedule }
import ./rules/history { History, Write, window }

pub const last_puzzle = 99_999

// The same machine and puzzle number always give the same writes.
pub type Puzzle = Int where 1 <= it <= last_puzzle

// The files that are written only once all fall due within this many ticks of the start.
const settling_time = 24

// A day lasts this many writes, and so does a night.
const shift_length = 36

type Timer { job: Job, plan: Plan = :nothing }

// What a job is waiting to do. `due` is the tick at which it runs.
type Plan = nothing | once(due: Int) | repeat(period: Int, due: Int) | batch(Batch, Stage)

// Where a batch is in its cycle.
type Stage =
  // It writes this one of its files next.
  | writing(index: Size, due: Int)
  // It has written them all, and deletes them once the workload has made this many writes.
  | holding(until_count: Int)

// The tick at which a job next writes. One that's off its shift waits, however late that makes it.
fn Timer.next_run(self, write_count: Int) -> Int? {
  if not is_on_shift(@job.schedule, write_count) { return none }
  match @plan {
    :once(due) | :repeat(_, due) | :batch(_, :writing(_, due)) => due
    :nothing | :batch(_, :holding(_)) => none
  }
}

// The files that it writes then.
fn Timer.next_files(self) -> List<Text> {
  if @plan is :batch(_, :writing(index, _)) { [@job.files[index]] } else { @job.files }
}

// A job's first run falls anywhere in its first period.
fn Timer.begin(edit self, now: Int, edit rng: random.Rng) {
  @plan = match @job.schedule {
    :once => :once(now + rng.below(settling_time))
    :always(period) | :by_day(period) | :by_night(period) =>
      :repeat(period, now + rng.below(period))
    :batch(batch) => :batch(batch, :writing(0, now + rng.below(batch.pause)))
  }
}

// Plans what comes after the writes or the deletes that the job has just made.
fn Timer.advance(edit self, now: Int, write_count: Int, edit rng: random.Rng) {
  @plan = match @plan {
    :nothing | :once(_) => :nothing
    :repeat(period, _) => :repeat(period, now + roughly(period, edit rng))

    // A batch writes each of its files in turn, holds them, and pauses before it starts again.
    :batch(batch, :writing(index, _)) if index + 1 < @job.files.size =>
      :batch(batch, :writing(index + 1, now + roughly(batch.pace, edit rng)))
    :batch(batch, :writing(_, _)) =>
      :batch(batch, :holding(write_count + roughly(batch.hold, edit rng, one_part_in: 8)))
    :batch(batch, :holding(_)) => :batch(batch, :writing(0, now + roughly(batch.pause, edit rng)))
  }
}

fn roughly(usual: Int, edit rng: random.Rng, one_part_in: Int = 4) -> Int {
  rng.between(usual - usual / one_part_in, usual + usual / one_part_in)
}

pub type Workload {
  rng: random.Rng,
  timers: List<Timer>,
  // The writes that the running job has yet to make.
  pending: List<Write> = [],
  // The number of writes so far, which decides whether it's day or night.
  write_count: Int = 0,
  // The jobs' own time, in ticks. It jumps ahead when nothing is due.
  now: Int = 0,
}

// Returns a workload that has been running for a while, so that even the first write has a history.
pub fn start(machine: Machine, puzzle: Puzzle) -> (Workload, History) {
  claim result.1.writes.size == window

  var workload = Workload { rng: random.stream(puzzle, Int(machine)), timers: [] }
  for job in machine.jobs() {
    var timer = Timer { job }
    if not waits_for_game(job.schedule) { timer.begin(0, edit workload.rng) }
    workload.timers.push(timer)
  }

  var history = History.new(workload.next())
  for _ in 1..window { history.record(workload.next()) }

  for edit timer in workload.timers {
    if waits_for_game(timer.job.schedule) { timer.begin(workload.now, edit workload.rng) }
  }

  (workload, history)
}

pub fn Workload.next(edit self) -> Write {
  write = if @pending.is_empty() { @run_next_job() } else { @pending.remove(0) }
  @write_count += 1
  write
}

// Returns the job's first write, which is the one that any deletes come with. The rest are pending.
// Every puzzle depends on the order of the random numbers, so the job has to advance before the
// batch that's deleted does.
fn Workload.run_next_job(edit self) -> Write {
  edit timer = @timers.min_by(timer => timer.next_run(@write_count) else Int.max_value())
    else panic("every machine has jobs")

  due = timer.next_run(@write_count) else panic("every machine has a job that always runs")
  @now = max(@now, due)
  files = timer.next_files()
  timer.advance(@now, @write_count, edit @rng)

  first = files[0]
  deletes = @delete_finished_batch()
  if deletes.has(first) {
    panic("a batch holds its files for a while before it deletes them")
  }

  @pending = files[1..].map(file => Write { file })
  Write { file: first, deletes }
}

// Returns the files of a batch that's due to be deleted, if there is one. Any other waits for a
// later write, so that the screen has room to name them all.
fn Workload.delete_finished_batch(edit self) -> List<Text> {
  edit timer = @timers.first_where(
    timer => timer.plan is :batch(_, :holding(count)) and count <= @write_count
  ) else return []

  timer.advance(@now, @write_count, edit @rng)
  timer.job.distinct_files()
}

fn waits_for_game(schedule: Schedule) -> Bool {
  match schedule {
    :once => true
    :always(_) | :by_day(_) | :by_night(_) => false
    :batch(batch) => batch.waits_for_game
  }
}

fn is_on_shift(schedule: Schedule, write_count: Int) -> Bool {
  is_day = write_count / shift_length % 2 == 0
  match schedule {
    :once | :always(_) | :batch(_) => true
    :by_day(_) => is_day
    :by_night(_) => not is_day
  }
}

// A puzzle as it would run with nobody playing, which is what a game's claims compare it with.
pub spec data Replay {
  // The history from before the first write.
  opening: List<Write>,
  // The puzzle's first writes, in order.
  writes: List<Write>,
  // The workload that's left after them.
  rest: Workload,
}

// Runs a puzzle for `count` writes. It's none only if the workload would panic.
pub spec fn replay(machine: Machine, puzzle: Puzzle, count: Int) -> Replay? {
  claim if result is some(run) {
    run.opening.size == window and run.writes.size == max(count, 0)
  }

  if count <= 0 {
    (rest, history) = try replay_start(machine, puzzle)
    return Replay { opening: history.writes, writes: [], rest }
  }

  earlier = try replay(machine, puzzle, count - 1)
  (write, rest) = try replay_next(earlier.rest)
  Replay { ..earlier, writes: earlier.writes + [write], rest }
}

// A recursive spec can only call code whose result is optional, and that edits no argument.
fn replay_start(machine: Machine, puzzle: Puzzle) -> (Workload, History)? { start(machine, puzzle) }

fn replay_next(take workload: Workload) -> (Write, Workload)? {
  write = workload.next()
  (write, workload)
}
