// The source of the writes. It's the only thing that knows the future.
import random
import ./machine { Batch, Job, Machine, Schedule }
import ./rules/history { History, Write, window }

pub const last_puzzle = 99_999

// The same machine and puzzle number always give the same writes.
pub type Puzzle = Int where 1 <= it <= last_puzzle

// The files that are written only once all fall due within this many ticks of the start.
const settling_time = 24

// A day lasts this many writes, and so does a night.
const shift_length = 36

// `due` is none for a job that isn't going to run, or is waiting to delete its files.
type Timer {
  job: Job,
  due: Int? = none,
  // The number of writes that a batch has made since it last deleted its files.
  written: Size = 0,
  // Once it has made them all, how many writes the workload will have made before it deletes them.
  deletes_after: Int? = none,
}

// A job that's off its shift waits, however late that makes it.
fn Timer.next_run(self, write_count: Int) -> Int? {
  if is_on_shift(@job.schedule, write_count) { @due } else { none }
}

// The usual number of ticks to a job's next run.
fn Timer.period(self) -> Int? {
  match @job.schedule {
    :once => none
    :always(ticks) | :by_day(ticks) | :by_night(ticks) => ticks
    :batch(_) if @deletes_after is not none => none
    :batch(batch) => if @written == 0 { batch.pause } else { batch.pace }
  }
}

// A job's first run falls anywhere in its first period.
fn Timer.begin(edit self, now: Int, edit rng: random.Rng) {
  @due = now + rng.below(@period() else settling_time)
}

fn Timer.restart(edit self, now: Int, edit rng: random.Rng) {
  @due = @period().map(ticks => now + rng.between(ticks - ticks / 4, ticks + ticks / 4))
}

// Returns the files that this run writes.
fn Timer.run(edit self, write_count: Int, edit rng: random.Rng) -> List<Text> {
  :batch(Batch { hold, .. }) = @job.schedule else return @job.files
  @written += 1
  if @written == @job.files.size {
    @deletes_after = write_count + rng.between(hold - hold / 8, hold + hold / 8)
  }

  [@job.files[@written - 1]]
}

pub type Workload {
  rng: random.Rng,
  timers: List<Timer>,
  // The writes that the running job has yet to make.
  pending: List<Write> = [],
  // The number of writes so far, which decides whether it's day or night.
  write_count: Int = 0,
  // The jobs' own time, in ticks. It jumps ahead when nothing is due.
  now: Int = 0,
}

// Returns a workload that has been running for a while, so that even the first write has a history.
pub fn start(machine: Machine, puzzle: Puzzle) -> (Workload, History) {
  claim result.1.writes.size == window

  var workload = Workload { rng: random.stream(puzzle, Int(machine)), timers: [] }
  for job in machine.jobs() {
    var timer = Timer { job }
    if not waits_for_game(job.schedule) { timer.begin(0, edit workload.rng) }
    workload.timers.push(timer)
  }

  var history = History.new(workload.next())
  for _ in 1..window { history.record(workload.next()) }

  for edit timer in workload.timers {
    if waits_for_game(timer.job.schedule) { timer.begin(workload.now, edit workload.rng) }
  }

  (workload, history)
}

pub fn Workload.next(edit self) -> Write {
  if @pending.is_empty() { @run_next_job() }
  @write_count += 1
  @pending.remove(0)
}

fn Workload.run_next_job(edit self) {
  first = @timers.find_min_by(timer => timer.next_run(@write_count) else Int.max_value())
    else panic("every machine has jobs")

  edit timer = @timers[first]
  @now = max(@now, timer.due else panic("every machine has a job that always runs"))
  files = timer.run(@write_count, edit @rng)
  timer.restart(@now, edit @rng)

  @pending = files.map(file => Write { file })

  // allow(slow-guard): a batch has only a few files.
  @pending[0] = Write { file: files[0], deletes: @delete_finished_batch() }
}

// Returns the files of a batch that's due to be deleted, if there is one. Any other waits for a
// later write, so that the screen has room to name them all.
fn Workload.delete_finished_batch(edit self) -> List<Text> {
  edit timer = @timers.first_where(
    timer => timer.deletes_after is some(count) and count <= @write_count
  ) else return []

  (timer.written, timer.deletes_after) = (0, none)
  timer.restart(@now, edit @rng)
  timer.job.distinct_files()
}

fn waits_for_game(schedule: Schedule) -> Bool {
  match schedule {
    :once => true
    :always(_) | :by_day(_) | :by_night(_) => false
    :batch(batch) => batch.waits_for_game
  }
}

fn is_on_shift(schedule: Schedule, write_count: Int) -> Bool {
  is_day = write_count / shift_length % 2 == 0
  match schedule {
    :once | :always(_) | :batch(_) => true
    :by_day(_) => is_day
    :by_night(_) => not is_day
  }
}

// A puzzle as it would run with nobody playing, which is what a game's claims compare it with.
pub spec data Replay {
  // The history from before the first write.
  opening: List<Write>,
  // The puzzle's first writes, in order.
  writes: List<Write>,
  // The workload that's left after them.
  rest: Workload,
}

// Runs a puzzle for `count` writes. It's none only if the workload would panic.
pub spec fn replay(machine: Machine, puzzle: Puzzle, count: Int) -> Replay? {
  claim if result is some(run) {
    run.opening.size == window and run.writes.size == max(count, 0)
  }

  if count <= 0 {
    (rest, history) = try replay_start(machine, puzzle)
    return Replay { opening: history.writes, writes: [], rest }
  }

  earlier = try replay(machine, puzzle, count - 1)
  (write, rest) = try replay_next(earlier.rest)
  Replay { ..earlier, writes: earlier.writes + [write], rest }
}

// A recursive spec can only call code whose result is optional, and that edits no argument.
fn replay_start(machine: Machine, puzzle: Puzzle) -> (Workload, History)? { start(machine, puzzle) }

fn replay_next(take workload: Workload) -> (Write, Workload)? {
  write = workload.next()
  (write, workload)
}
