// The recent writes. It's all that any player is told about the workload.
pub module

pub const window = 28

// A write of one file, and the deletes of other files that arrive with it.
pub data Write { file: Text, deletes: List<Text> = [] } where not deletes.has(file)

// The last writes, oldest first. The last of them is the incoming one.
pub type History { pub readonly writes: List<Write> } where 1 <= writes.size <= window

// A history holds the marks that the player is shown, and has no room for a hint to the rivals.
pub proof fn history_is_only_its_marks(a: History, b: History) {
  require a.writes.size == b.writes.size,
    every at, write in a.writes {
      write.file == b.writes[at].file and write.deletes == b.writes[at].deletes
    }

  claim identical(a, b)
}

// A guess from a file's history, counted in writes.
pub data Forecast {
  // The average length of its lives.
  beat: Int,
  // How long its current copy is likely to stay alive.
  due_in: Int,
}

pub type Heat = hot | warm | cold

// A file whose copies live no longer than this is hot.
const max_hot_beat = 6

pub fn History.new(take first: Write) -> History { History { writes: [first] } }

pub fn History.incoming(self) -> Str {
  claim @writes.last() is some(newest) and result == newest.file

  @writes[@writes.size - 1].file
}

// The files whose deletes came with the incoming write.
pub fn History.just_deleted(self) -> [Text] {
  claim @writes.last() is some(newest) and result == newest.deletes

  @writes[@writes.size - 1].deletes
}

pub fn History.record(edit self, write: Write) {
  claim @writes == (old @writes + [write]).last_items(window)

  self = History { writes: @writes.last_items(window - 1) + [write] }
}

spec fn Write.marks(self, file: Str) -> Bool { @file == file or @deletes.has(file) }

// The lengths of a file's whole lives. Each runs from a write of it to its next write or delete.
spec fn lives(writes: [Write], file: Str) -> [Int] {
  newest = writes.last() else return []
  earlier = writes[..writes.size - 1]
  if newest.marks(file)
      and earlier.find_last_where(write => write.marks(file)) is some(at)
      and earlier[at].file == file {
    lives(earlier, file) + [earlier.size - at]
  } else {
    lives(earlier, file)
  }
}

// The average of a file's whole lives, with a half rounded up. It's none if there aren't any.
spec fn History.beat(self, file: Str) -> Int? {
  lengths = lives(@writes, file)
  if lengths.is_empty() { return none }
  (2 * lengths.sum() + lengths.size) / (2 * lengths.size)
}

// The file isn't among the writes of the last two beats.
spec fn History.has_missed_two(self, file: Str, beat: Int) -> Bool {
  every at, write in @writes { write.file != file or at + 2 * beat < @writes.size }
}

// Returns none if the file shows no rhythm, or has missed two beats of the one that it had.
pub fn History.forecast(self, file: Str) -> Forecast? {
  claim (result is not none) == (@beat(file) is some(beat) and not @has_missed_two(file, beat))
  claim if result is some(forecast) {
    @beat(file) == some(forecast.beat) and 1 <= forecast.due_in <= forecast.beat
  }

  beat = try @average_life(file)
  age = @writes.size - 1 - (try @writes.find_last_where(write => write.file == file))
  if age >= 2 * beat { return none }
  Forecast { beat, due_in: max(beat - age, 1) }  // A file that's late is expected next.
}

fn History.average_life(self, file: Str) -> Int? {
  claim result == @beat(file)

  var total = 0, count = 0
  var born: Int? = none
  for at, write in @writes {
    invariant total == lives(@writes[..at], file).sum() and count == lives(@writes[..at], file).size
    invariant match @writes[..at].find_last_where(earlier => earlier.marks(file)) {
      some(last) if @writes[last].file == file => born == some(last)
      else => born is none
    }

    if write.file != file and not write.deletes.has(file) { continue }
    if born is some(start) {
      total += at - start
      count += 1
    }

    born = if write.file == file { at } else { none }
  }

  if count == 0 { none } else { (total + count / 2) / count }
}

pub fn History.heat(self, file: Str) -> Heat {
  // The 6 is written out, since it's the rule in NOTES.md that `max_hot_beat` has to meet.
  claim match @beat(file) {
    some(beat) if not @has_missed_two(file, beat) => if beat <= 6 {
      result is :hot
    } else {
      result is :warm
    }
    else => result is :cold
  }

  forecast = @forecast(file) else return :cold
  if forecast.beat <= max_hot_beat { :hot } else { :warm }
}
