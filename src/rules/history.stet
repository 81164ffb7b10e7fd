// The recent writes. It's all that any player is told about the workload.
pub module

pub const window = 28

// The names of the last files written, oldest first. The last of them is the incoming write.
pub type History { pub readonly files: List<Text> } where 1 <= files.size <= window

// A history holds the names that the player is shown, and has no room for a hint to the rivals.
pub proof fn history_is_only_its_files(a: History, b: History) {
  require a.files == b.files

  claim identical(a, b)
}

// A guess from a file's history, counted in writes.
pub data Forecast {
  // The average distance between its rewrites.
  gap: Int,
  // How long its current copy is likely to stay alive.
  due_in: Int,
}

pub type Heat = hot | warm | cold

// A file that's rewritten at least this often is hot.
const max_hot_gap = 6

pub fn History.new(first: Str) -> History { History { files: [first] } }

pub fn History.incoming(self) -> Str {
  claim @files.last() is some(newest) and result == newest

  @files[@files.size - 1]
}

pub fn History.record(edit self, file: Str) {
  claim @files == (old @files + [file]).last_items(window)

  self = History { files: @files.last_items(window - 1) + [file] }
}

// The average number of writes from one of a file's marks to the next, with a half rounded up. It's
// none unless the file appears at least twice.
spec fn History.beat(self, file: Str) -> Int? {
  gaps = @files.count(name => name == file) - 1
  if gaps < 1 { return none }
  span = (try @files.find_last_where(name => name == file))
    - (try @files.find_where(name => name == file))
  (2 * span + gaps) / (2 * gaps)
}

// The file isn't among the writes of the last two beats.
spec fn History.has_missed_two(self, file: Str, beat: Int) -> Bool {
  every at, name in @files { name != file or at + 2 * beat < @files.size }
}

// Returns none if the file shows no rhythm, or has missed two beats of the one that it had.
pub fn History.forecast(self, file: Str) -> Forecast? {
  claim (result is not none) == (@beat(file) is some(beat) and not @has_missed_two(file, beat))
  claim if result is some(forecast) {
    @beat(file) == some(forecast.gap) and 1 <= forecast.due_in <= forecast.gap
  }

  first = try @files.find_where(name => name == file)
  last = try @files.find_last_where(name => name == file)
  rewrites = @files.count(name => name == file) - 1
  if rewrites == 0 { return none }

  gap = (last - first + rewrites / 2) / rewrites
  age = @files.size - 1 - last
  if age >= 2 * gap { return none }
  Forecast { gap, due_in: max(gap - age, 1) }  // A file that's late is expected next.
}

pub fn History.heat(self, file: Str) -> Heat {
  // The 6 is written out, since it's the rule in NOTES.md that `max_hot_gap` has to meet.
  claim match @beat(file) {
    some(beat) if not @has_missed_two(file, beat) => if beat <= 6 {
      result is :hot
    } else {
      result is :warm
    }
    else => result is :cold
  }

  forecast = @forecast(file) else return :cold
  if forecast.gap <= max_hot_gap { :hot } else { :warm }
}
