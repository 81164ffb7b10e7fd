import random

// Shows each block's files, with the stale ones in parentheses, as in "a (b)|b||||".
fn Drive.picture(self) -> Text {
  @blocks
    .map(block => {
      block.pages.map(page => if page.is_live { page.file } else { "({page.file})" }).join(" ")
    })
    .join("|")
}

test "rewriting a file leaves its old copy stale" {
  var drive = Drive.new()
  drive.write("a", 0)
  drive.write("b", 0)
  drive.write("a", 2)
  drive.write("b", 0)
  expect drive.picture() == "(a) (b) b||a|||" and drive.score == 4
}

test "a full block refuses a write, even of a file that it holds" {
  var drive = Drive.new()
  for file in ["a", "b", "c", "d"] { drive.write(file, 5) }
  expect drive.write("a", 5) fails :full(5)
  expect drive.picture() == "|||||a b c d" and drive.score == 4
}

// Writes each letter as a file, and starts the next block at each bar.
fn drive_with(letters: Str) -> Drive {
  var drive = Drive.new(), block = 0
  for letter in letters.chars {
    if letter == '|' { block += 1 } else { drive.write("{letter}", block) }
  }

  drive
}

test "a delete leaves a stale page, and frees, wears and scores nothing" {
  drive = drive_with("abcd|e").after_deletes(["a", "c", "e"])
  expect drive.picture() == "(a) b (c) d|(e)||||" and drive.score == 5 and drive.moves == 0
  expect drive.blocks.all(block => block.wear == 0)
}

test "a drive with no copy of a deleted file is unchanged" {
  drive = drive_with("ab").after_deletes(["a"])
  expect drive.after_deletes(["a", "unseen"]) == drive and drive.after_deletes([]) == drive
}

test "an erase doesn't bring a deleted file back, but a write does" {
  var drive = drive_with("ab").after_deletes(["a"])
  drive.erase(0, [1])
  expect drive.picture() == "|b||||"
  drive.write("a", 1)
  expect drive.picture() == "|b a||||"
}

test "erasing moves the survivors in order, and adds one unit of wear" {
  var drive = drive_with("abac|d")
  drive.erase(0, [1, 3, 1])
  expect drive.picture() == "|d b c||a||"
  expect drive.blocks.map(block => block.wear) == [1, 0, 0, 0, 0, 0]
  expect drive.moves == 3 and drive.score == 5
}

test "an erase that's refused halfway changes nothing" {
  var drive = drive_with("ab|cde")
  expect drive.erase(0, [1, 1]) fails :full(1)
  expect drive.erase(0, [1, 0]) fails :being_erased(0)
  expect drive.erase(0, [2]) fails :wrong_count
  expect drive.erase(0, [2, 2, 2]) fails :wrong_count
  expect drive.erase(2, []) fails :empty(2)
  expect drive == drive_with("ab|cde")
}

test "a block's own free pages aren't room for its survivors" {
  expect drive_with("a|bcde|fghi|jklm|nopq|rstu").erase_refusal(0) == :no_room(0)
  expect drive_with("a|bcde|fghi|jklm|nopq|rst").erase_refusal(0) is none
}

test "a worn-out block can be filled once more, but not erased" {
  var drive = drive_with("a")
  for _ in 0..3 {
    drive.erase(0, [1])
    drive.write("a", 0)
  }

  expect drive.erase(0, [2]) fails :worn_out(0)
  expect drive.picture() == "a|(a) (a) (a)||||"
}

test "a full drive is out unless a block has nothing alive" {
  expect drive_with("aaaa|bbbb|cccc|dddd|eeee|ffff").is_out()
  expect not drive_with("aaaa|bbbb|cccc|dddd|eeee|fffa").is_out()
}

test "random play runs until the drive is out, and keeps just the undeleted files" (seed: u32) {
  var rng = random.new(seed), drive = Drive.new(), written = Set<Text>()
  while not drive.is_out() {
    id = rng.below(block_count)
    if rng.below(8) == 0 {
      file = "file {rng.below(12)}"
      drive.delete([file])
      _ = written.swap_remove(file)
    } else if rng.below(3) > 0 {
      file = "file {rng.below(12)}"
      drive.write(file, id) catch _ { continue }
      written.add(file)
    } else if drive.erase_refusal(id) is none {
      // An erase that's allowed can always be finished, wherever its first survivors go.
      var destinations = List<BlockId>()
      while destinations.size < drive.blocks[id].live_pages() {
        to = rng.below(block_count)
        _ = drive.after_moves(id, destinations + [to]) catch _ { continue }
        destinations.push(to)
      }

      drive.erase(id, destinations)
    }

    live = drive.blocks.flat_map(block => block.pages.filter(page => page.is_live))
    expect live.map(page => page.file).sorted() == written.keys().sorted()
  }

  for id in 0..block_count {
    expect drive.write("a", id) fails :full(_)
    expect drive.erase_refusal(id) is not none
  }
}

test "a write is a dead end if it takes the room that the last possible erase needs" {
  drive = drive_with("aabb|cdef|ghij|klmn|opqr|st")
  expect drive.worth_erasing() == [0]
  expect drive.is_dead_end("c", 5)
  expect not drive.is_dead_end("a", 5)  // That leaves only one survivor to move.
  expect not drive_with("abcd|efgh|ijkl|mnop|qrst|uv").is_dead_end("w", 5)  // Nothing is given up.
}

test "no later write undoes a dead end" (steps: List<(u8, BlockId)>) {
  var drive = drive_with("aabc|ddef|gghi|jklm|nop|q")
  var is_past_saving = false
  for (letter, to) in steps {
    file = "{Char('a' + letter % 20)}"
    if drive.blocks[to].free_pages() == 0 { continue }
    if drive.is_dead_end(file, to) { is_past_saving = true }
    drive.write(file, to)
    if is_past_saving {
      expect block_ids.all(id => drive.erase_refusal(id) is not none)
    }
  }
}
