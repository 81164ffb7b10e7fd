import ./history { Write }

// Plays one turn for each letter, which is the name of the incoming file.
fn drive_after(rival: Rival, past: Str, letters: Str) -> Drive {
  var history = History.new(Write { file: "." }), drive = Drive.new()
  for letter in past.chars { history.record(Write { file: "{letter}" }) }
  for letter in letters.chars {
    history.record(Write { file: "{letter}" })
    drive = rival.play(drive, history)
  }

  drive
}

fn files_in(block: Block) -> Text { block.pages.map(page => page.file).join("") }

test "Greedy fills one block at a time" {
  expect drive_after(:greedy, "hh", "hAhBh").blocks.map(files_in) == ["hAhB", "h", "", "", "", ""]
}

test "Sorter keeps a hot file away from cold ones" {
  expect drive_after(:sorter, "hh", "hAhBh").blocks.map(files_in) == ["hhh", "AB", "", "", "", ""]
}

test "a rival that never has to move a page gets every page that the drive has in it" {
  drive = drive_after(each(Rival.all), "", "h".repeat(100))
  expect drive.score == 6 * 4 * 4 and drive.moves == 0 and drive.is_out()
}

test "a rival finds a legal move for any writes" (rival: Rival, letters: List<u8>, variety: u8) {
  names = letters.map(letter => "{Char('a' + letter % (1 + variety % 26))}").join("")
  drive = drive_after(rival, "", names.repeat(10).first_bytes(100))
  expect drive.is_out() or drive.score == min(10 * letters.size, 100)
}

// Takes a turn as this rival would, but parks cold files in the first `parks` blocks that wear out.
// Returns the keys that a person would press to do the same.
pub fn copy_turn(rival: Rival, edit drive: Drive, history: History, parks: Int) -> Text {
  var keys = ""
  while rival.block_to_erase(drive, history) is some(id) {
    destinations = rival.destinations(drive, id, history)
    keys.add("e{id + 1}" + destinations.map(to => "{to + 1}").join(""))
    drive.erase(id, destinations)
    if drive.blocks.count(block => block.is_worn_out()) > parks { continue }

    unparked = drive
    park_cold_files(edit drive, id, history)
    for from in block_ids.filter(from => drive.blocks[from].wear > unparked.blocks[from].wear) {
      keys.add("e{from + 1}" + "{id + 1}".repeat(pages_per_block))
    }
  }

  to = rival.block_for(history.incoming(), drive, history)
  drive.write(history.incoming(), to)
  keys + "{to + 1}"
}
