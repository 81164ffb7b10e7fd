// A Session runs the view with no terminal.

// Returns the text on the screen after these keys are typed.
fn screen_after(keys: Str) -> Text {
  var app = App.new(), session = ui.Session.new((80, 24))
  session.send_keys(keys)
  frame = session.render((edit provider) => with ui.View = edit provider { show(edit app) })
  frame.text()
}

test "a digit writes the incoming file to that block" {
  expect screen_after("").contains("Write 1: app.log")
  expect screen_after("2").contains("│           ││app.log    │")
}

test "a full block is refused" { expect screen_after("11111").contains("Block 1 is full.") }

test "erasing asks where each survivor goes, and then costs a heart" {
  expect screen_after("111e").contains("Erase which block?")
  expect screen_after("111e1").contains("Block 1 still holds cat.jpg. Move it to which block?")
  expect screen_after("111e12").contains("Block 1 still holds app.log.")
  expect screen_after("111e12").contains("│░░░░░░░░░░░││cat.jpg    │")

  erased = screen_after("111e123")
  expect erased.contains("│           ││cat.jpg    ││app.log    │")
  expect erased.contains("1 ♥♥ ") and erased.contains("Write 4")
}

test "Esc takes back an unfinished erase" {
  expect screen_after("111e12\x1b") == screen_after("111")
}

test "a refused erase or move says why, and asks again" {
  expect screen_after("e1").contains("Block 1 is already empty.")
  expect screen_after("1e11").contains("Block 1 is the one being erased.")
  expect screen_after("1e112") == screen_after("1e12")
}
