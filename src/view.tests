// A Session runs the view with no terminal.

// Returns the text on the screen after these keys are typed.
fn screen_after(keys: Str) -> Text {
  var app = App.new(), session = ui.Session.new((80, 24))
  session.send_keys(keys)
  frame = session.render((edit provider) => with ui.View = edit provider { show(edit app) })
  frame.text()
}

test "a digit writes the incoming file to that block" {
  expect screen_after("").contains("Write 1: app.log")
  expect screen_after("2").contains("│           ││app.log    │")
}

test "a full block is refused" { expect screen_after("11111").contains("Block 1 is full.") }
