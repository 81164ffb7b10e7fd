// Shows each block's files, with the stale ones in parentheses, as in "a (b)|b||||".
fn Drive.picture(self) -> Text {
  @blocks
    .map(block => {
      block.pages.map(page => if page.is_live { page.file } else { "({page.file})" }).join(" ")
    })
    .join("|")
}

test "rewriting a file leaves its old copy stale" {
  var drive = Drive.new()
  drive.write("a", 0)
  drive.write("b", 0)
  drive.write("a", 2)
  drive.write("b", 0)
  expect drive.picture() == "(a) (b) b||a|||" and drive.writes == 4
}

test "a full block refuses a write, even of a file that it holds" {
  var drive = Drive.new()
  for file in ["a", "b", "c", "d"] { drive.write(file, 5) }
  expect drive.write("a", 5) fails :full(5)
  expect drive.picture() == "|||||a b c d" and drive.writes == 4
}
