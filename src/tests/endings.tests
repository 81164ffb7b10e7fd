// How a game ends on the screen: why the player is out, the rivals playing on, and the verdict.
import extra/tui { Color, Run, Style }
import ../game
import ../machine { Machine }
import ../play { Played, played }
import ../rules/strategy { Strategy }
import ../workload { Puzzle }
import ./screen { Screen, menu, nearly_full, new_game, playing, screen_after, weather }

test "once the player is out, keys do nothing, and the rivals play on" {
  expect screen_after(weather, "{nearly_full}66").contains("The writes go on without you")
  expect screen_after(weather, "{nearly_full}66ue11") == screen_after(weather, "{nearly_full}66")

  ending = screen_after(weather, "{nearly_full}66", seconds: 10)
  expect ending.contains("died after 24 writes: it had no room to use its last 18 erases.")
  expect ending.contains("\nSorter wins, 52 writes ahead of you.")
}

test "a drive can go out with one erase left" {
  keys = "1e15e566662e21e13e34e41e14e411112e23333e622225e56e64e46e65e5444455e3553e366663333"
  out = screen_after(weather, keys)
  expect out.heading() == "Your drive died after 30 writes: it had no room to use its last 1 erase."
  expect out.keys() == "a try the same writes again   n next puzzle   q menu"
  expect screen_after(weather, keys, seconds: 10).message()
    == "Sorter wins, 46 writes ahead of you."
}

test "a whole game can be won" {
  keys = "112211332233444e1111145555e333336666e44444e55555e44e34443333e55555"
    + "e66666e3e233332e5e155552221111e22222e66666e11111e22222e666e4664444"
  ending = screen_after(new_game(:weather, 4), keys)
  expect ending.contains("Your drive died after 84 writes: every block is full and worn out.")
  expect ending.contains("You win! You outlasted both rivals, by 8 writes.")
}

test "a tie isn't a win" {
  keys = "11211223323e11341114e3e13344335e31115153333e44e545455546666e55"
    + "55e454444e66666e4e244442222e66666e22222e66666e2222e32333e535555"
  expect screen_after(new_game(:weather, 32), keys)
    .contains("You outlasted Greedy. You tied with Sorter")
}

// The two lines that end the game of these keys, once all three drives have these scores.
fn ending_of(machine: Machine, puzzle: Puzzle, keys: Str, scores: (Int, Int, Int)) -> (Text, Text) {
  ending = screen_after(new_game(machine, puzzle), keys, seconds: 1)
  expect ending.score_of("You").starts_with("You    {scores.0} written")
  expect ending.score_of("Greedy").starts_with("Greedy {scores.1} written")
  expect ending.score_of("Sorter").starts_with("Sorter {scores.2} written")
  expect ending.scores().all(row => row.ends_with("out"))
  (ending.heading(), ending.message())
}

test "a perfect game that's tied is told that no drive can do better" {
  shop = "11112222333e11e21341144224e35252656633335e3333e4e5634e6e344435e1e255"
    + "35663366111e4e522122e64444e25555662626e11e4e5111444e642552556666"
  studio = "11112232243343555e3566663e633e534455565e333e533555e45444466e444e3e56"
    + "3e1e24343e613551e4155412424226e16e2661111e62e1222111166664e22222"
  (machine, puzzle, keys, greedy) =
    each((Machine.print_shop, 134, shop, 84), (Machine.film_studio, 1442, studio, 77))

  (cause, told) = ending_of(machine, puzzle, keys, scores: (96, greedy, 96))
  expect cause == "Your drive died after 96 writes: every block is full and worn out."
  expect told == "You outlasted Greedy. You tied with Sorter, and no drive can do better."
}

test "a tie at 95 is told that one more write would win, and that write does" {
  tie = "1111222233343e1e24455e3451516661162233332e52555e6e2e35666e52e4e16442"
    + "44122113133555e4e6e11544e54466665155513e221e4e6426e3666233323444"
  expect ending_of(:print_shop, 42, tie, scores: (95, 83, 95)).1
    == "You outlasted Greedy. You tied with Sorter, so one more write would win."

  win = "1213212424454e22561e426542646e152143e6143131e336e1e436e5351e2352156e"
    + "32315612332e646e5e23446525e14526e4156212e3e613e51453564356436564"
  expect ending_of(:print_shop, 42, win, scores: (96, 83, 95)).1
    == "You win! You outlasted both rivals, by 1 write."
}

test "a rival's perfect game wins as any other does" {
  keys = "1231214142e1415261564153e2216562323e6662e36363e4e24e1e63412163e52164"
    + "e3216345633e12e45354e2121524e5e611426465e32e4563455633344e545555"
  expect ending_of(:print_shop, 134, keys, scores: (95, 84, 96)).1
    == "You outlasted Greedy. Sorter wins, 1 write ahead of you."
}

test "outlasting one rival isn't a win" {
  keys = "111212332334244e111114e1566e2555111162e62226666e33333e44444e33"
    + "3e6336666e44444e6e56666555e4454e2422224e55555e22222e5555e353333"
  expect screen_after(new_game(:weather, 14), keys, seconds: 1)
    .contains("You outlasted Greedy. Sorter wins, 1 write ahead")
}

test "a tie between the rivals isn't a win for either" {
  ending = screen_after(new_game(:observatory, 154), "{nearly_full}66", seconds: 5)
  expect ending.contains("\nGreedy 57 written") and ending.contains("\nSorter 57 written")
  expect ending.message() == "Greedy and Sorter tie, 33 writes ahead of you."
}

test "in every order of finishing, the verdict names all who came first, and only one can win" {
  scores = [24, 28, 32, 94, 95, 96]
  (player, greedy, sorter) = (each(scores), each(scores), each(scores))
  screen = screen_after(playing(game.finished_game(player, greedy, sorter)), "")
  line = screen.message()
  expect line.ends_with(".")

  best = max(player, max(greedy, sorter))
  is_tie = [player, greedy, sorter].count(score => score == best) > 1
  expect line.contains(" tie") == is_tie
  expect line.contains("You win") == (player == best and not is_tie)
  expect line.contains("You tied") == (player == best and is_tie)
  expect line.contains(" {(best - player).with_noun("write", "writes")} ahead") == (player < best)
  expect line.contains("one more write would win") == (player == best and is_tie and best < 96)
  expect line.contains("no drive can do better") == (player == best and is_tie and best == 96)
  for (name, score) in [("Greedy", greedy), ("Sorter", sorter)] {
    expect line.contains("{name} wins") == (score == best and not is_tie)
    expect line.replace("You outlasted {name}.", "").contains(name) == (score == best)
  }

  color: Color = if player == best and not is_tie { :green } else { :yellow }
  expect screen.message_runs()
    == [Run { text: line.pad_end(78), style: Style { color, bold: true } }]
}

fn ending_after(strategy: Strategy, machine: Machine, puzzle: Puzzle) -> Screen {
  screen_after(new_game(machine, puzzle), played(strategy, machine, puzzle).keys, seconds: 3)
}

// The player can make every move that a rival makes, and it gets them the same score.
test "with no deletes, copying Greedy loses, copying Sorter ties, and careful play wins" {
  (machine, greedy, sorter, careful) = each(
    (Machine.weather, 59, 72, 80),
    (Machine.laptop, 67, 84, 88),
    (Machine.build, 66, 78, 86),
    (Machine.observatory, 55, 66, 69),
  )

  loss = ending_after(:as_greedy, machine, puzzle: 2)
  expect loss.contains("\nYou    {greedy} written")
  expect loss.message() == "Sorter wins, {sorter - greedy} writes ahead of you."

  tie = ending_after(:as_sorter, machine, puzzle: 2)
  expect tie.contains("\nYou    {sorter} written")
  expect tie.message() == "You outlasted Greedy. You tied with Sorter, so one more write would win."

  win = ending_after(:careful, machine, puzzle: 2)
  expect win.contains("\nYou    {careful} written")
  expect win.message() == "You win! You outlasted both rivals, by {careful - sorter} writes."
}

test "grouping by job wins a game on each machine with deletes, through the real keys" {
  (key, machine) = each(("5", Machine.print_shop), ("6", Machine.film_studio))
  Played { game, keys } = played(:by_job, machine, 2)
  screen = screen_after(menu, "n{key}{keys}")
  expect screen.contains("You    {game.drive.score} written") and screen.contains("You win!")
}
