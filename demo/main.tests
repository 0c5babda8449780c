import system { FakeLog, FakeStdout }

test "the demo finds the loop at the spiral's core" {
  var stdout = FakeStdout.new()
  code = with Console = edit stdout, Log = FakeLog.new() { main() }
  expect code == 0
  expect stdout.out.utf8_lossy().lines().last_items(2) == [
    "From tick 100, the spiral turns every 10 ticks around:",
    "(16, 9) (16, 10) (16, 11) (16, 12) (16, 13) (17, 13) (17, 12) (17, 11) (17, 10) (17, 9)",
  ]
}

test "once it has formed, the spiral fires every cell once in each turn" {
  history = make_spiral()
  last_turn = history.firings.filter(firing => firing.time > 190)
  expect last_turn.map(firing => Int(firing.cell)).sorted()
    == List.filled_by(width * height, i => i)
  expect last_turn.all(firing => firing.wave == 2)
}
