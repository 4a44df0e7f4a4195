import system { FakeLog, FakeStdout }

test "the van takes everything but the ladder" {
  var stdout = FakeStdout.new()
  with Console = edit stdout, Log = FakeLog.new() { main() }
  lines = stdout.out.utf8_lossy().lines().map(line => copy line)
  expect lines.size == 17
  expect lines[0] == "Van 0 takes 399 kg, in this order:"
  expect lines[4] == "  tiles (box 4) at (60, 60, 0), upright, carrying 150 kg"
  expect lines[9] == "  glasses (box 6) at stop 1" and lines[15] == "  fridge (box 0) at stop 2"
  expect lines[16] == "Left behind: ladder (box 7), since it's too large for any container"
}
