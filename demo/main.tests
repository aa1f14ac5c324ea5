import system { FakeLog, FakeStdout }

test "the demo goes from an impossible club to a workable one" {
  var stdout = FakeStdout.new()
  code = with Console = edit stdout, Log = FakeLog.new() { main() }
  printed = stdout.out.utf8_lossy()
  expect code == 0
  expect printed.contains("Team must be empty.")
  expect printed.contains("each Team always has 1 link, never its maximum of 5.")
  expect printed.ends_with(
    "Records: Team 1, Person 3, Trophy 0\nLinks: membership 3, leadership 1, winner 0\n"
  )
}
