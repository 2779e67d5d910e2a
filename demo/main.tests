import system { FakeLog, FakeStdout }

test "the calls never leave the voice lanes, and end where they began" {
  var stdout = FakeStdout.new()
  code = with Console = edit stdout, Log = FakeLog.new() { main() }
  expect code == 0

  printed = stdout.out.utf8_lossy()
  [_, start, _, one_left, none_left, end] = printed.lines() else panic("the demo prints six lines")
  expect one_left == "lane 6 down    7 7 7 7 7 7 7 7 7 7 7 7"
  expect none_left == "lane 7 down    - - - - - - - - - - - -"
  expect end.strip_prefix("all up again  ") == start.trim_prefix("all up        ")
}
