import system { FakeLog, FakeStdout }

test "the board waits for Dee, and then settles" {
  var stdout = FakeStdout.new()
  code = with Console = edit stdout, Log = FakeLog.new() { main() }
  expect code == 0
  expect stdout.out.utf8_lossy().lines() == [
    "Ann Bo  Cy  Dee Eli Fay Hal",
    "Cy  Ann Bo  Dee Fay Eli Gus Hal",
    "Cy  Ann Bo  Dee Fay Eli Gus",
    "waiting for Dee to be released",
    "the pointer moves away",
    "Cy  Ann Fay Eli Bo  Dee Gus",
    "Cy  Fay Ann Eli Gus Dee Bo",
  ]
}
