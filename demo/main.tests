import system { FakeLog, FakeStdout }

test "the demo prints its table, four failures and a warning" {
  var stdout = FakeStdout.new()
  code = with Console = edit stdout, Log = FakeLog.new() { main() }
  expect code == 0
  expect stdout.out.utf8_lossy() == """
    Rows
      1..2 -> link 1
      2..4 -> link 3
      4..6 -> link 5
      6..7 -> link 6
    Links
      0  clean up: unlock
      1  on network: page someone -> link 0
      2  clean up: disconnect -> link 1
      3  on timeout: retry -> link 2
      4  on bad data: skip the row -> link 1
      5  on any: roll back -> link 4
      6  on any but not timeout or bad data: log
    Failures
      timeout at upload: retry
      network at upload: disconnect, then page someone
      bad data at verify: disconnect, then unlock, then nobody catches it
      bad data at migrate: roll back
    Warnings
      handler 1 of region 2 is never reached, as handler 0 catches its kind first

    """
}
