import system { FakeLog, FakeStdout }

test "the station's ten visits become four" {
  var stdout = FakeStdout.new()
  code = with Console = edit stdout, Log = FakeLog.new() { main() }
  expect code == 0
  expect stdout.out.utf8_lossy() == """
    May of year 1, $680: renew filter, belt (take off guard)
    Oct of year 1, $1520: renew filter, certificate, belt, seal, bearing (take off guard, casing)
    Apr of year 2, $680: renew filter, belt (take off guard)
    Oct of year 2, $690: renew filter, certificate
    Together: 4 visits, $3570
    At the last moment: 10 visits, $7250

    """
}
