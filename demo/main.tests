import system { FakeLog, FakeStdout }

test "the filing of June is explained" {
  var stdout = FakeStdout.new()
  code = with Console = edit stdout, Log = FakeLog.new() { main() }
  expect code == 0
  expect stdout.out.utf8_lossy() == """
    The power fails during a migration.
    What did the records say about 2026-04-15?
      On 2026-01-02: nothing
      On 2026-06-30: 500 seats for 2026-01-01 to 2026-12-31, recorded on 2026-01-05
      On 2027-01-06: 450 seats for 2026-03-01 to 2026-05-31, recorded on 2026-09-14
    Everything that they ever said:
      500 seats for 2026-01-01 to 2026-12-31, recorded on 2026-01-05, superseded on 2026-09-14
      500 seats for 2026-01-01 to 2026-02-28, recorded on 2026-09-14, current
      450 seats for 2026-03-01 to 2026-05-31, recorded on 2026-09-14, current
      500 seats for 2026-06-01 to 2026-12-31, recorded on 2026-09-14, current
    What has changed since the filing of 2026-06-30, and why?
      License 4711: 2026-03-01 to 2026-05-31 went from 500 to 450
        On 2026-09-14, 2026-03-01 to 2026-05-31 went from 500 to 450: Amendment 3

    """
}
