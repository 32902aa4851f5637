import system { FakeLog, FakeStdout }

test "the daily report has a day of 25 hours, and counts the later sales apart" {
  var stdout = FakeStdout.new()
  code = with Console = edit stdout, Log = FakeLog.new() { main() }
  expect code == 0
  expect stdout.out.utf8_lossy().lines() == [
    "2026-10-31: 24 hours, 48 sales, 12000 cents (open: 0 hours, 0 sales, 0 cents)",
    "2026-11-01: 25 hours, 50 sales, 12500 cents (open: 0 hours, 0 sales, 0 cents)",
    "2026-11-02: 24 hours, 48 sales, 12000 cents (open: 8 hours, 16 sales, 4000 cents)",
    "0 sales came earlier, and 4 later",
  ]
}
