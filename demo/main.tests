import system { FakeLog, FakeStdout }

const readme: Str = embed "../README.md"
const source: Str = embed "main.stet"

const printed: List<Text> = [
  "2026-11-01T01:30:00.000 first, sunday, closed",
  "2026-11-01T01:30:00.000 second, sunday, closed",
  "2026-11-02T09:15:00.000 once, monday, open",
  "restored exactly: true",
  "2026-03-08T02:30:00.000 is skipped, so it runs at 2026-03-08T07:30:00.000Z",
  "2026-11-01T01:30:00.000 is repeated, so it runs at 2026-11-01T05:30:00.000Z",
]

test "the demo tells the two 01:30s apart, and flags both jobs" {
  var stdout = FakeStdout.new()
  code = with Console = edit stdout, Log = FakeLog.new() { main() }
  expect code == 0
  expect stdout.out.utf8_lossy().lines().map(line => copy line) == printed
}

test "README.md shows the demo, as a program that added the package would have it" {
  expect readme.contains(source.replace("import localtime", "import reports/localtime"))
  expect readme.contains(printed.join("\n"))
}
