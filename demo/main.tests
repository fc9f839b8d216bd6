import system { FakeLog, FakeStdout }

test "the demo forwards one request and refuses the other" {
  var stdout = FakeStdout.new()
  code = with Console = edit stdout, Log = FakeLog.new() { main() }
  expect code == 0
  expect stdout.out.utf8_lossy().lines() == [
    "Forwarded:",
    "  Host: backend.example",
    "  Accept: text/html",
    "  Cookie: theme=dark",
    "  ACCEPT: image/png, */*",
    "  Cookie: cart=3",
    "Collapsed:",
    "  host: backend.example",
    "  accept: text/html, image/png, */*",
    "  cookie: theme=dark; cart=3",
    "Refused: host occurs 2 times, but is single; via occurs 2 times, but has no rule",
  ]
}
