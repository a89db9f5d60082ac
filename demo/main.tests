import system { FakeLog, FakeStdout }

test "the demo prints its tariffs, its plans and its paragraph" {
  var stdout = FakeStdout.new()
  code = with Console = edit stdout, Log = FakeLog.new() { main() }
  expect code == 0
  expect stdout.out.utf8_lossy().lines() == [
    "20 units: casual, for 200 cents",
    "100 units: regular, for 700 cents",
    "8000 units: bulk, for 24000 cents",
    "2000000 units: no tariff applies",
    "",
    "110 units: bundle, for 850",
    "0 to 60: casual, 0 to 600",
    "61 to 126: bundle, 600 to 1250",
    "127 to 300: casual, 1270 to 3000",
    "301 to 1000000: unlimited, 3000 to 3000",
    "[110, 110, 110]: bundle, for 2550",
    "[20, 20, 290]: casual, for 3300",
    "[0, 500, 500]: unlimited, for 9000",
    "",
    "|A typesetter who fills    |",
    "|each row in turn may      |",
    "|leave a gap that a little |",
    "|foresight would avoid.    |",
  ]
}

// Filling each row in turn would give "aaa bb", "cc" and "ddddd".
test "rows are evened out" {
  expect (try break_rows(["aaa", "bb", "cc", "ddddd"], 6)) == ["aaa", "bb cc", "ddddd"]
  expect break_rows(["a", "overlong"], 6) is none
}
