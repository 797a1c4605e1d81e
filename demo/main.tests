import system { FakeStdout }

test "the demo ranks corrections and scores the songs" {
  var stdout = FakeStdout.new()
  with Console = edit stdout { expect main() == 0 }
  expect stdout.out.utf8_lossy().lines() == [
    "recieve: receive (1), relieve (1), believe (2), deceive (2)",
    "naive: native (1), naïve (1)",
    "cst is 6 from cat by keyboard costs",
    "cst is 10 from cut by keyboard costs",
    "the songs score 0.57 by levenshtein (a metric)",
    "the songs score 0.57 by restricted_damerau (not a metric)",
    "the songs score 0.71 by damerau (a metric)",
    "the songs score 0.92 by jaro_winkler (not a metric)",
  ]
}
