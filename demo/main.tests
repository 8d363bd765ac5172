import system { FakeLog, FakeStdout }

test "the chains settle on a map that's much better than the classifier's" {
  set_time_limit(120s)
  var stdout = FakeStdout.new()
  code = with Console = edit stdout, Log = FakeLog.new() { main() }
  printed = stdout.out.utf8_lossy()
  expect code == 0
  expect printed.starts_with("With 200 draws, the chains' frequencies are up to 0.30 apart.")
  expect printed.contains(
    "1600 draws, the chains' frequencies are up to 0.08 apart.\nThat's settled."
  )
  expect printed.contains("The classifier (71% right)")
  expect printed.contains("The likeliest labels (90% right)")
}
