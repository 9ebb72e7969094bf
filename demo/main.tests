import system { FakeLog, FakeStdout }

test "the quotations outlive their transcript, in 64 bytes" {
  var stdout = FakeStdout.new()
  code = with Console = edit stdout, Log = FakeLog.new() { main() }
  expect code == 0
  expect stdout.out.utf8_lossy().lines() == [
    "With the transcript: recovered 0 bytes, and 4,200,065 remain.",
    "Without it: recovered 4,200,001 bytes, and 64 remain.",
    "> We knew the bridge was unsafe",
    "> was unsafe, and we opened it anyway.",
    "> I resign.",
    "> (collected)",
  ]
}
