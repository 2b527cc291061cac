import system { FakeLog, FakeStdout }

test "the assistant's instructions" {
  var stdout = FakeStdout.new()
  code = with Console = edit stdout, Log = FakeLog.new() { main() }
  expect code == 0
  expect stdout.out.utf8_lossy() == """
    Fetch the taller ladder.
    Leave the other ladder.
    Take down the large red box on the top shelf.
    Open it.
    Fill the second jar from the right.
    (bucket-1 can't be singled out from bucket-2)
    No, empty the other bucket.

    """
}
