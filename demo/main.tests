import system { FakeStdout }

test "the demo prints its taps, and the control that needs more room" {
  var stdout = FakeStdout.new()
  with Console = edit stdout { main() }
  expect stdout.out.utf8_lossy() == """
    A tap at 40, 40 hits Back.
    A tap at 239, 24 hits Archive.
    A tap at 250, 24 hits Delete.
    A tap at 30, 390 hits Reply.
    A tap at 30, 433 hits nothing.
    Delete is too small: 36 by 44.

    """
}
