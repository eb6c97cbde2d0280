import system { FakeLog, FakeStdout }

test "only the batch that was pressed after the cleaning is clear" {
  var stdout = FakeStdout.new()
  code = with Console = edit stdout, Log = FakeLog.new() { main() }
  expect code == 0
  expect stdout.out.utf8_lossy().trim_end() == """
    tablets-A is flagged for starch-1
      starch-1 was mixed into blend-1
      blend-1 was split into tablets-A
    tablets-B is flagged for starch-1
      starch-1 was mixed into blend-1
      blend-1 was split into tablets-A
      tablets-A shared press-1 with tablets-B
    tablets-D is flagged for starch-1
      starch-1 was mixed into blend-1
      blend-1 was split into scrap-1
      scrap-1 was reworked into tablets-D
    tablets-E is unverified
      coating-9 was mixed into tablets-E
    tablets-C is clear
    coating-9 has no record of being received or made
    starch-1 is common to tablets-A and tablets-D
    aspirin-1 is common to tablets-A and tablets-D
    """
}
