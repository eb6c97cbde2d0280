import system { FakeLog, FakeStdout }

test "each of the three batches has a different grade" {
  var stdout = FakeStdout.new()
  code = with Console = edit stdout, Log = FakeLog.new() { main() }
  expect code == 0
  expect stdout.out.utf8_lossy().trim_end() == """
    tablets-A is graded material
      starch-A was mixed into tablets-A
    tablets-B is graded carryover
      exposed from 2027-01-05T13:00:00.000Z
      starch-A was mixed into tablets-A
      tablets-A shared dryer with tablets-B
    tablets-C is graded out_of_order
      starch-A was mixed into tablets-A
      tablets-A shared dryer with tablets-B
      tablets-B shared mixer with tablets-C
    starch-B is common to tablets-B and tablets-C
    """
}
