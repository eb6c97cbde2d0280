import system { FakeLog, FakeStdout }

test "the batches have all three grades, and two are put forward" {
  var stdout = FakeStdout.new()
  code = with Console = edit stdout, Log = FakeLog.new() { main() }
  expect code == 0
  expect stdout.out.utf8_lossy().trim_end() == """
    tablets-A is graded material
      starch-A was mixed into tablets-A
    tablets-B is graded carryover
      exposed from 2027-01-05T13:00:00.000Z
      starch-A was mixed into tablets-A
      tablets-A shared dryer with tablets-B
    tablets-C is graded out_of_order
      starch-A was mixed into tablets-A
      tablets-A shared dryer with tablets-B
      tablets-B shared mixer with tablets-C
    tablets-E is graded out_of_order
      starch-A was mixed into tablets-A
      tablets-A shared dryer with tablets-B
      tablets-B shared mixer with tablets-C
      tablets-C was mixed into tablets-E
    Put forward for release: tablets-C, tablets-D
    tablets-E stays at the dock
    starch-B is common to tablets-B and tablets-C
    """
}
