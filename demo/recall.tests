import lottrace { UnknownLots }
import system { FakeStdout }

test "a lot that the supplier spells differently is shown, and nothing is put forward" {
  history = plant()
  expect Trace.of(history, ["s", "T"]) fails UnknownLots { names: ["s"] }

  var stdout = FakeStdout.new()
  _ = with Console = edit stdout { main() }
  expect stdout.out.utf8_lossy() == "unmatched: [\"s\"]\nCheck these before any sign-off.\n"
}
