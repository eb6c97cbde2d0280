import lottrace { UnknownLots }
import system { FakeStdout }

test "a lot that the supplier spells differently is shown, and nothing is put forward" {
  history = plant()
  expect Trace.of(history, ["s", "T"]) fails UnknownLots { names: ["s"] }

  var stdout = FakeStdout.new()
  _ = with Console = edit stdout { main() }
  expect stdout.out.utf8_lossy() == "unmatched: [\"s\"]\nCheck these before any sign-off.\n"
}

test "every unmatched name is shown before anything is put forward" (others: [Text], at: u8) {
  var recalled = copy others
  recalled.insert(Int(at) % (others.size + 1), "T")
  unmatched = others.filter(name => name is not "S" | "T" | "B")

  var stdout = FakeStdout.new()
  with Console = edit stdout { report_recall(plant(), recalled) }
  printed = stdout.out.utf8_lossy()
  expect printed.starts_with(
    if unmatched.is_empty() { "put forward" } else { "unmatched: {unmatched}\n" }
  )
  expect printed.lines().any(line => line.starts_with("put forward")) == unmatched.is_empty()
}
