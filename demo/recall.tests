import lottrace { UnknownLots }
import system { FakeLog, FakeStdout }

test "once the recall list is corrected, two batches are put forward" {
  var stdout = FakeStdout.new()
  _ = with Console = edit stdout, Log = FakeLog.new() { main() }
  expect stdout.out.utf8_lossy().trim_end() == """
    unmatched: ["Starch-1"]
    Check these before any sign-off.
    put forward: ["C", "D"]
    A is flagged, and graded material
    B is flagged, and graded carryover
    C is flagged, and graded out_of_order
    E is unverified
    coating-9 has no record of being received or made
    """
}

fn one_mix() -> History {
  var records = Records.new()
  for lot in ["S", "T"] { records.receive(lot) }
  records.mix(["S"], "B")
  records.finish("B")
  History.of(records)
}

test "a lot that the supplier spells differently is shown, and nothing is put forward" {
  history = one_mix()
  expect Trace.of(history, ["s", "T"]) fails UnknownLots { names: ["s"] }

  var stdout = FakeStdout.new()
  with Console = edit stdout { report_recall(history, ["s", "T"]) }
  expect stdout.out.utf8_lossy() == "unmatched: [\"s\"]\nCheck these before any sign-off.\n"
}

test "every unmatched name is shown before anything is put forward" (others: [Text], at: u8) {
  var recalled = copy others
  recalled.insert(Int(at) % (others.size + 1), "T")
  unmatched = others.filter(name => name is not "S" | "T" | "B")

  var stdout = FakeStdout.new()
  with Console = edit stdout { report_recall(one_mix(), recalled) }
  printed = stdout.out.utf8_lossy()
  expect printed.starts_with(
    if unmatched.is_empty() { "put forward" } else { "unmatched: {unmatched}\n" }
  )
  expect printed.lines().any(line => line.starts_with("put forward")) == unmatched.is_empty()
}
