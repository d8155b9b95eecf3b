// The mark for competing arrows, beside names that begin with punctuation.
import ./analysis { Analysis }
import ./diagram { Diagram }
import ./report
import ./samples { build }

fn handshake(more: [Str] = []) -> Text {
  arrows = ["Idle !req Wait", "Wait ?ack Done", "Wait req Idle", "Wait req Done", "Done !req"]
  report.export(Analysis.of(build(["Idle", "Wait", "Done"], arrows + more)))
}

test "an event named !req doesn't read as a competing arrow" {
  printed = handshake()
  expect printed.count(" !req ─") == 1 and printed.count(" ✗req ") == 2
  expect printed.contains("│ !req: ignored") and not printed.contains("✗!req")
  expect printed.contains("\nWait   req    ✗ → Idle or → Done  Wait\n")
  expect printed.contains("✗ competing arrow\n")
  expect printed.contains("PROBLEMS\n\nWait has competing arrows for req: → Idle or → Done\n")
}

test "an event named !req is marked where it does compete" {
  printed = handshake(["Done !req Idle"])
  expect printed.count(" ✗!req ") == 1 and printed.contains("│ ✗!req: ignored")
  expect printed.count(" !req ─") == 1
}
