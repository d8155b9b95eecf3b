// Fixed diagrams for the other tests.
import ./diagram { Clauses, Diagram }
import ./entries { Outcome }
import ./file_format

// Builds a diagram from paths such as "Open/Idle", and arrows such as "Idle send Busy". An arrow
// with no target, such as "Idle ping", ignores its event. A condition and an action come last,
// as in "Idle ping [ready] / send pong".
pub fn build(paths: [Str], arrows: [Str] = []) -> Diagram {
  var built = Diagram.new()
  for path in paths {
    var parent: Size? = none
    for name in path.split('/') { parent = built.find(name) else built.add_state(name, parent) }
  }

  for arrow in arrows {
    (trigger, action) = arrow.cut_text(" / ")
    (ends, condition) = trigger.trim_suffix("]").cut('[')
    words = ends.words().list()
    to = words.get(2).map(name => built.position(name))
    built.add_arrow(built.position(words[0]), words[1], to, Clauses {
      condition: condition else "",
      action: action else "",
    })
  }

  built
}

pub fn going_to(state: Str) -> Outcome { Outcome { target: :state(state) } }

pub const ignoring = Outcome { target: :ignored }

// Idle has no answer to "done", Busy overrides Open's "close", and nothing leads to Lost.
pub fn link() -> Diagram {
  build(
    ["Closed", "Open/Idle", "Open/Busy", "Lost"],
    ["Closed open Open", "Open close Closed", "Idle send Busy", "Busy done Idle", "Busy close"],
  )
}

// This has all three kinds of problem.
pub fn troubled() -> Diagram { build(["A", "B", "C"], ["A go A", "A go B"]) }

// SYN-RCVD leaves RST to the box around it, unless the open was passive.
pub fn opening() -> Diagram {
  build(
    ["CLOSED", "Opening/LISTEN", "Opening/SYN-RCVD"],
    [
      "CLOSED listen Opening",
      "Opening RST CLOSED",
      "LISTEN SYN SYN-RCVD / send SYN+ACK",
      "SYN-RCVD RST LISTEN [passive]",
    ],
  )
}

// The first two arrows compete if x and y both hold.
pub fn overlapping() -> Diagram {
  build(["A", "B", "C"], ["A go B [x]", "A go C [y] / log", "A go [not x and not y]"])
}

// A's entry has two unanswered cases.
pub fn half_answered() -> Diagram {
  build(["A", "B"], ["A go [not z] / send ACK", "A go B [z and y and not x]"])
}

// A's own arrows leave no case to P's.
pub fn fully_overridden() -> Diagram {
  build(["P/A", "B", "C"], ["P go C", "A go B [x]", "A go B [not x]"])
}

// Most of the connection diagram in RFC 9293.
pub fn tcp() -> Diagram {
  build(
    [
      "CLOSED", "Opening/LISTEN", "Opening/SYN-SENT", "Opening/SYN-RCVD",
      "Synchronized/ESTABLISHED", "Synchronized/Passive/CLOSE-WAIT",
      "Synchronized/Passive/LAST-ACK", "Synchronized/Active/FIN-WAIT-1",
      "Synchronized/Active/FIN-WAIT-2", "Synchronized/Active/CLOSING",
      "Synchronized/Active/TIME-WAIT",
    ],
    [
      "CLOSED listen LISTEN",
      "CLOSED connect SYN-SENT",
      "Opening close CLOSED",
      "LISTEN SYN SYN-RCVD",
      "SYN-SENT SYN SYN-RCVD",
      "SYN-SENT SYN+ACK ESTABLISHED",
      "SYN-RCVD ACK ESTABLISHED",
      "SYN-RCVD close FIN-WAIT-1",
      "Synchronized RST CLOSED",
      "ESTABLISHED FIN Passive",
      "ESTABLISHED close Active",
      "CLOSE-WAIT close LAST-ACK",
      "LAST-ACK ACK CLOSED",
      "FIN-WAIT-1 ACK FIN-WAIT-2",
      "FIN-WAIT-1 FIN CLOSING",
      "FIN-WAIT-2 FIN TIME-WAIT",
      "CLOSING ACK TIME-WAIT",
      "TIME-WAIT timeout CLOSED",
      "Active close",
    ],
  )
}

const tcp_file: [u8] = embed "../examples/tcp.json"

// The example that users get, whose slots and events are in another order than those of `tcp`.
pub fn tcp_example() -> Diagram { file_format.decode(tcp_file) }
