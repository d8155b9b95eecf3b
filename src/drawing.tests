import ./samples { build }
import ./transitions { Table }

fn picture(drawn: Diagram) -> Text {
  Drawing.of(drawn, Problems.of(drawn, Table.of(drawn))).text()
}

test "boxes are nested, with their problems and their own answers written in them" {
  expect picture(build(["Open/Idle", "Open/Busy"], ["Open ping", "Idle go", "Idle go Idle"])) == """
    ╔ ● Open ═════════════════════════════════╗
    ║ ping: ignored                           ║
    ║  ┌────────────────┐  ┌───────────────┐  ║
    ║  │ ● Idle         │  │ Busy ?1       │  ║
    ║  │ !go: ignored   │  │ (unreachable) │  ║
    ║  │ !go: to itself │  └───────────────┘  ║
    ║  └────────────────┘                     ║
    ╚═════════════════════════════════════════╝
    """
}

test "an empty diagram has an empty picture" { expect picture(Diagram.new()).is_blank() }
