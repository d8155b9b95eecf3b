// These tests press w in the whole program, on a simulated machine, and change its files meanwhile.
import extra/tui
import server/scenarios { HostProcess, read_file, start_command, wait, write_file }
import ./diagram { Diagram }
import ./driver { click, wheel_down }
import ./file_format
import ./geometry { Point }
import ./main
import ./readback { export_of }
import ./samples { build, link }

const exported = "Exported the drawing and the table to d.json.txt"
const warning = "d.json.txt may have been edited; press w again to replace it."

fn refusal(name: Str) -> Text { "Can't export: {name} is there already, and isn't an export" }

fn open(file: Str) -> HostProcess {
  running = start_command(file, has_terminal: true)
  wait(1s)
  running
}

fn quit(running: HostProcess) {
  running.type_text("q")
  expect running.wait_for_exit(10s) == 0
}

// Returns the screen's last line, where a notice is shown.
fn press(running: HostProcess, keys: Str) -> Text {
  running.type_text(keys)
  wait(1s)
  var screen = tui.Pane.new(80, 24, 0)
  _ = screen.push(running.terminal_output().bytes)
  screen.frame(0).text().lines()[23].trim_end()
}

test "w exports the drawing and the table" with scenarios {
  run_as_written()
  scenarios.run(main.main, autostart: false, () => {
    write_file("d.json", file_format.encode(link()))
    running = open("d.json")
    expect press(running, "w") == exported
    quit(running)
    expect read_file("d.json.txt") == export_of(link())
  })
}

test "w warns before it replaces an export that was edited" with scenarios {
  run_as_written()
  text = export_of(build(["A", "B"]))
  edited = each(text + "Ask the list about B.\n", text.replace("Result", "Resalt"))
  scenarios.run(main.main, autostart: false, () => {
    running = open("d.json")
    expect press(running, "nA\rw") == exported and press(running, "nB\rw") == exported
    expect read_file("d.json.txt") == text

    write_file("d.json.txt", edited)
    for keys in ["w", "2w"] {
      expect press(running, keys) == warning and read_file("d.json.txt") == edited
    }

    expect press(running, "w") == exported and read_file("d.json.txt") == text
    quit(running)
  })
}

test "a click ends the warning, but the wheel and a further change to the file don't"
    with scenarios {
  run_as_written()
  text = export_of(build(["A"]))
  scenarios.run(main.main, autostart: false, () => {
    running = open("d.json")
    expect press(running, "nA\rw") == exported
    write_file("d.json.txt", text + "One line.\n")
    expect press(running, "w") == warning
    expect press(running, click(Point { x: 60, y: 12 })) != warning
    expect press(running, "w") == warning and read_file("d.json.txt") == text + "One line.\n"

    expect press(running, wheel_down) == warning
    write_file("d.json.txt", text + "One line.\nAnother.\n")
    expect press(running, "w") == exported and read_file("d.json.txt") == text
    quit(running)
  })
}

test "w replaces the export of the diagram as it was opened, at once" with scenarios {
  run_as_written()
  scenarios.run(main.main, autostart: false, () => {
    for state in ["A", "B"] {
      running = open("d.json")
      expect press(running, "n{state}\rw") == exported
      quit(running)
    }

    expect read_file("d.json.txt") == export_of(build(["A", "B"]))
  })
}

test "w warns before it replaces the export of another folder's diagram" with scenarios {
  run_as_written()
  scenarios.run(main.main, autostart: false, () => {
    write_file("v1/d.json", file_format.encode(build(["One"])))
    write_file("v2/d.json", file_format.encode(build(["Two"])))
    (first, second) = (open("v1/d.json"), open("v2/d.json"))
    expect press(first, "w") == exported
    expect press(second, "w") == warning and read_file("d.json.txt") == export_of(build(["One"]))
    expect press(second, "w") == exported and read_file("d.json.txt") == export_of(build(["Two"]))
    for running in [first, second] { quit(running) }
  })
}

test "a second w replaces any export, however it marks competing arrows" with scenarios {
  run_as_written()
  rivals = build(["A", "B"], ["A go A", "A go B"])
  found = each(export_of(link()), export_of(Diagram.new()), export_of(rivals).replace("✗", "!"))
  scenarios.run(main.main, autostart: false, () => {
    write_file("d.json.txt", found)
    running = open("d.json")
    running.type_text("nA\rwwq")
    expect running.wait_for_exit(10s) == 0 and read_file("d.json.txt") == export_of(build(["A"]))
  })
}

test "no w replaces a file that isn't an export" with scenarios {
  run_as_written()
  name = each("d.json", "draft")
  scenarios.run(main.main, autostart: false, () => {
    write_file("{name}.txt", "my notes")
    running = open(name)
    for keys in ["nA\rw", "w"] {
      expect press(running, keys) == refusal("{name}.txt") and read_file("{name}.txt") == "my notes"
    }

    quit(running)
    expect read_file("{name}.txt") == "my notes"
  })
}

// What someone else can leave in the export's place.
type Left = with_note | with_typo | as_opened | as_now | of_another | plain_notes
type Action = add_state | undo | other_key | reopen

// In each round the file may be written, then the user may do something, and then presses w.
type Rounds = List<(Left?, Action?)> where it.size == 16

fn saved_diagram() -> Diagram {
  file_format.decode(read_file("d.json") else panic("it's saved"))
}

test "w replaces only its own export, or an export that it has just warned of" (rounds: Rounds)
    with scenarios {
  run_as_written()
  scenarios.run(main.main, autostart: false, () => {
    write_file("d.json", file_format.encode(build(["A"])))
    var running = open("d.json"), opened = export_of(saved_diagram())
    var last_written: Text? = none, was_warned = false
    for number, (left, action) in rounds {
      if left is some(kind) {
        now = export_of(saved_diagram())
        write_file("d.json.txt", match kind {
          :with_note => now + "Note {number}\n"
          :with_typo => (last_written else now).replace("Result", "Resalt")
          :as_opened => opened
          :as_now => now
          :of_another => export_of(build(["Other"]))
          :plain_notes => "my notes"
        })
      }

      found = read_file("d.json.txt")
      match action {
        none => {}
        some(:add_state) => _ = press(running, "nS{number}\r")
        some(:undo) => _ = press(running, "u")
        some(:other_key) => _ = press(running, "z")
        some(:reopen) => {
          quit(running)
          (running, opened, last_written) = (open("d.json"), export_of(saved_diagram()), none)
        }
      }

      text = export_of(saved_diagram())
      is_own = found is none or found == last_written or found == opened or found == text
      is_confirmed = was_warned and action is none
      notice = press(running, "w")
      if found == "my notes" {
        expect notice == refusal("d.json.txt") and read_file("d.json.txt") == found
      } else if is_own or is_confirmed {
        expect notice == exported and read_file("d.json.txt") == text
        last_written = text
      } else {
        expect notice == warning and read_file("d.json.txt") == found
      }

      was_warned = notice == warning
    }

    quit(running)
  })
}
