// These tests stop the whole program, on a simulated machine, while keys are waiting for it.
import unix { SignalKind }
import server/scenarios { main_host, read_file, start_command, wait, write_file }
import ./driver { Driver, alt, ctrl_c, ctrl_z, escape, left }
import ./file_format
import ./main
import ./samples

type Typing = add | add_inside | delete | undo | redo | arrow | drag | export
type Stop = term | hup | int | quit | closing
type Pause = Int where 0 <= it <= 1500
type Typings = List<(Typing, Pause)> where it.size <= 12

table keys_for(typing: Typing, name: Str) -> Text {
  :add        | _ => "n{name}\r"
  :add_inside | _ => "N{name}\r"
  :delete     | _ => "d"
  :undo       | _ => "u"
  :redo       | _ => "U"
  :arrow      | _ => "a{name}\r\t\r"
  :drag       | _ => "mt\r"
  :export     | _ => "w"
}

// Computing takes no time here, so it's the disk that holds the screen up.
fn stall_disk(path: Text?) {
  main_host().edit_disk(disk => { _ = disk.stall(path) })
}

test "however far behind the screen is when it's stopped, all that was typed is saved" (
  typings: Typings,
  stop: Stop,
  has_rival: Bool,
  is_held_up: Bool,
) with scenarios {
  run_as_written()
  scenarios.run(main.main, autostart: false, () => {
    write_file("link.json", file_format.encode(samples.link()))
    running = start_command("link.json", has_terminal: true)
    wait(1s)
    if has_rival { write_file("link.json", "theirs") }
    if is_held_up { stall_disk("link.json") }

    // This screen gets each key as it's typed.
    var patient = Driver.new(samples.link())
    for index, (typing, pause) in typings + [(Typing.add, 0)] {
      keys = "1" + keys_for(typing, "S{index}")
      patient.press(keys)
      wait(1ms * pause)
      running.type_text(keys)
    }

    running.type_text("nHalf")
    if stop is :closing { running.close_input() }
    signal = SignalKind.from_name(stop.name) else :hup
    running.signal(signal)
    wait(20s)
    stall_disk(none)

    expect running.wait_for_exit(1m) == Int(signal.exit_code())
    saved = read_file(if has_rival { "link.json.unsaved1" } else { "link.json" })
    expect saved == file_format.encode(patient.diagram())
    expect not has_rival or read_file("link.json") == "theirs"
  })
}

test "the keys before q, Ctrl-C or Ctrl-Z make their edits, and those after it don't"
    with scenarios {
  run_as_written()
  key = each("q", ctrl_c, ctrl_z)
  scenarios.run(main.main, autostart: false, () => {
    write_file("link.json.txt", "")
    running = start_command("link.json", has_terminal: true)
    wait(1s)
    stall_disk("link.json.txt")
    for keys in ["nA\rwnB\r{key}", "dmesg\r"] {
      running.type_text(keys)
      wait(1s)
    }

    stall_disk(none)
    for signal in [SignalKind.cont, :term] {
      wait(1s)
      running.signal(signal)
    }

    expect running.wait_for_exit(1m) is not none
    expect read_file("link.json") == file_format.encode(samples.build(["A", "B"]))
  })
}

// Returns the file after these bursts of keys, which all come while the screen is held up.
fn saved_after(bursts: [Text]) -> Text? {
  write_file("link.json.txt", "")
  running = start_command("link.json", has_terminal: true)
  wait(1s)
  stall_disk("link.json.txt")
  for keys in ["w"] + bursts {
    running.type_text(keys)
    wait(200ms)
  }

  running.signal(:hup)
  stall_disk(none)
  expect running.wait_for_exit(1m) == 129
  read_file("link.json")
}

test "Esc cancels a name that's typed ahead" with scenarios {
  run_as_written()
  scenarios.run(main.main, autostart: false, () => {
    expect saved_after(["nOops{escape}", "nB\r"]) == file_format.encode(samples.build(["B"]))
  })
}

type Burst = new | rename | letter | enter | escape | two_escapes | alt_b | left | slow_paste
type Bursts = List<Burst> where it.size <= 12

table pieces_of(burst: Burst) -> List<Text> {
  :new         => ["n"]
  :rename      => ["r"]
  :letter      => ["z"]
  :enter       => ["\r"]
  :escape      => [escape]
  :two_escapes => [escape + escape]
  :alt_b       => [alt("b")]
  :left        => [left]
  :slow_paste  => ["\x1b[200~pasted\x1b", "[201~"]
}

test "keys mean the same when they have to wait" (bursts: Bursts) with scenarios {
  run_as_written()
  typed: List<List<Text>> = [["nA\rnB"]] + bursts.map(pieces_of) + [["y\r"]]
  var patient = Driver.new(samples.build([]))
  for pieces in typed { patient.press(pieces.join("")) }
  scenarios.run(main.main, autostart: false, () => {
    expect saved_after(typed.flatten()) == file_format.encode(patient.diagram())
  })
}
