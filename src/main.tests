// These tests run the real main on a fake terminal. Time is simulated, so waiting takes no time.
import sockets { FakeSignals }
import system { FakeDisk, FakeEnv, FakeLog, FakeStdin, FakeStdout }
import tasks
import unix { FakeTerminal }
import ./driver { alt, backspace, ctrl_c }
import ./readback { export_of, paths }
import ./samples

with Env = FakeEnv { vars: Map(), arguments: ["link.json"] },
  Fs, Disk, FileInfo, FileControl = FakeDisk.new(),
  Log = FakeLog.new(),
  Signals = FakeSignals.new(),
  Stdin = FakeStdin { input: [], stays_open: true },
  Stdout, Console = FakeStdout.new(),
  Terminal = FakeTerminal.new()

test "q quits, and the terminal is put back" {
  // If the q were lost, the program would rightly keep running.
  run_as_written()
  Stdin.after(2s, "q")
  expect main() == 0 and Terminal.mode is :normal
  expect Stdout.out.contains("No states yet")
}

test "Ctrl-C isn't a success" {
  run_as_written()
  Stdin.after(1s, ctrl_c)
  expect main() == 130
}

test "the terminal is put back after SIGTERM" {
  run_as_written()  // If the signal were lost, the program would rightly keep running.
  Signals.after(1s, :term)
  _ = main()
  expect Terminal.mode is :normal and Signals.exit_signal == :term
}

test "it says so if there's no terminal" {
  Terminal.attached = false
  expect main() == 1 and Log.lines.any(line => line.contains("can't use the terminal"))
}

test "--print writes the export, and needs no terminal" {
  Fs.files["link.json"] = file_format.encode(samples.link()).into_bytes()
  Env.arguments.push("--print")
  Terminal.attached = false
  expect main() == 0 and Stdout.out == export_of(samples.link())
}

test "--print says so if the file is missing" {
  Env.arguments.push("--print")
  expect main() == 1 and Log.lines == ["statenest: link.json: no such file"]
}

test "a file that isn't a diagram is left alone" {
  Fs.files["link.json"] = copy "shopping list".bytes
  Stdin.after(1s, "nA\rq")
  expect main() == 1 and Fs.files["link.json"] == "shopping list"
  expect Log.lines.any(line => line.contains("link.json doesn't hold a diagram"))
}

test "a file with an arrow that would be refused is left alone too" {
  saved = file_format.encode(samples.opening()).replace("passive", "x or y").into_bytes()
  Fs.files["link.json"] = saved
  if each(true, false) { Env.arguments.push("--print") }
  Stdin.after(1s, "nA\rq")
  expect main() == 1 and Fs.files["link.json"] == saved
  expect Log.lines.any(line => line.contains("A fact can't have the word"))
}

fn states_in(name: Str) -> List<Text> { paths(file_format.decode(Fs.files[name])) }

test "edits are saved however the program ends, and are there the next time" {
  run_as_written()
  Stdin.after(1s, "nA\rNB\r")
  match each(0..3) {
    0 => Stdin.after(1010ms, "q")
    1 => Stdin.after(1010ms, ctrl_c)
    else => Signals.after(1010ms, :hup)
  }

  _ = main()
  expect states_in("link.json") == ["A", "A/B"]
  Stdin.after(1s, "nC\rq")
  expect main() == 0 and states_in("link.json") == ["A", "A/B", "C"]
}

test "an edit is saved while the program runs, and looking makes no file" {
  run_as_written()
  Stdin.after(2s, "nA\r")
  Stdin.after(5s, "q")
  tasks.all(
    () => { expect main() == 0 },
    () => {
      _ = tasks.sleep(1s)
      expect not Fs.files.has("link.json")
      _ = tasks.sleep(2s)
      expect states_in("link.json") == ["A"]
    },
  )
}

test "someone else's change isn't overwritten, and neither version is lost" {
  run_as_written()
  Fs.files["link.json.unsaved1"] = copy "from an earlier day".bytes
  Stdin.after(2s, "nMine\r")
  Stdin.after(5s, "q")
  tasks.all(
    () => { expect main() == 1 },
    () => {
      _ = tasks.sleep(1s)
      io.save("link.json", file_format.encode(samples.build(["Theirs"])))
    },
  )
  expect Stdout.out.contains("NOT SAVED: someone else has changed the file")
  expect states_in("link.json") == ["Theirs"] and states_in("link.json.unsaved2") == ["Mine"]
  expect Fs.files["link.json.unsaved1"] == "from an earlier day"
}

test "an edit or an undo is saved after a save that replaced the file and then failed" {
  run_as_written()
  (keys, expected) = each(("u", "A"), ("nC\r", "A B C"))
  Fs.files["link.json"] = file_format.encode(samples.build(["A"])).into_bytes()
  Fs.syncs_before_failure = 1
  Stdin.after(1s, "nB\r")
  Stdin.after(3s, keys)
  Stdin.after(5s, "q")
  tasks.all(
    () => { expect main() == 0 },
    () => {
      _ = tasks.sleep(2s)
      expect states_in("link.json") == ["A", "B"] and Stdout.out.contains("NOT SAVED")
      _ = tasks.sleep(2s)
      Fs.syncs_before_failure = none
    },
  )
  expect states_in("link.json").join(" ") == expected
}

test "with a full disk, the diagram is printed at the end" {
  run_as_written()
  Fs.free_bytes = 0
  Stdin.after(1s, "nA\rw")
  Stdin.after(2s, "q")
  expect main() == 1 and Stdout.out.contains("NOT SAVED") and Stdout.out.contains("Can't export")
  expect Stdout.out.contains(file_format.encode(samples.build(["A"])))
}

type Bystander = text(Text) | bytes(List<u8>) | diagram | quoted_export
type Trouble = no_trouble | outside_change | full_disk

fn Bystander.contents(self) -> List<u8> {
  match self {
    :text(text) => copy text.bytes
    :bytes(bytes) => bytes
    :diagram => file_format.encode(samples.link()).into_bytes()
    :quoted_export => concat(["Minutes\n\n", export_of(samples.link())])
  }
}

test "whatever else is in the working folder is left as it was" (
  other: Bystander,
  trouble: Trouble,
) {
  run_as_written()
  names = ["link.json.txt", "link.json.unsaved1", "link.txt"]
  for name in names { Fs.files[name] = other.contents() }
  Stdin.after(2s, "nA\rw")
  Stdin.after(3s, "wq")
  tasks.all(
    () => {
      expect main() == if trouble is :no_trouble { 0 } else { 1 }
    },
    () => {
      _ = tasks.sleep(1s)
      if trouble is :outside_change { io.save("link.json", "theirs") }
      if trouble is :full_disk { Fs.free_bytes = 0 }
    },
  )
  for name in names { expect Fs.files[name] == other.contents() }
}

test "Alt-B and Alt-D edit the name in a prompt" {
  run_as_written()
  Stdin.after(1s, "nA\rnhalf open")
  Stdin.after(2s, alt("b"))
  Stdin.after(3s, alt("d"))
  Stdin.after(4s, "shut\r")
  Stdin.after(5s, ctrl_c)
  expect main() == 130 and states_in("link.json") == ["A", "half shut"]
}

type Printable = u8 where ' ' <= it <= '~'
type Chord = plain(Printable) | alt(Printable) | backspace | alt_backspace
type Chords = List<Chord> where it.size <= 8

// Returns none for Alt with a character that begins one of the terminal's own sequences.
fn Chord.bytes(self) -> Text? {
  match self {
    :plain(key) => "{Char(key)}"
    :alt(key) => if "[]OPX^_".has(key) { none } else { alt("{Char(key)}") }
    :backspace => backspace
    :alt_backspace => alt(backspace)
  }
}

test "nothing that's typed in a prompt is taken for a command" (chords: Chords) {
  run_as_written()
  saved = file_format.encode(samples.link()).into_bytes()
  Fs.files["link.json"] = saved
  Stdin.after(1s, each("n", "r", "a", "2e"))
  for index, keys in chords.filter_map(chord => chord.bytes()) + ["d"] {
    Stdin.after(2s + 1s * index, keys)
  }

  Stdin.after(20s, ctrl_c)
  expect main() == 130 and Fs.files["link.json"] == saved and not Fs.files.has("link.json.txt")
}
