// These tests run the real main on a fake terminal. Time is simulated, so waiting takes no time.
import sockets { FakeSignals }
import system { FakeDisk, FakeEnv, FakeLog, FakeStdin, FakeStdout }
import unix { FakeTerminal }
import ./file_format
import ./samples

with Env = FakeEnv { vars: Map(), arguments: ["link.json"] },
  Fs, Disk, FileInfo, FileControl = FakeDisk.new(),
  Log = FakeLog.new(),
  Signals = FakeSignals.new(),
  Stdin = FakeStdin { input: [], stays_open: true },
  Stdout, Console = FakeStdout.new(),
  Terminal = FakeTerminal.new()

test "q quits, and the terminal is put back" {
  // If the q were lost, the program would rightly keep running.
  run_as_written()
  Stdin.after(2s, "q")
  expect main() == 0 and Terminal.mode is :normal
  expect Stdout.out.contains("No states yet")
}

test "Ctrl-C isn't a success" {
  run_as_written()
  Stdin.after(1s, "\x03")
  expect main() == 130
}

test "the terminal is put back after SIGTERM" {
  run_as_written()  // If the signal were lost, the program would rightly keep running.
  Signals.after(1s, :term)
  _ = main()
  expect Terminal.mode is :normal and Signals.exit_signal == :term
}

test "it says so if there's no terminal" {
  Terminal.attached = false
  expect main() == 1 and Log.lines.any(line => line.contains("can't use the terminal"))
}

test "--print writes the export, and needs no terminal" {
  Fs.files["link.json"] = file_format.encode(samples.link()).into_bytes()
  Env.arguments.push("--print")
  Terminal.attached = false
  expect main() == 0 and Stdout.out == report.export(Analysis.of(samples.link()))
}

test "--print says so if the file is missing" {
  Env.arguments.push("--print")
  expect main() == 1 and Log.lines == ["statenest: link.json: no such file"]
}

test "a file that isn't a diagram is left alone" {
  Fs.files["link.json"] = copy "shopping list".bytes
  Stdin.after(1s, "nA\rq")
  expect main() == 1 and Fs.files["link.json"] == "shopping list"
  expect Log.lines.any(line => line.contains("link.json doesn't hold a diagram"))
}
