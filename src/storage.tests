import sim
import system { FakeDisk, FakeLog }
import tasks
import ./samples { build, link }

fn disk_with_diagram() -> FakeDisk {
  var disk = FakeDisk.new()
  disk.files["link.json"] = file_format.encode(link()).into_bytes()
  disk
}

with Log = FakeLog.new(), Fs, Disk, FileInfo, FileControl = disk_with_diagram()

fn is_saved(take stored: Stored, drawn: Diagram) -> Bool {
  stored.save("link.json", drawn) catch _ { return false }
  true
}

test "of several editors that save at once, just one succeeds, and the file holds its diagram" {
  stored = load("link.json")
  drafts = [build(["A"]), build(["B"]), build(["C"])]
  saved = tasks.map(drafts, draft => is_saved(stored, draft))
  expect saved.count(succeeded => succeeded) == 1
  expect load("link.json").diagram == drafts[saved.find(true) else panic("one succeeded")]
}

test "a save that's interrupted leaves the old diagram or the new one" {
  stored = load("link.json")
  has_succeeded = simulate(() => sim.with_crashes(() => is_saved(stored, samples.tcp())))
  Disk.restart(Sim.below(9))

  found = load("link.json").diagram
  expect found == samples.tcp() or (found == link() and not has_succeeded)
}

test "a file that has been deleted is written again" {
  stored = load("link.json")
  io.remove("link.json")
  expect is_saved(stored, build(["A"])) and load("link.json").diagram == build(["A"])
}

test "after saves that fail, what's believed of the file is true, and the next save works" {
  var stored = load("link.json")
  drafts = [samples.tcp(), build(["A"])]
  simulate(
    () => for draft in drafts {
      stored.save("link.json", draft) catch _ {}
    }
  )

  found = load("link.json").diagram
  expect [link(), drafts[0], drafts[1]].all(drawn => not stored.holds(drawn) or drawn == found)
  expect is_saved(stored, build(["B"])) and load("link.json").diagram == build(["B"])
}

test "someone else's change after a save that failed late isn't overwritten" {
  var stored = load("link.json")
  Fs.syncs_before_failure = 1  // The new file is synced, but its folder isn't.
  expect stored.save("link.json", build(["Mine"])) fails Failure { .. }
  expect load("link.json").diagram == build(["Mine"])

  Fs.syncs_before_failure = none
  io.save("link.json", file_format.encode(build(["Theirs"])))
  expect not is_saved(stored, link()) and load("link.json").diagram == build(["Theirs"])
}

test "a save that fails early leaves the file known to hold the old diagram" {
  var stored = load("link.json")
  Fs.free_bytes = 0
  expect stored.save("link.json", samples.tcp()) fails Failure { .. }
  expect stored.holds(link())
}
