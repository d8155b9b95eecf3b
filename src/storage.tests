import sim
import system { FakeDisk, FakeLog }
import tasks
import ./samples { build, link }

fn disk_with_diagram() -> FakeDisk {
  var disk = FakeDisk.new()
  disk.files["link.json"] = file_format.encode(link()).into_bytes()
  disk
}

with Log = FakeLog.new(), Fs, Disk, FileInfo, FileControl = disk_with_diagram()

fn is_saved(stored: Stored, drawn: Diagram) -> Bool {
  _ = save("link.json", stored, drawn) catch _ { return false }
  true
}

test "of several editors that save at once, just one succeeds, and the file holds its diagram" {
  stored = load("link.json")
  drafts = [build(["A"]), build(["B"]), build(["C"])]
  saved = tasks.map(drafts, draft => is_saved(stored, draft))
  expect saved.count(succeeded => succeeded) == 1
  expect load("link.json").diagram == drafts[saved.find(true) else panic("one succeeded")]
}

test "a save that's interrupted leaves the old diagram or the new one" {
  stored = load("link.json")
  has_succeeded = simulate(() => sim.with_crashes(() => is_saved(stored, samples.tcp())))
  Disk.restart(Sim.below(9))

  found = load("link.json").diagram
  expect found == samples.tcp() or (found == link() and not has_succeeded)
}

test "a file that has been deleted is written again" {
  stored = load("link.json")
  io.remove("link.json")
  expect is_saved(stored, build(["A"])) and load("link.json").diagram == build(["A"])
}
