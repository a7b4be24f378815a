// These tests stop a trim at each of its changes to the disk.
import system { FakeDisk }
import ./loader

const two_chain_index = """
  file,kind,start,end,base,calibration
  c1,calibration,0,0,,
  s1,snapshot,0,10,,c1
  d1,delta,10,20,s1,
  c2,calibration,30,30,,
  s2,snapshot,30,40,,c2
  d2,delta,40,50,s2,

  """

// Each chunk of a chain needs the one before it.
const first_chain: List<Text> = ["c1", "s1", "d1"]
const second_chain: List<Text> = ["c2", "s2", "d2"]
const sensors: List<Text> = ["front", "rear"]

// No trim here makes this many changes, so the last runs of each test aren't cut short.
const max_changes = 50

fn disk_with_trial() -> FakeDisk {
  var disk = FakeDisk.new()
  disk.write_file("run/clocks.csv", "sensor,offset\nfront,0\nrear,0\n")
  for sensor in sensors {
    disk.write_file("run/{sensor}/index.csv", two_chain_index)
    for file in first_chain + second_chain { disk.write_file("run/{sensor}/{file}", file) }
  }

  disk
}

with Fs, Disk, FileInfo, FileControl = disk_with_trial()

fn mark(second: Int) {
  io.save("run/moments.csv", "name,start,end\n,{second},{second}\n")
}

fn trim(chosen: Str? = none) {
  root = io.Folder.open_to_edit("run")
  apply(root, loader.load(root, chosen))
}

// Returns those of the chain's chunks that are in the folder.
fn found_in(folder: Str, chain: [Text]) -> List<Text> {
  root = io.Folder.open_to_read("run")
  chain.filter(file => root.exists("{folder}/{file}"))
}

// Trims for a moment in the first chain, and then moves the moment to the second.
fn trim_and_mark_again() {
  mark(15)
  trim()
  mark(45)
}

fn expect_next_trim_finishes() {
  trim()
  for sensor in sensors {
    expect found_in(sensor, first_chain + second_chain) == second_chain
    expect found_in("discard/{sensor}", first_chain) == first_chain
  }
}

test "a trim that's cut short leaves every remaining chunk with its chain" {
  if each(false, true) { trim_and_mark_again() } else { mark(45) }

  // Where this is false, as on NFS, a move is two changes.
  Fs.supports_new_renames = each(true, false)
  stop_after = each(0..=max_changes)
  Fs.failing_changes = [stop_after]
  trim() catch _ { expect stop_after < max_changes }
  Fs.failing_changes = []

  for sensor in sensors {
    for chain in [first_chain, second_chain] {
      left = found_in(sensor, chain)
      expect left == chain[..left.size]
    }
  }

  // Nothing is discarded until every sensor has what it needs.
  expect sensors.all(sensor => found_in(sensor, first_chain) == first_chain)
    or sensors.all(sensor => found_in(sensor, second_chain) == second_chain)

  expect_next_trim_finishes()
}

// A disk may save the moves in any order, so the chains are only whole again after the next trim.
test "a power cut loses no chunk, and the next trim finishes" {
  trim_and_mark_again()
  Disk.power_loss_after = each(0..=max_changes)
  trim() catch _ {}
  Disk.restart(each(0..10))

  for sensor in sensors {
    found = found_in(sensor, first_chain + second_chain)
      + found_in("discard/{sensor}", first_chain + second_chain)
    expect Set.of(found) == Set.of(first_chain + second_chain)
  }

  expect_next_trim_finishes()
}

test "a trim of one sensor moves no chunk of another, even if it's cut short" {
  trim_and_mark_again()
  (chosen, other) = each(("front", "rear"), ("rear", "front"))
  Fs.supports_new_renames = each(true, false)
  stop_after = each(0..=max_changes)
  Fs.failing_changes = [stop_after]
  trim(chosen) catch _ { expect stop_after < max_changes }
  Fs.failing_changes = []

  trim(chosen)
  expect found_in(chosen, first_chain + second_chain) == second_chain
  expect found_in(other, first_chain + second_chain) == first_chain
  expect found_in("discard/{other}", first_chain + second_chain) == second_chain
}

test "after a trim of one sensor, a power cut doesn't undo another's unfinished trim" {
  trim_and_mark_again()
  Fs.failing_changes = [each(0..=max_changes)]
  trim("front") catch _ {}
  Fs.failing_changes = []

  trim("rear")
  returned = found_in("front", second_chain)
  Disk.restart(each(0..10))
  expect found_in("front", second_chain) == returned
}
