import file_details
import sim
import system { FakeDisk }
import ./harness
import ./ledger { Ledger }
import ./leftovers
import ./page { Damage }
import ./pager { create_sample, first_bytes, put_filled }

with Fs, Disk, FileInfo, FileControl = FakeDisk.new()

// Opens the sample to update, and fills some pages with a byte.
fn write_bytes(numbers: [Size], byte: u8) -> (Writer, Pager) {
  var (writer, pages) = harness.open_to_update("db")
  for number in numbers { put_filled(edit pages, number, byte) }
  (writer, pages)
}

fn commit_bytes(numbers: [Size], byte: u8) -> Commit {
  (writer, pages) = write_bytes(numbers, byte)
  writer.finish(pages)
}

fn commit_unsynced(numbers: [Size], byte: u8) {
  (writer, pages) = write_bytes(numbers, byte)
  leftovers.commit_without_last_sync(writer, pages)
}

// Leaves the folder as a kill would, after the log has its name and one page is torn.
fn kill_commit(numbers: [Size], byte: u8) {
  var pages = write_bytes(numbers, byte).1
  pages.hold_ledger_and_root()
  leftovers.put_log("db", pages.held)
  Fs.files["db/pages"][numbers[0] * page.size] = byte
}

test "changes count only once they're committed" {
  create_sample()
  _ = write_bytes([1], 9)
  expect first_bytes() == [1, 2, 3]
  expect commit_bytes([3, 1], 9) == Commit { pages: 3, setback: none }
  expect first_bytes() == [9, 2, 9] and not Fs.files.has("db/redo")
}

test "readers see an interrupted commit whole, and the next commit finishes it" {
  create_sample()
  kill_commit([1, 3], 9)
  expect first_bytes() == [9, 2, 9]
  _ = commit_bytes([2], 8)
  expect first_bytes() == [9, 8, 9] and not Fs.files.has("db/redo")
}

fn mode_of(path: Path) -> Int? { file_details.metadata(path, follow: true)?.mode }

test "a killed commit's log has the mode of the pages, whatever the umask" {
  (mode, umask) = each((0o644, 0o077), (0o600, 0o022))
  create_sample()
  file_details.chmod("db/pages", mode)
  Fs.default_umask = umask
  commit_unsynced([1], 9)
  expect mode_of("db/redo") == mode
}

test "a damaged log is refused" {
  create_sample()
  kill_commit([1, 3], 9)
  at = each(0, 7, 8, 15, 16, 4111, 4112, 8215)
  if each(true, false) { Fs.files["db/redo"][at] ^= 1 } else { Fs.files["db/redo"].truncate(at) }
  expect first_bytes() fails Damage.redo_log
}

test "a new file doesn't inherit the log of one that was deleted" {
  create_sample()
  kill_commit([1], 9)
  io.remove("db/pages")
  create_sample()
  expect first_bytes() == [1, 2, 3]
}

test "a power cut at any point leaves all of a commit or none" {
  create_sample()
  was_interrupted = each(false, true)
  if was_interrupted { kill_commit([2], 2) }

  Disk.garbles_torn_writes = true
  Disk.power_loss_after = each(0..12)
  is_acknowledged = (commit_bytes([1, 3], 9).pages > 0) catch _ { false }
  Disk.restart(each(0..10))
  expect first_bytes() == [9, 2, 9] or (first_bytes() == [1, 2, 3] and not is_acknowledged)
}

test "a commit stands if its pages can't be synced in their places" {
  create_sample()
  commit_unsynced([1, 3], 9)

  // The next commit has to write those pages again, though they read back as if they were saved.
  expect commit_bytes([2], 8).setback is none
  Disk.restart(each(0..10))
  expect first_bytes() == [9, 8, 9]
}

// Fills pages 1 to `count` with 99, and returns whether the commit said that it was done.
fn commit_in_batches(count: Size, batch_pages: Int) -> Bool {
  {
    var (writer, pages) = harness.open_to_update("db")
    for number in 1..=count { put_filled(edit pages, number, 99) }
    writer.commit(edit pages, batch_pages).pages > 0
  } catch _ {
    false
  }
}

fn expect_all_or_none(count: Size, is_acknowledged: Bool) {
  found = first_bytes(count)
  expect found == List.filled(count, u8(99))
    or (found == List.filled_by(count, i => u8.wrap(i + 1)) and not is_acknowledged)
}

test "a power cut at any point leaves all of a commit of several batches or none" {
  set_time_limit(120s)
  create_sample(7)
  last_cut = 32
  cut = each(0..=last_cut)
  Disk.garbles_torn_writes = true
  Disk.power_loss_after = cut
  is_acknowledged = commit_in_batches(7, 2)

  // The cuts reach past the commit's last step.
  if cut == last_cut { expect is_acknowledged and not Fs.files.has("db/redo") }
  Disk.restart(each(0..8))
  expect_all_or_none(7, is_acknowledged)
}

// A sync that fails loses its writes for good, though the next one succeeds.
test "so does one write or sync that fails among the batches, with a power cut later" {
  set_time_limit(120s)
  create_sample(7)
  Disk.failing_changes = [each(0..=32)]
  is_acknowledged = commit_in_batches(7, 2)
  Disk.failing_changes = []
  Disk.restart(each(0..4))
  expect_all_or_none(7, is_acknowledged)
}

test "so does any order of a batch's write and the sync beside it" {
  set_time_limit(120s)
  create_sample(7)
  Disk.garbles_torn_writes = true
  is_acknowledged = simulate(only: [], () => {
    Disk.power_loss_after = Sim.below(32)
    commit_in_batches(7, 2)
  })

  Disk.restart(Sim.below(10))
  expect_all_or_none(7, is_acknowledged)
}

test "so does a power cut in a commit that's really over 8 MB" {
  set_time_limit(120s)
  count = bulk.batch_pages + 100
  create_sample(count, per_sheet: 300)
  Disk.garbles_torn_writes = true

  // A batch is 32 writes. These cuts fall about the log's second batch, and then the pages'.
  Disk.power_loss_after = each(35, 74) + each(0..6)
  is_acknowledged = commit_in_batches(count, bulk.batch_pages)
  Disk.restart(3)
  expect_all_or_none(count, is_acknowledged)
}

test "an old page is refused, whether it has records, is a sheet of the ledger or is the root" {
  create_sample(9, per_sheet: each(2, 3, 8, 9))
  earlier = io.read("db/pages")
  _ = commit_bytes([each(1, 5), 9], 77)
  expected = first_bytes(9)

  for number in 0..earlier.size / page.size {
    current = io.read("db/pages")
    Fs.files["db/pages"].chunk(number, page.size).copy_from(earlier.chunk(number, page.size))
    if io.read("db/pages") == current {
      expect first_bytes(9) == expected
    } else {
      expect first_bytes(9) fails Damage.out_of_step
    }

    io.save("db/pages", current)
  }
}

fn versions() -> List<u64> {
  reader = harness.open_to_read("db")
  var known = Ledger.new()
  List.filled_by(reader.root.extent().end() - 1, i => reader.stamp_of(edit known, i + 1).version)
}

test "just the pages and sheets that a commit writes get a new version, whatever their bytes" {
  create_sample(9, per_sheet: each(2, 3, 9))
  number = each(1..=9)
  (before, extent) = (versions(), harness.open_to_read("db").root.extent())
  _ = commit_bytes([number], each(u8(number), 77))

  var expected = copy before, written: Size = number
  latest = harness.open_to_read("db").root.version()
  while written != 0 {
    expected[written - 1] = latest
    written = extent.entry_of(written).sheet
  }

  expect versions() == expected and before.all(version => version < latest)
}

test "a commit doesn't come to vouch for an old sheet" {
  create_sample(9)
  earlier = io.read("db/pages")
  _ = commit_bytes([1], 77)
  for number in [1, 10] {
    Fs.files["db/pages"].chunk(number, page.size).copy_from(earlier.chunk(number, page.size))
  }

  expect commit_bytes([2], 78) fails Damage.out_of_step
}

test "an old log that's put back undoes no later commit" {
  create_sample()
  kill_commit([1], 9)
  log = io.read("db/redo")
  _ = commit_bytes([1], 8)
  io.save("db/redo", log)
  expect first_bytes() == [8, 2, 3]
}

test "a log doesn't hide that the pages have missed a commit" {
  create_sample()
  earlier = io.read("db/pages")
  _ = commit_bytes([1], 8)
  kill_commit([2], 9)
  io.save("db/pages", earlier)
  expect first_bytes() fails Damage.out_of_step
}

test "a power cut at any point leaves the old file or all of its replacement, with its ledger" {
  create_sample(7)
  last_cut = 28
  cut = each(0..=last_cut)
  Disk.garbles_torn_writes = true
  Disk.power_loss_after = cut
  is_acknowledged = {
    var (writer, pages) = harness.open_to_update("db")
    _ = writer.replace(
      pages,
      Root.new(8, 2, 2),
      (edit draft) => for number in 1..=7 { put_filled(edit draft, number, 99) },
    )
    true
  } catch _ {
    false
  }

  if cut == last_cut { expect is_acknowledged }
  Disk.restart(each(0..6))
  expect_all_or_none(7, is_acknowledged)
}

// The pages are in this group.
const couriers = 50

table Updater | user: Int | group: Int {
  root        | 0         | 0
  member      | 7         | couriers
  outsider    | 7         | 7
}

// Whether each of these can read a file: its owner, a courier and anyone else.
fn readers_of(path: Path) -> (Bool, Bool, Bool) {
  file = file_details.metadata(path, follow: true) else panic("it was just listed")
  (by_owner, by_group, by_others) =
    (file.mode & 0o400 != 0, file.mode & 0o040 != 0, file.mode & 0o004 != 0)
  (
    by_owner and file.user == 7,
    if file.group == couriers { by_group } else { by_others },
    by_others,
  )
}

test "wherever a commit or a replacement is killed, the same people can read each file" {
  set_time_limit(120s)
  (updater, mode) = (each(Updater.all), each(0o600, 0o640, 0o664))
  create_sample()
  for name in io.list_names("db") { file_details.chown("db/{name}", 7, couriers) }
  file_details.chmod("db/pages", mode)
  readers = readers_of("db/pages")
  (Fs.user, Fs.group, Fs.default_umask) = (updater.user, updater.group, each(0, 0o077))

  last_kill = 24
  kill = each(0..=last_kill)
  Fs.snapshot_at = kill
  is_done = {
    if each(true, false) {
      _ = commit_bytes([1], 9)
    } else {
      var (writer, pages) = harness.open_to_update("db")
      _ = writer.replace(pages, Root.new(2, 1), (edit draft) => put_filled(edit draft, 1, 9))
    }

    true
  } catch io.Error { reason: :denied, .. } {
    false
  }

  // Only someone who would have shut the couriers out is refused.
  expect is_done == not (updater is :outsider and mode == 0o640)
  if kill == last_kill { expect not Fs.has_snapshot() }
  with Fs, Disk, FileInfo, FileControl = Fs.at_snapshot() {
    for name in io.list_names("db") {
      if io.read("db/{name}").is_empty() { continue }
      expect (name, readers_of("db/{name}")) == (name, readers)
      if updater is not :outsider { expect mode_of("db/{name}") == mode }
    }
  }
}
