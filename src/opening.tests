import system { FakeDisk }
import ./changes
import ./harness
import ./leftovers
import ./old_stores { OldStore }
import ./page { Damage, Page }
import ./plain_hierarchy as plain
import ./revisions
import ./road_map
import ./routing
import ./runs
import ./samples { Road }
import ./updating

with Fs, Disk, FileInfo, FileControl = FakeDisk.new()

// Returns the map that the store now stands for.
fn put_old_store(old_store: OldStore, has_log: Bool) -> Text {
  io.make_folders("db")
  io.save("db/pages", old_store.pages)
  if not has_log { return old_stores.map.utf8_lossy() }
  io.save("db/redo", old_store.log)
  old_stores.map.utf8_lossy().replace("île closed", "île 600 700")
}

fn time_of(edit session: Session, from: Str, to: Str) -> Int? {
  var seconds: Int? = none
  session.with_store((edit roads) => {
    (some(start), some(end)) = (roads.find_junction(from), roads.find_junction(to)) else return
    seconds = routing.quickest(edit roads, start, end)?.seconds
  })

  seconds
}

// Returns an update that's ready to commit.
fn retimed(folder: Path, lines: Str) -> (Writer, Pager) {
  (writer, roads) = harness.to_update(folder)
  all = revisions.retime(roads, changes.parse(roads, lines)).changes
  (writer, updating.apply(roads, all).1)
}

fn update_unsynced(folder: Path, lines: Str) {
  (writer, pages) = retimed(folder, lines)
  leftovers.commit_without_last_sync(writer, pages)
}

test "an old store is upgraded by whoever opens it, with its log" {
  map = put_old_store(each(OldStore.all), each(false, true))
  if each(false, true) { _ = harness.to_update("db") } else { _ = to_read("db") }
  harness.expect_plain_contents("db", plain.build(road_map.parse(map)))
  harness.expect_quickest_routes("db", map, stride: 40)
  rebuilding.check(to_read("db"))
}

test "a power cut during an upgrade loses nothing" {
  set_time_limit(120s)
  map = put_old_store(each(OldStore.all), has_log: true)
  Disk.garbles_torn_writes = true
  Disk.power_loss_after = each(0..28)
  _ = harness.to_update("db") catch _ {}
  Disk.restart(each(0..3))
  expect to_read("db").contents.total_seconds
    == road_map.parse(map).streets.sum(street => street.times.longest())
}

test "an old store that can't be written is read all the same, and follows its changes" {
  old_store = each(OldStore.all)
  _ = put_old_store(old_store, has_log: false)
  Fs.denied = ["db/writer.lock"]
  rebuilding.check(to_read("db"))

  var session = Session.new("db"), totals = List<Int>()
  for round in 0..3 {
    if round == 2 { io.save("db/redo", old_store.log) }
    session.with_store((edit roads) => totals.push(roads.contents.total_seconds))
  }

  expect totals == [totals[0], totals[0], totals[0] + 700]
    and io.read("db/pages") == old_store.pages
}

// Returns a small store's pages in the second format. Nothing in the root depends on their bytes.
fn in_second_format(map: Str) -> List<u8> {
  io.remove("draft/pages")
  harness.build("draft", map)
  var pages = io.read("draft/pages")
  pages[..16].copy_from(OldStore.second.pages[..16])
  pages[168..page.capacity].fill(0)
  page.seal(0, edit pages[..page.size])
  pages
}

fn numbered(file: [u8]) -> Map<Size, Box<Page>> {
  var pages = Map<Size, Box<Page>>()
  for number in 0..file.size / page.size {
    pages.get_or_insert(number, Box.of(page.blank())).value.copy_from(file.chunk(number, page.size))
  }

  pages
}

type Arrival = in_place | new_file | in_log

test "it follows them even if its root stays the same" {
  before = in_second_format("s a -> b 1\nt b -> c 2")
  after = in_second_format("s a -> b 2\nt b -> c 1")
  expect before[..page.size] == after[..page.size]
  io.make_folders("db")
  io.save("db/pages", before)
  Fs.denied = ["db/writer.lock"]
  var session = Session.new("db")
  expect time_of(edit session, "a", "b") == 1

  match each(Arrival.all) {
    :in_place => io.open_to_write("db/pages").write_at(0, after)
    :new_file => io.save("db/pages", after)
    :in_log => leftovers.put_log("db", numbered(after))
  }

  expect time_of(edit session, "a", "b") == 2
}

test "one in the third format is read as it is, and followed until it's converted and after" {
  map = put_old_store(:third, has_log: false)
  Fs.denied = ["db/writer.lock"]
  expect to_read("db").pager.root.format is :third
  harness.expect_quickest_routes("db", map, stride: 40)

  var session = Session.new("db")
  expect time_of(edit session, "8,8", "île") is none
  io.save("db/redo", OldStore.third.log)
  expect time_of(edit session, "8,8", "île") == 600

  Fs.denied = []
  (writer, pages) = retimed("db", "ferry 5")
  _ = writer.finish(pages)
  expect time_of(edit session, "8,8", "île") == 5
}

test "damage to an old store is reported" {
  old_store = each(OldStore.all)
  _ = put_old_store(old_store, has_log: false)
  number = each(0..old_store.pages.size / 4096)
  Fs.files["db/pages"][number * 4096 + 8] ^= 1
  expect to_read("db") fails Damage.page(number)
}

test "a store that mixes old and new pages isn't given a ledger" {
  _ = put_old_store(:second, has_log: false)
  entry = OldStore.second.log[8..].chunk(each(1, 2), 8 + 4096)
  Fs.files["db/pages"].chunk(Int(entry.load_le64(0)), 4096).copy_from(entry[8..])
  expect to_read("db") fails Damage.out_of_step
  expect not Fs.files.has("db/pages.new")
}

test "nor is one whose own ledger refuses a page" {
  _ = put_old_store(:third, has_log: false)
  entry = OldStore.third.log[8..].chunk(each(0..OldStore.third.log.size / 4096), 8 + 4096)
  Fs.files["db/pages"].chunk(Int(entry.load_le64(0)), 4096).copy_from(entry[8..])
  expect to_read("db") fails Damage.out_of_step
  expect not Fs.files.has("db/pages.new")
}

test "a log that outlived its new file is passed over" {
  harness.build("other", "s a -> b 1")
  update_unsynced("other", "s 2")

  map = put_old_store(each(OldStore.all), has_log: false)
  io.copy_file("other/redo", "db/redo")
  _ = to_read("db")
  harness.expect_plain_contents("db", plain.build(road_map.parse(map)))
}

test "a store passes its check, and is the same once it's widened" (roads: List<Road>) {
  map = samples.map_text(roads)
  harness.build("db", map)
  rebuilding.check(to_read("db"))
  expect harness.widen("db").contents.is_wide
  rebuilding.check(to_read("db"))
  harness.expect_plain_contents("db", plain.build(road_map.parse(map)))
}

test "check finds a wrong shortcut, even if the ledger vouches for it" {
  harness.build("db", "s a -> b 1")
  var (writer, roads) = harness.to_update("db")
  address = runs.first_address(roads.pager.root.first_changing())
  at = roads.cache.locate(roads.pager, address)
  roads.cache.bytes[at] ^= 2
  roads.cache.mark_changed(address)
  roads.pager.accept((take roads.cache).save(roads.pager))
  _ = writer.finish(take roads.pager)
  expect rebuilding.check(to_read("db")) fails Damage.out_of_step
}

fn bytes_read() -> Int {
  Disk.read_at.calls.sum(call => if call.result is :ok(count) { count } else { 0 })
}

test "once a reader has answered, it reads little until the store changes, whatever its state" {
  old_store = each(OldStore.all)
  _ = put_old_store(old_store, has_log: each(false, true))
  match each("read-only", "converted", "interrupted") {
    "read-only" => Fs.denied = ["db/writer.lock"]
    "converted" => _ = harness.to_update("db")
    else => update_unsynced("db", "ferry 5")
  }

  var session = Session.new("db")
  time = time_of(edit session, "8,8", "île")
  before = bytes_read()
  expect time_of(edit session, "8,8", "île") == time

  // That's enough to tell the root and the log from any others.
  expect bytes_read() - before < 3 * page.size
}

test "a reader that has kept a log sees the next, though it's as long and the pages are the same" {
  harness.build("db", "s a -> b 1")
  built = io.read("db/pages")
  var session = Session.new("db")
  for seconds in 2..5 {
    update_unsynced("db", "s {seconds}")
    Fs.files["db/pages"] = built
    expect time_of(edit session, "a", "b") == seconds
  }

  io.remove("db/redo")
  expect time_of(edit session, "a", "b") == 1
}
