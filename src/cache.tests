import file_details
import io
import system { FakeDisk }
import tasks
import ./harness
import ./new_pages
import ./opening { Session }
import ./runs { Placer }

with Fs, Disk, FileInfo, FileControl = FakeDisk.new()

table Length | bytes: Size {
  tiny       | 1
  half       | 2044
  full       | 4088
  spilling   | 4089
  long       | 9000
}

// Each record is filled with its own index. Returns their addresses.
fn create_records(sizes: [Size], first_changing: Size = 1, per_sheet: Size = 2) -> List<Size> {
  create_with(
    List.filled_by(sizes.size, i => List.filled(sizes[i], u8(i))),
    first_changing,
    per_sheet,
  )
}

fn create_with(records: [List<u8>], first_changing: Size, per_sheet: Size) -> List<Size> {
  var placer = Placer.new(1)
  addresses = records.map(record => placer.place(record.size))
  new_pages.create("db", Root.new(placer.next_page, first_changing, per_sheet), (edit draft) => {
    var cache = Cache.new(draft.root)
    for i, record in records {
      at = cache.add(addresses[i], record.size)
      cache.bytes[at..at + record.size].copy_from(record)
    }

    draft.accept(cache.save(draft))
  })

  addresses
}

fn overwrite(address: Size, bytes: [u8]) {
  var (writer, pages) = harness.open_to_update("db")
  var cache = Cache.new(pages.root)
  at = cache.locate(pages, address)
  cache.bytes[at..at + bytes.size].copy_from(bytes)
  cache.mark_changed(address)
  pages.accept(cache.save(pages))
  _ = writer.finish(pages)
}

// Reads a record as a reader that has kept its cache does.
fn read_again(edit session: Session, address: Size, size: Size, reach: Int = 1) -> List<u8> {
  var bytes = List<u8>()
  session.with_store((edit roads) => {
    roads.cache.reach = reach
    at = roads.cache.locate(roads.pager, address)
    bytes.extend(roads.cache.bytes[at..at + size])
  })

  bytes
}

// Changes a page's bytes and not its checksum, by adding the checksum's own polynomial. Every
// change that keeps a checksum is a sum of these.
fn disguise(edit bytes: [u8], choice: u16) {
  if bytes.size < 5 { return }
  at = Int(choice) / 8 % (bytes.size - 4)
  for i, byte in (u64(0x1_05ec_76f1) << (choice % 8)).le_bytes()[..5] { bytes[at + i] ^= byte }
}

test "a disguised change keeps a page's checksum" (choice: u16) {
  var bytes = page.blank()
  page.seal(1, edit bytes)
  before = copy bytes
  disguise(edit bytes[..page.capacity], choice)
  expect bytes != before and page.is_intact(1, bytes)
}

type Step = look(u8) | write(u8, u8) | disguise(u8, u16) | trim | rebuild(u8, u16) | put_back
type Lengths = List<Length> where 1 <= it.size <= 6

fn expect_latest_bytes(lengths: [Length], steps: [Step], reach: u8, per_sheet: u8) {
  sizes = lengths.map(length => length.bytes)
  addresses = create_records(sizes, per_sheet: per_sheet % 20 + 2)
  var latest = List.filled_by(sizes.size, i => List.filled(sizes[i], u8(i)))
  var session = Session.new("db"), backup = (io.read("db/pages"), copy latest)
  for step in steps {
    match step {
      :look(choice) => {
        i = Int(choice) % sizes.size
        expect read_again(edit session, addresses[i], sizes[i], reach % 5 + 1) == latest[i]
      }
      :write(choice, byte) => {
        i = Int(choice) % sizes.size
        latest[i].fill(byte)
        overwrite(addresses[i], latest[i])
      }
      :disguise(choice, place) => {
        i = Int(choice) % sizes.size
        disguise(edit latest[i], place)
        overwrite(addresses[i], latest[i])
      }
      :trim => session.with_store((edit roads) => {
        roads.cache.trim(2 * page.size)
        expect roads.cache.used <= 2
      })
      // The clock has stood still.
      :rebuild(choice, place) => {
        disguise(edit latest[Int(choice) % sizes.size], place)
        io.remove("db/pages")
        _ = create_with(latest, 1, per_sheet % 20 + 2)
        backup = (io.read("db/pages"), copy latest)
      }
      :put_back => {
        _ = tasks.sleep(1s)
        io.open_to_write("db/pages").write_at(0, backup.0)
        latest = copy backup.1
      }
    }
  }

  for i, size in sizes {
    expect read_again(edit session, addresses[i], size) == latest[i]
  }
}

test "a reader's cache always has the latest bytes" (
  lengths: Lengths,
  steps: List<Step>,
  reach: u8,
  per_sheet: u8,
) {
  expect_latest_bytes(lengths, steps, reach, per_sheet)
}

fn any_quiet_step(place: u16) -> Step { each(:disguise(0, place), :rebuild(0, place), :put_back) }

test "so it does after any three steps that keep every checksum" {
  steps: List<Step> = [any_quiet_step(1), :look(0), any_quiet_step(2), any_quiet_step(3)]
  expect_latest_bytes([:full, :full, :full], steps, reach: 0, per_sheet: each(0, 9))
}

test "a commit puts only its own pages out of date, and a new file all of them" {
  addresses = create_records([4000, 4000, 4000], first_changing: 2)
  var session = Session.new("db")
  for address in addresses { _ = read_again(edit session, address, 1) }

  overwrite(addresses[2], [9])
  expect read_again(edit session, addresses[0], 1) == [0]
  session.with_store((edit roads) => {
    expect roads.cache.slots == [0, 1, 2, 0] and roads.cache.free == [3]
  })

  io.remove("db/pages")
  _ = create_records([1, 3000, 4000, 4000], first_changing: 2)
  expect read_again(edit session, addresses[0], 2) == [0, 1]
}

test "a file that's copied over another isn't taken for it, though their roots are alike" {
  _ = create_records([4000, 4000, 9000], first_changing: 2)
  other = io.read("db/pages")
  io.remove("db/pages")
  _ = tasks.sleep(1s)
  var session = Session.new("db")
  for address in create_records([4000, 9000, 4000], first_changing: 2) {
    _ = read_again(edit session, address, 1)
  }

  io.open_to_write("db/pages").write_at(0, other)
  expect read_again(edit session, runs.first_address(3), 9000) == List.filled(9000, u8(2))
}

// Changes that are alike are what a weak checksum loses. So this flips the same bit of two records,
// in every pair of their first few words. Returns the records as they now are.
fn flip_two(addresses: [Size]) -> List<List<u8>> {
  var latest = List.filled_by(addresses.size, i => List.filled(Length.full.bytes, u8(i)))
  first = each(0..3)
  for record in [first, each(first + 1..4)] {
    at = 4 * each(0..4)
    latest[record][at] ^= 1
    overwrite(addresses[record] + at, [latest[record][at]])
  }

  latest
}

// The ledger has sheets of sheets, or one level of them, or none.
fn create_full_pages() -> List<Size> {
  create_records(List.filled(8, Length.full.bytes), per_sheet: each(2, 4, 8))
}

fn read_all(edit session: Session, addresses: [Size]) -> List<List<u8>> {
  addresses.map(address => read_again(edit session, address, Length.full.bytes))
}

test "however alike two changes are, a reader that has kept its cache sees both" {
  addresses = create_full_pages()
  var session = Session.new("db")
  _ = read_all(edit session, addresses)
  latest = flip_two(addresses)
  expect read_all(edit session, addresses) == latest
}

test "however alike two changes are, the new root doesn't vouch for the pages from before" {
  addresses = create_full_pages()
  earlier = io.read("db/pages")
  _ = flip_two(addresses)
  Fs.files["db/pages"][page.size..].copy_from(earlier[page.size..])

  var session = Session.new("db")
  expect read_all(edit session, addresses) fails Damage.out_of_step
}

// Each record is read as the latest commit left it, or is refused.
fn expect_latest_or_refused(edit session: Session, addresses: [Size], latest: [u8]) {
  for i, address in addresses {
    found = read_again(edit session, address, 1) catch Damage.out_of_step { continue }
    expect (i, found) == (i, [latest[i]])
  }
}

type Commits = List<(u8, Bool)> where 1 <= it.size <= 3

// A commit is the record that it changes, and whether the reader looks afterward.
test "no page from any earlier commit fools a reader, whenever it last looked" (
  commits: Commits,
  age: u8,
  keeps_time: Bool,
) {
  addresses = create_full_pages()
  var session = Session.new("db"), latest = List.filled_by(addresses.size, i => u8(i))
  var history = List<(List<u8>, system.FileTime)>()
  _ = read_all(edit session, addresses)
  for i, (choice, looks) in commits {
    history.push((io.read("db/pages"), io.open("db/pages").stat().modified))
    _ = tasks.sleep(1m)
    record = Int(choice) % addresses.size
    latest[record] = 100 + u8(i)
    overwrite(addresses[record], [latest[record]])
    _ = tasks.sleep(1m)
    if looks { expect_latest_or_refused(edit session, addresses, latest) }
  }

  (earlier, time) = history[Int(age) % history.size]
  number = each(0..earlier.size / page.size)
  io.open_to_write("db/pages").write_at(number * page.size, earlier.chunk(number, page.size))
  if keeps_time { file_details.set_times("db/pages", time, time) }
  expect_latest_or_refused(edit session, addresses, latest)
}

test "nor does the root that it knows, even with its sheets" {
  addresses = create_full_pages()
  var session = Session.new("db"), latest = List.filled_by(addresses.size, i => u8(i))
  _ = read_all(edit session, addresses)
  var mixed = io.read("db/pages")
  record = each(0..addresses.size)
  latest[record] = 100
  overwrite(addresses[record], [100])
  mixed.chunk(record + 1, page.size).copy_from(io.read("db/pages").chunk(record + 1, page.size))
  io.open_to_write("db/pages").write_at(0, mixed)
  expect_latest_or_refused(edit session, addresses, latest)
}

test "nor does an old root that comes within one tick of the disk's clock" {
  addresses = create_full_pages()
  var session = Session.new("db"), latest = List.filled_by(addresses.size, i => u8(i))
  before = io.read("db/pages")
  record = each(0..addresses.size)
  latest[record] = 100
  overwrite(addresses[record], [100])
  after = io.read("db/pages")

  // The reader sees both the pages from before and the mixture with the very same stat.
  Fs.files["db/pages"] = before
  _ = read_all(edit session, addresses)
  metadata = file_details.metadata("db/pages", follow: true)
  Fs.files["db/pages"][page.size..].copy_from(after[page.size..])
  expect file_details.metadata("db/pages", follow: true) == metadata
  _ = tasks.sleep(each(1ms, 1h))
  expect_latest_or_refused(edit session, addresses, latest)
}
