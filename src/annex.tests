import io
import system { FakeDisk }
import ./harness

with Fs, Disk, FileInfo, FileControl = FakeDisk.new()

// In these tests, the summary lists the records.
fn links_in(annex: Annex) -> List<PageLink?> {
  annex.summary.chunks(8).map(bits => unpack(bits.load_le64(0)))
}

// Keeps the first `kept` records, and puts `added` in place of the rest.
fn commit(kept: Size, added: [List<u8>]) {
  var (writer, pages) = harness.open_to_update("db")
  var annex = Annex.open(pages), summary = List<u8>()
  for i, link in links_in(annex) {
    if i < kept { summary.put_le64(pack(link)) } else { _ = annex.remove(pages, link) }
  }

  for record in added { summary.put_le64(pack(annex.add(edit pages, record))) }
  annex.save(edit pages, summary)
  _ = writer.finish(pages)
}

// This reads every page.
fn stored() -> List<List<u8>> {
  reader = harness.open_to_read("db")
  annex = Annex.open(reader)
  records = links_in(annex).map(link => read(reader, link))
  annex.check(reader, records.flat_map(record => copy record.pages))
  records.map(record => copy record.bytes)
}

fn build() { harness.build("db", "s a -> b 1") }

fn sample(size: Size, seed: u8) -> List<u8> { List.filled_by(size, i => u8(i % 251) ^ seed) }

table Length | bytes: Size {
  empty      | 0
  tiny       | 1
  full       | room
  spilling   | room + 1
  long       | 3 * room
}

type Added = List<(Length, u8)> where it.size <= 4
type Commits = List<(u8, Added)> where it.size <= 6

test "records read back, and the store is no larger than they've needed" (commits: Commits) {
  build()
  var expected = List<List<u8>>(), most = 0
  for (choice, lengths) in commits {
    kept = Int(choice) % (expected.size + 1)
    added = lengths.map(((length, seed)) => sample(length.bytes, seed))
    commit(kept, added)
    expected.truncate(kept)
    expected.extend(added)
    most = max(most, expected.sum(record => record.size.ceil_div(room)))
    expect stored() == expected and io.read("db/pages").size == (7 + 1 + most) * page.size
  }
}

test "a widened store has the same records" {
  harness.build("db", List.filled_by(500, i => "s{i} a{i} -> b{i} 1").join("\n"))
  commit(0, [sample(9000, 1), sample(9000, 2)])
  commit(1, [])
  before = harness.open_to_read("db").root.end()
  expect harness.widen("db").pager.root.end() > before
  expect stored() == [sample(9000, 1)]
}

test "an old page is refused, even a root from before the annex" {
  build()
  if each(false, true) { commit(0, [sample(9000, 1), sample(9000, 2)]) }
  earlier = io.read("db/pages")
  commit(0, [sample(9000, 3)])
  current = io.read("db/pages")
  for number, bytes in earlier.chunks(page.size) {
    if bytes == current.chunk(number, page.size) { continue }
    Fs.files["db/pages"].chunk(number, page.size).copy_from(bytes)
    expect stored() fails Damage.out_of_step
    io.save("db/pages", current)
  }
}

test "a power cut at any point leaves all of a commit that grows the store, or none" {
  build()
  before: List<List<u8>> = each([], [sample(5, 1)])
  if not before.is_empty() { commit(0, before) }
  last_cut = 16
  cut = each(0..=last_cut)
  Disk.garbles_torn_writes = true
  Disk.power_loss_after = cut
  var is_acknowledged = true
  commit(0, [sample(9000, 2)]) catch _ { is_acknowledged = false }
  if cut == last_cut { expect is_acknowledged and not Fs.files.has("db/redo") }
  Disk.restart(each(0..8))
  expect stored() == [sample(9000, 2)] or (stored() == before and not is_acknowledged)
}
