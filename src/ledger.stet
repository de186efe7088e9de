// The stamp that each page has now.
//
// The ledger has an entry for each page after the root, in order. The root holds the last entries,
// and in a small store that's all of them. The rest fill *sheets*, which are pages after the
// records, with entries of their own. So the root vouches for every page. An annex, which comes
// after the sheets, has no entries, and is vouched for in its own way.
import ./names
import ./page { Damage, Page }
import ./root { Format, Root }

// `version` is that of the last commit to write the page, and tells a reader for certain whether
// its copy is current. `checksum` tells the page in the file from an old but intact one.
pub data Stamp { version: u64, checksum: u32 }

pub const entry_size = 12

// `page_count` counts the root and the pages of records, which come before the sheets.
pub data Extent { page_count: Size where it >= 1, per_sheet: Size where it >= 2 }

// Where a page's stamp is. Sheet 0 is the root.
pub data EntryPosition { sheet: Size, slot: Size }

// The count of pages before any annex.
pub fn Extent.end(self) -> Size { @page_count + max(@page_count - 3, 0) / (@per_sheet - 1) }

pub fn Extent.entry_of(self, number: Size) -> EntryPosition {
  require 0 < number < @end()

  // An entry is in the root or on a later page, so every chain of them ends at the root.
  claim result.sheet == 0 or max(number + 1, @page_count) <= result.sheet < @end()
  claim result.slot < @per_sheet

  sheet = @page_count + (number - 1) / @per_sheet
  EntryPosition { sheet: if sheet < @end() { sheet } else { 0 }, slot: (number - 1) % @per_sheet }
}

// The root has the entries of the pages from this one on.
pub fn Extent.first_in_root(self) -> Size { (@end() - @page_count) * @per_sheet + 1 }

pub proof fn the_root_has_the_rest(extent: Extent, number: Size) {
  require 0 < number < extent.end()

  claim (extent.entry_of(number).sheet == 0) == (number >= extent.first_in_root())
}

pub proof fn pages_share_no_entry(extent: Extent, one: Size, other: Size) {
  require 0 < one < other < extent.end()

  claim extent.entry_of(one) != extent.entry_of(other)
}

// `entries` are those of a sheet, or of the root.
inline fn stamp_at(format: Format, entries: [u8], slot: Size) -> Stamp {
  if format is :third {
    return Stamp { version: 0, checksum: entries.load_le32(4 * slot) }
  }

  at = entry_size * slot
  Stamp { version: entries.load_le64(at), checksum: entries.load_le32(at + 8) }
}

pub fn set_stamp(edit entries: [u8], slot: Size, stamp: Stamp) {
  // It reads back, and disturbs no other.
  claim stamp_at(:present, entries, slot) == stamp
  claim every other in 0..entries.size / entry_size {
    other == slot or stamp_at(:present, entries, other) == stamp_at(:present, old entries, other)
  }

  entries.store_le64(entry_size * slot, stamp.version)
  entries.store_le32(entry_size * slot + 8, stamp.checksum)
}

// The sheets that have been read so far, under one root.
pub type Ledger { sheets: Map<Size, Box<Page>> = Map() }

pub fn Ledger.new() -> Ledger { Ledger {} }

// `read` returns an intact page. This fails if a sheet on the way is out of date.
pub fn Ledger.stamp_of<E>(
  edit self,
  root: Root,
  number: Size,
  read: fn(Size) -> Box<Page> fails E | Damage,
) -> Stamp {
  entry = root.extent().entry_of(number)
  if entry.sheet == 0 { return stamp_at(root.format, root.entries(), entry.slot) }
  if not @sheets.has(entry.sheet) { @fetch(root, entry.sheet, read) }
  stamp_at(root.format, @sheets[entry.sheet].value, entry.slot)
}

fn Ledger.fetch<E>(
  edit self,
  root: Root,
  sheet: Size,
  read: fn(Size) -> Box<Page> fails E | Damage,
) {
  bytes = read(sheet)
  if page.stored_checksum(bytes.value) != @stamp_of(root, sheet, read).checksum {
    fail Damage.out_of_step
  }

  @sheets[sheet] = bytes
}

// Brings the ledger from one root of a file to another. Of the pages that have been looked up, it
// returns each that has been written, and perhaps others that have.
pub fn Ledger.refresh<E>(
  edit self,
  before: Root,
  now: Root,
  read: fn(Size) -> Box<Page> fails E | Damage,
) -> List<Size> {
  require not before.is_old() and not now.is_old()

  if before.entries() == now.entries() { return [] }
  extent = now.extent()
  var due = differences(extent, extent.end(), before.entries(), now.entries())
  var written = List<Size>()
  while due.pop() is some(number) {
    if number < extent.page_count {
      written.push(number)
    } else if @sheets.swap_remove(number) is some(known) {
      @fetch(now, number, read)
      due.append(differences(extent, number, known.value, @sheets[number].value))
    }
  }

  written
}

// Returns the pages and sheets whose stamps differ. The root's entries follow on from the last
// sheet's, so here it counts as the sheet after that.
fn differences(extent: Extent, sheet: Size, before: [u8], now: [u8]) -> List<Size> {
  first = (sheet - extent.page_count) * extent.per_sheet + 1
  var numbers = List<Size>()
  for slot in 0..extent.per_sheet {
    if stamp_at(:present, before, slot) != stamp_at(:present, now, slot) {
      numbers.push(first + slot)
    }
  }

  numbers
}

// Enters a commit's pages, given their numbers and stamps. Returns the sealed sheets that have
// changed, which get the root's version. `is_new` says that the file has no sheets yet.
pub fn enter<E>(
  edit root: Root,
  stamps: [(Size, Stamp)],
  is_new: Bool,
  read: fn(Size) -> Box<Page> fails E | Damage,
) -> List<(Size, Box<Page>)> {
  (extent, version) = (root.extent(), root.version())
  var due = Map<Size, List<(Size, Stamp)>>()
  for (number, stamp) in stamps { post(edit due, extent.entry_of(number), stamp) }

  // A sheet's own entry is on a later one. The root's are set last, as they vouch for what's read.
  var earlier = Ledger.new(), changed = List<(Size, Box<Page>)>()
  for sheet in extent.page_count..extent.end() {
    entries = due.swap_remove(sheet) else continue
    if not is_new { earlier.fetch(root, sheet, read) }
    var bytes = if is_new { Box.of(page.blank()) } else { copy earlier.sheets[sheet] }
    for (slot, stamp) in entries { set_stamp(edit bytes.value, slot, stamp) }
    seal_sheet(sheet, edit bytes.value)
    checksum = page.stored_checksum(bytes.value)
    post(edit due, extent.entry_of(sheet), Stamp { version, checksum })
    changed.push((sheet, bytes))
  }

  for (slot, stamp) in due.swap_remove(0) else [] { root.set_entry(slot, stamp) }
  changed
}

// This is past the last entry, since a sheet has no more of them than the root has room for.
const hash_at = page.capacity - 8

// A page's checksum is linear, so in a checksum of checksums, like changes to two pages could
// cancel out. A sheet ends with a hash of its entries to prevent that. Nothing else reads the hash.
fn seal_sheet(sheet: Size, edit bytes: Page) {
  bytes.store_le64(hash_at, names.hash(bytes[..hash_at]))
  page.seal(sheet, edit bytes)
}

fn post(edit due: Map<Size, List<(Size, Stamp)>>, entry: EntryPosition, stamp: Stamp) {
  due.get_or_insert(entry.sheet, []).push((entry.slot, stamp))
}
