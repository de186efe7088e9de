// Page 0, which says what the file is and vouches for all its other pages.
import ./ledger { Extent, Stamp }
import ./page { Damage, Page }

// The third format's ledger has only checksums. The second has the same records, but no ledger and
// no version. Of a first root's fields, only the count of pages is where it is now. A store in the
// present format is `annexed` once it has an annex, so that a release which knows nothing of
// closures refuses it.
pub table Format | label: Str         | has_ledger: Bool {
  first          | "road shortcuts 1" | false
  second         | "road shortcuts 2" | false
  third          | "road shortcuts 3" | true
  present        | "road shortcuts 4" | true
  annexed        | "road shortcuts 5" | true
}

pub fn Format.is_old(self) -> Bool { self is not :present | :annexed }

const contents_at = 40
pub const contents_size = 120

const annex_at = contents_at + contents_size
const version_at = annex_at + 8
const per_sheet_at = version_at + 8
const entries_at = per_sheet_at + 4
const max_entries = (page.capacity - entries_at) / ledger.entry_size

// The pages below `first_changing` never change, and `layout_sum` is the sum of their checksums.
pub type Root { pub readonly bytes: Box<Page>, pub readonly format: Format }

pub fn Root.new(page_count: Size, first_changing: Size, per_sheet: Size = max_entries) -> Root {
  var bytes = Box.of(page.blank())
  bytes.value[..16].copy_from(Format.present.label)
  bytes.value.store_le64(16, u64(page_count))
  bytes.value.store_le64(32, u64(first_changing))
  bytes.value.store_le32(per_sheet_at, u32(per_sheet))
  Root { bytes, format: :present }
}

pub fn Root.of(take bytes: Box<Page>) -> Root {
  format = Format.all.first_where(each => bytes.value.starts_with(each.label))
    else fail Damage.unknown_format
  Root { bytes, format }
}

pub fn Root.is_old(self) -> Bool { @format.is_old() }

// This leaves out the ledger's sheets and the annex.
pub fn Root.page_count(self) -> Size { Size(@bytes.value.load_le64(16)) }

pub fn Root.layout_sum(self) -> u64 { @bytes.value.load_le64(24) }

pub fn Root.first_changing(self) -> Size { Size(@bytes.value.load_le64(32)) }

// Room for the file's user.
pub fn Root.contents(self) -> [u8] { @bytes.value[contents_at..annex_at] }

pub fn Root.set_contents(edit self, contents: [u8; contents_size]) {
  @bytes.value[contents_at..annex_at].copy_from(contents)
}

// That of the latest commit.
pub fn Root.version(self) -> u64 {
  if @format.has_ledger { @bytes.value.load_le64(version_at) } else { 0 }
}

// Versions keep up with the clock, so that a backup which is put back and then updated doesn't use
// the same ones again.
pub fn Root.begin_version(edit self, now: Moment) {
  require not @is_old()

  // No two commits to a file have the same version, whatever the clock does.
  claim @version() > (old self).version()

  version = max(@version() + 1, u64(max(now.micros(), 0)))
  @bytes.value.store_le64(version_at, version)
}

// Has a new file carry on from the versions of the one that it replaces.
pub fn Root.follow(edit self, earlier: Root) {
  @bytes.value.store_le64(version_at, earlier.version())
}

pub fn Root.extent(self) -> Extent {
  require @format.has_ledger

  Extent { page_count: @page_count(), per_sheet: @bytes.value.load_le32(per_sheet_at) }
}

pub fn Root.annex_pages(self) -> Size {
  if @format is :annexed { @bytes.value.load_le32(annex_at) } else { 0 }
}

// That of the annex's first page.
pub fn Root.annex_hash(self) -> u32 { @bytes.value.load_le32(annex_at + 4) }

pub fn Root.set_annex(edit self, pages: Size, hash: u32) {
  require not @is_old()

  @format = :annexed
  @bytes.value[..16].copy_from(Format.annexed.label)
  @bytes.value.store_le32(annex_at, u32(pages))
  @bytes.value.store_le32(annex_at + 4, hash)
}

// The count of pages in the whole file.
pub fn Root.end(self) -> Size {
  if @format.has_ledger { @extent().end() + @annex_pages() } else { @page_count() }
}

// The root's part of the ledger.
pub fn Root.entries(self) -> [u8] { @bytes.value[entries_at..page.capacity] }

pub fn Root.set_entry(edit self, slot: Size, stamp: Stamp) {
  ledger.set_stamp(edit @bytes.value[entries_at..page.capacity], slot, stamp)
}

pub fn Root.note_write(edit self, number: Size, checksum: u32) {
  if number < @first_changing() {
    layout_sum = @layout_sum() +% u64(checksum)
    @bytes.value.store_le64(24, layout_sum)
  }
}

pub fn Root.sealed(self) -> Box<Page> {
  var bytes = copy @bytes
  page.seal(0, edit bytes.value)
  bytes
}

// Whether both describe the same records in the same places, though perhaps with other times.
pub fn Root.has_layout_of(self, other: Root) -> Bool {
  if @format is :first {
    other.format is :first
  } else {
    (@format == other.format or not (@is_old() or other.is_old()))
      and @bytes.value[16..contents_at] == other.bytes.value[16..contents_at]
  }
}
