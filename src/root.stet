// Page 0, which says what the file is and tells a reader what has changed since it last looked.
import crc
import ./page { Damage, Page }

const format_name = "road shortcuts 2"
const old_format_name = "road shortcuts 1"

const contents_at = 40
pub const contents_size = 128

const stamps_at = contents_at + contents_size
const band_count = (page.capacity - stamps_at) / 4

// The pages below `first_changing` never change, and `identity` is the sum of their checksums. The
// rest are divided into bands, and a band's stamp is a checksum of all that's been written there.
pub type Root { pub readonly bytes: Box<Page> }

pub fn Root.new(page_count: Size, first_changing: Size) -> Root {
  var bytes = Box.of(page.blank())
  bytes.value[..16].copy_from(format_name)
  bytes.value.store_le64(16, u64(page_count))
  bytes.value.store_le64(32, u64(first_changing))
  Root { bytes }
}

pub fn Root.of(take bytes: Box<Page>) -> Root {
  root = Root { bytes }
  if not (root.bytes.value.starts_with(format_name) or root.is_old()) { fail Damage.unknown_format }
  root
}

// Of an old root's fields, only the count of pages is where it is now.
pub fn Root.is_old(self) -> Bool { @bytes.value.starts_with(old_format_name) }

pub fn Root.page_count(self) -> Size { Size(@bytes.value.load_le64(16)) }

pub fn Root.identity(self) -> u64 { @bytes.value.load_le64(24) }

pub fn Root.first_changing(self) -> Size { Size(@bytes.value.load_le64(32)) }

// Room for the file's user.
pub fn Root.contents(self) -> [u8] { @bytes.value[contents_at..stamps_at] }

pub fn Root.set_contents(edit self, contents: [u8; contents_size]) {
  @bytes.value[contents_at..stamps_at].copy_from(contents)
}

fn Root.band_size(self) -> Int { (@page_count() - @first_changing()) / band_count + 1 }

pub fn Root.note_write(edit self, number: Size, checksum: u32) {
  if number < @first_changing() {
    identity = @identity() +% u64(checksum)
    @bytes.value.store_le64(24, identity)
  } else {
    at = stamps_at + 4 * ((number - @first_changing()) / @band_size())
    stamp = crc.crc32c(@bytes.value.load_le32(at), checksum.le_bytes())
    @bytes.value.store_le32(at, stamp)
  }
}

pub fn Root.sealed(self) -> Box<Page> {
  var bytes = copy @bytes
  page.seal(0, edit bytes.value)
  bytes
}

// Whether both describe the same file, though perhaps at different times.
pub fn Root.is_same_file(self, other: Root) -> Bool {
  if @is_old() {
    other.is_old()
  } else {
    @bytes.value[..contents_at] == other.bytes.value[..contents_at]
  }
}

// Passes on the first page and the end of each band that may differ between the two.
pub fn Root.each_difference(self, other: Root, visit: fn(Size, Size)) {
  if @bytes.value[stamps_at..] == other.bytes.value[stamps_at..] { return }
  for band in 0..band_count {
    at = stamps_at + 4 * band
    if @bytes.value.load_le32(at) == other.bytes.value.load_le32(at) { continue }
    first = @first_changing() + band * @band_size()
    visit(first, min(first + @band_size(), @page_count()))
  }
}
