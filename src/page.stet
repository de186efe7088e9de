// The unit that's read, cached and logged. A page ends with a checksum of its number and contents.
import crc

pub const size_bits = 12
pub const size = 1 << size_bits
pub const capacity = size - 4

pub type Page = [u8; size]

// A file that doesn't hold what was written to it.
pub type Damage = page(Int) | redo_log | unknown_format | out_of_step

pub Damage is Shown {
  fn text(self) -> LogLine {
    match self {
      :page(number) => "page {number} is damaged"
      :redo_log => "its redo log is damaged"
      :unknown_format => "it isn't in this program's format"
      :out_of_step => "its shortcuts don't agree with its streets"
    }
  }
}

pub fn blank() -> Page { [u8(0); size] }

// With the number in it, a page that turns up in the wrong place counts as damaged.
fn checksum(number: Size, page: [u8]) -> u32 {
  crc.crc32c(crc.crc32c(0, u64(number).le_bytes()), page[..capacity])
}

pub fn seal(number: Size, edit page: [u8]) {
  sum = checksum(number, page)
  page.store_le32(capacity, sum)
}

pub fn is_intact(number: Size, page: [u8]) -> Bool {
  stored_checksum(page) == checksum(number, page)
}

pub fn stored_checksum(page: [u8]) -> u32 { page.load_le32(capacity) }
