import system { FakeDisk }
import ./harness
import ./new_pages

with Fs, Disk, FileInfo, FileControl = FakeDisk.new()

pub fn put_filled(edit pager: Pager, number: Size, byte: u8) {
  var bytes = Box.of([byte; page.size])
  page.seal(number, edit bytes.value)
  var receipt = Receipt.new()
  pager.put([(number, bytes)], edit receipt)
  pager.accept(receipt)
}

// Pages 1 to `count`, each filled with its own number.
pub fn create_sample(count: Size = 3, per_sheet: Size = 3) {
  new_pages.create(
    "db",
    Root.new(count + 1, 1, per_sheet),
    (edit draft) => for number in 1..=count { put_filled(edit draft, number, u8.wrap(number)) },
  )
}

pub fn first_bytes(count: Size = 3) -> List<u8> {
  var bytes = List.filled(count * page.size, u8(0)), known = Ledger.new()
  harness.open_to_read("db").load(edit known, 1, edit bytes)
  List.filled_by(count, i => bytes[i * page.size])
}

test "pages read back" {
  create_sample()
  expect first_bytes() == [1, 2, 3]
}

test "a damaged page is refused" {
  create_sample()
  number = each(0..4)
  Fs.files["db/pages"][number * page.size + 100] ^= 1
  expect first_bytes() fails Damage.page(number)
}

test "a file that's cut short is refused" {
  create_sample()
  Fs.files["db/pages"].truncate(4 * page.size - 1)
  expect first_bytes() fails Damage.page(3)
}
