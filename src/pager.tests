import system { FakeDisk }

with Fs, Disk, FileInfo, FileControl = FakeDisk.new()

// Pages 1 to 3, each filled with its own number.
fn create_sample() {
  create("db", (edit builder) => for number in 1..=3 { builder.add([u8(number); page.size]) })
}

fn first_bytes() -> List<u8> {
  var pager = open_to_read("db"), bytes = List<u8>()
  for number in 1..pager.page_count() { bytes.push(pager.with_page(number, each => each[0])) }
  bytes
}

test "pages read back" {
  create_sample()
  expect first_bytes() == [1, 2, 3]
}

test "a file is never replaced" {
  create_sample()
  expect create("db", (edit _) => {}) fails io.Error { reason: :exists, .. }
  expect first_bytes() == [1, 2, 3]
}

test "a damaged page is refused" {
  create_sample()
  number = each(0..4)
  Fs.files["db/pages"][number * page.size + 100] ^= 1
  expect first_bytes() fails Damage.page(number)
}

test "a file that's cut short is refused" {
  create_sample()
  Fs.files["db/pages"].truncate(4 * page.size - 1)
  expect first_bytes() fails Damage.page(3)
}
