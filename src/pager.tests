import system { FakeDisk }

with Fs, Disk, FileInfo, FileControl = FakeDisk.new()

fn put_filled(edit pager: Pager, number: Size, byte: u8) {
  var bytes = Box.of([byte; page.size])
  page.seal(number, edit bytes.value)
  var receipt = Receipt.new()
  pager.put([(number, bytes)], edit receipt)
  pager.accept(receipt)
}

fn fill_sample(edit pager: Pager) {
  for number in 1..=3 { put_filled(edit pager, number, u8(number)) }
}

// Pages 1 to 3, each filled with its own number.
fn create_sample() { create("db", Root.new(4, 1), fill_sample) }

fn first_bytes() -> List<u8> {
  var bytes = List.filled(3 * page.size, u8(0))
  open_to_read("db").load(1, edit bytes)
  List.filled_by(3, i => bytes[i * page.size])
}

test "pages read back" {
  create_sample()
  expect first_bytes() == [1, 2, 3]
}

test "a file is never replaced" {
  create_sample()
  expect create("db", Root.new(1, 1), (edit _) => {}) fails io.Error { reason: :exists, .. }
  expect first_bytes() == [1, 2, 3]
}

test "a damaged page is refused" {
  create_sample()
  number = each(0..4)
  Fs.files["db/pages"][number * page.size + 100] ^= 1
  expect first_bytes() fails Damage.page(number)
}

test "a file that's cut short is refused" {
  create_sample()
  Fs.files["db/pages"].truncate(4 * page.size - 1)
  expect first_bytes() fails Damage.page(3)
}

fn commit_bytes(numbers: [Size], byte: u8) -> Commit {
  var pager = open_to_update("db")
  for number in numbers { put_filled(edit pager, number, byte) }
  pager.commit()
}

// Leaves the folder as a kill would, after the log has its name and one page is torn.
fn interrupt_commit(numbers: [Size], byte: u8) {
  redo.write_draft("db", numbers, (number, edit log) => {
    var bytes = [byte; page.size]
    page.seal(number, edit bytes)
    log.extend(bytes)
  })

  redo.publish("db")
  Fs.files["db/pages"][numbers[0] * page.size] = byte
}

fn write_and_give_up() {
  var pager = open_to_update("db")
  put_filled(edit pager, 1, 9)
}

test "changes count only once they're committed" {
  create_sample()
  write_and_give_up()
  expect first_bytes() == [1, 2, 3]
  expect commit_bytes([3, 1], 9) == Commit { pages: 3, setback: none }
  expect first_bytes() == [9, 2, 9] and not Fs.files.has("db/redo")
}

test "readers see an interrupted commit whole, and the next commit finishes it" {
  create_sample()
  interrupt_commit([1, 3], 9)
  expect first_bytes() == [9, 2, 9]
  _ = commit_bytes([2], 8)
  expect first_bytes() == [9, 8, 9] and not Fs.files.has("db/redo")
}

test "a damaged log is refused" {
  create_sample()
  interrupt_commit([1, 3], 9)
  at = each(0, 7, 8, 15, 16, 4111, 4112, 8215)
  if each(true, false) { Fs.files["db/redo"][at] ^= 1 } else { Fs.files["db/redo"].truncate(at) }
  expect first_bytes() fails Damage.redo_log
}

test "a new file doesn't inherit the log of one that was deleted" {
  create_sample()
  interrupt_commit([1], 9)
  io.remove("db/pages")
  create_sample()
  expect first_bytes() == [1, 2, 3]
}

test "a power cut at any point leaves all of a commit or none" {
  create_sample()
  was_interrupted = each(false, true)
  if was_interrupted { interrupt_commit([2], 2) }

  Disk.garbles_torn_writes = true
  Disk.power_loss_after = each(0..12)
  is_acknowledged = (commit_bytes([1, 3], 9).pages > 0) catch _ { false }
  Disk.restart(each(0..10))
  expect first_bytes() == [9, 2, 9] or (first_bytes() == [1, 2, 3] and not is_acknowledged)
}

test "a commit stands if its pages can't be synced in their places" {
  create_sample()
  Fs.syncs_before_failure = 3  // The draft's, and the rename's of the log and its folder.
  expect commit_bytes([1, 3], 9).setback is not none
  Fs.syncs_before_failure = none

  // The next commit has to write those pages again, though they read back as if they were saved.
  expect commit_bytes([2], 8).setback is none
  Disk.restart(each(0..10))
  expect first_bytes() == [9, 8, 9]
}
