// The redo log: the new contents of every page that a commit changes. It's a count, and then each
// page after its number.
//
// The log is synced as a draft and then renamed, so one that has its name is whole and committed.
// That also means that a log which fails a check is damaged, and not just unfinished.
import io
import ./bulk
import ./home { Home, log_draft_name, log_name }
import ./page { Damage, Page }

const entry_size = 8 + page.size

// The count and the first page, which is the root.
pub const head_size = 8 + entry_size

// The pages have to be sealed. The rename would sync them too, but by then readers are waiting.
pub fn write(draft: io.File, numbers: [Size], batch_pages: Int, add_page: fn(Size, edit List<u8>)) {
  // The draft is synced after it's all been written.
  claim before io.File.add(_, _) { not bulk.in_batches returned _ }
  claim if succeeds { bulk.in_batches returned _ }
  claim if succeeds {
    after bulk.in_batches returned _ { io.File.sync returned _ }
  }

  var unwritten = List<u8>()
  unwritten.put_le64(u64(numbers.size))
  bulk.in_batches(
    draft,
    numbers,
    batch => for i, number in batch {
      unwritten.put_le64(u64(number))
      add_page(number, edit unwritten)
      if unwritten.size >= bulk.write_size or i + 1 == batch.size {
        draft.add(unwritten)
        unwritten.clear()
      }
    },
    batch_pages,
  )

  draft.sync()
}

// This is the moment of commit. The draft replaces any earlier log.
pub fn publish(home: Home) { home.folder.rename(log_draft_name, log_name) }

// Call this once the log's pages are synced in their places. If a power cut brings the log back, it
// only repeats what's there, so this needs no sync.
pub fn retire(home: Home) { home.folder.remove(log_name, durable: false) }

pub fn open(home: Home) -> io.File? {
  home.open(log_name) catch io.Error { reason: :missing, .. } { none }
}

// Returns the pages by their numbers. There are none if there's no log.
pub fn read(home: Home) -> Map<Size, Box<Page>> {
  var pages = Map<Size, Box<Page>>()
  log = open(home) else return pages
  count = (log.read_exact(0, 8) else fail Damage.redo_log).load_le64(0)
  if count == 0 or i128(count) * entry_size + 8 != log.size() { fail Damage.redo_log }

  for i in 0..Int(count) {
    entry = log.read_exact(8 + i * entry_size, entry_size) else fail Damage.redo_log
    number = Size.of(entry.load_le64(0)) else fail Damage.redo_log
    var bytes = Box.of(page.blank())
    bytes.value.copy_from(entry[8..])
    if pages.has(number) or not page.is_intact(number, bytes.value) { fail Damage.redo_log }
    pages[number] = bytes
  }

  pages
}
