// A folder that holds numbered pages, in the file `pages`. Page 0 is the pager's own.
//
// A commit writes its pages to the redo log, and only then to their places. If it's cut short, the
// log stays, and whoever opens the folder next takes those pages from the log. The next commit
// includes them, so there's no separate step of recovery, and a reader never has to write.
import crc
import io
import ./cache { Cache }
import /src/page { Damage, Page }
import /src/redo

pub const first_free_page = 1

const cached_pages = 65_536  // 256 MiB
const format_name = "road shortcuts 1"

fn pages_path(folder: Path) -> Path { "{folder}/pages" }

// What page 0 holds, after the format's name. `stamp` is a checksum of every page that has ever
// been written, so it tells a reader whether the pages that it remembers are still current.
data Root { page_count: Size, stamp: u64 }

fn Root.page(self) -> Page {
  var bytes = page.blank()
  bytes[..16].copy_from(format_name)
  bytes.store_le64(16, u64(@page_count))
  bytes.store_le64(24, @stamp)
  page.seal(0, edit bytes)
  bytes
}

fn Root.of(bytes: Page) -> Root {
  if not bytes.starts_with(format_name) { fail Damage.unknown_format }
  Root { page_count: Size(bytes.load_le64(16)), stamp: bytes.load_le64(24) }
}

// Waits until nobody else is writing to the folder. The turn lasts until the file is dropped.
fn take_writers_turn(folder: Path) -> io.File {
  turn = io.open_to_write("{folder}/writer.lock", durable: false)
  turn.lock()
  turn
}

// Takes the pages of a new file, in order.
pub type Builder {
  file: io.File,
  page_count: Size = first_free_page,
  stamp: u64 = 0,
  unwritten: List<u8> = [],
}

pub fn Builder.add(edit self, take bytes: Page) {
  page.seal(@page_count, edit bytes)
  @unwritten.extend(bytes)
  @stamp = crc.crc64(@stamp, bytes)
  @page_count += 1
  if @unwritten.size >= 1 << 20 { @flush() }
}

fn Builder.flush(edit self) {
  @file.write_at(@page_count * page.size - @unwritten.size, @unwritten)
  @unwritten.clear()
}

// Makes a file of the pages that `fill` adds. It appears whole or not at all, and never replaces
// one.
pub fn create<E>(folder: Path, fill: fn(edit Builder) fails E | io.Error) {
  io.make_folders(folder)
  _turn = take_writers_turn(folder)
  if io.exists(pages_path(folder)) { fail io.error(pages_path(folder), :exists) }

  // A log here belongs to pages that have been deleted, and mustn't be laid over the new ones.
  redo.retire(folder)
  io.sync(folder)

  draft: Path = "{folder}/pages.new"
  io.remove(draft)
  var builder = Builder { file: io.create_new(draft, replacing: none) }
  fill(edit builder)
  builder.flush()
  builder.file.write_at(0, Root { page_count: builder.page_count, stamp: builder.stamp }.page())
  builder.file.sync()
  io.rename(draft, pages_path(folder))
}

// Readers share a lock on the pages, and a commit has it alone. Both first pass the folder's lock,
// which a commit keeps while it waits, so that a stream of readers can't put it off forever.
fn lock_pages(folder: Path, file: io.File, shared: Bool) {
  _gate = io.lock("{folder}/", shared: shared)
  file.lock(shared: shared)
}

// A view of the pages that no other commit changes. `turn` is none for a reader.
pub type Pager { folder: Path, file: io.File, turn: io.File?, root: Root, cache: Cache }

// The pages that a reader had when it let go of the file.
pub type Memory { root: Root, cache: Cache }

pub fn Pager.close(take self) -> Memory { Memory { root: @root, cache: take @cache } }

// `memory` is used if nothing has been committed since it was made.
pub fn open_to_read(folder: Path, take memory: Memory? = none) -> Pager {
  file = io.open(pages_path(folder))
  lock_pages(folder, file, shared: true)
  Pager.of(folder, file, turn: none, memory: memory)
}

// Readers carry on until the commit.
pub fn open_to_update(folder: Path) -> Pager {
  _ = io.open(pages_path(folder))  // A folder that isn't a store shouldn't get a lock file.
  turn = take_writers_turn(folder)
  Pager.of(folder, io.open_to_write(pages_path(folder), create: false), turn, memory: none)
}

fn Pager.of(
  take folder: Path,
  take file: io.File,
  take turn: io.File?,
  take memory: Memory?,
) -> Pager {
  logged = redo.read(folder)
  root = Root.of(if logged.get(0) is some(bytes) { bytes.value } else { load(file, 0).value })
  if take memory is some(known) and known.root == root and logged.is_empty() {
    return Pager { folder, file, turn, root, cache: known.cache }
  }

  var pages = Cache.new(root.page_count, cached_pages)
  for number, bytes in logged {
    if number >= root.page_count { fail Damage.redo_log }
    pages.add(number, bytes)
    _ = pages.hold(number)
  }

  Pager { folder, file, turn, root, cache: pages }
}

fn load(file: io.File, number: Size) -> Box<Page> {
  var bytes = Box.of(page.blank())
  count = file.read_at(number * page.size, edit bytes.value)
  if count < page.size or not page.is_intact(number, bytes.value) { fail Damage.page(number) }
  bytes
}

pub fn Pager.page_count(self) -> Size { @root.page_count }

pub fn Pager.fetch(edit self, number: Size) {
  if @cache.has(number) {
    @cache.mark_used(number)
  } else {
    @cache.add(number, load(@file, number))
  }
}

pub inline fn Pager.with_page<T: Owned>(edit self, number: Size, use: fn(Page) -> T) -> T {
  @fetch(number)
  use(@cache.get(number))
}

// The change is only in memory until the commit.
pub fn Pager.write(edit self, number: Size, offset: Size, bytes: [u8]) {
  require @turn is not none, number >= first_free_page, offset + bytes.size <= page.capacity

  @fetch(number)
  @cache.hold(number)[offset..offset + bytes.size].copy_from(bytes)
}

// `setback` is why the pages are only in the log, if they are. They're committed all the same.
pub data Commit { pages: Size, setback: io.Error? }

// If this fails, either all of the changes are there or none.
pub fn Pager.commit(take self) -> Commit {
  require @turn is not none

  // No page is overwritten until the log is safely on disk, and the log stays until they all are.
  claim before io.rename(_, _, durable) { durable and io.File.sync returned _ }
  claim before io.File.write_at(_, _, _) { io.rename returned _ }
  claim before redo.retire(_) { Pager.write_in_place returned _ }

  // Readers are locked out before anything that they read changes.
  claim before io.rename(_, _, _) { io.File.lock(shared: false) returned _ }

  // Changed pages are never reported as committed unless the log has taken its name.
  claim if succeeds and not (old @cache.held).is_empty() { io.rename returned _ }

  if @cache.held.is_empty() { return Commit { pages: 0, setback: none } }
  numbers = @seal_changes()
  redo.write_draft(@folder, numbers, (number, edit log) => log.extend(@cache.get(number)))

  lock_pages(@folder, @file, shared: false)
  redo.publish(@folder)
  {
    @write_in_place(numbers)
    redo.retire(@folder)
  } catch error {
    return Commit { pages: numbers.size, setback: error }
  }

  Commit { pages: numbers.size, setback: none }
}

// Returns the numbers of the pages to write, which include the root with its new stamp.
fn Pager.seal_changes(edit self) -> List<Size> {
  for number in @cache.held.sorted() {
    page.seal(number, edit @cache.hold(number))
    @root.stamp = crc.crc64(@root.stamp, @cache.get(number))
  }

  @fetch(0)
  @cache.hold(0) = @root.page()
  @cache.held.sorted()
}

fn Pager.write_in_place(self, numbers: [Size]) {
  claim if succeeds { io.File.sync returned _ }
  claim before io.File.write_at(_, _, _) { not io.File.sync called }

  for number in numbers { @file.write_at(number * page.size, @cache.get(number)) }
  @file.sync()
}
