// A folder that holds numbered pages, in the file `pages`. Page 0 is the pager's own.
import io
import ./cache { Cache }
import ./page { Damage, Page }

pub const first_free_page = 1

const cached_pages = 65_536  // 256 MiB
const format_name = "road shortcuts 1"

fn pages_path(folder: Path) -> Path { "{folder}/pages" }

// What page 0 holds, after the format's name.
data Root { page_count: Size }

fn Root.page(self) -> Page {
  var bytes = page.blank()
  bytes[..16].copy_from(format_name)
  bytes.store_le64(16, u64(@page_count))
  page.seal(0, edit bytes)
  bytes
}

fn Root.of(bytes: Page) -> Root {
  if not bytes.starts_with(format_name) { fail Damage.unknown_format }
  Root { page_count: Size(bytes.load_le64(16)) }
}

// Waits until nobody else is writing to the folder. The turn lasts until the file is dropped.
fn take_writers_turn(folder: Path) -> io.File {
  turn = io.open_to_write("{folder}/writer.lock", durable: false)
  turn.lock()
  turn
}

// Takes the pages of a new file, in order.
pub type Builder { file: io.File, page_count: Size = first_free_page, unwritten: List<u8> = [] }

pub fn Builder.add(edit self, take bytes: Page) {
  page.seal(@page_count, edit bytes)
  @unwritten.extend(bytes)
  @page_count += 1
  if @unwritten.size >= 1 << 20 { @flush() }
}

fn Builder.flush(edit self) {
  @file.write_at(@page_count * page.size - @unwritten.size, @unwritten)
  @unwritten.clear()
}

// Makes a file of the pages that `fill` adds. It appears whole or not at all, and never replaces
// one.
pub fn create<E>(folder: Path, fill: fn(edit Builder) fails E | io.Error) {
  io.make_folders(folder)
  _turn = take_writers_turn(folder)
  if io.exists(pages_path(folder)) { fail io.error(pages_path(folder), :exists) }

  draft: Path = "{folder}/pages.new"
  io.remove(draft)
  var builder = Builder { file: io.create_new(draft, replacing: none) }
  fill(edit builder)
  builder.flush()
  builder.file.write_at(0, Root { page_count: builder.page_count }.page())
  builder.file.sync()
  io.rename(draft, pages_path(folder))
}

pub type Pager { file: io.File, root: Root, cache: Cache }

pub fn open_to_read(folder: Path) -> Pager {
  file = io.open(pages_path(folder))
  root = Root.of(load(file, 0).value)
  Pager { file, root, cache: Cache.new(root.page_count, cached_pages) }
}

fn load(file: io.File, number: Size) -> Box<Page> {
  var bytes = Box.of(page.blank())
  count = file.read_at(number * page.size, edit bytes.value)
  if count < page.size or not page.is_intact(number, bytes.value) { fail Damage.page(number) }
  bytes
}

pub fn Pager.page_count(self) -> Size { @root.page_count }

fn Pager.fetch(edit self, number: Size) {
  if @cache.has(number) {
    @cache.mark_used(number)
  } else {
    @cache.add(number, load(@file, number))
  }
}

pub inline fn Pager.with_page<T: Owned>(edit self, number: Size, use: fn(Page) -> T) -> T {
  @fetch(number)
  use(@cache.get(number))
}
