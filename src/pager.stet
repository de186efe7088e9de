// Reads a store's numbered pages, checks them, and keeps new ones for their commit. Page 0 is the
// root. If a commit was cut short, its pages are taken from the redo log.
import io
import system { Stat }
import ./bulk
import ./home { Home }
import ./ledger { Ledger, Stamp }
import ./page { Damage, Page }
import ./redo
import ./root { Root }

pub const first_free_page = 1

// Sealed pages, each with its number.
pub type Pages = List<(Size, Box<Page>)>

// A `stored` pager reads a store's file, and holds new pages until a Writer commits them. If the
// file `has_outgrown_root`, the root is from before its annex last grew. A `draft` writes new pages
// straight to a file that's still being made. A `stand_in` holds all of its pages, and only keeps
// its file open.
type Kind = stored(has_outgrown_root: Bool) | draft | stand_in

// A view of the pages that no other commit changes. Those that are `held` in memory are read in
// place of the file's. `unlisted` has the checksums of new pages, which aren't in the ledger yet.
pub type Pager {
  kind: Kind,
  pub readonly file: io.File,
  pub readonly stat: Stat,  // from when the file was opened
  pub root: Root,
  pub readonly held: Map<Size, Box<Page>> = Map(),
  unlisted: Map<Size, u32> = Map(),
}

// `file` is the folder's `pages`. The caller has locked it, or has the turn.
pub fn Pager.of(home: Home, take file: io.File) -> Pager {
  stat = file.stat()
  var held = redo.read(home)
  if held.get(0) is some(logged) and is_left_over(file, Root.of(logged)) { held.clear() }
  first = held.get(0) else read_root(file)
  root = Root.of(first)
  end = root.end()
  if held.any((number, _) => number >= end) { fail Damage.redo_log }
  has_outgrown_root = stat.size > end * page.size and has_page(file, end)
  Pager { kind: :stored(has_outgrown_root), file, stat, root, held }
}

// `file` has to be empty.
pub fn Pager.draft(take file: io.File, take root: Root) -> Pager {
  stat = file.stat()
  Pager { kind: :draft, file, stat, root }
}

// Lets go of the file, and begins a new set of pages that are only ever in memory.
pub fn Pager.into_stand_in(take self, take root: Root) -> Pager {
  @let_go()
  Pager { kind: :stand_in, file: take @file, stat: @stat, root }
}

pub fn Pager.into_file(take self) -> io.File { take @file }

// Lets commits go ahead. The file stays open, so that no other can be given its inode and be taken
// for it.
pub fn Pager.let_go(self) { @file.unlock() }

pub fn Pager.has_outgrown_root(self) -> Bool { @kind is :stored(true) }

fn has_page(file: io.File, number: Size) -> Bool {
  file.read_exact(number * page.size, page.size) is some(bytes) and page.is_intact(number, bytes)
}

// A power cut can keep a log's name and lose that of the new file that it was for. Then the log's
// commit never finished its sync of the folder, so no page was written and nobody was told that it
// was done. A log that's older than the file has been put back, and has nothing to add.
fn is_left_over(file: io.File, logged: Root) -> Bool {
  bytes = read_root(file) catch Damage(_) { return false }  // The commit was writing it.
  in_place = Root.of(bytes)
  not in_place.has_layout_of(logged) or logged.version() < in_place.version()
}

fn read_root(file: io.File) -> Box<Page> {
  var bytes = Box.of(page.blank())
  read_pages(file, 0, edit bytes.value)
  bytes
}

fn read_pages(file: io.File, first: Size, edit into: [u8]) {
  whole = file.read_at(first * page.size, edit into) / page.size
  for i in 0..into.size / page.size {
    if i >= whole or not page.is_intact(first + i, into.chunk(i, page.size)) {
      fail Damage.page(first + i)
    }
  }
}

// Fills `into` with whole pages, from `first` on. Fails if any is damaged or out of date. `known`
// keeps the sheets that this needs for the next call.
pub fn Pager.load(self, edit known: Ledger, first: Size, edit into: [u8]) {
  @load_intact(first, edit into)
  if not @root.format.has_ledger { return }
  for i in 0..into.size / page.size {
    expected = @unlisted.get(first + i) else @stamp_of(edit known, first + i).checksum
    if page.stored_checksum(into.chunk(i, page.size)) != expected { fail Damage.out_of_step }
  }
}

// The ledger's stamp for a page. `known` is as for `load`.
pub fn Pager.stamp_of(self, edit known: Ledger, number: Size) -> Stamp {
  known.stamp_of(@root, number, sheet => @intact_page(sheet))
}

pub fn Pager.intact_page(self, number: Size) -> Box<Page> {
  var bytes = Box.of(page.blank())
  @load_intact(number, edit bytes.value)
  bytes
}

fn Pager.load_intact(self, first: Size, edit into: [u8]) {
  count = into.size / page.size
  var done = 0
  for i in 0..count {
    if @held.is_empty() { break }
    bytes = @held.get(first + i) else continue
    if done < i {
      read_pages(@file, first + done, edit into[done * page.size..i * page.size])
    }

    into.chunk(i, page.size).copy_from(bytes.value)
    done = i + 1
  }

  if done < count {
    read_pages(@file, first + done, edit into[done * page.size..])
  }
}

// What's left to do for some new pages, once `put` has had them.
pub type Receipt { checksums: List<(Size, u32)>, unwritten: Pages }

pub fn Receipt.new() -> Receipt { Receipt { checksums: [], unwritten: [] } }

// New pages are added in two steps, so that several cores can take the first at once. Only a
// draft's go straight to the file.
pub fn Pager.put(self, take pages: Pages, edit receipt: Receipt) {
  claim if @kind is not :draft { io.File.write_at never called }

  for (number, bytes) in pages {
    receipt.checksums.push((number, page.stored_checksum(bytes.value)))
  }

  if @kind is :draft {
    bulk.write_pages(
      @file,
      pages.map(entry => entry.0),
      (i, edit out) => out.extend(pages[i].1.value),
    )
  } else {
    receipt.unwritten.append(pages)
  }
}

pub fn Pager.accept(edit self, take receipt: Receipt) {
  for (number, checksum) in receipt.checksums {
    @root.note_write(number, checksum)
    @unlisted[number] = checksum
  }

  for (number, bytes) in take receipt.unwritten { @held[number] = bytes }
}

// Enters the new pages in the ledger, and returns its changed sheets. A new file may be given the
// `birth` of the store that it's for.
pub fn Pager.list_new_pages(edit self, birth: u64? = none) -> Pages {
  if @unlisted.is_empty() { return [] }
  var root = copy @root
  root.begin_version(Clock.now())
  @unlisted.retain((number, _) => number < root.page_count())  // The rest are the annex's.
  stamps = @unlisted.map((number, checksum) => {
    inherited = if number == first_free_page { birth } else { none }
    (number, Stamp { version: inherited else root.version(), checksum })
  })

  sheets = ledger.enter(edit root, stamps, @kind is :draft, sheet => @intact_page(sheet))
  @root = root
  @unlisted.clear()
  sheets
}

// Adds the changed sheets and the root to the pages that are held, which makes them a whole commit.
pub fn Pager.hold_ledger_and_root(edit self) {
  for (number, sheet) in @list_new_pages() { @held[number] = sheet }
  @held[0] = @root.sealed()
}
