// A folder that holds numbered pages, in the file `pages`. Page 0 is the root.
//
// A commit writes its pages to the redo log, and only then to their places. If it's cut short, the
// log stays, and whoever opens the folder next takes those pages from the log. The next commit
// includes them, so there's no separate step of recovery, and a reader never has to write.
import io
import ./bulk
import ./drafts
import ./home { Home, log_draft_name, log_name, pages_draft_name, pages_name }
import ./imprints { Imprint, Trace }
import ./ledger { Ledger, Stamp }
import ./locks { Turn, TurnLost }
import ./new_pages
import ./page { Damage, Page }
import ./redo
import ./root { Root }

pub const first_free_page = 1

// Sealed pages, each with its number.
pub type Pages = List<(Size, Box<Page>)>

// The store that an update began with has been deleted, or another has taken its place.
pub data Replaced {}

// A view of the pages that no other commit changes. `turn` is none for a reader. The pages that are
// `held` in memory stand in for the file's. `unlisted` has the checksums of new pages, which
// aren't in the ledger yet. A draft is a file that's still being made. `imprint` is from when the
// file was opened. If the file `has_outgrown_root`, the root is from before its annex last grew.
pub type Pager {
  pub readonly file: io.File,
  pub readonly imprint: Imprint,
  turn: Turn?,
  pub root: Root,
  held: Map<Size, Box<Page>> = Map(),
  unlisted: Map<Size, u32> = Map(),
  is_draft: Bool = false,
  pub readonly has_outgrown_root: Bool = false,
  batch_pages: Int = bulk.batch_pages,
}

pub fn open_to_read(folder: Path) -> Pager {
  home = Home.to_read(folder)
  Pager.of(home, locks.share_pages(home))
}

pub fn glance(home: Home) -> Pager { Pager.of(home, locks.share_pages_without_gate(home)) }

// Call this inside the gate, since an update that has lost its turn may be finishing a commit.
pub fn Pager.in_turn(take turn: Turn) -> Pager {
  var pager = Pager.of(turn.home, turn.home.open_pages_to_write())
  pager.turn = turn
  pager
}

fn Pager.of(home: Home, take file: io.File) -> Pager {
  imprint = Imprint.of(home, file)
  var held = redo.read(home)
  if held.get(0) is some(logged) and is_left_over(file, Root.of(logged)) { held.clear() }
  first = held.get(0) else read_root(file)
  root = Root.of(first)
  end = root.end()
  if held.any((number, _) => number >= end) { fail Damage.redo_log }
  has_outgrown_root = imprint.pages.size > end * page.size and has_page(file, end)
  Pager { file, imprint, turn: none, root, held, has_outgrown_root }
}

// Its pages go straight to `file`, which has to be empty.
pub fn Pager.draft(take file: io.File, take root: Root) -> Pager {
  imprint = Imprint { pages: Trace.of(file) }
  Pager { file, imprint, turn: none, root, is_draft: true }
}

pub fn Pager.into_file(take self) -> io.File { take @file }

fn has_page(file: io.File, number: Size) -> Bool {
  file.read_exact(number * page.size, page.size) is some(bytes) and page.is_intact(number, bytes)
}

// A power cut can keep a log's name and lose that of the new file that it was for. Then the log's
// commit never finished its sync of the folder, so no page was written and nobody was told that it
// was done. A log that's older than the file has been put back, and has nothing to add.
fn is_left_over(file: io.File, logged: Root) -> Bool {
  bytes = read_root(file) catch Damage(_) { return false }  // The commit was writing it.
  in_place = Root.of(bytes)
  not in_place.is_same_file(logged) or logged.version() < in_place.version()
}

fn read_root(file: io.File) -> Box<Page> {
  var bytes = Box.of(page.blank())
  read_pages(file, 0, edit bytes.value)
  bytes
}

fn read_pages(file: io.File, first: Size, edit into: [u8]) {
  whole = file.read_at(first * page.size, edit into) / page.size
  for i in 0..into.size / page.size {
    if i >= whole or not page.is_intact(first + i, into.chunk(i, page.size)) {
      fail Damage.page(first + i)
    }
  }
}

// Fills `into` with whole pages, from `first` on. Fails if any is damaged or out of date. `known`
// keeps the sheets that this needs for the next call.
pub fn Pager.load(self, edit known: Ledger, first: Size, edit into: [u8]) {
  @load_intact(first, edit into)
  if not @root.format.has_ledger { return }
  for i in 0..into.size / page.size {
    expected = @unlisted.get(first + i)
      else known.stamp_of(@root, first + i, sheet => @intact_page(sheet)).checksum
    if page.stored_checksum(into.chunk(i, page.size)) != expected { fail Damage.out_of_step }
  }
}

// Tells a store from any other that was built, whatever its times. It's the version of a page that
// no commit writes, and a file that replaces this one inherits it. An old format has no versions,
// so its layout has to do.
pub fn Pager.birth(self) -> u64 {
  if @root.format is :first { return u64(@root.page_count()) }
  if @root.is_old() { return @root.identity() }
  var known = Ledger.new()
  known.stamp_of(@root, first_free_page, sheet => @intact_page(sheet)).version
}

// Lets commits go ahead. The file stays open, so that no other can be given its inode and be taken
// for it.
pub fn Pager.let_go(self) { @file.unlock() }

// Locks the store in `folder` for reading, if it's just as it was when this was opened. Then these
// pages are current until the result is dropped, and no log has to be read again.
pub fn Pager.lock_if_unchanged(self, folder: Path) -> io.File? {
  home = Home.to_read(folder)
  file = locks.share_pages(home)
  if Imprint.of(home, file) == @imprint { file } else { none }
}

pub fn Pager.has_file_of(self, other: Pager) -> Bool {
  @imprint.pages.identity == other.imprint.pages.identity
}

// A commit that writes any page also writes one whose entry is in the root. So if none of those
// differs from its entry, the root isn't an old one among newer pages.
pub fn Pager.has_latest_root(self) -> Bool {
  extent = @root.extent()
  var known = Ledger.new(), checksum = [u8(0); 4]
  for number in max(extent.first_in_root(), @root.first_changing())..extent.end() {
    if @held.has(number) { continue }
    size = @file.read_at(number * page.size + page.capacity, edit checksum)
    stamp = known.stamp_of(@root, number, sheet => @intact_page(sheet))
    if size < checksum.size or checksum.load_le32(0) != stamp.checksum { return false }
  }

  true
}

// Returns the pages that have been written since `earlier` used `known` to load them, or none if
// any page may differ. Call this when the files have changed.
pub fn Pager.changes_since(self, earlier: Pager, edit known: Ledger) -> List<Size>? {
  if not (@has_file_of(earlier) and @root.is_same_file(earlier.root)) { return none }
  if @root.is_old() { return none }

  // Unless commits account for the change, the root can't be trusted to list what was written.
  if @root.version() <= earlier.root.version() or not @has_latest_root() { return none }
  written = known.refresh(earlier.root, @root, sheet => @intact_page(sheet))

  // No commit writes these, so another file has been copied over this one.
  if written.any(number => number < @root.first_changing()) { return none }
  written
}

fn Pager.intact_page(self, number: Size) -> Box<Page> {
  var bytes = Box.of(page.blank())
  @load_intact(number, edit bytes.value)
  bytes
}

fn Pager.load_intact(self, first: Size, edit into: [u8]) {
  count = into.size / page.size
  var done = 0
  for i in 0..count {
    if @held.is_empty() { break }
    bytes = @held.get(first + i) else continue
    if done < i {
      read_pages(@file, first + done, edit into[done * page.size..i * page.size])
    }

    into.chunk(i, page.size).copy_from(bytes.value)
    done = i + 1
  }

  if done < count {
    read_pages(@file, first + done, edit into[done * page.size..])
  }
}

// What's left to do for some new pages, once `put` has had them.
pub type Receipt { checksums: List<(Size, u32)>, unwritten: Pages }

pub fn Receipt.new() -> Receipt { Receipt { checksums: [], unwritten: [] } }

// New pages are added in two steps, so that several cores can take the first at once. Only a
// draft's go straight to the file.
pub fn Pager.put(self, take pages: Pages, edit receipt: Receipt) {
  claim if not @is_draft { io.File.write_at never called }

  for (number, bytes) in pages {
    receipt.checksums.push((number, page.stored_checksum(bytes.value)))
  }

  if @is_draft {
    bulk.write_pages(
      @file,
      pages.map(entry => entry.0),
      (i, edit out) => out.extend(pages[i].1.value),
    )
  } else {
    receipt.unwritten.append(pages)
  }
}

pub fn Pager.accept(edit self, take receipt: Receipt) {
  for (number, checksum) in receipt.checksums {
    @root.note_write(number, checksum)
    @unlisted[number] = checksum
  }

  for (number, bytes) in take receipt.unwritten { @held[number] = bytes }
}

// The annex numbers its pages from 0, and tells for itself whether one is out of date.
pub fn Pager.annex_page(self, number: Size) -> Box<Page> {
  @intact_page(@root.extent().end() + number)
}

pub fn Pager.put_annex_page(edit self, number: Size, take bytes: Box<Page>) {
  place = @root.extent().end() + number
  page.seal(place, edit bytes.value)
  var receipt = Receipt.new()
  @put([(place, bytes)], edit receipt)
  @accept(receipt)
}

fn Pager.copy_annex(edit self, earlier: Pager) {
  if earlier.root.format is not :annexed { return }
  for number in 0..earlier.root.annex_pages() {
    @put_annex_page(number, earlier.annex_page(number))
  }

  @root.set_annex(earlier.root.annex_pages(), earlier.root.annex_hash())
}

// Enters the new pages in the ledger, and returns its changed sheets. A new file may be given the
// `birth` of the store that it's for.
pub fn Pager.list_new_pages(edit self, birth: u64? = none) -> Pages {
  if @unlisted.is_empty() { return [] }
  var root = copy @root
  root.begin_version(Clock.now())
  @unlisted.retain((number, _) => number < root.page_count())  // The rest are the annex's.
  stamps = @unlisted.map((number, checksum) => {
    inherited = if number == first_free_page { birth } else { none }
    (number, Stamp { version: inherited else root.version(), checksum })
  })

  sheets = ledger.enter(edit root, stamps, @is_draft, sheet => @intact_page(sheet))
  @root = root
  @unlisted.clear()
  sheets
}

fn Pager.can_write(self) -> Bool { @turn is not none }

fn Pager.own_turn(self) -> read Turn { @turn else panic("it's open to update") }

fn Pager.home(self) -> read Home { @own_turn().home }

// Call this inside the gate. While the turn lasts no other command changes the pages, so if they
// differ they've been deleted, or others have been moved or copied over them.
fn Pager.confirm(self) {
  claim if succeeds {
    Turn.lasts returned true and Home.has(name: pages_name) returned true
  }

  if not @own_turn().lasts() { fail TurnLost {} }
  if not @home().has(pages_name, @file) or Trace.of(@file).head != @imprint.pages.head {
    fail Replaced {}
  }
}

// A draft can't be synced once another update has removed it.
fn Pager.fail_draft(self, take error: io.Error) -> never {
  if not @own_turn().lasts() { fail TurnLost {} }
  fail error
}

// Returns the gate, closed, once this draft may take its place. If it may not, it's removed.
fn Pager.lock_out_readers(self, name: Str, draft: io.File) -> io.Lock {
  drafts.approve(@home(), name, draft, () => {
    locks.lock_out_readers(@file)
    @confirm()
  })
}

// A log isn't needed once its pages are synced in their places, or their file has been deleted.
spec fn may_remove(removed: Str) -> Bool {
  removed == log_draft_name
    or Pager.write_in_place returned _
    or Home.has(name: pages_name) returned false
}

// The gate has been closed, and since then the turn and the pages have been found to be its own.
spec fn is_confirmed() -> Bool {
  io.Folder.lock(shared: false) returned _
    and after io.Folder.lock returned _ { Pager.confirm returned _ }
}

// Puts a new file in place of this one, whole or not at all, and opens that to update. It keeps
// the annex and the birth.
pub fn Pager.replace<E>(
  take self,
  take root: Root,
  fill: fn(edit Pager) fails E | io.Error,
) -> Pager {
  require @can_write()

  // The old file's log is only removed once its pages are synced in their places. It's gone for
  // good before there's a new file to lay it over.
  claim before redo.retire(_) { (old @held).is_empty() or Pager.write_in_place returned _ }
  claim before io.Folder.remove(_, name, _) { (old @held).is_empty() or may_remove(name) }

  claim before new_pages.write(_, _, _, _, _) {
    new_pages.log_is_gone() and new_pages.begin returned _
  }

  // Only a finished draft takes the name, durably, and with readers locked out.
  claim before io.Folder.rename(_, from, to, durable, _) {
    not new_pages.write called
      or (durable
        and from == pages_draft_name
        and to == pages_name
        and last new_pages.write returned _)
  }

  claim before io.Folder.rename(_, _, _, _, _) {
    after new_pages.write returned _ { io.File.lock(shared: false) returned _ }
  }

  // Nothing is made or renamed in a store that's now another's.
  claim before io.Folder.create_new(_, _, _, _, _) { is_confirmed() }
  claim before io.Folder.rename(_, _, _, _, _) { is_confirmed() }

  claim if succeeds {
    new_pages.write returned _ and after new_pages.write returned _ { io.Folder.rename returned _ }
  }

  birth = @birth()
  if @commit().setback is some(error) { fail error }
  @file.unlock()
  file = new_pages.begin(@home(), () => @confirm())
  draft = new_pages.write(@home(), file, root, birth, (edit fresh) => {
    fill(edit fresh)
    fresh.copy_annex(self)
    fresh.root.follow(@root)
  }) catch io.Error(error) {
    @fail_draft(error)
  }

  _gate = @lock_out_readers(pages_draft_name, draft)
  @home().folder.rename(pages_draft_name, pages_name)
  Pager.in_turn(take @turn else panic("it can write"))
}

// Lets go of the file, and begins a new set of pages that are only ever in memory.
pub fn Pager.into_memory(take self, take root: Root) -> Pager {
  @let_go()
  Pager { file: take @file, imprint: take @imprint, turn: none, root }
}

// `setback` is why the pages are only in the log, if they are. They're committed all the same.
pub data Commit { pages: Size, setback: io.Error? }

// If this fails, either all of the changes are there or none.
fn Pager.commit(edit self) -> Commit {
  require @turn is not none

  // No page is overwritten until the log is safely on disk, and the log stays until they all are.
  claim before io.Folder.rename(_, _, _, durable, _) { durable and redo.write returned _ }
  claim before io.File.write_at(_, _, _) { io.Folder.rename returned _ }
  claim before redo.retire(_) { Pager.write_in_place returned _ }
  claim before io.File.write_at(_, _, _) { not Pager.write_in_place returned _ }

  // Until then nothing is removed but a draft of the log, unless the pages have gone.
  claim before io.Folder.remove(_, name, _) { may_remove(name) }

  // Any new file is given the permissions of the pages.
  claim before io.Folder.create_new(_, _, like, _, _) { drafts.is_name_of_pages(like) }

  // Readers are locked out before anything that they read changes, and stay out.
  claim before io.Folder.rename(_, _, _, _, _) { io.File.lock(shared: false) returned _ }
  claim io.File.unlock never called

  // Nothing is made or renamed in a store that's now another's.
  claim before io.Folder.create_new(_, _, _, _, _) { is_confirmed() }
  claim before io.Folder.rename(_, _, _, _, _) { is_confirmed() }

  // Changed pages are never reported as committed unless the log has taken its name.
  claim if succeeds and not (old @held).is_empty() { io.Folder.rename returned _ }

  if @held.is_empty() { return Commit { pages: 0, setback: none } }
  for (number, sheet) in @list_new_pages() { @held[number] = sheet }
  @held[0] = @root.sealed()
  numbers = @held.keys().sorted()
  draft = drafts.begin(@home(), log_draft_name, () => @confirm())
  redo.write(
    draft,
    numbers,
    @batch_pages,
    (number, edit log) => log.extend(@held[number].value),
  ) catch error {
    @fail_draft(error)
  }

  _gate = @lock_out_readers(log_draft_name, draft)
  redo.publish(@home())
  @imprint.pages.head = copy @held[0].value[..]
  {
    @write_in_place(numbers)
    redo.retire(@home())
  } catch error {
    // The sync fails if the pages have been deleted, and then the log has nothing to belong to.
    if not (@home().has(pages_name, @file) catch _ { true }) {
      drafts.discard(@home(), log_name, draft)
      fail Replaced {}
    }

    return Commit { pages: numbers.size, setback: error }
  }

  Commit { pages: numbers.size, setback: none }
}

// Commits, and lets go of the store.
pub fn Pager.finish(take self) -> Commit { @commit() }

fn Pager.write_in_place(self, numbers: [Size]) {
  // The file is synced after the last write.
  claim before io.File.write_at(_, _, _) { not bulk.in_batches returned _ }
  claim if succeeds { bulk.in_batches returned _ }
  claim if succeeds {
    after bulk.in_batches returned _ { io.File.sync returned _ }
  }

  bulk.in_batches(
    @file,
    numbers,
    batch => bulk.write_pages(@file, batch, (i, edit out) => out.extend(@held[batch[i]].value)),
    @batch_pages,
  )
  @file.sync()
}
