// Has a store changed since a reader last looked? identity.stet asks whether it's the same store.
//
// The files' `Imprint` tells whether anything has, without reading much of them. If so,
// `written_since` tells which pages.
import file_details
import io
import system { FileTime }
import ./home { Home }
import ./identity
import ./ledger { Ledger }
import ./locks
import ./page
import ./pager { Pager }
import ./redo

// `head` is the start of a file, even if that's torn. It has a root, whose version is new for every
// commit. But an old format has no versions, and an old root may be put back. Then only the times
// show a change, and `changed` is the one that can't be set.
data Trace { inode: (Int, Int), size: Int, modified: FileTime, changed: FileTime, head: List<u8>? }

fn Trace.of(file: io.File, head_size: Size = page.size) -> Trace {
  found = file_details.metadata_of(file)
  Trace {
    inode: (found.device, found.inode),
    size: found.size,
    modified: found.modified,
    changed: found.changed,
    head: file.read_exact(0, head_size),
  }
}

pub type Imprint { pages: Trace, log: Trace? }

fn Imprint.of(home: Home, pages: io.File) -> Imprint {
  Imprint { pages: Trace.of(pages), log: redo.open(home).map(log => Trace.of(log, redo.head_size)) }
}

// Some disks keep times to two seconds.
const longest_tick = 2s

// Whether a write could still leave the pages with the same times.
pub fn Imprint.is_recent(self, now: Moment) -> Bool {
  now - @pages.changed.moment() <= longest_tick
}

// Locks the store in `folder` for reading, if it still has this imprint. Then the pages that were
// opened with it are current until the result is dropped, and no log has to be read again.
pub fn Imprint.lock_if_unchanged(self, folder: Path) -> io.File? {
  home = Home.to_read(folder)
  file = locks.share_pages(home)
  if Imprint.of(home, file) == self { file } else { none }
}

// Pages that are locked for reading, and their imprint from just before they were read.
pub data Snapshot { pages: Pager, imprint: Imprint }

pub fn Snapshot.of(folder: Path) -> Snapshot {
  home = Home.to_read(folder)
  file = locks.share_pages(home)
  imprint = Imprint.of(home, file)
  Snapshot { pages: Pager.of(home, file), imprint }
}

// A commit that writes any page also writes one whose entry is in the root. So if none of those
// differs from its entry, the root isn't an old one among newer pages.
pub fn has_latest_root(pages: Pager) -> Bool {
  extent = pages.root.extent()
  var known = Ledger.new(), checksum = [u8(0); 4]
  for number in max(extent.first_in_root(), pages.root.first_changing())..extent.end() {
    if pages.held.has(number) { continue }
    size = pages.file.read_at(number * page.size + page.capacity, edit checksum)
    stamp = pages.stamp_of(edit known, number)
    if size < checksum.size or checksum.load_le32(0) != stamp.checksum { return false }
  }

  true
}

// Returns the pages that have been written since `earlier` used `known` to load them, or none if
// any page may differ. Call this when the files have changed.
pub fn written_since(earlier: Pager, now: Pager, edit known: Ledger) -> List<Size>? {
  if identity.fate_of(earlier, now) is not :kept or now.root.is_old() { return none }

  // Unless commits account for the change, the root can't be trusted to list what was written.
  if now.root.version() <= earlier.root.version() or not has_latest_root(now) { return none }
  written = known.refresh(earlier.root, now.root, sheet => now.intact_page(sheet))

  // No commit writes these, so another file has been copied over this one.
  if written.any(number => number < now.root.first_changing()) { return none }
  written
}
