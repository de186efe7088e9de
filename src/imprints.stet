// Tells whether a store's files have changed, without reading much of them.
import file_details
import io
import system { FileTime }
import ./home { Home }
import ./page
import ./redo

// `head` is the start of a file, even if that's torn. It has a root, whose version is new for every
// commit. But an old format has no versions, and an old root may be put back. Then only the times
// show a change, and `changed` is the one that can't be set.
pub data Trace {
  inode: (Int, Int),
  size: Int,
  modified: FileTime,
  changed: FileTime,
  head: List<u8>?,
}

pub fn Trace.of(file: io.File, head_size: Size = page.size) -> Trace {
  found = file_details.metadata_of(file)
  Trace {
    inode: (found.device, found.inode),
    size: found.size,
    modified: found.modified,
    changed: found.changed,
    head: file.read_exact(0, head_size),
  }
}

// Some disks keep times to two seconds.
const longest_tick = 2s

// Whether a write could still leave the file with the same times.
pub fn Trace.is_recent(self, now: Moment) -> Bool { now - @changed.moment() <= longest_tick }

pub data Imprint { pages: Trace, log: Trace? = none }

pub fn Imprint.of(home: Home, pages: io.File) -> Imprint {
  Imprint { pages: Trace.of(pages), log: redo.open(home).map(log => Trace.of(log, redo.head_size)) }
}
