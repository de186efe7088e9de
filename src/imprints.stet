// Tells whether a store's files have changed, without reading much of them.
import io
import ./home { Home }
import ./page
import ./redo

// `head` is the start of a file, even if that's torn. It has a root, whose version is new for every
// commit. An old format has no versions, so there only the stat shows a change.
pub data Trace { stat: io.Stat, head: List<u8>? }

pub fn Trace.of(file: io.File, head_size: Size = page.size) -> Trace {
  Trace { stat: file.stat(), head: file.read_exact(0, head_size) }
}

pub data Imprint { pages: Trace, log: Trace? = none }

pub fn Imprint.of(home: Home, pages: io.File) -> Imprint {
  Imprint { pages: Trace.of(pages), log: redo.open(home).map(log => Trace.of(log, redo.head_size)) }
}
