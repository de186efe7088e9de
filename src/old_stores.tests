// A store in each of the old formats, as the release of that time wrote it.

// They were all built from this map.
pub const map: [u8] = embed "golden/first.map"

const first_pages: [u8] = embed "golden/first.pages"
const first_log: [u8] = embed "golden/first.redo"
const second_pages: [u8] = embed "golden/second.pages"
const second_log: [u8] = embed "golden/second.redo"
const third_pages: [u8] = embed "golden/third.pages"
const third_log: [u8] = embed "golden/third.redo"

// Each log is of `set ferry 600 700`. The third store was given four entries to a sheet, so that
// its ledger is like a large store's.
pub table OldStore | pages: [u8]  | log: [u8] {
  first            | first_pages  | first_log
  second           | second_pages | second_log
  third            | third_pages  | third_log
}
