// The part of a store that grows: pages after the ledger, for records of any size that come and go.
//
// A page has a link to the next in its chain, a size, and that many bytes. A record is one chain,
// and the free pages are another. Page 0, the *head*, links to the free pages, and its bytes are a
// summary for the annex's user. A link has its page's hash and the root has the head's, so the root
// vouches for every page here too.
import xxh
import ./page { Damage, Page }
import ./pager { Pager, Receipt }

const size_at = 8
const bytes_at = size_at + 4

// The most that a record of one page holds.
pub const room = page.capacity - bytes_at

// Pages are numbered from the head, so links still hold in a widened store.
pub data PageLink { number: u32, hash: u32 }

// Nothing links to the head, so 0 can stand for no link.
pub fn pack(link: PageLink?) -> u64 {
  claim if link?.number != 0 { unpack(result) == link }

  if link is some(it) { u64(it.number) * (1 << 32) + u64(it.hash) } else { 0 }
}

pub fn unpack(bits: u64) -> PageLink? {
  if bits == 0 { none } else { PageLink { number: u32(bits >> 32), hash: u32.wrap(bits) } }
}

fn hash_of(bytes: Page) -> u32 { u32.wrap(xxh.xxh64(bytes[..page.capacity])) }

// These two go by the annex's own numbers. Only a link's hash shows that a page isn't out of date.
fn get_page(pager: Pager, number: Size) -> Box<Page> {
  pager.intact_page(pager.root.extent().end() + number)
}

fn put_page(edit pager: Pager, number: Size, take bytes: Box<Page>) {
  place = pager.root.extent().end() + number
  page.seal(place, edit bytes.value)
  var receipt = Receipt.new()
  pager.put([(place, bytes)], edit receipt)
  pager.accept(receipt)
}

// Copies any annex to the file that will replace `earlier`.
pub fn carry_over(earlier: Pager, edit fresh: Pager) {
  if earlier.root.format is not :annexed { return }
  for number in 0..earlier.root.annex_pages() {
    put_page(edit fresh, number, get_page(earlier, number))
  }

  fresh.root.set_annex(earlier.root.annex_pages(), earlier.root.annex_hash())
}

// Adds a page's bytes to `out`, and returns its link.
fn read_page(pager: Pager, link: PageLink, edit out: List<u8>) -> PageLink? {
  bytes = get_page(pager, link.number)
  if hash_of(bytes.value) != link.hash { fail Damage.out_of_step }
  out.extend(bytes.value[bytes_at..][..bytes.value.load_le32(size_at)])
  unpack(bytes.value.load_le64(0))
}

fn write_page(edit pager: Pager, number: u32, part: [u8], next: PageLink?) -> PageLink {
  var bytes = Box.of(page.blank())
  bytes.value.store_le64(0, pack(next))
  bytes.value.store_le32(size_at, u32(part.size))
  bytes.value[bytes_at..][..part.size].copy_from(part)
  link = PageLink { number, hash: hash_of(bytes.value) }
  put_page(edit pager, number, bytes)
  link
}

pub data Record { bytes: List<u8> = [], pages: List<u32> = [] }

pub fn read(pager: Pager, first: PageLink?) -> Record {
  var record = Record {}, next = first
  while next is some(link) {
    record.pages.push(link.number)
    next = read_page(pager, link, edit record.bytes)
  }

  record
}

// The `spare` pages are free, but aren't in the chain yet. They're used first.
pub type Annex {
  pub readonly summary: List<u8> = [],
  page_count: Size = 1,
  free: PageLink? = none,
  spare: List<u32> = [],
}

// A store that has no annex gives an empty one, and gains it on the first `save`.
pub fn Annex.open(pager: Pager) -> Annex {
  if pager.has_outgrown_root() { fail Damage.out_of_step }
  if pager.root.format is not :annexed { return Annex {} }
  var summary = List<u8>()
  free = read_page(pager, PageLink { number: 0, hash: pager.root.annex_hash() }, edit summary)
  Annex { summary, page_count: pager.root.annex_pages(), free }
}

fn Annex.take_page(edit self, pager: Pager) -> u32 {
  // The store grows only if no page is free.
  claim @page_count == old @page_count or ((old @spare).is_empty() and old @free is none)

  if @spare.pop() is some(number) { return number }
  if @free is some(link) {
    var nothing = List<u8>()
    @free = read_page(pager, link, edit nothing)
    return link.number
  }

  @page_count += 1
  u32(@page_count - 1)
}

pub fn Annex.add(edit self, edit pager: Pager, record: [u8]) -> PageLink? {
  var next: PageLink? = none
  for part in reverse record.chunks(room).list() {
    number = @take_page(pager)
    next = write_page(edit pager, number, part, next)
  }

  next
}

// Returns a record, and frees its pages.
pub fn Annex.remove(edit self, pager: Pager, first: PageLink?) -> List<u8> {
  record = read(pager, first)
  @spare.extend(record.pages)
  take record.bytes
}

// Call this before the commit.
pub fn Annex.save(take self, edit pager: Pager, summary: [u8]) {
  require summary.size <= room

  var free = @free
  for number in @spare { free = write_page(edit pager, number, [], free) }
  head = write_page(edit pager, 0, summary, free)
  pager.root.set_annex(@page_count, head.hash)
}

// Given the pages of every record, fails unless each page is in just one or is free.
pub fn Annex.check(self, pager: Pager, take used: List<u32>) {
  used.extend(read(pager, @free).pages)
  used.sort()
  if used != List.filled_by(@page_count - 1, i => u32(i + 1)) { fail Damage.out_of_step }
}
