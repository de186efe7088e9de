// The runs of pages that are in memory. They're all in one list, so a record is just an offset
// there. A run's pages are closed up over their checksums, which leaves even a long record in one
// piece.
import ./freshness
import ./ledger { Ledger }
import ./page { Damage }
import ./pager { Pager, Pages, Receipt }
import ./root { Root }
import ./runs

// A vector may be loaded from near the end of a record, so this many bytes follow the last.
const slack = 64

// slots[number] is where the run that begins with that page is, counted in pages, or 0 if the run
// isn't here. A run's later pages have `continued`. When a single page goes out of date, its slot
// is `free` for any other. A longer run keeps its slot, negated. `reach` is how many pages are read
// at once, and `reserved` is the room in `bytes`.
pub type Cache {
  pub bytes: List<u8> = [],
  slots: List<i32>,
  free: List<i32> = [],
  reach: Int = 1,
  reserved: Int = 0,
  used: Size = 1,
  changed: List<Size> = [],
  ledger: Ledger = Ledger.new(),
  has_outdated: Bool = false,
}
  claim @has_outdated
    or (@free.is_empty() and every slot in @slots { slot >= 0 or slot == continued })

const continued = i32.min_value()

// A page's size is a power of two, so an address is its page's number and then its offset, in bits.
// These two shift and mask, since they run for every record that a route reads.
inline fn page_of(address: Size) -> Size { address >> page.size_bits }

inline fn offset_in(slot: i32, address: Size) -> Size {
  (Int(slot) << page.size_bits) | (address & (page.size - 1))
}

pub fn Cache.new(root: Root) -> Cache { Cache { slots: List.filled(root.page_count(), i32(0)) } }

// Call this if most pages will be needed, since it's cheaper to read several at once.
pub fn Cache.read_ahead(edit self) { @reach = 16 }

// The bytes below this stay as they are, whatever else is located.
pub inline fn Cache.firm_end(self) -> Size {
  if @has_outdated { 0 } else { min(@used, @bytes.size / page.size) * page.size }
}

pub spec fn Cache.extends(self, before: Cache) -> Bool {
  @firm_end() >= before.firm_end()
    and every at in 0..before.firm_end() { @bytes[at] == before.bytes[at] }
}

// Returns where a record is in `bytes`. It stays there until the cache is trimmed.
pub inline fn Cache.locate(edit self, pager: Pager, address: Size) -> Size {
  claim if succeeds { @extends(old self) }

  number = page_of(address)
  if @slots[number] <= 0 { @load(pager, number) }
  offset_in(@slots[number], address)
}

fn Cache.load(edit self, pager: Pager, number: Size) {
  claim if succeeds { @extends(old self) }

  if @slots[number] == continued { fail Damage.page(number) }  // No record begins there.
  is_new = @slots[number] == 0
  if is_new and @free.pop() is some(spare) {
    @read(pager, number, spare, 1)
    if @page_count(spare) == 1 {
      @slots[number] = spare
      return
    }

    @free.push(spare)  // The run is longer, so it's read again into a slot of its own.
  }

  slot = if is_new { @used } else { -Int(@slots[number]) }
  var loaded = 1
  while is_new and loaded < @reach and @slots.get(number + loaded) == 0 { loaded += 1 }
  @read(pager, number, slot, loaded)

  var done = 0
  while done < loaded {
    invariant @extends(old self)

    count = @page_count(slot + done)
    if count == 0 or count > @slots.size - number - done { fail Damage.page(number + done) }
    if done + count > loaded {
      @read(pager, number + loaded, slot + loaded, done + count - loaded)
    }

    start = (slot + done) * page.size
    for i in 1..count {
      @bytes.copy_items(start + i * page.size, start + i * page.capacity, page.capacity)
    }

    @note_run(number + done, slot + done, count)
    done += count
  }
}

fn Cache.read(edit self, pager: Pager, first: Size, slot: Int, count: Int) {
  @make_room(slot + count)
  pager.load(edit @ledger, first, edit @bytes[slot * page.size..(slot + count) * page.size])
}

// Moving the list is costly, and space that isn't used is free, so it grows in a few long steps.
fn Cache.make_room(edit self, page_count: Int) {
  size = page_count * page.size + slack
  if size > @reserved {
    @reserved = if size <= 1 << 19 {
      1 << 19
    } else if size <= 1 << 23 {
      1 << 23
    } else {
      max(2 * size, 1 << 29)
    }

    @bytes.reserve_exact(@reserved - @bytes.size)
  }

  @bytes.grow_to(size, 0)
}

fn Cache.page_count(self, slot: Int) -> Size { @bytes.load_le32(slot * page.size) }

fn Cache.note_run(edit self, number: Size, slot: Size, count: Size) {
  @slots[number] = i32(slot)
  @slots[number + 1..number + count].fill(continued)
  @used = max(@used, slot + count)
}

// Returns where a new record goes, which is blank. Records have to be added in order.
pub inline fn Cache.add(edit self, address: Size, size: Size) -> Size {
  number = page_of(address)
  if @slots[number] == 0 { @add_run(number, runs.pages_for(size)) }
  offset_in(@slots[number], address)
}

fn Cache.add_run(edit self, number: Size, count: Size) {
  start = @used * page.size
  @bytes.truncate(start)
  @make_room(@used + count)
  @bytes.store_le32(start, u32(count))
  @note_run(number, @used, count)
  @changed.push(number)
}

// Call this for a record that's been changed in `bytes`.
pub inline fn Cache.mark_changed(edit self, address: Size) {
  if @changed.last() != page_of(address) { @changed.push(page_of(address)) }
}

// Gives the pager the runs that are new or changed, a few at a time.
pub fn Cache.save(take self, pager: Pager) -> Receipt {
  @changed.sort()
  @changed.dedup()
  var receipt = Receipt.new()
  for numbers in @changed.chunks(64) {
    var pages: Pages = []
    for number in numbers {
      start = Int(@slots[number]) * page.size
      for i in 0..@page_count(@slots[number]) {
        var bytes = Box.of(page.blank())
        bytes.value[..page.capacity].copy_from(@bytes[start..].chunk(i, page.capacity))
        page.seal(number + i, edit bytes.value)
        pages.push((number + i, bytes))
      }
    }

    pager.put(pages, edit receipt)
  }

  receipt
}

// Forgets everything, if it has over `room` bytes.
pub inline fn Cache.trim(edit self, room: Int) {
  require @changed.is_empty()

  if @used * page.size > room {
    @slots.fill(0)
    @used = 1
    @free.clear()
  }
}

// Brings the cache up to date for `pager`. It was last used with `earlier`.
pub fn Cache.refresh(edit self, earlier: Pager, pager: Pager) {
  outdated = freshness.written_since(earlier, pager, edit @ledger) else {
    self = Cache.new(pager.root)
    return
  }

  for number in outdated { @forget_run_with(number) }
}

fn Cache.forget_run_with(edit self, number: Size) {
  var start = number
  while @slots[start] == continued { start -= 1 }
  slot = @slots[start]
  if slot <= 0 { return }
  @has_outdated = true
  is_single = @slots.get(start + 1) != continued
  @slots[start] = if is_single { 0 } else { -slot }
  if is_single { @free.push(slot) }
}
