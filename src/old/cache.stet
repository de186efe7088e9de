// The pages that are in memory. When there's no room, one that hasn't been used lately goes.
// A page that differs from the file is held: it stays, and doesn't count against the room.
import /src/page { Page }

type Slot { page: Box<Page>? = none, is_recent: Bool = false, is_held: Bool = false }

// `slots` is indexed by page number, since a search finds a page for nearly every record it reads.
// `queue` has the numbers of the pages that may go, from the oldest.
pub type Cache {
  room: Int,
  slots: List<Slot>,
  queue: Deque<Size> = Deque(),
  pub readonly held: List<Size> = [],
}

pub fn Cache.new(page_count: Size, room: Int) -> Cache {
  require room > 0

  Cache { room, slots: List.filled_by(page_count, _ => Slot {}) }
}

pub fn Cache.has(self, number: Size) -> Bool { @slots[number].page is not none }

pub fn Cache.mark_used(edit self, number: Size) { @slots[number].is_recent = true }

pub fn Cache.get(self, number: Size) -> read Page {
  (@slots[number].page else panic("a page is added before it's used")).value
}

pub fn Cache.add(edit self, number: Size, take page: Box<Page>) {
  require not @has(number)

  while @queue.size >= @room and @queue.pop_front() is some(oldest) {
    edit slot = @slots[oldest]
    if slot.is_held { continue }
    if replace(edit slot.is_recent, false) { @queue.push_back(oldest) } else { slot.page = none }
  }

  @slots[number].page = page
  @queue.push_back(number)
}

// Returns a page to change, and holds it from now on.
pub fn Cache.hold(edit self, number: Size) -> edit Page {
  if not replace(edit @slots[number].is_held, true) { @held.push(number) }
  (@slots[number].page else panic("a page is added before it's used")).value
}
