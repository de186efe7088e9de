// Finds a junction or a street by its name. An index is a hash table that fills some pages. A slot
// has a byte of a name's hash, the address of a shape, or 0 if it's free, and which of its names
// that is.
import ./cache { Cache }
import ./names
import ./pager { Pager }
import ./records
import ./runs
import ./widths { Width, load, store }

pub data Index { first_page: Size, name_count: Size }

// One of a shape's names.
pub data NamePosition { group: Size, index: u32 }

inline fn slot_size<W: Width>() -> Int { 1 + W.word + W.small }

inline fn per_page<W: Width>() -> Int { runs.room / slot_size<W>() }

// There's always a free slot, which ends a search.
inline fn Index.slot_count(self) -> Int { @name_count + @name_count / 5 + 1 }

pub fn Index.end_page<W: Width>(self) -> Size {
  @first_page + @slot_count().ceil_div(per_page<W>())
}

inline fn Index.home(self, hashed: u64) -> Int { Int(hashed.mul_high(u64(@slot_count()))) }

inline fn Index.next(self, slot: Int) -> Int {
  if slot + 1 == @slot_count() { 0 } else { slot + 1 }
}

inline fn tag_of(hashed: u64) -> u8 { u8.wrap(hashed >> 16) }

inline fn Index.address<W: Width>(self, slot: Int) -> Size {
  runs.first_address(@first_page + slot / per_page<W>()) + slot % per_page<W>() * slot_size<W>()
}

// Adds an index to a cache. `fill` passes it each name.
pub inline fn Index.write<W: Width>(self, edit cache: Cache, fill: fn(fn([u8], NamePosition))) {
  for number in @first_page..@end_page<W>() { _ = cache.add(runs.first_address(number), runs.room) }
  shift = cache.add(runs.first_address(@first_page), runs.room) - runs.first_address(@first_page)

  // A name waits for some others, while its slot is fetched.
  var waiting = List<(u64, NamePosition)>()
  fill((name, position) => {
    hashed = names.hash(name)
    cache.bytes.prefetch(shift + @address<W>(@home(hashed)))
    waiting.push((hashed, position))
    if waiting.size == 64 { @insert<W>(edit cache.bytes, shift, edit waiting) }
  })

  @insert<W>(edit cache.bytes, shift, edit waiting)
}

fn Index.insert<W: Width>(
  self,
  edit bytes: [u8],
  shift: Int,
  edit waiting: List<(u64, NamePosition)>,
) {
  for (hashed, position) in waiting {
    var slot = @home(hashed)
    while load(bytes, shift + @address<W>(slot) + 1, W.word) != 0 { slot = @next(slot) }
    at = shift + @address<W>(slot)
    bytes[at] = tag_of(hashed)
    store(edit bytes, at + 1, W.word, position.group)
    store(edit bytes, at + 1 + W.word, W.small, position.index)
  }

  waiting.clear()
}

pub fn Index.find<W: Width>(self, pager: Pager, edit cache: Cache, name: [u8]) -> NamePosition? {
  hashed = names.hash(name)
  var slot = @home(hashed)
  loop {
    at = cache.locate(pager, @address<W>(slot))
    group = Size(load(cache.bytes, at + 1, W.word))
    if group == 0 { return none }
    if cache.bytes[at] == tag_of(hashed) {
      index = load(cache.bytes, at + 1 + W.word, W.small)
      shape_at = cache.locate(pager, group)
      if records.shape_at<W>(cache.bytes, shape_at).name(cache.bytes, index) == name {
        return NamePosition { group, index: u32(index) }
      }
    }

    slot = @next(slot)
  }
}
