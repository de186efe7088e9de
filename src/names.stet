// Many names, packed end to end and numbered from 0.

pub type Names { bytes: List<u8> = [], starts: List<Size> = [0] }

pub fn Names.new() -> Names { Names {} }

pub fn Names.count(self) -> Size { @starts.size - 1 }

pub inline fn Names.get(self, number: Int) -> [u8] { @bytes[@starts[number]..@starts[number + 1]] }

pub inline fn Names.push(edit self, name: [u8]) {
  @bytes.extend(name)
  @starts.push(@bytes.size)
}

// Stores are indexed by this, so changing it changes their format.
pub inline fn hash(name: [u8]) -> u64 {
  var state = u64(name.size), rest = name
  while rest.size > 8 {
    state = mix(state, rest.load_le64(0))
    rest = rest[8..]
  }

  mix(state, rest.load_le64_padded())
}

inline fn mix(state: u64, word: u64) -> u64 {
  factor: u64 = 0x9e37_79b9_7f4a_7c15
  spread = (state *% factor) ^ word
  folded = spread.mul_high(factor) ^ (spread *% factor)
  (folded ^ (folded >> 29)) *% factor
}

// Gives each name a number, in the order that they're first seen. A slot is 0, or has the high half
// of a hash above the name's number plus 1. So the table can grow without reading any name.
pub type Numbering { pub names: Names = Names {}, slots: List<u64> = List.filled(16, u64(0)) }

pub fn Numbering.new() -> Numbering { Numbering {} }

inline fn home(hashed: u64, slot_count: Size) -> Int {
  Int(((hashed >> 32) * u64(slot_count)) >> 32)
}

// Does as `number_of` does for each name, with its slot fetched ahead.
pub fn Numbering.numbers_of(edit self, all: Names, hashes: [u64]) -> List<u32> {
  List.filled_by(hashes.size, i => {
    if hashes.get(i + 16) is some(later) { @slots.prefetch(home(later, @slots.size)) }
    @number_of(all.get(i), hashes[i])
  })
}

// `hashed` is the name's hash.
pub inline fn Numbering.number_of(edit self, name: [u8], hashed: u64) -> u32 {
  var at = home(hashed, @slots.size)
  while @slots[at] != 0 {
    number = u32.wrap(@slots[at]) - 1
    if (@slots[at] ^ hashed) >> 32 == 0 and @names.get(number) == name { return number }
    at = (at + 1) & (@slots.size - 1)
  }

  @names.push(name)
  count = @names.count()
  @slots[at] = (hashed & 0xffff_ffff_0000_0000) | u64(count)
  if 4 * count > 3 * @slots.size { @grow() }
  u32(count - 1)
}

fn Numbering.grow(edit self) {
  var slots = List.filled(2 * @slots.size, u64(0))
  for slot in @slots {
    if slot == 0 { continue }
    var at = home(slot, slots.size)
    while slots[at] != 0 { at = (at + 1) & (slots.size - 1) }
    slots[at] = slot
  }

  @slots = slots
}
