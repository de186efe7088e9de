// A store's numbers are narrow if they all fit, as any real map's do, and otherwise wide.

pub trait Width: Plain {
  // The bytes in a time or an address, in a count or a depth, and in a name's offset in its record.
  const word: Int
  const small: Int
  const offset: Int

  // The time of a shortcut that can't be driven. All the streets together take less, so every path
  // that passes no junction twice does too. Twice this still fits in a word.
  const blocked: Int

  // A time and a number that breaks ties, ordered by the time and then by the number.
  type Key: Ordered + Plain
  key(time: Int, tie: Int) -> Self.Key
  time_of(key: Self.Key) -> Int
  tie_of(key: Self.Key) -> Int
}

// A key's time and its number.
pub spec fn parts<W: Width>(key: W.Key) -> (Int, Int) { (W.time_of(key), W.tie_of(key)) }

// Whether one way is quicker than another, or is as quick and doesn't lose the tie.
pub spec fn is_no_worse(one: (Int, Int), other: (Int, Int)) -> Bool {
  one.0 < other.0 or (one.0 == other.0 and one.1 <= other.1)
}

pub inline fn consider<W: Width>(edit best: W.Key, time: Int, tie: Int) {
  // The quicker of the two is kept.
  claim parts<W>(best)
    == if is_no_worse(parts<W>(old best), (time, tie)) { parts<W>(old best) } else { (time, tie) }

  best = min(best, W.key(time, tie))
}

pub data Narrow {}

pub Narrow is Width {
  word = 4
  small = 2
  offset = 2
  blocked = (1 << 31) - 1
  Key = u64
  inline fn key(time: Int, tie: Int) -> u64 { (u64(u32(time)) << 32) | u64(u32(tie)) }
  inline fn time_of(key: u64) -> Int { Int(key >> 32) }
  inline fn tie_of(key: u64) -> Int { u32.wrap(key) }
}

// A slower way never wins, and a quicker one always does.
pub proof fn narrow_keys_keep_order(time: u32, tie: u32, other_time: u32, other_tie: u32) {
  claim (Narrow.key(time, tie) < Narrow.key(other_time, other_tie))
    == (time < other_time or (time == other_time and tie < other_tie))
  claim Narrow.time_of(Narrow.key(time, tie)) == time, Narrow.tie_of(Narrow.key(time, tie)) == tie
}

pub data Wide {}

pub Wide is Width {
  word = 8
  small = 4
  offset = 8
  blocked = 1 << 61
  Key = (Int, Int)
  inline fn key(time: Int, tie: Int) -> (Int, Int) { (time, tie) }
  inline fn time_of(key: (Int, Int)) -> Int { key.0 }
  inline fn tie_of(key: (Int, Int)) -> Int { key.1 }
}

// Numbers are little-endian, and `size` is 2, 4 or 8. One that isn't within the bytes counts as 0.
pub spec fn number_at(bytes: [u8], at: Int, size: Int) -> Int {
  opaque

  claim result >= 0

  if at < 0 or at + size_of(size) > bytes.size { return 0 }
  match size {
    2 => bytes.load_le16(at)
    4 => bytes.load_le32(at)
    else => Int(bytes.load_le64(at))
  }
}

pub spec fn size_of(size: Int) -> Int {
  if size is 2 | 4 { size } else { 8 }
}

// Only the bytes in `first..end` differ, so every number outside them is the same.
pub spec fn same_outside(before: [u8], after: [u8], first: Int, end: Int) -> Bool {
  after.size == before.size
    and (every at in 0..after.size { first <= at < end or after[at] == before[at] })
}

pub proof fn numbers_stay(before: [u8], after: [u8], first: Int, end: Int, at: Int, size: Int) {
  about same_outside(before, after, first, end), number_at(after, at, size)

  require same_outside(before, after, first, end), at + size_of(size) <= first or end <= at

  claim number_at(after, at, size) == number_at(before, at, size)
}

pub inline fn load(bytes: [u8], at: Int, size: Int) -> Int {
  claim result == number_at(bytes, at, size)

  match size {
    2 => bytes.load_le16(at)
    4 => bytes.load_le32(at)
    else => Int(bytes.load_le64(at))
  }
}

pub inline fn store(edit bytes: [u8], at: Int, size: Int, number: Int) {
  claim load(bytes, at, size) == number, number_at(bytes, at, size) == number
  claim same_outside(old bytes, bytes, at, at + size_of(size))

  match size {
    2 => bytes.store_le16(at, u16(number))
    4 => bytes.store_le32(at, u32(number))
    else => bytes.store_le64(at, u64(number))
  }
}
