// A store's numbers are narrow if they all fit, as any real map's do, and otherwise wide.

pub trait Width: Plain {
  // The bytes in a time or an address, in a count or a depth, and in a name's offset in its record.
  const word: Int
  const small: Int
  const offset: Int

  // The time of a shortcut that can't be driven. All the streets together take less, so every path
  // that passes no junction twice does too. Twice this still fits in a word.
  const blocked: Int

  // A time and a number that breaks ties, ordered by the time and then by the number.
  type Key: Ordered + Plain
  key(time: Int, tie: Int) -> Self.Key
  time_of(key: Self.Key) -> Int
  tie_of(key: Self.Key) -> Int
}

pub data Narrow {}

pub Narrow is Width {
  word = 4
  small = 2
  offset = 2
  blocked = (1 << 31) - 1
  Key = u64
  inline fn key(time: Int, tie: Int) -> u64 { (u64(u32(time)) << 32) | u64(u32(tie)) }
  inline fn time_of(key: u64) -> Int { Int(key >> 32) }
  inline fn tie_of(key: u64) -> Int { u32.wrap(key) }
}

// A slower way never wins, and a quicker one always does.
pub proof fn narrow_keys_keep_order(time: u32, tie: u32, other_time: u32, other_tie: u32) {
  claim (Narrow.key(time, tie) < Narrow.key(other_time, other_tie))
    == (time < other_time or (time == other_time and tie < other_tie))
  claim Narrow.time_of(Narrow.key(time, tie)) == time, Narrow.tie_of(Narrow.key(time, tie)) == tie
}

pub data Wide {}

pub Wide is Width {
  word = 8
  small = 4
  offset = 8
  blocked = 1 << 61
  Key = (Int, Int)
  inline fn key(time: Int, tie: Int) -> (Int, Int) { (time, tie) }
  inline fn time_of(key: (Int, Int)) -> Int { key.0 }
  inline fn tie_of(key: (Int, Int)) -> Int { key.1 }
}

// Numbers are little-endian, and `size` is 2, 4 or 8.
pub inline fn load(bytes: [u8], at: Int, size: Int) -> Int {
  match size {
    2 => bytes.load_le16(at)
    4 => bytes.load_le32(at)
    else => Int(bytes.load_le64(at))
  }
}

pub inline fn store(edit bytes: [u8], at: Int, size: Int, number: Int) {
  claim load(bytes, at, size) == number

  match size {
    2 => bytes.store_le16(at, u16(number))
    4 => bytes.store_le32(at, u32(number))
    else => bytes.store_le64(at, u64(number))
  }
}
