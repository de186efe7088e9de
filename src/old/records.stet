// The bytes of each kind of record. Numbers are little-endian.
import ./hierarchy { Shortcut }
import ./layout { Section }
import /src/road_map { Seconds, Times }
import ./ways { Time, Via, Way }

// Where a junction's items begin in four other sections. They end where the next junction's begin.
pub data Starts { shortcuts: Size, links_down: Size, streets: Size, name: Size }

// One of the shortcuts that come up to a junction, from the junction `lower`.
pub data LinkDown { lower: u32, shortcut: Size }

// `from` and `to` are ranks, and the name is a range of the section of names.
pub data StoredStreet {
  from: u32,
  to: u32,
  is_one_way: Bool,
  times: Times,
  name_start: Size,
  name_end: Size,
}

pub fn encode_starts(starts: Starts) -> [u8; 32] {
  var bytes = [u8(0); 32]
  bytes.store_le64(0, u64(starts.shortcuts))
  bytes.store_le64(8, u64(starts.links_down))
  bytes.store_le64(16, u64(starts.streets))
  bytes.store_le64(24, u64(starts.name))
  bytes
}

pub fn decode_starts(bytes: [u8]) -> Starts {
  Starts {
    shortcuts: Size(bytes.load_le64(0)),
    links_down: Size(bytes.load_le64(8)),
    streets: Size(bytes.load_le64(16)),
    name: Size(bytes.load_le64(24)),
  }
}

pub fn encode_link(link: LinkDown) -> [u8; 12] {
  var bytes = [u8(0); 12]
  bytes.store_le32(0, link.lower)
  bytes.store_le64(4, u64(link.shortcut))
  bytes
}

pub fn decode_link(bytes: [u8]) -> LinkDown {
  LinkDown { lower: bytes.load_le32(0), shortcut: Size(bytes.load_le64(4)) }
}

fn encode_way(way: Way) -> [u8; 13] {
  var bytes = [u8(0); 13]
  (kind, number) = match way.via {
    :nothing => (u8(0), u32(0))
    :street(street) => (u8(1), street)
    :junction(rank) => (u8(2), rank)
  }

  bytes.store_le64(0, u64(way.time))
  bytes[8] = kind
  bytes.store_le32(9, number)
  bytes
}

inline fn decode_way(bytes: [u8]) -> Way {
  via: Via = match bytes[8] {
    0 => :nothing
    1 => :street(bytes.load_le32(9))
    2 => :junction(bytes.load_le32(9))
    else => panic("a page that passed its checksum has an unknown kind of way")
  }

  Way { time: Time(bytes.load_le64(0)), via }
}

pub fn encode_shortcut(shortcut: Shortcut) -> [u8; 34] {
  var bytes = [u8(0); 34]
  bytes.store_le32(0, shortcut.upper)
  bytes.store_le32(4, shortcut.upper_depth)
  bytes[8..21].copy_from(encode_way(shortcut.up))
  bytes[21..].copy_from(encode_way(shortcut.down))
  bytes
}

pub inline fn decode_shortcut(bytes: [u8]) -> Shortcut {
  Shortcut {
    upper: bytes.load_le32(0),
    upper_depth: bytes.load_le32(4),
    up: decode_way(bytes[8..21]),
    down: decode_way(bytes[21..34]),
  }
}

const closed: u32 = 0xffff_ffff

fn encode_seconds(seconds: Seconds?) -> u32 {
  if seconds is some(n) { u32(n) } else { closed }
}

fn decode_seconds(word: u32) -> Seconds? {
  if word == closed { none } else { Seconds(word) }
}

pub fn encode_street(street: StoredStreet) -> [u8; 33] {
  var bytes = [u8(0); 33]
  bytes.store_le32(0, street.from)
  bytes.store_le32(4, street.to)
  bytes.store_le32(8, encode_seconds(street.times.forward))
  bytes.store_le32(12, encode_seconds(street.times.backward))
  bytes.store_le64(16, u64(street.name_start))
  bytes.store_le64(24, u64(street.name_end))
  bytes[32] = if street.is_one_way { 1 } else { 0 }
  bytes
}

pub fn decode_street(bytes: [u8]) -> StoredStreet {
  StoredStreet {
    from: bytes.load_le32(0),
    to: bytes.load_le32(4),
    times: Times {
      forward: decode_seconds(bytes.load_le32(8)),
      backward: decode_seconds(bytes.load_le32(12)),
    },
    name_start: Size(bytes.load_le64(16)),
    name_end: Size(bytes.load_le64(24)),
    is_one_way: bytes[32] == 1,
  }
}

pub proof fn records_read_back(
  starts: Starts,
  link: LinkDown,
  shortcut: Shortcut,
  street: StoredStreet,
) {
  claim decode_starts(encode_starts(starts)) == starts
  claim decode_link(encode_link(link)) == link
  claim decode_shortcut(encode_shortcut(shortcut)) == shortcut
  claim decode_street(encode_street(street)) == street
}
