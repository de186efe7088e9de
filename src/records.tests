import codec
import ./widths { Narrow, Wide }

// A group of two members with one junction in its boundary, one link and one street.
fn sample_shape<W: Width>() -> List<u8> {
  shape = Shape<W> { at: 0, members: 2, columns: 3, streets: 1 }
  var end = shape.names_at(1)
  var bytes = List.filled(end + 4, u8(0))
  shape.set_header(edit bytes, 0x11, 0x66, 0x22, 0x33)
  for column in 0..3 { shape.set_depth(edit bytes, column, u32(9 - column)) }
  shape.set_place_in_links(edit bytes, 2, 0x44)
  shape.set_ends(edit bytes, 0, 1, 0)
  shape.set_ends(edit bytes, 1, 1, 1)
  shape.set_link(edit bytes, 0, Link { group: 0x55, column: 6 })
  shape.set_reach(edit bytes, 0, Reach { column: 2, climbs: true, is_one_way: false })
  for index, name in ["a", "bc", "s"] { shape.set_name(edit bytes, index, name, edit end) }

  expect shape_at<W>(bytes, 0) == shape and shape.size(bytes) == bytes.size
  expect shape.size(bytes[..bytes.size - 1]) is none and shape.size([]) is none
  expect shape.table_address(bytes) == 0x11
    and shape.times_address(bytes) == 0x66
    and shape.parent(bytes) == 0x22
  expect shape.precedence(bytes) == 0x33 and shape.place_in_links(bytes, 2) == 0x44
  expect [10, 9, 8, 7, 6].map(depth => shape.column_of(bytes, depth, 1) else -1)
    == [-1, -1, 1, 2, -1]
  expect shape.links_of(bytes, 0) == (0, 1) and shape.streets_of(bytes, 1) == (0, 1)
  expect shape.link(bytes, 0) == Link { group: 0x55, column: 6 }
  expect shape.reach(bytes, 0) == Reach { column: 2, climbs: true, is_one_way: false }
  expect [0, 1, 2].map(index => shape.name(bytes, index).utf8_lossy()) == ["a", "bc", "s"]
  bytes
}

fn sample_table<W: Width>() -> List<u8> {
  table = Shape<W> { at: 0, members: 1, columns: 2, streets: 1 }.table_at(0)
  var bytes = List.filled(table.end() + times_size, u8(0))
  table.set_key(edit bytes, table.way(:up, 0, 1), W.key(1, 2))
  table.set_key(edit bytes, table.way(:down, 0, 1), W.key(3, 4))
  set_street_times(edit bytes, table.end(), 0, PackedTimes { forward: 5, backward: 6 })

  expect table.key(bytes, 0) == W.key(1, 2) and table.key(bytes, 1) == W.key(3, 4)
  expect street_times(bytes, table.end(), 0) == PackedTimes { forward: 5, backward: 6 }
  bytes
}

fn matches(bytes: [u8], hex: Str) -> Bool { codec.hex(bytes) == hex.words().list().join("") }

// Existing stores have these bytes, so a change here needs a new `Format` in root.stet.
test "records read back, and their bytes stay the same" {
  expect matches(sample_shape<Narrow>(), """
    11000000 66000000 22000000 33000000 0200 0300 0100  0900 0800 0700  4400  0100 0100  0000 0100  0900
    3500 3700 3800  55000000 0600  61 6263 73
    """)
  expect matches(sample_shape<Wide>(), """
    1100000000000000 6600000000000000 2200000000000000 33000000 02000000 03000000 01000000
    09000000 08000000 07000000  44000000  01000000 01000000  00000000 01000000  09000000
    7100000000000000 7300000000000000 7400000000000000  5500000000000000 06000000  61 6263 73
    """)
  expect matches(sample_table<Narrow>(), "01000000 03000000  0200 0400  05000000 06000000")
  expect matches(
    sample_table<Wide>(),
    "0100000000000000 0300000000000000  02000000 04000000  05000000 06000000",
  )
}

test "a table's ways are numbered in order, with no gaps" {
  (members, boundary) = (each(1, 2, 16), each(0, 1, 5))
  table = Shape<Narrow> {
    at: 0,
    members: u32(members),
    columns: u32(members + boundary),
    streets: 0,
  }.table_at(0)

  var next = 0
  for direction in Direction.all {
    for member in 0..members {
      for column in member + 1..members + boundary {
        expect table.way(direction, member, column) == next
        next += 1
      }
    }
  }

  expect next == 2 * table.shortcuts
}
