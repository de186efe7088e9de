// A group has three records: its shape, which never changes, its table of ways, and its streets'
// times. A Shape or a Table only says where a record is, in the bytes that are passed to its
// methods.
//
// A group's *columns* are its members and then its boundary, from the lowest rank. A member has a
// shortcut up to each later column.
import ./travel_times { PackedTimes }
import ./widths { Width, load, number_at, parts, same_outside, store }

// A shape has these, in order:
// - the addresses of its table, its streets' times and its parent's shape, which is 0 if there's
//   none
// - the first member's precedence, and the counts of members, columns and streets
// - each column's depth
// - for each column of the boundary, this group's place among that junction's links
// - where each member's links end, and where its streets end
// - for each street, its Reach
// - where the name of each member and each street ends, counting from the start of the record
// - the links, and the names
pub data Shape<W: Width> { at: Size, members: u32, columns: u32, streets: u32 }

// A lower group that has a junction in its boundary, and the junction's column there.
pub data Link { group: Size, column: u32 }

inline fn header_size<W: Width>() -> Int { 3 * W.word + 4 + 3 * W.small }

pub inline fn shape_at<W: Width>(bytes: [u8], at: Size) -> Shape<W> {
  counts = bytes[at..at + header_size<W>()][3 * W.word + 4..]
  Shape<W> {
    at,
    members: u32(load(counts, 0, W.small)),
    columns: u32(load(counts, W.small, W.small)),
    streets: u32(load(counts, 2 * W.small, W.small)),
  }
}

pub inline fn Shape.depths_at(self) -> Int { @at + header_size<W>() }

pub inline fn Shape.link_ends_at(self) -> Int {
  @depths_at() + (2 * Int(@columns) - @members) * W.small
}

inline fn Shape.street_ends_at(self) -> Int { @link_ends_at() + Int(@members) * W.small }

pub inline fn Shape.streets_at(self) -> Int { @street_ends_at() + Int(@members) * W.small }

pub inline fn Shape.name_ends_at(self) -> Int { @streets_at() + Int(@streets) * W.small }

inline fn Shape.links_at(self) -> Int { @name_ends_at() + (Int(@members) + @streets) * W.offset }

pub inline fn Shape.link_at(self, link: Int) -> Int { @links_at() + link * (W.word + W.small) }

pub inline fn Shape.table_address(self, bytes: [u8]) -> Size { Size(load(bytes, @at, W.word)) }

pub inline fn Shape.times_address(self, bytes: [u8]) -> Size {
  Size(load(bytes, @at + W.word, W.word))
}

pub inline fn Shape.parent(self, bytes: [u8]) -> Size? {
  address = Size(load(bytes, @at + 2 * W.word, W.word))
  if address == 0 { none } else { address }
}

pub inline fn Shape.precedence(self, bytes: [u8]) -> u32 { bytes.load_le32(@at + 3 * W.word) }

pub spec fn Shape.depth_in(self, bytes: [u8], column: Int) -> Int {
  number_at(bytes, @depths_at() + column * W.small, W.small)
}

pub inline fn Shape.depth(self, bytes: [u8], column: Int) -> Int {
  claim result == @depth_in(bytes, column)

  load(bytes, @depths_at() + column * W.small, W.small)
}

// The depths of some columns, each of W.small bytes.
pub inline fn Shape.depths(self, bytes: [u8], first: Int, end: Int) -> [u8] {
  from bytes
  claim every i in 0..end - first {
    number_at(result, i * W.small, W.small) == @depth_in(bytes, first + i)
  }

  bytes[@depths_at() + first * W.small..@depths_at() + end * W.small]
}

// Returns the column that has a depth, which has to be `first` or a later one.
pub inline fn Shape.column_of(self, bytes: [u8], depth: Int, first: Int) -> Int? {
  claim if result is some(found) { @depth_in(bytes, found) == depth }

  var column = first, count = Int(@columns) - first
  while count > 1 {
    half = count / 2
    column += if @depth(bytes, column + half) >= depth { half } else { 0 }
    count -= half
  }

  if count == 1 and @depth(bytes, column) == depth { column } else { none }
}

pub inline fn Shape.place_in_links(self, bytes: [u8], column: Int) -> Int {
  load(bytes, @depths_at() + (Int(@columns) + column - @members) * W.small, W.small)
}

// The first and the end of a member's items, given where the members' ends are.
inline fn span<W: Width>(bytes: [u8], ends_at: Int, member: Int) -> (Int, Int) {
  before = load(bytes, ends_at + (member - 1) * W.small, W.small)
  (if member == 0 { 0 } else { before }, load(bytes, ends_at + member * W.small, W.small))
}

pub inline fn Shape.links_of(self, bytes: [u8], member: Int) -> (Int, Int) {
  span<W>(bytes, @link_ends_at(), member)
}

pub inline fn Shape.link(self, bytes: [u8], link: Int) -> Link { link_at<W>(bytes, @link_at(link)) }

pub inline fn link_at<W: Width>(bytes: [u8], at: Int) -> Link {
  fields = bytes[at..][..W.word + W.small]
  Link { group: Size(load(fields, 0, W.word)), column: u32(load(fields, W.word, W.small)) }
}

// The streets whose lower end is this member.
pub inline fn Shape.streets_of(self, bytes: [u8], member: Int) -> (Int, Int) {
  span<W>(bytes, @street_ends_at(), member)
}

// `column` is that of a street's upper end. It `climbs` if it's listed from its lower end to its
// upper.
pub data Reach { column: Int, climbs: Bool, is_one_way: Bool }

pub inline fn Shape.reach(self, bytes: [u8], street: Int) -> Reach {
  bits = load(bytes, @streets_at() + street * W.small, W.small)
  Reach { column: bits >> 2, climbs: bits & 1 != 0, is_one_way: bits & 2 != 0 }
}

pub inline fn Shape.name_end(self, bytes: [u8], index: Int) -> Int {
  @at + load(bytes, @name_ends_at() + index * W.offset, W.offset)
}

// Returns the start and end of a name in `bytes`. The members' names come first, and then the
// streets'.
pub inline fn Shape.name_span(self, bytes: [u8], index: Int) -> (Int, Int) {
  start = if index > 0 {
    @name_end(bytes, index - 1)
  } else {
    @link_at(@links_of(bytes, Int(@members) - 1).1)
  }

  (start, @name_end(bytes, index))
}

pub inline fn Shape.name(self, bytes: [u8], index: Int) -> [u8] {
  from bytes

  (start, end) = @name_span(bytes, index)
  bytes[start..end]
}

// Returns none if the record doesn't end within `bytes`, after its counts.
pub fn Shape.size(self, bytes: [u8]) -> Int? {
  last_end = try bytes.slice(@links_at() - W.offset, @links_at())
  size = last_end.load_le64_padded()
  if @links_at() - @at <= size <= bytes.size - @at { Int(size) } else { none }
}

// Where the names begin in a shape that has this many links.
pub inline fn Shape.names_at(self, link_count: Int) -> Int { @link_at(link_count) }

pub inline fn Shape.set_header(
  self,
  edit bytes: [u8],
  table: Size,
  times: Size,
  parent: Size?,
  precedence: u32,
) {
  claim shape_at<W>(bytes, @at) == self, @precedence(bytes) == precedence
  claim @table_address(bytes) == table, @times_address(bytes) == times
  claim (@parent(bytes) else 0) == (parent else 0)
  claim same_outside(old bytes, bytes, @at, @depths_at()), @depths_at() <= bytes.size

  store(edit bytes, @at, W.word, table)
  store(edit bytes, @at + W.word, W.word, times)
  store(edit bytes, @at + 2 * W.word, W.word, parent else 0)
  bytes.store_le32(@at + 3 * W.word, precedence)
  for i, count in [@members, @columns, @streets] {
    store(edit bytes, @at + 3 * W.word + 4 + i * W.small, W.small, count)
  }
}

pub inline fn Shape.set_depth(self, edit bytes: [u8], column: Int, depth: u32) {
  store(edit bytes, @depths_at() + column * W.small, W.small, depth)
}

pub inline fn Shape.set_place_in_links(self, edit bytes: [u8], column: Int, place: Int) {
  store(edit bytes, @depths_at() + (Int(@columns) + column - @members) * W.small, W.small, place)
}

pub inline fn Shape.set_ends(self, edit bytes: [u8], member: Int, links: Int, streets: Int) {
  store(edit bytes, @link_ends_at() + member * W.small, W.small, links)
  store(edit bytes, @street_ends_at() + member * W.small, W.small, streets)
}

pub inline fn Shape.set_link(self, edit bytes: [u8], index: Int, link: Link) {
  store(edit bytes, @link_at(index), W.word, link.group)
  store(edit bytes, @link_at(index) + W.word, W.small, link.column)
}

pub inline fn Shape.set_reach(self, edit bytes: [u8], street: Int, reach: Reach) {
  bits = 4 * reach.column + 2 * Int(reach.is_one_way) + Int(reach.climbs)
  store(edit bytes, @streets_at() + street * W.small, W.small, bits)
}

// The name goes at `end`, which is moved past it.
pub inline fn Shape.set_name(self, edit bytes: [u8], index: Int, name: [u8], edit end: Int) {
  bytes[end..end + name.size].copy_from(name)
  end += name.size
  store(edit bytes, @name_ends_at() + index * W.offset, W.offset, end - @at)
}

// A shortcut has a way `up` from its lower junction and a way back `down`.
pub type Direction = up | down

// A table has the time of each way, and then what each one goes via. The ways up come before the
// ways down, and both are in order of member and then of column.
pub data Table<W: Width> { at: Size, columns: u32, shortcuts: Size }

pub inline fn Shape.table_at(self, at: Size) -> Table<W> {
  claim result.is_for(self)

  Table<W> { at, columns: @columns, shortcuts: Size(shortcuts_before(@members, @columns)) }
}

// How many shortcuts the members below this one have.
spec fn count_before(member: Int, columns: Int) -> Int {
  opaque

  (member * (2 * columns - 1 - member)) >> 1
}

pub inline fn shortcuts_before(member: Int, columns: Int) -> Int {
  claim result == count_before(member, columns)

  (member * (2 * columns - 1 - member)) >> 1
}

pub spec fn Table.is_for(self, shape: Shape<W>) -> Bool {
  @columns == shape.columns and @shortcuts == count_before(shape.members, shape.columns)
}

pub spec fn Table.place(self, direction: Direction, member: Int, column: Int) -> Int {
  Int(direction) * @shortcuts + count_before(member, @columns) + column - member - 1
}

pub inline fn Table.way(self, direction: Direction, member: Int, column: Int) -> Int {
  claim result == @place(direction, member, column)

  Int(direction) * @shortcuts + shortcuts_before(member, @columns) + column - member - 1
}

// A member's ways up lie within the first half of the table, before those of later members. So each
// way has a place of its own.
pub proof fn ways_have_their_own_places<W: Width>(shape: Shape<W>, table: Table<W>, member: Int) {
  require table.is_for(shape), 0 <= member < shape.members <= shape.columns

  claim 0 <= table.place(:up, member, member + 1)
  claim table.place(:up, member, shape.columns) <= table.shortcuts
  claim every later in member + 1..Int(shape.members) {
    table.place(:up, member, shape.columns) <= table.place(:up, later, later + 1)
  }
}

pub inline fn Table.time_at(self, way: Int) -> Int { @at + way * W.word }

pub inline fn Table.via_at(self, way: Int) -> Int { @time_at(2 * @shortcuts) + way * W.small }

pub inline fn Table.end(self) -> Int { @via_at(2 * @shortcuts) }

pub spec fn Table.size(self) -> Int { 2 * @shortcuts * (W.word + W.small) }

// A way's time, and what it goes via.
pub spec fn Table.stored(self, bytes: [u8], way: Int) -> (Int, Int) {
  (
    number_at(bytes, @at + way * W.word, W.word),
    number_at(bytes, @at + 2 * @shortcuts * W.word + way * W.small, W.small),
  )
}

pub spec fn Table.seconds(
  self,
  bytes: [u8],
  direction: Direction,
  member: Int,
  column: Int,
) -> Int {
  @stored(bytes, @place(direction, member, column)).0
}

pub inline fn Table.time(self, bytes: [u8], way: Int) -> Int {
  claim result == @stored(bytes, way).0

  load(bytes, @time_at(way), W.word)
}

// The narrow times of 16 ways, from this one on.
pub inline fn Table.lanes(self, bytes: [u8], way: Int) -> [u8] {
  from bytes
  proved require W.word == 4
  claim result.size == 64
  claim every lane in 0..16 { result.load_le32(4 * lane) == @stored(bytes, way + lane).0 }

  bytes[@time_at(way)..][..64]
}

pub inline fn Table.via(self, bytes: [u8], way: Int) -> Int {
  claim result == @stored(bytes, way).1

  load(bytes, @via_at(way), W.small)
}

pub inline fn Table.key(self, bytes: [u8], way: Int) -> W.Key {
  claim parts<W>(result) == @stored(bytes, way)

  W.key(@time(bytes, way), @via(bytes, way))
}

pub inline fn Table.set_key(self, edit bytes: [u8], way: Int, key: W.Key) {
  // Every time fits its word, and so does the sum of any two.
  proved require parts<W>(key).0 <= W.blocked

  // The way reads back, and nothing else changes.
  claim if 0 <= way < 2 * @shortcuts {
    @key(bytes, way) == key
      and @stored(bytes, way) == parts<W>(key)
      and same_outside(old bytes, bytes, @at, @at + @size())
  }

  claim if 0 <= way < 2 * @shortcuts {
    every other in 0..2 * @shortcuts {
      other == way or @stored(bytes, other) == @stored(old bytes, other)
    }
  }

  store(edit bytes, @time_at(way), W.word, W.time_of(key))
  store(edit bytes, @via_at(way), W.small, W.tie_of(key))
}

// The streets' times have pages of their own, so that a route's streets are an independent check of
// its shortcuts.
pub const times_size = 8

pub inline fn street_times(bytes: [u8], at: Size, street: Int) -> PackedTimes {
  fields = bytes[at + street * times_size..][..times_size]
  PackedTimes { forward: fields.load_le32(0), backward: fields.load_le32(4) }
}

pub inline fn set_street_times(edit bytes: [u8], at: Size, street: Int, times: PackedTimes) {
  claim street_times(bytes, at, street) == times
  claim same_outside(old bytes, bytes, at + street * times_size, at + (street + 1) * times_size)

  bytes.store_le32(at + street * times_size, times.forward)
  bytes.store_le32(at + street * times_size + 4, times.backward)
}
