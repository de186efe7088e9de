// Finds the best ways for one junction's shortcuts, from its streets and from the groups below it.
import ./cache { Cache }
import ./pager { Pager }
import ./records { Direction, Shape, Table }
import ./road_map { Seconds }
import ./store
import ./vias { Via, own_link }
import ./widths { Width, load }

pub inline fn no_way<W: Width>() -> W.Key { W.key(W.blocked, 0) }

// The ways through a lower group, from the junction in its `column` to those in `first..end`. The
// group is that junction's link with this number.
pub data Source<W: Width> { shape: Shape<W>, link: Int, column: Int, first: Int, end: Int }

// The best ways so far for one junction: best[2c] goes up to column c of its group, and best[2c +
// 1] comes back. Between junctions they're all `no_way`. columns[depth] is the column with that
// depth.
pub type Row<W: Width> { pub best: List<W.Key> = [], pub readonly columns: List<u32> = [] }

pub fn Row.new<W: Width>() -> Row<W> { Row<W> {} }

// Call this before working on a group's members.
pub inline fn Row.enter(edit self, bytes: [u8], shape: Shape<W>) {
  @best.grow_to(2 * Int(shape.columns), no_way<W>())
  @columns.grow_to(shape.depth(bytes, 0) + 1, 0)
  for column in 0..Int(shape.columns) { @columns[shape.depth(bytes, column)] = u32(column) }
}

inline fn consider<K: Ordered + Plain>(edit best: K, offer: K) { best = min(best, offer) }

pub inline fn Row.offer_street(
  edit self,
  pager: Pager,
  edit cache: Cache,
  shape: Shape<W>,
  street: Int,
) {
  times = store.street_times(pager, edit cache, shape, street).unpack()
  reach = shape.reach(cache.bytes, street)
  via = Via.street(street).number<W>()
  consider(
    edit @best[2 * reach.column + Int(not reach.climbs)],
    W.key(time_of<W>(times.forward), via),
  )
  consider(edit @best[2 * reach.column + Int(reach.climbs)], W.key(time_of<W>(times.backward), via))
}

inline fn time_of<W: Width>(seconds: Seconds?) -> Int { seconds else W.blocked }

pub inline fn Row.offer(edit self, pager: Pager, edit cache: Cache, source: Source<W>) {
  table = source.shape.table_at(cache.locate(pager, source.shape.table_address(cache.bytes)))
  members = min(Int(source.shape.members), source.column)
  if W.word == 4 and members > 1 and source.end - source.first > 2 {
    offer_in_lanes(cache.bytes, source, table, members, @columns, edit @best)
  } else {
    for member in 0..members {
      offer_member(cache.bytes, source, table, member, @columns, edit @best)
    }
  }
}

inline fn offer_member<W: Width>(
  bytes: [u8],
  source: Source<W>,
  table: Table<W>,
  member: Int,
  columns: [u32],
  edit best: [W.Key],
) {
  via = Via.junction(source.link, member).number<W>()
  (up, down) = (table.way(:up, member, 0), table.way(:down, member, 0))
  (back, there) = (table.time(bytes, up + source.column), table.time(bytes, down + source.column))
  for far in source.first..source.end {
    edit pair = best.chunk(columns[source.shape.depth(bytes, far)], 2)
    consider(edit pair[0], W.key(there + table.time(bytes, up + far), via))
    consider(edit pair[1], W.key(table.time(bytes, down + far) + back, via))
  }
}

// Does as `offer_member` does for each member, with narrow times. The lanes past the end hold other
// bytes, whose sums may wrap and aren't used.
simd fn offer_in_lanes<W: Width>(
  bytes: [u8],
  source: Source<W>,
  table: Table<W>,
  members: Int,
  columns: [u32],
  edit best: [W.Key],
) {
  via = Via.junction(source.link, 0).number<W>()
  for first in source.first..source.end by 16 {
    var up_times = [u32(W.blocked); 16], up_members = [u32(0); 16]
    var down_times = [u32(W.blocked); 16], down_members = [u32(0); 16]
    for member in 0..members {
      (up, down) = (table.way(:up, member, 0), table.way(:down, member, 0))
      back = u32(table.time(bytes, up + source.column))
      there = u32(table.time(bytes, down + source.column))
      keep_least(
        bytes[table.time_at(up + first)..][..64],
        there,
        u32(member),
        edit up_times,
        edit up_members,
      )
      keep_least(
        bytes[table.time_at(down + first)..][..64],
        back,
        u32(member),
        edit down_times,
        edit down_members,
      )
    }

    count = min(source.end - first, 16)
    depths = source.shape.depths(bytes, first, first + count)
    for lane in 0..count {
      edit pair = best.chunk(columns[load(depths, lane * W.small, W.small)], 2)
      consider(edit pair[0], W.key(up_times[lane], via + up_members[lane]))
      consider(edit pair[1], W.key(down_times[lane], via + down_members[lane]))
    }
  }
}

inline fn keep_least(
  times: [u8],
  lead: u32,
  member: u32,
  edit least: [u32; 16],
  edit whose: [u32; 16],
) {
  require times.size == 64

  for lane in 0..16 {
    time = times.load_le32(4 * lane) +% lead
    whose[lane] = if time < least[lane] { member } else { whose[lane] }
    least[lane] = min(time, least[lane])
  }
}

// Passes on all the ways through lower junctions that a member has.
pub inline fn each_source<W: Width, E>(
  pager: Pager,
  edit cache: Cache,
  shape: Shape<W>,
  member: Int,
  is_wanted: fn(Int) -> Bool,
  visit: fn(edit Cache, Source<W>) fails E,
) {
  (first, end) = shape.links_of(cache.bytes, member)
  for index in first..end {
    if not is_wanted(index - first) { continue }
    link = shape.link(cache.bytes, index)
    at = cache.locate(pager, link.group)
    lower = records.shape_at<W>(cache.bytes, at)
    if link.column + 1 < lower.columns {
      visit(edit cache, whole_source(lower, index - first, link.column))
    }
  }

  if member > 0 and is_wanted(own_link<W>()) {
    visit(edit cache, whole_source(shape, own_link<W>(), member))
  }
}

inline fn whole_source<W: Width>(shape: Shape<W>, link: Int, column: Int) -> Source<W> {
  Source<W> { shape, link, column, first: column + 1, end: shape.columns }
}

// Works out all of a group's ways, once its streets have their times and the groups below are done.
pub fn Row.fill(edit self, pager: Pager, edit cache: Cache, shape: Shape<W>, table: Table<W>) {
  @enter(cache.bytes, shape)
  for member in 0..min(Int(shape.members), Int(shape.columns) - 1) {
    each_source(
      pager,
      edit cache,
      shape,
      member,
      _ => true,
      (edit pages, source) => @offer(pager, edit pages, source),
    )
    (first, end) = shape.streets_of(cache.bytes, member)
    for street in first..end {
      if shape.reach(cache.bytes, street).column > member {
        @offer_street(pager, edit cache, shape, street)
      }
    }

    for direction in Direction.all {
      start = table.way(direction, member, 0)
      for column in member + 1..Int(shape.columns) {
        key = replace(edit @best[2 * column + Int(direction)], no_way<W>())
        table.set_key(edit cache.bytes, start + column, key)
      }
    }
  }
}
