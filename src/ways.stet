// Finds the best ways for one junction's shortcuts, from its streets and from the groups below it.
import ./cache { Cache }
import ./offers { Source, are_capped }
import ./pager { Pager }
import ./records { Direction, Reach, Shape, Table }
import ./store
import ./travel_times { Seconds, Times }
import ./vias { Via, own_link }
import ./widths { Width, consider, is_no_worse, parts }

pub inline fn no_way<W: Width>() -> W.Key {
  claim parts<W>(result) == (W.blocked, 0)

  W.key(W.blocked, 0)
}

// The best ways so far for one junction: best[2c] goes up to column c of its group, and best[2c +
// 1] comes back. Between junctions they're all `no_way`. columns[depth] is the column with that
// depth.
pub type Row<W: Width> { pub readonly best: List<W.Key> = [], pub readonly columns: List<u32> = [] }
  claim are_capped<W>(@best)

pub fn Row.new<W: Width>() -> Row<W> { Row<W> {} }

// Call this before working on a group's members.
pub inline fn Row.enter(edit self, bytes: [u8], shape: Shape<W>) {
  @best.grow_to(2 * Int(shape.columns), no_way<W>())
  @columns.grow_to(shape.depth(bytes, 0) + 1, 0)
  for column in 0..Int(shape.columns) { @columns[shape.depth(bytes, column)] = u32(column) }
}

pub inline fn slot_of(column: Int, direction: Direction) -> Int { 2 * column + Int(direction) }

pub inline fn Row.offer_way(edit self, slot: Int, time: Int, via: Int) {
  // The quicker of the two is kept, and the other slots are left alone.
  claim 0 <= slot < @best.size and @best == (old @best).with_item_at(slot, @best[slot])
  claim parts<W>(@best[slot])
    == if is_no_worse(parts<W>((old @best)[slot]), (time, via)) {
      parts<W>((old @best)[slot])
    } else {
      (time, via)
    }

  consider<W>(edit @best[slot], time, via)
}

// Returns a slot's best way, and leaves it with none.
pub inline fn Row.collect(edit self, slot: Int) -> W.Key {
  claim 0 <= slot < @best.size and result == (old @best)[slot], parts<W>(result).0 <= W.blocked

  replace(edit @best[slot], no_way<W>())
}

pub inline fn Row.offer_street(
  edit self,
  pager: Pager,
  edit cache: Cache,
  shape: Shape<W>,
  street: Int,
) {
  claim if succeeds { cache.extends(old cache) }

  times = store.street_times(pager, edit cache, shape, street).unpack()
  @offer_both_ways(shape.reach(cache.bytes, street), times, Via.street(street).number<W>())
}

inline fn Row.offer_both_ways(edit self, reach: Reach, times: Times, via: Int) {
  spec up = if reach.climbs { times.forward } else { times.backward }
  spec down = if reach.climbs { times.backward } else { times.forward }
  spec slot = 2 * reach.column

  // Each direction is offered its own time, and a closed one changes no time.
  claim 0 <= slot and slot + 1 < @best.size and @best.size == old @best.size
  claim parts<W>(@best[slot]).0 == min(parts<W>((old @best)[slot]).0, up else W.blocked)
  claim parts<W>(@best[slot + 1]).0 == min(parts<W>((old @best)[slot + 1]).0, down else W.blocked)

  @offer_way(2 * reach.column + Int(not reach.climbs), time_of<W>(times.forward), via)
  @offer_way(2 * reach.column + Int(reach.climbs), time_of<W>(times.backward), via)
}

inline fn time_of<W: Width>(seconds: Seconds?) -> Int { seconds else W.blocked }

pub inline fn Row.offer(edit self, pager: Pager, edit cache: Cache, source: Source<W>) {
  claim if succeeds { cache.extends(old cache) }

  table = source.shape.table_at(cache.locate(pager, source.shape.table_address(cache.bytes)))
  members = min(Int(source.shape.members), source.column)
  offers.offer_all(cache.bytes, source, table, members, @columns, edit @best)
}

// Passes on all the ways through lower junctions that a member has.
pub inline fn each_source<W: Width, E>(
  pager: Pager,
  edit cache: Cache,
  shape: Shape<W>,
  member: Int,
  is_wanted: fn(Int) -> Bool,
  visit: fn(edit Cache, Source<W>) fails E,
) {
  (first, end) = shape.links_of(cache.bytes, member)
  for index in first..end {
    if not is_wanted(index - first) { continue }
    link = shape.link(cache.bytes, index)
    at = cache.locate(pager, link.group)
    lower = records.shape_at<W>(cache.bytes, at)
    if link.column + 1 < lower.columns {
      visit(edit cache, whole_source(lower, index - first, link.column))
    }
  }

  if member > 0 and is_wanted(own_link<W>()) {
    visit(edit cache, whole_source(shape, own_link<W>(), member))
  }
}

inline fn whole_source<W: Width>(shape: Shape<W>, link: Int, column: Int) -> Source<W> {
  Source<W> { shape, link, column, first: column + 1, end: shape.columns }
}

// Works out all of a group's ways, once its streets have their times and the groups below are done.
pub fn Row.fill(edit self, pager: Pager, edit cache: Cache, shape: Shape<W>, table: Table<W>) {
  @enter(cache.bytes, shape)
  for member in 0..min(Int(shape.members), Int(shape.columns) - 1) {
    each_source(
      pager,
      edit cache,
      shape,
      member,
      _ => true,
      (edit pages, source) => @offer(pager, edit pages, source),
    )
    (first, end) = shape.streets_of(cache.bytes, member)
    for street in first..end {
      if shape.reach(cache.bytes, street).column > member {
        @offer_street(pager, edit cache, shape, street)
      }
    }

    for direction in Direction.all {
      start = table.way(direction, member, 0)
      for column in member + 1..Int(shape.columns) {
        table.set_key(edit cache.bytes, start + column, @collect(slot_of(column, direction)))
      }
    }
  }
}
