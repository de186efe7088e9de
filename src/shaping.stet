// Writes a group's shape, a part at a time.
import ./hierarchy { Hierarchy }
import ./layout { Plan }
import ./records { Link, Reach, Shape }
import ./widths { Width, number_at, same_outside }

// Every field reads back once the whole record is written, and no byte outside it changes. Returns
// where it ends.
pub fn write<W: Width>(
  edit bytes: [u8],
  shape: Shape<W>,
  map: Hierarchy,
  plan: Plan,
  group: Int,
) -> Int {
  require 0 < shape.members <= shape.columns

  claim records.shape_at<W>(bytes, shape.at) == shape
  claim shape.precedence(bytes) == map.precedence(group)
  claim plan.tables.get(group) == shape.table_address(bytes)
  claim plan.times.get(group) == shape.times_address(bytes)
  claim (shape.parent(bytes) else 0) == (parent_of(map, plan, group) else 0)
  claim every column in 0..Int(shape.columns) {
    shape.depth(bytes, column) == depth_of(map, group, column)
  }

  claim every column in Int(shape.members)..Int(shape.columns) {
    shape.place_in_links(bytes, column) == place_of(map, group, column)
  }

  claim every member in 0..Int(shape.members) {
    shape.links_of(bytes, member).1 == links_before(map, group, member + 1)
  }

  claim every member in 0..Int(shape.members) {
    shape.streets_of(bytes, member).1 == streets_before(map, group, member + 1)
  }

  claim every street in 0..Int(shape.streets) {
    shape.reach(bytes, street) == reach_of(map, group, street)
  }

  claim every index in 0..Int(shape.members) + shape.streets {
    shape.name(bytes, index) == map.name(group, index)
  }

  claim every member in 0..Int(shape.members) {
    every link in links_before(map, group, member)..links_before(map, group, member + 1) {
      shape.link(bytes, link) == link_of(map, plan, group, member, link)
    }
  }

  claim same_outside(old bytes, bytes, shape.at, result)

  parent = parent_of(map, plan, group)
  shape.set_header(edit bytes, plan.tables[group], plan.times[group], parent, map.precedence(group))
  write_columns(edit bytes, shape, map, group)
  write_ends(edit bytes, shape, map, group)
  write_reaches(edit bytes, shape, map, group)
  end = write_names(edit bytes, shape, map, group)
  write_links(edit bytes, shape, map, plan, group)
  end
}

inline fn parent_of(map: Hierarchy, plan: Plan, group: Int) -> Size? {
  plan.shapes[try map.parent(group)]
}

inline fn depth_of(map: Hierarchy, group: Int, column: Int) -> u32 {
  map.depths[map.rank_in(group, column)]
}

inline fn place_of(map: Hierarchy, group: Int, column: Int) -> Int {
  map.place_in_links(map.rank_in(group, column), group)
}

inline fn links_before(map: Hierarchy, group: Int, member: Int) -> Size {
  map.links.count(map.first(group), map.first(group) + member)
}

inline fn streets_before(map: Hierarchy, group: Int, member: Int) -> Size {
  map.streets.count(map.first(group), map.first(group) + member)
}

inline fn reach_of(map: Hierarchy, group: Int, index: Int) -> Reach {
  street = map.map.streets[map.streets_of(group)[index]]
  Reach {
    column: map.column_of(group, max(street.from, street.to)),
    climbs: street.from < street.to,
    is_one_way: street.times.is_one_way(),
  }
}

inline fn link_of(map: Hierarchy, plan: Plan, group: Int, member: Int, link: Int) -> Link {
  lower = map.links.joined(map.first(group), map.first(group + 1))[link]
  Link {
    group: plan.shapes[lower],
    column: u32(map.column_of(lower, u32(map.first(group) + member))),
  }
}

inline fn write_columns<W: Width>(edit bytes: [u8], shape: Shape<W>, map: Hierarchy, group: Int) {
  proved require shape.members <= shape.columns
  claim every column in 0..Int(shape.columns) {
    shape.depth(bytes, column) == depth_of(map, group, column)
  }

  claim every column in Int(shape.members)..Int(shape.columns) {
    shape.place_in_links(bytes, column) == place_of(map, group, column)
  }

  claim same_outside(old bytes, bytes, shape.depths_at(), shape.link_ends_at())

  for column in 0..Int(shape.columns) {
    invariant every done in 0..column { shape.depth(bytes, done) == depth_of(map, group, done) }

    shape.set_depth(edit bytes, column, depth_of(map, group, column))
  }

  for column in Int(shape.members)..Int(shape.columns) {
    invariant every done in Int(shape.members)..column {
      shape.place_in_links(bytes, done) == place_of(map, group, done)
    }

    shape.set_place_in_links(edit bytes, column, place_of(map, group, column))
  }
}

inline fn write_ends<W: Width>(edit bytes: [u8], shape: Shape<W>, map: Hierarchy, group: Int) {
  claim every member in 0..Int(shape.members) {
    shape.links_of(bytes, member).1 == links_before(map, group, member + 1)
  }

  claim every member in 0..Int(shape.members) {
    shape.streets_of(bytes, member).1 == streets_before(map, group, member + 1)
  }

  claim same_outside(old bytes, bytes, shape.link_ends_at(), shape.streets_at())

  for member in 0..Int(shape.members) {
    shape.set_ends(
      edit bytes,
      member,
      links_before(map, group, member + 1),
      streets_before(map, group, member + 1),
    )
  }
}

inline fn write_reaches<W: Width>(edit bytes: [u8], shape: Shape<W>, map: Hierarchy, group: Int) {
  claim every street in 0..Int(shape.streets) {
    shape.reach(bytes, street) == reach_of(map, group, street)
  }

  claim same_outside(old bytes, bytes, shape.streets_at(), shape.name_ends_at())

  for street in 0..Int(shape.streets) {
    invariant every done in 0..street { shape.reach(bytes, done) == reach_of(map, group, done) }

    shape.set_reach(edit bytes, street, reach_of(map, group, street))
  }
}

// Where a name ends, and so where the next begins. The first begins at `start`.
spec fn name_end<W: Width>(bytes: [u8], shape: Shape<W>, start: Int, index: Int) -> Int {
  if index < 0 { return start }
  shape.at + number_at(bytes, shape.name_ends_at() + index * W.offset, W.offset)
}

spec fn has_name<W: Width>(
  bytes: [u8],
  shape: Shape<W>,
  start: Int,
  end: Int,
  index: Int,
  name: [u8],
) -> Bool {
  (from, to) = (name_end(bytes, shape, start, index - 1), name_end(bytes, shape, start, index))
  start <= from <= to <= end <= bytes.size and bytes[from..to] == name
}

inline fn write_names<W: Width>(
  edit bytes: [u8],
  shape: Shape<W>,
  map: Hierarchy,
  group: Int,
) -> Int {
  spec start = shape.names_at(links_before(map, group, shape.members))
  claim every index in 0..Int(shape.members) + shape.streets {
    has_name(bytes, shape, start, result, index, map.name(group, index))
  }

  claim same_outside(old bytes, bytes, shape.name_ends_at(), result), result >= start

  var end = shape.names_at(links_before(map, group, shape.members))
  for index in 0..Int(shape.members) + shape.streets {
    invariant end == name_end(bytes, shape, start, index - 1) and end >= start
    invariant every done in 0..index {
      has_name(bytes, shape, start, end, done, map.name(group, done))
    }

    spec before = bytes
    shape.set_name(edit bytes, index, map.name(group, index), edit end)
    prove every done in -1..index {
      name_end(bytes, shape, start, done) == name_end(before, shape, start, done)
    }
  }

  end
}

inline fn write_links<W: Width>(
  edit bytes: [u8],
  shape: Shape<W>,
  map: Hierarchy,
  plan: Plan,
  group: Int,
) {
  proved require shape.members > 0
  claim every member in 0..Int(shape.members) {
    every link in links_before(map, group, member)..links_before(map, group, member + 1) {
      shape.link(bytes, link) == link_of(map, plan, group, member, link)
    }
  }

  claim same_outside(
    old bytes,
    bytes,
    shape.link_at(0),
    shape.link_at(links_before(map, group, shape.members)),
  )

  var first: Size = 0
  for member in 0..Int(shape.members) {
    invariant first == if member == 0 { 0 } else { links_before(map, group, member) }
    invariant every done in 0..member { links_before(map, group, done + 1) <= first }

    invariant same_outside(old bytes, bytes, shape.link_at(0), shape.link_at(first))

    rank = map.first(group) + member
    end = first + map.links.count(rank, rank + 1)
    for link in first..end {
      invariant every done in first..link {
        shape.link(bytes, done) == link_of(map, plan, group, member, done)
      }

      shape.set_link(edit bytes, link, link_of(map, plan, group, member, link))
    }

    first = end
  }
}
