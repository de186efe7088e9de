// Looks up one street of a store.
import ./cache { Cache }
import ./layout { Contents }
import ./mistakes { BadName }
import ./pager { Pager }
import ./records
import ./store { Store }
import ./travel_times { PackedTimes }
import ./widths { Narrow, Wide, Width }

// `street` counts from the first of its group's, whose times are at `group_times`.
pub data StreetPlace { group: Size, group_times: Size, street: u32, is_one_way: Bool }

// Each street has its own, and they're in order of their groups.
pub inline fn StreetPlace.times_address(self) -> Int {
  @group_times + Int(@street) * records.times_size
}

pub fn find(pager: Pager, contents: Contents, edit cache: Cache, name: [u8]) -> StreetPlace {
  found = if contents.is_wide {
    find_in<Wide>(pager, contents, edit cache, name)
  } else {
    find_in<Narrow>(pager, contents, edit cache, name)
  }

  found else fail BadName { problem: :unknown_street, name: name.utf8_lossy() }
}

fn find_in<W: Width>(
  pager: Pager,
  contents: Contents,
  edit cache: Cache,
  name: [u8],
) -> StreetPlace? {
  position = try contents.street_index<W>().find<W>(pager, edit cache, name)
  shape = store.shape<W>(pager, edit cache, position.group)
  street = position.index - shape.members
  StreetPlace {
    group: position.group,
    group_times: shape.times_address(cache.bytes),
    street,
    is_one_way: shape.reach(cache.bytes, street).is_one_way,
  }
}

pub fn named(edit roads: Store, name: [u8]) -> StreetPlace {
  find(roads.pager, roads.contents, edit roads.cache, name)
}

// The times that a courier meets, which the shortcuts are made from.
pub fn StreetPlace.times(self, pager: Pager, edit cache: Cache) -> PackedTimes {
  at = cache.locate(pager, @group_times)
  records.street_times(cache.bytes, at, @street)
}

// The names of a street's junctions, in the map's order.
pub data Ends { from: List<u8>, to: List<u8> }

pub fn StreetPlace.ends(self, edit roads: Store) -> Ends {
  if roads.contents.is_wide { @ends_in<Wide>(edit roads) } else { @ends_in<Narrow>(edit roads) }
}

fn StreetPlace.ends_in<W: Width>(self, edit roads: Store) -> Ends {
  var shape = roads.shape<W>(@group), member = 0
  while shape.streets_of(roads.cache.bytes, member).1 <= @street { member += 1 }
  lower = copy shape.name(roads.cache.bytes, member)

  // The upper end is a member of this group or of an ancestor.
  reach = shape.reach(roads.cache.bytes, @street)
  depth = shape.depth(roads.cache.bytes, reach.column)
  while shape.depth(roads.cache.bytes, 0) - depth >= shape.members {
    shape = roads.shape<W>(shape.parent(roads.cache.bytes) else panic("a column is an ancestor"))
  }

  upper = copy shape.name(roads.cache.bytes, shape.depth(roads.cache.bytes, 0) - depth)
  if reach.climbs { Ends { from: lower, to: upper } } else { Ends { from: upper, to: lower } }
}

// Returns a street as a line of a map.
pub fn map_line(name: [u8], ends: Ends, times: PackedTimes) -> List<u8> {
  (arrow, back) = if times.is_one_way() {
    (" -> ", "")
  } else {
    (" <-> ", " {travel_times.spell_time(times.unpack().backward)}")
  }

  concat([
    name,
    " ",
    ends.from,
    arrow,
    ends.to,
    " {travel_times.spell_time(times.unpack().forward)}{back}\n",
  ])
}
