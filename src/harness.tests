// Builds stores, and compares them with the plain version.
import ./building
import ./freshness { Snapshot }
import ./hierarchy
import ./model { Lane }
import ./name_index { NamePosition }
import ./new_pages
import ./opening
import ./pager { Pager }
import ./plain_hierarchy as plain
import ./plain_routing
import ./plain_ways { Way }
import ./rebuilding
import ./records { Direction, Shape }
import ./road_map
import ./routing
import ./store { Store }
import ./target { Target }
import ./vias
import ./widths { Narrow, Wide, Width }
import ./writer { Writer }

pub fn build(folder: Path, text: Str, is_wide: Bool = false) {
  built = hierarchy.of(road_map.parse(text))
  plan = if is_wide { building.plan_wide(built) } else { building.plan_for(built) }
  new_pages.create(folder, plan.root(), (edit draft) => building.fill(edit draft, built, plan))
}

pub fn open_to_read(folder: Path) -> Pager { take Snapshot.of(folder).pages }

pub fn open_to_update(folder: Path) -> (Writer, Pager) { Target.of(folder).open() }

pub fn to_update(folder: Path) -> (Writer, Store) {
  var (writer, pages) = open_to_update(folder)
  roads = opening.to_update(edit writer, pages)
  (writer, roads)
}

pub fn widen(folder: Path) -> Store {
  var (writer, roads) = to_update(folder)
  rebuilding.widen(edit writer, roads)
}

// Every junction, street and shortcut has to be the same, and each way has to go the same way.
pub fn expect_plain_contents(folder: Path, expected: plain.Hierarchy) {
  var roads = Store.of(open_to_read(folder))
  expect (roads.contents.junctions, roads.contents.streets)
    == (expected.rows.size, expected.streets.size)
  expect roads.contents.shortcuts == expected.rows.sum(row => row.size)
  expect roads.contents.total_seconds == expected.streets.sum(
    street => max(Int(street.times.forward else 0), street.times.backward else 0)
  )
  if roads.contents.is_wide {
    expect_groups<Wide>(edit roads, expected)
    expect_sound_outlines<Wide>(edit roads)
  } else {
    expect_groups<Narrow>(edit roads, expected)
    expect_sound_outlines<Narrow>(edit roads)
  }
}

// The search's proof supposes this of every group, in readings.stet.
fn expect_sound_outlines<W: Width>(edit roads: Store) {
  var group_of_depth = Map<Int, Size>()
  for address in reverse roads.groups<W>() {
    shape = roads.shape<W>(address)
    (bytes, members) = (roads.cache.bytes[..], Int(shape.members))
    deepest = shape.depth(bytes, 0)
    expect shape.parent(bytes) == group_of_depth.get(deepest - members)
    expect if shape.parent(bytes) is some(parent) {
      parent > address
    } else {
      deepest - members == -1
    }

    for member in 0..members {
      expect shape.depth(bytes, member) == deepest - member
      group_of_depth[deepest - member] = address
    }

    for column in members..Int(shape.columns) {
      expect shape.depth(bytes, column) <= deepest - members
    }
  }
}

fn expect_groups<W: Width>(edit roads: Store, expected: plain.Hierarchy) {
  var ancestors = Map<Int, u32>(), junctions = 0, streets = 0
  for address in reverse roads.groups<W>() {
    shape = roads.shape<W>(address)
    for member in reverse 0..Int(shape.members) {
      // The plain version numbers junctions by their precedence.
      rank = shape.precedence(roads.cache.bytes) + u32(member)
      ancestors[shape.depth(roads.cache.bytes, member)] = rank
      junctions += 1
      expect shape.name(roads.cache.bytes, member) == expected.junctions[rank].bytes
      found = roads.find_junction(expected.junctions[rank])
      expect found?.group == address and found?.index == u32(member)

      var row = List<plain.Shortcut>()
      for column in member + 1..Int(shape.columns) {
        depth = shape.depth(roads.cache.bytes, column)
        up = way_of(edit roads, expected, shape, :up, member, column)
        down = way_of(edit roads, expected, shape, :down, member, column)
        row.push(plain.Shortcut { upper: ancestors[depth], upper_depth: u32(depth), up, down })
      }

      expect row == expected.rows[rank]

      (first, end) = shape.streets_of(roads.cache.bytes, member)
      for i in first..end {
        street = expected.streets[street_number(roads, expected, shape, i)]
        reach = shape.reach(roads.cache.bytes, i)
        times = store.street_times(roads.pager, edit roads.cache, shape, i)
        upper = ancestors[shape.depth(roads.cache.bytes, reach.column)]
        expect (street.from, street.to) == if reach.climbs { (rank, upper) } else { (upper, rank) }
        expect times.unpack() == street.times and times.is_one_way() == street.is_one_way
        expect reach.is_one_way == street.is_one_way
        position =
          roads.contents.street_index<W>().find<W>(roads.pager, edit roads.cache, street.name)
        expect position?.group == address and position?.index == shape.members + u32(i)
        streets += 1
      }
    }
  }

  expect (junctions, streets) == (expected.rows.size, expected.streets.size)
}

fn street_number<W: Width>(
  roads: Store,
  expected: plain.Hierarchy,
  shape: Shape<W>,
  street: Int,
) -> u32 {
  name = shape.name(roads.cache.bytes, Int(shape.members) + street)
  u32(
    expected.streets.find_where(each => each.name.bytes == name) else panic("it isn't in the map")
  )
}

fn way_of<W: Width>(
  edit roads: Store,
  expected: plain.Hierarchy,
  shape: Shape<W>,
  direction: Direction,
  member: Int,
  column: Int,
) -> Way {
  table = roads.table(shape)
  key = table.key(roads.cache.bytes, table.way(direction, member, column))
  via: plain_ways.Via = match vias.via_of<W>(W.tie_of(key)) {
    :nothing => :nothing
    :street(street) => :street(street_number(roads, expected, shape, street))
    :junction(link, lower_member) => {
      lower = if link == vias.own_link<W>() {
        shape
      } else {
        roads.shape<W>(
          shape.link(roads.cache.bytes, shape.links_of(roads.cache.bytes, member).0 + link).group
        )
      }

      :junction(lower.precedence(roads.cache.bytes) + u32(lower_member))
    }
  }

  Way { time: if W.time_of(key) == W.blocked { plain_ways.blocked } else { W.time_of(key) }, via }
}

fn position_of(edit roads: Store, name: Str) -> NamePosition {
  roads.find_junction(name) else panic("it's in the map")
}

// Checks the routes from every `stride`th junction to every junction. Each has to take the model's
// time, and be the very route that the plain version picks.
pub fn expect_quickest_routes(folder: Path, map: Str, stride: Int = 1) {
  var roads = Store.of(open_to_read(folder))
  built = plain.build(road_map.parse(map))
  (names, lanes) = (built.junctions, model.lanes_of(map))
  open_lanes = Set.of(lanes)

  for from in 0..names.size by stride {
    least = model.times_from(lanes, names[from])
    for to in 0..names.size {
      (start, end) = (position_of(edit roads, names[from]), position_of(edit roads, names[to]))
      found = routing.quickest(edit roads, start, end)
      expect found?.seconds == least.get(names[to])
      route = found else continue

      var passed: List<Text> = [names[from]], streets = List<Text>()
      for leg in route.legs {
        (street, reached) = (leg.street_name(roads).utf8_lossy(), leg.end_name(roads).utf8_lossy())
        expect open_lanes.has(Lane {
          street,
          from: passed[passed.size - 1],
          to: reached,
          seconds: leg.seconds,
        })

        expect not passed.has(reached)
        passed.push(reached)
        streets.push(street)
      }

      expect passed.last() == names[to] and route.legs.sum(leg => leg.seconds) == route.seconds
      expect streets == plain_routing.streets(built, from, to)
    }
  }
}
