// Finds a quickest route, and replaces each of its shortcuts with the streets that it stands for.
import ./name_index { Entry }
import ./page { Damage }
import ./records { Direction, Reach, Shape }
import ./road_map { Seconds, Times }
import ./search { Hop, Junction }
import ./store { Store }
import ./vias
import ./widths { Narrow, Wide, Width, load }

// One street of a route. Its name is in the store's cache, from `name_start` to `name_end`.
pub data Leg { name_start: Size, name_end: Size, seconds: Seconds, to: Junction }

// A route is good until the store's cache is trimmed.
pub data Route { seconds: Int, legs: List<Leg> }

pub inline fn Leg.street_name(self, roads: Store) -> [u8] {
  from roads

  roads.cache.bytes[@name_start..@name_end]
}

pub fn Leg.end_name(self, roads: Store) -> [u8] {
  from roads

  bytes = roads.cache.bytes[..]
  if roads.contents.is_wide {
    records.shape_at<Wide>(bytes, @to.shape_at).name(bytes, @to.member)
  } else {
    records.shape_at<Narrow>(bytes, @to.shape_at).name(bytes, @to.member)
  }
}

// Returns none if there's no route. The route is checked against its streets before it's returned.
pub fn quickest(edit roads: Store, from: Entry, to: Entry) -> Route? {
  if roads.contents.is_wide {
    route<Wide>(edit roads, from, to)
  } else {
    route<Narrow>(edit roads, from, to)
  }
}

fn route<W: Width>(edit roads: Store, from: Entry, to: Entry) -> Route? {
  (seconds, hops) = try search.quickest<W>(edit roads, from, to)
  legs = unpack(edit roads, hops)
  if legs.sum(leg => leg.seconds) != seconds { fail Damage.out_of_step }
  Route { seconds, legs }
}

// A way that's yet to be unpacked, and its place in the route.
data Stretch<W: Width> {
  shape: Shape<W>,
  via_at: Size,
  member: u32,
  column: u32,
  place: u32,
  direction: Direction,
}

// A way that goes through `lower`. Its own lower end is in the column `near` of that group. If
// there's a `link_at`, those two are yet to be read from there.
data Split {
  lower: Junction,
  link_at: Size,
  near: u32,
  far_depth: u32,
  place: u32,
  direction: Direction,
}

// The places make a linked list, so that a way can be split where it is.
data Place { leg: Leg, next: u32 }

// Nearly every step here misses the processor's cache. So the ways are unpacked side by side, a
// level at a time, and what a step will read is fetched by the one before.
fn unpack<W: Width>(edit roads: Store, hops: [Hop<W>]) -> List<Leg> {
  var places = List<Place>(), stretches = List<Stretch<W>>(), splits = List<Split>()
  var streets = List<(Stretch<W>, Int, Size)>()
  places.reserve(1024)
  stretches.reserve(256)
  splits.reserve(256)
  streets.reserve(256)
  for place, hop in hops {
    places.push(Place { leg: leg_to(hop.to), next: u32(place + 1) })
    table_at = roads.table(hop.shape).at
    stretches.push(
      stretch(roads.cache.bytes, hop.shape, table_at, hop.direction, hop.member, hop.column, place)
    )
  }

  while not stretches.is_empty() {
    for way in stretches {
      match vias.via_of<W>(load(roads.cache.bytes, way.via_at, W.small)) {
        :nothing => fail Damage.out_of_step
        :street(street) => {
          times_at = roads.cache.locate(roads.pager, way.shape.times_address(roads.cache.bytes))
          roads.cache.bytes.prefetch(times_at + street * records.times_size)
          roads.cache.bytes.prefetch(way.shape.link_at(0))
          streets.push((way, street, times_at))
        }
        :junction(link, member) => splits.push(split(roads.cache.bytes, way, link, member))
      }
    }

    for edit way in splits {
      if way.link_at == 0 { continue }
      link = records.link_at<W>(roads.cache.bytes, way.link_at)
      (way.lower.shape_at, way.near) = (roads.cache.locate(roads.pager, link.group), link.column)
      roads.cache.bytes.prefetch(way.lower.shape_at)
      roads.cache.bytes.prefetch(way.lower.shape_at + 63)
    }

    stretches.clear()
    for way in splits {
      shape = records.shape_at<W>(roads.cache.bytes, way.lower.shape_at)
      table_at = roads.table(shape).at
      far = shape.column_of(roads.cache.bytes, way.far_depth, Int(way.near) + 1)
        else fail Damage.out_of_step
      (from, to) = if way.direction is :up { (Int(way.near), far) } else { (far, Int(way.near)) }

      // The first half keeps the place, and the second has a new one.
      places.push(places[way.place])
      places[way.place] = Place { leg: leg_to(way.lower), next: u32(places.size - 1) }
      stretches.push(
        stretch(roads.cache.bytes, shape, table_at, :down, way.lower.member, from, way.place)
      )
      stretches.push(
        stretch(roads.cache.bytes, shape, table_at, :up, way.lower.member, to, places.size - 1)
      )
    }

    for (way, street, times_at) in streets {
      set_street(roads.cache.bytes, way, street, times_at, edit places[way.place].leg)
    }

    splits.clear()
    streets.clear()
  }

  var at = 0
  List.filled_by(places.size, _ => places[replace(edit at, places[at].next)].leg)
}

inline fn leg_to(to: Junction) -> Leg { Leg { name_start: 0, name_end: 0, seconds: 0, to } }

inline fn stretch<W: Width>(
  bytes: [u8],
  shape: Shape<W>,
  table_at: Size,
  direction: Direction,
  member: Int,
  column: Int,
  place: Int,
) -> Stretch<W> {
  table = shape.table_at(table_at)
  via_at = Size(table.via_at(table.way(direction, member, column)))
  bytes.prefetch(via_at)
  bytes.prefetch(shape.link_ends_at())
  Stretch<W> {
    shape,
    via_at,
    member: u32(member),
    column: u32(column),
    place: u32(place),
    direction,
  }
}

inline fn split<W: Width>(bytes: [u8], way: Stretch<W>, link: Int, member: Int) -> Split {
  at = way.shape.link_at(way.shape.links_of(bytes, way.member).0 + link)
  link_at = if link == vias.own_link<W>() { 0 } else { Size(at) }
  bytes.prefetch(link_at)
  Split {
    lower: Junction { shape_at: way.shape.at, member: u32(member) },
    link_at,
    near: way.member,
    far_depth: u32(way.shape.depth(bytes, way.column)),
    place: way.place,
    direction: way.direction,
  }
}

// The street has to join the way's two ends, and be open in its direction.
inline fn set_street<W: Width>(
  bytes: [u8],
  way: Stretch<W>,
  street: Int,
  times_at: Size,
  edit leg: Leg,
) {
  (first, end) = way.shape.streets_of(bytes, way.member)
  if not (first <= street < end) { fail Damage.out_of_step }
  times = records.street_times(bytes, times_at, street).unpack()
  leg.seconds = seconds_along(way.shape.reach(bytes, street), times, way.column, way.direction)
    else fail Damage.out_of_step
  (name_start, name_end) = way.shape.name_span(bytes, Int(way.shape.members) + street)
  (leg.name_start, leg.name_end) = (Size(name_start), Size(name_end))
  bytes.prefetch(name_start)
}

// Returns none if the street can't be driven between its lower end and this column, in this
// direction.
inline fn seconds_along(reach: Reach, times: Times, column: Int, direction: Direction) -> Seconds? {
  // A leg follows its street in a direction that's open, and takes that direction's time.
  claim if result is some(seconds) {
    reach.column == column and match (direction, reach.climbs) {
      (:up, true) | (:down, false) => times.forward == seconds
      (:up, false) | (:down, true) => times.backward == seconds
    }
  }

  if reach.column != column { return none }
  try if reach.climbs == (direction is :up) { times.forward } else { times.backward }
}
