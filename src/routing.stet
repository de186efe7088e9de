// Finds a quickest route, and replaces each of its shortcuts with the streets that it stands for.
import ./hops { Course, Hop, Junction, Stage }
import ./name_index { NamePosition }
import ./page { Damage }
import ./records { Direction, Reach, Shape }
import ./search
import ./store { Store }
import ./travel_times { Seconds, Times }
import ./vias
import ./widths { Narrow, Wide, Width, load }

// One street of a route. Its name is in the store's cache, from `name_start` to `name_end`.
// `course` has the street's own two ends, in the order that it's driven.
pub data Leg {
  name_start: Size,
  name_end: Size,
  seconds: Seconds,
  to: Junction,
  course: ProofOnly<Course?>,
}

// Each leg's street leads from the junction where the last one ended, to the one that the leg
// names.
spec fn join_up(legs: [Leg]) -> Bool {
  every i, leg in legs {
    leg.course is some(course)
      and course.end.is_at(leg.to)
      and (i == 0
        or (legs[i - 1].course is some(earlier) and course.follows(earlier, legs[i - 1].to)))
  }
}

// A route is good until the store's cache is trimmed.
pub data Route { seconds: Int, legs: List<Leg> }

pub inline fn Leg.street_name(self, roads: Store) -> [u8] {
  from roads

  roads.cache.bytes[@name_start..@name_end]
}

pub fn Leg.end_name(self, roads: Store) -> [u8] {
  from roads

  bytes = roads.cache.bytes[..]
  if roads.contents.is_wide {
    records.shape_at<Wide>(bytes, @to.shape_at).name(bytes, @to.member)
  } else {
    records.shape_at<Narrow>(bytes, @to.shape_at).name(bytes, @to.member)
  }
}

// Returns none if there's no route. The route is checked against its streets before it's returned.
pub fn quickest(edit roads: Store, from: NamePosition, to: NamePosition) -> Route? {
  claim if succeeds and result is some(found) {
    join_up(found.legs) and found.legs.sum(leg => leg.seconds) == found.seconds
  }

  if roads.contents.is_wide {
    route<Wide>(edit roads, from, to)
  } else {
    route<Narrow>(edit roads, from, to)
  }
}

fn route<W: Width>(edit roads: Store, from: NamePosition, to: NamePosition) -> Route? {
  (seconds, stages) = try search.quickest<W>(edit roads, from, to)
  legs = unpack(edit roads, stages)
  if legs.sum(leg => leg.seconds) != seconds { fail Damage.out_of_step }
  Route { seconds, legs }
}

// A way that's yet to be unpacked, and its place in the route.
data Stretch<W: Width> { hop: Hop<W>, via_at: Size, place: u32 }

// A way that goes through `lower`. Its own lower end is in the column `near` of that group. If
// there's a `link_at`, those two are yet to be read from there.
data Split { stretch: u32, lower: Junction, link_at: Size, near: u32 }

// A way that's one of its group's streets.
data Arrival { stretch: u32, street: u32, times_at: Size }

// The places make a linked list, so that a way can be split where it is.
data LegPlace { leg: Leg, next: u32, course: ProofOnly<Course> }

const nowhere = u32.max_value()

spec fn are_linked(places: [LegPlace]) -> Bool {
  places.size <= nowhere and every place in places {
    place.course.end.is_at(place.leg.to)
      and (place.leg.course is none or place.leg.course == place.course)
      and (place.next == nowhere
        or (place.next < places.size
          and places[place.next].course.follows(place.course, place.leg.to)))
  }
}

spec fn Stretch.fits(self, places: [LegPlace]) -> Bool {
  @place < places.size and places[@place].course == @hop.course()
}

// Each stretch has a place of its own.
spec fn are_placed<W: Width>(stretches: [Stretch<W>], places: [LegPlace]) -> Bool {
  every i, way in stretches {
    way.fits(places) and every earlier in 0..i { stretches[earlier].place != way.place }
  }
}

// Each place has its street, or a stretch that will give it one.
spec fn are_provided_for<W: Width>(places: [LegPlace], stretches: [Stretch<W>]) -> Bool {
  every at, place in places {
    place.leg.course is not none or any way in stretches { way.place == at }
  }
}

spec fn are_in_order(splits: [Split], count: Int) -> Bool {
  every i, way in splits {
    way.stretch < count and every earlier in 0..i { splits[earlier].stretch < way.stretch }
  }
}

// Nearly every step here misses the processor's cache. So the ways are unpacked side by side, a
// level at a time, and what a step will read is fetched by the one before.
fn unpack<W: Width>(edit roads: Store, stages: [Stage<W>]) -> List<Leg> {
  require stages.size < nowhere
  proved require hops.join_up(stages)
  claim if succeeds { join_up(result) }

  var places = List<LegPlace>(), stretches = List<Stretch<W>>(), halves = List<Stretch<W>>()
  var splits = List<Split>(), arrivals = List<Arrival>()
  places.reserve(1024)
  stretches.reserve(256)
  halves.reserve(256)
  splits.reserve(256)
  arrivals.reserve(256)
  for at, stage in stages {
    invariant places.size == at and stretches.size == at
    invariant every i in 0..at {
      stretches[i].place == i
        and stretches[i].hop == stages[i].hop
        and places[i].course == stages[i].hop.course()
        and places[i].leg.to == stages[i].to
        and places[i].leg.course is none
        and places[i].next == if i + 1 < stages.size { i + 1 } else { nowhere }
    }

    next = if at + 1 < stages.size { u32(at + 1) } else { nowhere }
    places.push(LegPlace { leg: leg_to(stage.to), next, course: proof_only(stage.hop.course()) })
    table_at = roads.table(stage.hop.shape).at
    stretches.push(stretch(roads.cache.bytes, stage.hop, table_at, at))
  }

  while not stretches.is_empty() {
    invariant are_linked(places), are_placed(stretches, places), are_provided_for(places, stretches)

    sort_out(edit roads, stretches, edit splits, edit arrivals)
    follow_links<W>(edit roads, edit splits)
    set_streets(roads.cache.bytes, stretches, arrivals, edit places)
    halve_all(edit roads, stretches, splits, edit places, edit halves)
    swap(edit stretches, edit halves)
  }

  legs_in_order(places)
}

inline fn sort_out<W: Width>(
  edit roads: Store,
  stretches: [Stretch<W>],
  edit splits: List<Split>,
  edit arrivals: List<Arrival>,
) {
  claim if succeeds { are_sorted_out(splits, arrivals, stretches.size) }

  splits.clear()
  arrivals.clear()
  for i, way in stretches {
    invariant are_sorted_out(splits, arrivals, i)

    match vias.via_of<W>(load(roads.cache.bytes, way.via_at, W.small)) {
      :nothing => fail Damage.out_of_step
      :street(street) => {
        times_at = roads.cache.locate(roads.pager, way.hop.shape.times_address(roads.cache.bytes))
        roads.cache.bytes.prefetch(times_at + street * records.times_size)
        roads.cache.bytes.prefetch(way.hop.shape.link_at(0))
        arrivals.push(Arrival { stretch: u32(i), street: u32(street), times_at })
      }
      :junction(link, member) =>
        splits.push(split(roads.cache.bytes, u32(i), way.hop, link, member))
    }
  }
}

spec fn are_sorted_out(splits: [Split], arrivals: [Arrival], count: Int) -> Bool {
  are_in_order(splits, count) and every i in 0..count {
    (any way in splits { way.stretch == i }) or any way in arrivals { way.stretch == i }
  }
}

inline fn follow_links<W: Width>(edit roads: Store, edit splits: [Split]) {
  claim if succeeds {
    every i, way in splits { way.stretch == (old splits)[i].stretch }
  }

  for edit way in splits {
    if way.link_at == 0 { continue }
    link = records.link_at<W>(roads.cache.bytes, way.link_at)
    (way.lower.shape_at, way.near) = (roads.cache.locate(roads.pager, link.group), link.column)
    roads.cache.bytes.prefetch(way.lower.shape_at)
    roads.cache.bytes.prefetch(way.lower.shape_at + 63)
  }
}

inline fn set_streets<W: Width>(
  bytes: [u8],
  stretches: [Stretch<W>],
  arrivals: [Arrival],
  edit places: [LegPlace],
) {
  proved require are_linked(places)
    and are_placed(stretches, places)
    and are_provided_for(places, stretches)
  claim if succeeds {
    are_linked(places) and are_placed(stretches, places) and are_provided_for(places, stretches)
  }

  claim if succeeds { have_streets(stretches, arrivals, places) }

  for i, arrival in arrivals {
    invariant are_linked(places), are_placed(stretches, places), are_provided_for(places, stretches)
    invariant have_streets(stretches, arrivals[..i], places)

    way = stretches[arrival.stretch]
    set_street(bytes, way.hop, arrival.street, arrival.times_at, edit places[way.place].leg)
  }
}

spec fn have_streets<W: Width>(
  stretches: [Stretch<W>],
  arrivals: [Arrival],
  places: [LegPlace],
) -> Bool {
  every arrival in arrivals {
    stretches.get(arrival.stretch) is some(way)
      and places.get(way.place) is some(place)
      and place.leg.course is not none
  }
}

// Each place has its street, one of the halves, or a split from `first` on.
spec fn are_accounted_for<W: Width>(
  places: [LegPlace],
  halves: [Stretch<W>],
  stretches: [Stretch<W>],
  splits: [Split],
  first: Int,
) -> Bool {
  every at, place in places {
    place.leg.course is not none
      or (any half in halves { half.place == at })
      or any i in max(first, 0)..splits.size {
        stretches.get(splits[i].stretch) is some(way) and way.place == at
      }
  }
}

inline fn halve_all<W: Width>(
  edit roads: Store,
  stretches: [Stretch<W>],
  splits: [Split],
  edit places: List<LegPlace>,
  edit halves: List<Stretch<W>>,
) {
  proved require are_linked(places)
    and are_placed(stretches, places)
    and are_in_order(splits, stretches.size)
  proved require are_accounted_for(places, [], stretches, splits, 0)
  claim if succeeds {
    are_linked(places) and are_placed(halves, places) and are_provided_for(places, halves)
  }

  halves.clear()
  for i, way in splits {
    invariant are_linked(places), are_placed(halves, places)
    invariant every later in i..splits.size { stretches[splits[later].stretch].fits(places) }
    invariant every later in i..splits.size {
      every half in halves { half.place != stretches[splits[later].stretch].place }
    }

    invariant are_accounted_for(places, halves, stretches, splits, i)

    whole = stretches[way.stretch]
    shape = records.shape_at<W>(roads.cache.bytes, way.lower.shape_at)
    table_at = roads.table(shape).at
    (down, up) = halves_of(roads.cache.bytes, whole.hop, shape, way)
    split_place(
      edit places,
      whole.place,
      way.lower,
      proof_only(down.course()),
      proof_only(up.course()),
    )
    halves.push(stretch(roads.cache.bytes, down, table_at, whole.place))
    halves.push(stretch(roads.cache.bytes, up, table_at, places.size - 1))
  }
}

inline fn halves_of<W: Width>(
  bytes: [u8],
  whole: Hop<W>,
  shape: Shape<W>,
  way: Split,
) -> (Hop<W>, Hop<W>) {
  proved require shape.at == way.lower.shape_at
  claim if succeeds {
    whole.course().splits_into(result.0.course(), way.lower, result.1.course())
  }

  near = Int(way.near)
  if shape.depth(bytes, near) != whole.lower_depth { fail Damage.out_of_step }
  far = shape.column_of(bytes, whole.upper_depth, near + 1) else fail Damage.out_of_step
  (from, to) = if whole.direction is :up { (near, far) } else { (far, near) }
  (
    Hop.new(bytes, shape, :down, way.lower.member, from),
    Hop.new(bytes, shape, :up, way.lower.member, to),
  )
}

// The first half keeps the place, and the second has a new one.
inline fn split_place(
  edit places: List<LegPlace>,
  at: u32,
  middle: Junction,
  first: ProofOnly<Course>,
  second: ProofOnly<Course>,
) {
  require places.size < nowhere
  proved require are_linked(places)
    and at < places.size
    and places[at].course.splits_into(first, middle, second)
  claim are_linked(places) and places.size == old places.size + 1
  claim places[at].course == first and places[places.size - 1].course == second
  claim every other in 0..old places.size { other == at or places[other] == (old places)[other] }

  places.push(LegPlace { leg: leg_to(places[at].leg.to), next: places[at].next, course: second })
  places[at] = LegPlace { leg: leg_to(middle), next: u32(places.size - 1), course: first }
}

inline fn legs_in_order(places: [LegPlace]) -> List<Leg> {
  proved require are_linked(places) and every place in places { place.leg.course is not none }
  claim join_up(result)

  var legs = List<Leg>(), at: u32 = 0
  legs.reserve(places.size)
  for _ in 0..places.size {
    invariant if legs.last() is some(last) and at < places.size {
      last.course is some(course) and places[at].course.follows(course, last.to)
    }

    legs.push(places[at].leg)
    at = places[at].next
  }

  legs
}

inline fn leg_to(to: Junction) -> Leg {
  Leg { name_start: 0, name_end: 0, seconds: 0, to, course: proof_only(none) }
}

inline fn stretch<W: Width>(bytes: [u8], hop: Hop<W>, table_at: Size, place: Int) -> Stretch<W> {
  table = hop.shape.table_at(table_at)
  via_at = Size(table.via_at(table.way(hop.direction, hop.member, hop.column)))
  bytes.prefetch(via_at)
  bytes.prefetch(hop.shape.link_ends_at())
  Stretch<W> { hop, via_at, place: u32(place) }
}

inline fn split<W: Width>(bytes: [u8], index: u32, way: Hop<W>, link: Int, member: Int) -> Split {
  at = way.shape.link_at(way.shape.links_of(bytes, way.member).0 + link)
  link_at = if link == vias.own_link<W>() { 0 } else { Size(at) }
  bytes.prefetch(link_at)
  lower = Junction { shape_at: way.shape.at, member: u32(member) }
  Split { stretch: index, lower, link_at, near: way.member }
}

inline fn set_street<W: Width>(
  bytes: [u8],
  way: Hop<W>,
  street: Int,
  times_at: Size,
  edit leg: Leg,
) {
  // The street joins the way's two ends, so the way's course is its own.
  claim if succeeds {
    way.shape.streets_of(bytes, way.member).0 <= street < way.shape.streets_of(bytes, way.member).1
      and way.shape.reach(bytes, street).column == way.column
      and leg.course == way.course()
  }

  (first, end) = way.shape.streets_of(bytes, way.member)
  if not (first <= street < end) { fail Damage.out_of_step }
  times = records.street_times(bytes, times_at, street).unpack()
  leg.seconds = seconds_along(way.shape.reach(bytes, street), times, way.column, way.direction)
    else fail Damage.out_of_step
  (name_start, name_end) = way.shape.name_span(bytes, Int(way.shape.members) + street)
  (leg.name_start, leg.name_end) = (Size(name_start), Size(name_end))
  leg.course = proof_only(way.course())
  bytes.prefetch(name_start)
}

// Returns none if the street can't be driven between its lower end and this column, in this
// direction.
inline fn seconds_along(reach: Reach, times: Times, column: Int, direction: Direction) -> Seconds? {
  // A leg follows its street in a direction that's open, and takes that direction's time.
  claim if result is some(seconds) {
    reach.column == column and match (direction, reach.climbs) {
      (:up, true) | (:down, false) => times.forward == seconds
      (:up, false) | (:down, true) => times.backward == seconds
    }
  }

  if reach.column != column { return none }
  try if reach.climbs == (direction is :up) { times.forward } else { times.backward }
}
