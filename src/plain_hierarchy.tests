// The plain version of hierarchy.stet and ways.stet, which works out every shortcut of a map in
// memory.
//
// Two junctions have a shortcut if some path joins them through junctions that rank below both,
// whatever its times. So a change of time never adds or removes a shortcut.
import ./plain_ranking
import ./plain_ways { Time, Way, blocked, chain, no_way }
import ./road_map { RoadMap }
import ./samples { Road }
import ./travel_times { Seconds, Times }

// A shortcut belongs to its lower junction. `up` leads from there to `upper`, and `down` back.
//
// A junction's parent is the lowest one that it has a shortcut up to, and all the others are
// ancestors of that. `upper_depth` is how many ancestors `upper` has.
pub data Shortcut { upper: u32, upper_depth: u32 = 0, up: Way = no_way, down: Way = no_way }

pub data Street { name: Text, from: u32, to: u32, is_one_way: Bool, times: Times }

// Here a junction's number is its rank. Streets are in the order of their lower junctions, and
// rows[rank] has a junction's shortcuts in the order of their upper junctions.
pub data Hierarchy { junctions: List<Text>, streets: List<Street>, rows: List<List<Shortcut>> }

pub fn build(map: RoadMap) -> Hierarchy {
  order = plain_ranking.ranked_junctions(map)
  var rank_of = List.filled(order.size, u32(0))
  for rank, junction in order { rank_of[junction] = u32(rank) }

  var streets = List.filled_by(map.streets.size, number => Street {
    name: map.street_names.get(number).utf8_lossy(),
    from: rank_of[map.streets[number].from],
    to: rank_of[map.streets[number].to],
    is_one_way: map.streets[number].times.is_one_way(),
    times: map.streets[number].times.unpack(),
  })

  streets.sort_by_int(street => min(street.from, street.to))
  rows = shortcuts_for(order.size, streets)
  Hierarchy {
    junctions: order.map(junction => map.junctions.get(junction).utf8_lossy()),
    streets,
    rows,
  }
}

// Returns the rows for streets whose junctions are ranks.
pub fn shortcuts_for(junction_count: Size, streets: [Street]) -> List<List<Shortcut>> {
  var rows = blank_rows(junction_count, streets)
  for number, street in streets {
    if street.from == street.to { continue }
    edit row = rows[min(street.from, street.to)]
    upper = max(street.from, street.to)
    at = row.partition_point(shortcut => shortcut.upper < upper)
    row[at].consider(ways_along(u32(number), street.from < street.to, street.times))
  }

  // A row is final once every row below it has offered its ways.
  for rank in 0..junction_count {
    row = replace(edit rows[rank], [])
    for i, near in row {
      offer_ways(u32(rank), near, row[i + 1..], edit rows[near.upper])
    }

    rows[rank] = row
  }

  rows
}

// A junction's upper neighbors all need shortcuts to each other. It's enough to hand them to the
// lowest of them, which hands them on in its turn.
fn blank_rows(junction_count: Size, streets: [Street]) -> List<List<Shortcut>> {
  var uppers = List.filled(junction_count, List<u32>())
  for street in streets {
    if street.from == street.to { continue }
    uppers[min(street.from, street.to)].push(max(street.from, street.to))
  }

  var rows = List<List<Shortcut>>()
  for rank in 0..junction_count {
    var list = replace(edit uppers[rank], [])
    list.sort()
    list.dedup()
    if list.first() is some(parent) { uppers[parent].extend(list[1..]) }
    rows.push(list.map(upper => Shortcut { upper }))
  }

  var depths = List.filled(junction_count, u32(0))
  for rank, edit row in reverse rows {
    for edit shortcut in row { shortcut.upper_depth = depths[shortcut.upper] }
    if row.first() is some(to_parent) { depths[rank] = to_parent.upper_depth + 1 }
  }

  rows
}

// Offers the ways through junction `rank` to the shortcuts of its neighbor, `near.upper`.
fn offer_ways(rank: u32, near: Shortcut, farther: [Shortcut], edit row: [Shortcut]) {
  var at = 0
  for far in farther {
    while row[at].upper != far.upper { at += 1 }
    row[at].consider(ways_through(rank, near, far))
  }
}

fn time_of(seconds: Seconds?) -> Time { seconds else blocked }

// The ways up and down a street. It `climbs` if it's listed from its lower junction to its upper.
pub fn ways_along(number: u32, climbs: Bool, times: Times) -> (Way, Way) {
  forward = Way { time: time_of(times.forward), via: :street(number) }
  backward = Way { time: time_of(times.backward), via: :street(number) }
  if climbs { (forward, backward) } else { (backward, forward) }
}

// The ways up from `near.upper` to `far.upper` and back down, through the junction that has both of
// these shortcuts.
pub inline fn ways_through(rank: u32, near: Shortcut, far: Shortcut) -> (Way, Way) {
  up = Way { time: chain(near.down.time, far.up.time), via: :junction(rank) }
  down = Way { time: chain(far.down.time, near.up.time), via: :junction(rank) }
  (up, down)
}

pub inline fn Shortcut.consider(edit self, offer: (Way, Way)) {
  @up.consider(offer.0)
  @down.consider(offer.1)
}

// The quickest path whose inner junctions all rank below both ends, by relaxing every street.
fn time_through_lower(streets: [Street], from: Int, to: Int) -> Int? {
  var best = Map<Int, Int>()
  best[from] = 0
  for _ in 0..8 {
    for street in streets {
      for (start, end, time) in [
        (Int(street.from), Int(street.to), street.times.forward),
        (Int(street.to), Int(street.from), street.times.backward),
      ] {
        if start != from and start >= min(from, to) { continue }
        total = (best.get(start) else continue) + (time else continue)
        if best.get(end) is some(known) and known <= total { continue }
        best[end] = total
      }
    }
  }

  try best.get(to)
}

fn open_time(way: Way) -> Int? {
  if way.time == blocked { none } else { way.time }
}

test "each shortcut is the best path through lower junctions" (roads: List<Road>) {
  built = build(road_map.parse(samples.map_text(roads)))
  for lower, row in built.rows {
    for upper in lower + 1..built.rows.size {
      shortcut = row.first_where(each => each.upper == upper) else Shortcut { upper: u32(upper) }
      expect open_time(shortcut.up) == time_through_lower(built.streets, lower, upper)
      expect open_time(shortcut.down) == time_through_lower(built.streets, upper, lower)
    }
  }
}

test "ranking keeps each street between its own junctions" (roads: List<Road>) {
  built = build(road_map.parse(samples.map_text(roads)))
  expect built.streets.size == roads.size
  for i, road in roads {
    street = built.streets.first_where(each => each.name == "s{i}") else panic("it was lost")
    expect built.junctions[street.from] == "j{road.from}"
    expect built.junctions[street.to] == "j{road.to}"
  }
}

test "a junction's shortcuts lead to its ancestors, and give their depths" (roads: List<Road>) {
  rows = build(road_map.parse(samples.map_text(roads))).rows
  for rank, row in rows {
    var ancestors = List<u32>(), at = rank
    while rows[at].first() is some(to_parent) {
      ancestors.insert(0, to_parent.upper)
      at = to_parent.upper
    }

    for shortcut in row { expect ancestors[shortcut.upper_depth] == shortcut.upper }
  }
}

// The search's proof supposes this, and stores are compared with these rows after every update.
test "no street or way through a lower junction beats a shortcut" (seed: u32, side: samples.Side) {
  built = build(road_map.parse(samples.patchy_text(side, seed)))
  var times = Map<(u32, u32), Time>()
  for lower, row in built.rows {
    for shortcut in row {
      times[(u32(lower), shortcut.upper)] = shortcut.up.time
      times[(shortcut.upper, u32(lower))] = shortcut.down.time
    }
  }

  for street in built.streets {
    if street.from == street.to { continue }
    expect times[(street.from, street.to)] <= (street.times.forward else blocked)
    expect times[(street.to, street.from)] <= (street.times.backward else blocked)
  }

  for row in built.rows {
    for from in row {
      for to in row {
        expect from == to or times[(from.upper, to.upper)] <= from.down.time + to.up.time
      }
    }
  }
}
