import /src/samples { Road }

// The quickest path whose inner junctions all rank below both ends, by relaxing every street.
fn time_through_lower(streets: [Street], from: Int, to: Int) -> Int? {
  var best = Map<Int, Int>()
  best[from] = 0
  for _ in 0..8 {
    for street in streets {
      for (start, end, time) in [
        (Int(street.from), Int(street.to), street.times.forward),
        (Int(street.to), Int(street.from), street.times.backward),
      ] {
        if start != from and start >= min(from, to) { continue }
        total = (best.get(start) else continue) + (time else continue)
        if best.get(end) is some(known) and known <= total { continue }
        best[end] = total
      }
    }
  }

  try best.get(to)
}

fn open_time(way: Way) -> Int? {
  if way.time == blocked { none } else { way.time }
}

test "each shortcut is the best path through lower junctions" (roads: List<Road>) {
  built = build(road_map.parse(samples.map_text(roads)))
  for lower, row in built.rows {
    for upper in lower + 1..built.rows.size {
      shortcut = row.first_where(each => each.upper == upper) else Shortcut { upper: u32(upper) }
      expect open_time(shortcut.up) == time_through_lower(built.streets, lower, upper)
      expect open_time(shortcut.down) == time_through_lower(built.streets, upper, lower)
    }
  }
}

test "ranking keeps each street between its own junctions" (roads: List<Road>) {
  built = build(road_map.parse(samples.map_text(roads)))
  expect built.streets.size == roads.size
  for i, road in roads {
    street = built.streets.first_where(each => each.name == "s{i}") else panic("it was lost")
    expect built.junctions[street.from] == "j{road.from}"
    expect built.junctions[street.to] == "j{road.to}"
  }
}

test "a junction's shortcuts lead to its ancestors, and give their depths" (roads: List<Road>) {
  rows = build(road_map.parse(samples.map_text(roads))).rows
  for rank, row in rows {
    var ancestors = List<u32>(), at = rank
    while rows[at].first() is some(to_parent) {
      ancestors.insert(0, to_parent.upper)
      at = to_parent.upper
    }

    for shortcut in row { expect ancestors[shortcut.upper_depth] == shortcut.upper }
  }
}
