import ./plain_hierarchy as plain
import ./road_map
import ./samples { Road }

fn expect_plain_shortcuts(text: Str) {
  map = road_map.parse(text)
  built = of(map)
  rows = plain.build(map).rows

  // The plain version numbers junctions by their precedence.
  var plain_ranks = List<u32>()
  for group in 0..built.group_count() {
    expect 1 <= built.members(group) <= max_members
    for member in 0..built.members(group) {
      plain_ranks.push(built.precedence(group) + u32(member))
    }
  }

  expect plain_ranks.size == rows.size
  var links = List.filled(rows.size, List<u32>())
  for rank, group in built.group_of {
    later = List.filled_by(built.first(group + 1) - rank - 1, i => u32(rank + 1 + i))
    expect (later + built.boundary(group)).map(upper => (plain_ranks[upper], built.depths[upper]))
      == rows[plain_ranks[rank]].map(shortcut => (shortcut.upper, shortcut.upper_depth))

    // A junction follows its last child, or else ends a tree that's no shallower.
    expect rank == 0 or built.depths[rank - 1] <= built.depths[rank] + 1
    if rank == built.first(group) {
      for upper in built.boundary(group) { links[upper].push(group) }
    }
  }

  for rank, groups in links {
    expect built.links.get(rank) == groups.sorted_by(group => built.precedence(group))
  }

  for number, street in built.map.streets {
    expect built.junctions[street.from] == map.streets[number].from
    expect built.junctions[street.to] == map.streets[number].to
    expect built.streets.get(min(street.from, street.to)).has(u32(number))
  }
}

test "a small map has the plain version's shortcuts" (roads: List<Road>) {
  expect_plain_shortcuts(samples.map_text(roads))
}

test "so has a patchy grid" (seed: u32, side: samples.Side) {
  expect_plain_shortcuts(samples.patchy_text(side, seed))
}

test "so has a grid whose cuts need several groups" {
  expect_plain_shortcuts(samples.grid_text(20))
}
