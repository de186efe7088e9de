import ./building
import ./hierarchy
import ./plain_ranking
import ./road_map
import ./samples { Road }

// The plain version's ranks are the precedences.
fn ranked_junctions(map: RoadMap) -> List<u32> {
  ranking = rank(map)
  var junctions = copy ranking.order
  for i, junction in ranking.order { junctions[ranking.precedence[i]] = junction }
  junctions
}

fn ranked_names(text: Str) -> List<Text> {
  map = road_map.parse(text)
  ranked_junctions(map).map(junction => map.junctions.get(junction).utf8_lossy())
}

test "every junction gets one rank" (roads: List<Road>) {
  map = road_map.parse(samples.map_text(roads))
  expect ranked_junctions(map).sorted() == List.filled_by(map.junctions.count(), i => u32(i))
}

test "the bridge between two towns ranks highest" {
  var text =
    "west w0 <-> bridge 1\nwest2 w1 <-> bridge 1\neast e0 <-> bridge 1\neast2 e1 <-> bridge 1\n"
  for town in ["w", "e"] {
    for a in 0..6 {
      for b in 0..a { text.add("{town}{a}-{b} {town}{a} <-> {town}{b} 1\n") }
    }
  }

  expect ranked_names(text).last() == "bridge"
}

test "a grid is cut by no more junctions than it is wide" {
  var spill = List<u32>(), scratch = List.filled(scratch_per_node * 144, u32(0))
  var nodes = whole(road_map.parse(samples.grid_text(12)), edit spill)
  cut = cuts.smallest_cut(nodes, spill, edit scratch)
  expect cut.size <= 12

  bounds = cells.split(
    edit nodes,
    spill,
    cut,
    edit scratch[..720],
    edit scratch[720..864],
    edit scratch[864..],
  ).bounds
  for i in 1..bounds.size { expect bounds[i] - bounds[i - 1] <= 108 }
}

fn shortcuts_in(text: Str) -> Int {
  building.plan_for(hierarchy.of(road_map.parse(text))).contents.shortcuts
}

// If the depot ranks highest, it adds at most one shortcut for each other junction.
test "a depot with streets all over a grid doesn't multiply its shortcuts" {
  grid = samples.grid_text(60)
  expect shortcuts_in(grid + samples.spokes_text("depot", 1000, 60, 1))
    <= shortcuts_in(grid) * 5 / 4 + 60 * 60
}

type Spokes = Int where 0 <= it <= 1500
type Depots = List<Spokes> where it.size <= 4

fn grid_with_depots(side: Int, depots: [Spokes], seed: Int) -> Text {
  var text = samples.grid_text(side)
  for i, count in depots {
    text.add(samples.spokes_text("depot{i}", count, side, seed + i))
  }

  text
}

// The quarter allows for a grid that's cut a little differently.
test "nor do a few, however many streets each has" (depots: Depots, seed: u32) {
  expect shortcuts_in(grid_with_depots(40, depots, seed))
    <= shortcuts_in(samples.grid_text(40)) * 5 / 4 + depots.size * 40 * 40
}

fn expect_plain_ranks(text: Str) {
  map = road_map.parse(text)
  expect ranked_junctions(map) == plain_ranking.ranked_junctions(map)
}

test "a small map is ranked as the plain version ranks it" (roads: List<Road>) {
  expect_plain_ranks(samples.map_text(roads))
}

test "so is a patchy grid, with some busy junctions" (seed: u32, side: samples.Side) {
  expect_plain_ranks(samples.patchy_text(side, seed))
}

test "so is a grid with depots" (depots: Depots, seed: u32, side: samples.Side) {
  expect_plain_ranks(grid_with_depots(side, depots, seed))
}

test "so is a map that's large enough to share between cores" {
  expect_plain_ranks(samples.patchy_text(70, 1))
}
