import ./road_map
import ./samples { Road }

fn ranked_names(text: Str) -> List<Text> {
  map = road_map.parse(text)
  ranked_junctions(map).map(junction => map.junctions[junction])
}

test "every junction gets one rank" (roads: List<Road>) {
  map = road_map.parse(samples.map_text(roads))
  expect ranked_junctions(map).sorted() == List.filled_by(map.junctions.size, i => u32(i))
}

test "the bridge between two towns ranks highest" {
  var text =
    "west w0 <-> bridge 1\nwest2 w1 <-> bridge 1\neast e0 <-> bridge 1\neast2 e1 <-> bridge 1\n"
  for town in ["w", "e"] {
    for a in 0..6 {
      for b in 0..a { text.add("{town}{a}-{b} {town}{a} <-> {town}{b} 1\n") }
    }
  }

  expect ranked_names(text).last() == "bridge"
}

test "a grid is cut by no more junctions than it is wide" {
  cell = parts_of(whole(road_map.parse(samples.grid_text(12))), without: [])[0]
  cut = smallest_cut(cell.links)
  expect cut.size <= 12
  expect parts_of(cell, without: cut).all(part => part.junctions.size <= 108)
}
