// Maps for tests.
import random

// Few junctions and few times, so that maps have ties, loops and parallel streets.
pub type JunctionNumber = Int where 0 <= it < 8

pub table Pace | word: Str   | seconds: Int? {
  instant      | "0"         | 0
  quick        | "1"         | 1
  steady       | "2"         | 2
  slow         | "5"         | 5
  slowest      | "999999999" | 999_999_999
  closed       | "closed"    | none
}

// A street with no `back` is one-way.
pub data Road { from: JunctionNumber, to: JunctionNumber, pace: Pace, back: Pace? }

// Street i is named si, and junction n is named jn.
pub fn map_text(roads: [Road]) -> Text {
  var text = ""
  for i, road in roads {
    text.add(
      if road.back is some(back) {
        "s{i} j{road.from} <-> j{road.to} {road.pace.word} {back.word}\n"
      } else {
        "s{i} j{road.from} -> j{road.to} {road.pace.word}\n"
      }
    )
  }

  text
}

// Junction x,y has a street eX,Y to its east, and sX,Y to its south.
pub fn grid_text(side: Int) -> Text {
  var text = ""
  for y in 0..side {
    for x in 0..side {
      if x + 1 < side {
        text.add("e{x},{y} {x},{y} <-> {x + 1},{y} {10 + (x * 7 + y * 13) % 9}\n")
      }

      if y + 1 < side {
        text.add("s{x},{y} {x},{y} <-> {x},{y + 1} {10 + (x * 5 + y * 3) % 11}\n")
      }
    }
  }

  text
}

pub type Side = Int where 2 <= it <= 14

// A grid with gaps, one-way streets and many ties. A few streets cross the map to its first row.
pub fn patchy_text(side: Int, seed: Int) -> Text {
  var text = "", rng = random.new(seed)
  for y in 0..side {
    for x in 0..side {
      for (kind, a, b) in [("e", x + 1, y), ("s", x, y + 1), ("far", rng.below(3), 0)] {
        if a >= side or b >= side or rng.below(100) < if kind == "far" { 96 } else { 20 } {
          continue
        }

        arrow = if rng.below(8) == 0 { "->" } else { "<->" }
        text.add("{kind}{x},{y} {x},{y} {arrow} {a},{b} {rng.below(4)}\n")
      }
    }
  }

  text
}

// Streets from a junction of that name to some of a grid's, which may be anywhere.
pub fn spokes_text(hub: Str, count: Int, side: Int, seed: Int) -> Text {
  var text = "", rng = random.new(seed)
  for i in 0..count {
    text.add("{hub}-{i} {hub} <-> {rng.below(side)},{rng.below(side)} 50\n")
  }

  text
}
