// Closures as a plain list of the directions that each covers. It shares no code with the engine.
import ./samples { Pace, Place, Road }

pub type Name = Int where 0 <= it < 4

// A line for `close`. Closure n is named cn, and `road` picks one of the map's.
pub data Line { closure: Name, road: u8, from: From }

pub type From = anywhere | start | end

data Shut { closure: Name, street: Int, is_backward: Bool }

pub type Town { roads: List<Road>, shut: List<Shut> = [] }

pub fn Town.new(take roads: List<Road>) -> Town { Town { roads } }

// Each direction of a road, with the junction that it leaves.
fn directions(road: Road) -> List<(Bool, Place)> {
  if road.back is none { [(false, road.from)] } else { [(false, road.from), (true, road.to)] }
}

// Returns the file, and whether it's free of mistakes.
pub fn Town.close(edit self, lines: [Line]) -> (Text, Bool) {
  var text = "", is_right = true
  var shut = @shut.filter(each => not lines.any(line => line.closure == each.closure))
  for line in lines {
    street = Int(line.road) % @roads.size
    road = @roads[street]
    from: Place? = match line.from {
      :anywhere => none
      :start => road.from
      :end => road.to
    }

    text.add("c{line.closure} s{street}{from.map(junction => " j{junction}") else ""}\n")
    covered = directions(road).filter(each => from is none or from == each.1)
    if covered.is_empty() { is_right = false }
    for (is_backward, _) in covered {
      shut.push(Shut { closure: line.closure, street, is_backward })
    }
  }

  if is_right { @shut = shut }
  (text, is_right)
}

// Returns whether they were all in force.
pub fn Town.reopen(edit self, names: [Name]) -> Bool {
  if not names.all(name => @shut.any(each => each.closure == name)) { return false }
  @shut.retain(each => not names.has(each.closure))
  true
}

// Returns the line for `update`.
pub fn Town.retime(edit self, choice: u8, pace: Pace, back: Pace) -> Text {
  street = Int(choice) % @roads.size
  edit road = @roads[street]
  road.pace = pace
  if road.back is none { return "s{street} {pace.word}\n" }
  road.back = back
  "s{street} {pace.word} {back.word}\n"
}

pub fn Town.count(self) -> Int { Set.of(@shut.map(each => each.closure)).size }

// The map that a courier meets.
pub fn Town.map_met(self) -> Text {
  var roads = copy @roads
  for each in @shut {
    if each.is_backward {
      roads[each.street].back = :closed
    } else {
      roads[each.street].pace = :closed
    }
  }

  samples.map_text(roads)
}

// What `closures` prints, or just the lines for one street.
pub fn Town.listing(self, only: Int? = none) -> Text {
  var lines = List<Text>()
  for each in @shut {
    if only is some(street) and street != each.street { continue }
    all = directions(@roads[each.street])
    covered = all.filter(direction => @shut.has(Shut { ..each, is_backward: direction.0 }))
    from = if covered == all { "" } else { " j{covered[0].1}" }
    lines.push_unique("c{each.closure} s{each.street}{from}\n")
  }

  lines.sorted().join("")
}

pub fn Town.describe(self, street: Int) -> Text {
  "{samples.map_text(@roads).lines()[street]}\n{@listing(only: street)}"
}
