// A plain shortest-path search over a map's text. It shares no code with the engine.

// A street in one direction in which it's open.
pub data Lane { street: Text, from: Text, to: Text, seconds: Int }

pub fn lanes_of(map: Str) -> List<Lane> {
  var lanes = List<Lane>()
  for line in map.lines() {
    words = line.words().list()
    (street, from, to) = (words[0], words[1], words[3])
    if words[4].to_int() is some(seconds) { lanes.push(Lane { street, from, to, seconds }) }
    if words[2] == "<->" and words[words.size - 1].to_int() is some(seconds) {
      lanes.push(Lane { street, from: to, to: from, seconds })
    }
  }

  lanes
}

// Returns the least time to each junction that can be reached, by Bellman and Ford's method.
pub fn times_from(lanes: [Lane], start: Str) -> Map<Text, Int> {
  var best = Map<Text, Int>(), has_improved = true
  best[start] = 0
  while has_improved {
    has_improved = false
    for lane in lanes {
      total = (best.get(lane.from) else continue) + lane.seconds
      if best.get(lane.to) is some(known) and known <= total { continue }
      best[lane.to] = total
      has_improved = true
    }
  }

  best
}
