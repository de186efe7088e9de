// Finds a quickest route. Some quickest route always climbs by shortcuts to its highest junction
// and then descends, so the search only climbs: forward from the start, and backward from the end.
import ./hierarchy { Shortcut }
import /src/page { Damage }
import ./records
import /src/road_map { Seconds }
import ./store { Span, Store }
import ./ways { Time, Via, blocked, chain }

// One street of a route. Its junctions are ranks.
pub data Leg { street: u32, from: u32, to: u32, seconds: Seconds }

pub data Route { seconds: Int, legs: List<Leg> }

// The best time so far between one end of the route and an ancestor of it, and the junction that
// it was reached from.
data Label { time: Time = blocked, below: u32 = 0, below_depth: u32 = 0 }

// A climb through a junction's ancestors. `labels` is indexed by depth, and `at` is the next
// junction to visit, which has this `depth`.
type Climb { labels: List<Label>, at: u32, depth: Int }

fn Climb.new(edit roads: Store, start: u32) -> Climb {
  span = roads.junction(start).shortcuts
  depth = if span.start == span.end { 0 } else { Int(roads.shortcut(span.start).upper_depth) + 1 }
  var labels = List.filled(depth + 1, Label {})
  labels[depth].time = 0
  Climb { labels, at: start, depth }
}

// Moves on to the parent, after following the shortcuts that might still improve on `best`.
inline fn Climb.step(edit self, edit roads: Store, best: Time, time_of: fn(Shortcut) -> Time) {
  span = roads.junction(@at).shortcuts
  (so_far, below, below_depth) = (@labels[@depth].time, @at, u32(@depth))
  if so_far < best {
    roads.each_shortcut(span, shortcut => {
      time = chain(so_far, time_of(shortcut))
      edit label = @labels[shortcut.upper_depth]
      if time < label.time { label = Label { time, below, below_depth } }
    })
  }

  if @depth > 0 { @at = roads.shortcut(span.start).upper }
  @depth -= 1
}

// Returns the junctions from the ancestor `top` down to where the climb began.
fn Climb.descent(self, top: u32, top_depth: Int) -> List<u32> {
  var junctions: List<u32> = [top], depth = top_depth
  while depth < @labels.size - 1 {
    junctions.push(@labels[depth].below)
    depth = @labels[depth].below_depth
  }

  junctions
}

// Returns the least time, and the junctions at the ends of the shortcuts that take that time. As in
// `Way.beats`, ties go to the lowest junction, which keeps loops out of the route.
fn search(edit roads: Store, from: u32, to: u32) -> (Time, List<u32>)? {
  var forward = Climb(edit roads, from), backward = Climb(edit roads, to)
  var best: Time = blocked, top: (u32, Int)? = none
  for depth in reverse 0..=max(forward.depth, backward.depth) {
    if forward.at == backward.at and forward.depth == backward.depth {
      time = chain(forward.labels[depth].time, backward.labels[depth].time)
      if time < best { (best, top) = (time, (forward.at, depth)) }
    }

    if forward.depth == depth { forward.step(edit roads, best, shortcut => shortcut.up.time) }
    if backward.depth == depth {
      backward.step(edit roads, best, shortcut => shortcut.down.time)
    }
  }

  (rank, depth) = try top
  (best, forward.descent(rank, depth).reversed() + backward.descent(rank, depth)[1..])
}

// Replaces each shortcut with what it stands for, until only streets are left.
fn unpack(edit roads: Store, waypoints: [u32]) -> List<Leg> {
  var legs = List<Leg>(), at = waypoints[0], ahead = waypoints[1..].reversed()
  while ahead.last() is some(next) {
    shortcut = roads.shortcut(roads.shortcut_between(min(at, next), max(at, next)))
    match if at < next { shortcut.up.via } else { shortcut.down.via } {
      :junction(rank) => ahead.push(rank)
      :street(number) => {
        leg = leg_along(number, roads.street(number), at) else fail Damage.out_of_step
        legs.push(leg)
        at = next
        _ = ahead.pop()
      }
      :nothing => fail Damage.out_of_step
    }
  }

  legs
}

// Returns none if the street can't be driven from the junction `start`.
fn leg_along(number: u32, street: records.StoredStreet, start: u32) -> Leg? {
  // A leg follows its street in a direction that's open, and takes that direction's time.
  claim if result is some(leg) {
    leg.street == number
      and leg.from == start
      and ((leg.from == street.from and leg.to == street.to and street.times.forward == leg.seconds)
        or (leg.from == street.to
          and leg.to == street.from
          and street.times.backward == leg.seconds))
  }

  if start == street.from {
    Leg { street: number, from: start, to: street.to, seconds: try street.times.forward }
  } else if start == street.to {
    Leg { street: number, from: start, to: street.from, seconds: try street.times.backward }
  } else {
    none
  }
}

fn Route.leads(self, from: u32, to: u32) -> Bool {
  var at = from, total = 0
  for leg in @legs {
    if leg.from != at { return false }
    (at, total) = (leg.to, total + leg.seconds)
  }

  at == to and total == @seconds
}

// Returns none if there's no route. The route is checked against its streets before it's returned.
pub fn quickest(edit roads: Store, from: u32, to: u32) -> Route? {
  (seconds, waypoints) = try search(edit roads, from, to)
  route = Route { seconds, legs: unpack(edit roads, waypoints) }
  if not route.leads(from, to) { fail Damage.out_of_step }
  route
}
