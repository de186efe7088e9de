// Finds the shortcuts of a quickest route. Some quickest route always climbs by shortcuts to its
// highest junction and then descends, so the search only climbs: forward from the start, and
// backward from the end.
import ./name_index { Entry }
import ./page { Damage }
import ./records { Direction, Shape, Table }
import ./store { Store }
import ./widths { Width, load }

// A member of the group whose shape is at this place in the cache.
pub data Junction { shape_at: Size, member: u32 }

// One way of the shortcut from a member to a column. `to` is where that way leads.
pub data Hop<W: Width> {
  shape: Shape<W>,
  member: Int,
  column: Int,
  direction: Direction,
  to: Junction,
}

// A group that a climb has been through, from this member on.
data Step<W: Width> { shape: Shape<W>, member: Int }

// A climb through a junction's ancestors. labels[depth] has the best time so far between the
// junction and an ancestor, and the first step that gave it. The next junction has this `depth`, in
// `group`.
type Climb<W: Width> {
  direction: Direction,
  labels: List<W.Key>,
  steps: List<Step<W>>,
  group: Size?,
  depth: Int,
}

fn Climb.new<W: Width>(edit roads: Store, start: Entry, direction: Direction) -> Climb<W> {
  shape = roads.shape<W>(start.group)
  depth = shape.depth(roads.cache.bytes, start.index)
  var labels = List.filled(depth + 1, W.key(W.blocked, 0))
  labels[depth] = W.key(0, 0)
  Climb<W> { direction, labels, steps: [], group: start.group, depth }
}

inline fn Climb.time(self, depth: Int) -> Int { W.time_of(@labels[depth]) }

// Goes through a group, following the shortcuts that might still improve on `best`.
fn Climb.step(edit self, edit roads: Store, address: Size, best: Int) {
  shape = roads.shape<W>(address)
  (members, deepest) = (Int(shape.members), shape.depth(roads.cache.bytes, 0))
  var first = deepest - @depth
  @steps.push(Step<W> { shape, member: first })
  (@group, @depth) = (shape.parent(roads.cache.bytes), deepest - members)

  while first < members and @time(deepest - first) >= best { first += 1 }
  if first == members or first + 1 == shape.columns { return }
  table = roads.table(shape)
  if W.word == 4 and shape.columns > 8 {
    follow_in_lanes(
      roads.cache.bytes,
      shape,
      table,
      @direction,
      first,
      @steps.size - 1,
      edit @labels,
    )
    return
  }

  for member in first..members {
    (so_far, start) = (@time(deepest - member), table.way(@direction, member, 0))
    for column in member + 1..Int(shape.columns) {
      edit label = @labels[shape.depth(roads.cache.bytes, column)]
      label =
        min(label, W.key(so_far + table.time(roads.cache.bytes, start + column), @steps.size - 1))
    }
  }
}

// Does as the end of `step` does, with narrow times. The lanes outside a member's shortcuts hold
// other bytes, whose sums may wrap and aren't used.
simd fn follow_in_lanes<W: Width>(
  bytes: [u8],
  shape: Shape<W>,
  table: Table<W>,
  direction: Direction,
  first: Int,
  step: Int,
  edit labels: [W.Key],
) {
  (members, deepest) = (Int(shape.members), shape.depth(bytes, 0))
  for at in table.time_at(table.way(direction, first, first + 1))..table.time_at(
    table.way(direction, members, members + 1)
  ) by 64 {
    bytes.prefetch(at)
  }

  var so_far = [u32(0); 16], starts = [0; 16], least = [u32(W.blocked); 16]
  for member in first..members {
    edit label = labels[deepest - member]
    label = min(label, W.key(least[member], step))
    (so_far[member], starts[member]) =
      (u32(W.time_of(label)), table.time_at(table.way(direction, member, 0)))
    lower_each(bytes[starts[member]..][..64], so_far[member], edit least)
  }

  for column in members..Int(shape.columns) by 16 {
    var times = [u32(W.blocked); 16]
    for member in first..members {
      lower_each(bytes[starts[member] + 4 * column..][..64], so_far[member], edit times)
    }

    count = min(Int(shape.columns) - column, 16)
    depths = shape.depths(bytes, column, column + count)
    for lane in 0..count {
      edit label = labels[load(depths, lane * W.small, W.small)]
      label = min(label, W.key(times[lane], step))
    }
  }
}

inline fn lower_each(times: [u8], so_far: u32, edit least: [u32; 16]) {
  require times.size == 64

  for lane in 0..16 {
    least[lane] = min(least[lane], times.load_le32(4 * lane) +% so_far)
  }
}

// Returns the hops between the ancestor `top` and where the climb began, from the top. Each comes
// from the lowest junction that gives its time.
fn Climb.descent(self, edit roads: Store, top: Junction, top_depth: Int) -> List<Hop<W>> {
  var hops = List<Hop<W>>(), upper = top, depth = top_depth
  while depth < @labels.size - 1 {
    step = @steps[W.tie_of(@labels[depth])]
    table = roads.table(step.shape)
    (bytes, shape) = (roads.cache.bytes[..], step.shape)
    column = shape.column_of(bytes, depth, step.member) else panic("this step set the label")
    deepest = shape.depth(bytes, 0)
    var member = step.member
    while @time(deepest - member) + table.time(bytes, table.way(@direction, member, column))
        != @time(depth) {
      member += 1
      if member == min(column, shape.members) { fail Damage.out_of_step }
    }

    lower = Junction { shape_at: shape.at, member: u32(member) }
    to = if @direction is :up { upper } else { lower }
    hops.push(Hop<W> { shape, member, column, direction: @direction, to })
    (upper, depth) = (lower, deepest - member)
  }

  hops
}

// Returns the least time, and the hops that take it. Ties go to the lowest junction, as they do
// between a shortcut's ways, which keeps loops out of the route.
pub fn quickest<W: Width>(edit roads: Store, from: Entry, to: Entry) -> (Int, List<Hop<W>>)? {
  var forward = Climb.new<W>(edit roads, from, :up), backward = Climb.new<W>(edit roads, to, :down)
  var best = W.blocked, top: (Junction, Int)? = none
  while forward.group is some(ahead) and backward.group is some(behind) {
    shared_from = min(forward.depth, backward.depth)
    (one, other) = (ahead, behind)

    // A group's address is lower than its ancestors'.
    if one <= other { forward.step(edit roads, one, best) }
    if other <= one { backward.step(edit roads, other, best) }
    if one != other { continue }

    shape = forward.steps[forward.steps.size - 1].shape
    for depth in reverse forward.depth + 1..=shared_from {
      time = forward.time(depth) + backward.time(depth)
      if time < best {
        member = u32(forward.depth + shape.members - depth)
        (best, top) = (time, (Junction { shape_at: shape.at, member }, depth))
      }
    }
  }

  (junction, depth) = try top
  var hops = forward.descent(edit roads, junction, depth)
  hops.reverse()
  hops.append(backward.descent(edit roads, junction, depth))
  (best, hops)
}
