// Finds the shortcuts of a quickest route. Some quickest route always climbs by shortcuts to its
// highest junction and then descends, so the search only climbs: forward from the start, and
// backward from the end.
import ./following
import ./hops { End, Hop, Junction, Stage }
import ./name_index { NamePosition }
import ./network { Lineage, Progress }
import ./page { Damage }
import ./readings { Outline, Readings, Rows, is_improved, time_in, times_in }
import ./records { Direction, Shape, Table }
import ./store { Store }
import ./walks { Drive }
import ./widths { Width }

// A group that a climb has been through, from this member on.
data Step<W: Width> { shape: Shape<W>, member: Int }

// A climb through a junction's ancestors. labels[depth] has the best time so far between the
// junction and an ancestor, and the first step that gave it. The next junction has this `depth`, in
// `group`.
type Climb<W: Width> {
  direction: Direction,
  labels: List<W.Key>,
  steps: List<Step<W>>,
  group: Size?,
  depth: Int,
  seen: ProofOnly<Readings<W>>,
}

spec fn Climb.progress(self) -> Progress {
  Progress { direction: @direction, times: times_in<W>(@labels), depth: @depth }
}

spec fn Climb.is_on_course(self, line: Lineage, best: Int) -> Bool {
  @progress().is_thorough(line, best)
    and if @group is some(address) {
      @depth >= 0 and address == line.group(@depth)
    } else {
      @depth == -1
    }
}

spec fn Climb.is_new(self, direction: Direction) -> Bool {
  @direction == direction and @depth == @labels.size - 1 and every line: Lineage {
    if @seen.describe(line) { @is_on_course(line, W.blocked) }
  }
}

fn Climb.new<W: Width>(edit roads: Store, start: NamePosition, direction: Direction) -> Climb<W> {
  claim if succeeds { result.is_new(direction) }

  shape = roads.shape<W>(start.group)
  depth = shape.depth(roads.cache.bytes, start.index)
  var labels = List.filled(depth + 1, W.key(W.blocked, 0))
  labels[depth] = W.key(0, 0)
  Climb<W> {
    direction,
    labels,
    steps: [],
    group: start.group,
    depth,
    seen: proof_only(Readings<W> { start_group: start.group, start_depth: depth }),
  }
}

inline fn Climb.time(self, depth: Int) -> Int { W.time_of(@labels[depth]) }

// Goes through a group, following the shortcuts that might still improve on `best`.
fn Climb.step(edit self, edit roads: Store, address: Size, best: Int) {
  proved require @group == address and best <= W.blocked
  claim if succeeds { @depth < old @depth }
  claim if succeeds {
    every line: Lineage {
      if @seen.describe(line) {
        (old @seen).describe(line)
          and if (old self).is_on_course(line, best) {
            @is_on_course(line, best)
              and is_improved<W>(old @labels, @labels, old @depth)
              and has_passed(line, old @depth, @depth, address)
          }
      }
    }
  }

  shape = roads.shape<W>(address)
  (members, deepest) = (Int(shape.members), shape.depth(roads.cache.bytes, 0))
  var first = deepest - @depth
  if not (0 <= first < members) { fail Damage.out_of_step }
  @steps.push(Step<W> { shape, member: first })
  (@group, @depth) = (shape.parent(roads.cache.bytes), deepest - members)
  spec outline = Outline { address, depth: old @depth, deepest, members, parent: @group else 0 }
  @seen = proof_only(Readings<W> { ..@seen, outlines: @seen.outlines + [outline] })

  while first < members and @time(deepest - first) >= best {
    invariant every depth in deepest - first + 1..old @depth + 1 {
      time_in<W>(@labels, depth) >= best
    }

    first += 1
  }

  if first == members { return }
  table = roads.table(shape)
  spec rows = Rows<W> {
    bytes: roads.cache.bytes,
    shape,
    table,
    direction: @direction,
    deepest,
    first,
  }

  @seen = proof_only(Readings<W> { ..@seen, rows: @seen.rows + [rows] })
  following.follow(
    roads.cache.bytes,
    shape,
    table,
    @direction,
    deepest,
    first,
    @steps.size - 1,
    edit @labels,
  )

  prove every line: Lineage {
    if rows.describe(line)
        and line.network.blocked == W.blocked
        and (old self).progress().is_thorough(line, best) {
      @progress().is_thorough(line, best)
    }
  } by {
    readings.following_is_thorough(rows, line, old @labels, @labels, old @depth, best)
  }
}

// The depths that a step has passed are all those of one group.
spec fn has_passed(line: Lineage, before: Int, now: Int, address: Int) -> Bool {
  (every depth in now + 1..before + 1 { line.group(depth) == address })
    and (now == -1 or line.group(now) > address)
}

// Returns the hops between the ancestor `top` and where the climb began, from the top. Each comes
// from the lowest junction that gives its time.
fn Climb.descent(self, edit roads: Store, top: Junction, top_depth: Int) -> List<Stage<W>> {
  claim if succeeds { hang_from(result, @direction, top, top_depth) }

  var stages = List<Stage<W>>(), upper = top, depth = top_depth
  while depth < @labels.size - 1 {
    invariant upper_end(stages, stages.size, top, top_depth) == End { junction: upper, depth }

    step = @steps[W.tie_of(@labels[depth])]
    table = roads.table(step.shape)
    (bytes, shape) = (roads.cache.bytes[..], step.shape)
    column = shape.column_of(bytes, depth, step.member) else panic("this step set the label")
    deepest = shape.depth(bytes, 0)
    var member = step.member
    while @time(deepest - member) + table.time(bytes, table.way(@direction, member, column))
        != @time(depth) {
      member += 1
      if member == min(column, shape.members) { fail Damage.out_of_step }
    }

    lower = Junction { shape_at: shape.at, member: u32(member) }
    to = if @direction is :up { upper } else { lower }
    hop = Hop.new(bytes, shape, @direction, member, column)
    stages.push(Stage<W> { hop, to })
    (upper, depth) = (lower, hop.lower_depth)
  }

  stages
}

// Each stage's upper end is the lower end of the one before.
spec fn hang_from<W: Width>(
  stages: [Stage<W>],
  direction: Direction,
  top: Junction,
  top_depth: Int,
) -> Bool {
  every i, stage in stages {
    stage.hop.direction == direction
      and stage.hop.upper_depth == upper_end(stages, i, top, top_depth).depth
      and upper_end(stages, if direction is :up { i } else { i + 1 }, top, top_depth).junction
        == stage.to
  }
}

spec fn upper_end<W: Width>(stages: [Stage<W>], i: Int, top: Junction, top_depth: Int) -> End {
  if 0 < i <= stages.size {
    stages[i - 1].hop.lower_end()
  } else {
    End { junction: top, depth: top_depth }
  }
}

// Finishes both climbs. Returns the least time, and the highest junction on the way with its depth.
inline fn meet<W: Width>(
  edit roads: Store,
  edit forward: Climb<W>,
  edit backward: Climb<W>,
) -> (Int, Junction, Int)? {
  proved require forward.is_new(:up) and backward.is_new(:down)

  // If what was read describes settled shortcuts, no walk along the streets is quicker than this
  // time, and there's only no route if there's no walk.
  claim if succeeds {
    every from: Lineage {
      every to: Lineage {
        if are_described(forward, backward, from, to)
            and from.network.is_settled()
            and from.is_whole()
            and to.is_whole() {
          every walk: List<Drive> {
            if network.is_trip(from, to, walk)
                and walks.total_seconds(from.network.streets) < W.blocked {
              result is some((seconds, _, _)) and seconds <= walks.seconds_of(walk)
            }
          }
        }
      }
    }
  }

  var best = W.blocked, top: (Junction, Int)? = none
  while forward.group is some(ahead) and backward.group is some(behind) {
    invariant best <= W.blocked and (best == W.blocked or top is not none)
    invariant every from: Lineage {
      every to: Lineage {
        if are_described(forward, backward, from, to) {
          forward.is_on_course(from, best)
            and backward.is_on_course(to, best)
            and keep_pace(from, to, forward.progress(), backward.progress(), best)
        }
      }
    }

    shared_from = min(forward.depth, backward.depth)
    (one, other) = (ahead, behind)

    // A group's address is lower than its ancestors'.
    if one <= other { forward.step(edit roads, one, best) }
    if other <= one { backward.step(edit roads, other, best) }
    if one == other { compare(forward, backward, shared_from, edit best, edit top) }
  }

  prove every from: Lineage {
    every to: Lineage {
      if are_described(forward, backward, from, to)
          and from.network.is_settled()
          and from.is_whole()
          and to.is_whole() {
        network.none_is_quicker(from, to, best)
      }
    }
  } by {
    network.climbing_is_enough(from, to, forward.progress(), backward.progress(), best)
  }

  (junction, depth) = try top
  (best, junction, depth)
}

// Tries each junction of the group that both have just passed, from this depth up.
inline fn compare<W: Width>(
  forward: Climb<W>,
  backward: Climb<W>,
  deepest: Int,
  edit best: Int,
  edit top: (Junction, Int)?,
) {
  claim best <= old best and (top is not none or (best == old best and old top is none))
  claim every depth in forward.depth + 1..deepest + 1 {
    best <= forward.progress().time(depth) + backward.progress().time(depth)
  }

  shape = forward.steps[forward.steps.size - 1].shape
  for depth in reverse forward.depth + 1..deepest + 1 {
    time = forward.time(depth) + backward.time(depth)
    if time < best {
      member = u32(forward.depth + shape.members - depth)
      (best, top) = (time, (Junction { shape_at: shape.at, member }, depth))
    }
  }
}

spec fn are_described<W: Width>(
  forward: Climb<W>,
  backward: Climb<W>,
  from: Lineage,
  to: Lineage,
) -> Bool {
  from.network == to.network
    and from.is_in_order()
    and to.is_in_order()
    and forward.seen.describe(from)
    and backward.seen.describe(to)
}

// Each shared ancestor that one climb has passed has been passed by both, and tried.
spec fn keep_pace(
  from: Lineage,
  to: Lineage,
  forward: Progress,
  backward: Progress,
  best: Int,
) -> Bool {
  every depth in 0..min(from.junctions.size, to.junctions.size) {
    if from.at(depth) == to.at(depth) and depth > min(forward.depth, backward.depth) {
      depth > max(forward.depth, backward.depth)
        and best <= forward.time(depth) + backward.time(depth)
    }
  }
}

// Returns the least time, and the hops that take it. Ties go to the lowest junction, as they do
// between a shortcut's ways, which keeps loops out of the route.
pub fn quickest<W: Width>(
  edit roads: Store,
  from: NamePosition,
  to: NamePosition,
) -> (Int, List<Stage<W>>)? {
  claim if succeeds and result is some((_, found)) { hops.join_up(found) }

  var forward = Climb.new<W>(edit roads, from, :up), backward = Climb.new<W>(edit roads, to, :down)
  (best, junction, depth) = try meet(edit roads, edit forward, edit backward)
  var stages = forward.descent(edit roads, junction, depth)
  stages.reverse()
  stages.append(backward.descent(edit roads, junction, depth))
  (best, stages)
}
