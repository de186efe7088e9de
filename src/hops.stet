// The ways that a route is made of, and what it means for them to join up.
import ./records { Direction, Shape }
import ./widths { Width }

// A member of the group whose shape is at this place in the cache.
pub data Junction { shape_at: Size, member: u32 }

// One way of the shortcut from a member to a column, with the depths that the shape gives those
// two.
pub type Hop<W: Width> {
  pub readonly shape: Shape<W>,
  pub readonly member: u32,
  pub readonly column: u32,
  pub readonly lower_depth: u32,
  pub readonly upper_depth: u32,
  pub readonly direction: Direction,
}

pub inline fn Hop.new<W: Width>(
  bytes: [u8],
  shape: Shape<W>,
  direction: Direction,
  member: Int,
  column: Int,
) -> Hop<W> {
  Hop<W> {
    shape,
    member: u32(member),
    column: u32(column),
    lower_depth: u32(shape.depth(bytes, member)),
    upper_depth: u32(shape.depth(bytes, column)),
    direction,
  }
}

// One end of a hop or a street. A store names the upper end only by its depth, since that's enough
// to pick out one of the lower end's ancestors.
pub spec data End { junction: Junction?, depth: Int }

pub spec fn End.is_at(self, junction: Junction) -> Bool {
  @junction is none or @junction == junction
}

pub spec data Course { start: End, end: End }

pub spec fn Hop.lower_end(self) -> End {
  End { junction: Junction { shape_at: @shape.at, member: @member }, depth: @lower_depth }
}

pub spec fn Hop.course(self) -> Course {
  lower = @lower_end()
  upper = End { junction: none, depth: @upper_depth }
  if @direction is :up {
    Course { start: lower, end: upper }
  } else {
    Course { start: upper, end: lower }
  }
}

// Whether this starts where an earlier course ended, at the junction `between`.
pub spec fn Course.follows(self, earlier: Course, between: Junction) -> Bool {
  @start.depth == earlier.end.depth and @start.is_at(between)
}

pub spec fn Course.splits_into(self, first: Course, middle: Junction, second: Course) -> Bool {
  first.start.depth == @start.depth
    and first.start.junction is none
    and first.end.is_at(middle)
    and second.follows(first, middle)
    and second.end.depth == @end.depth
    and second.end.junction is none
}

// A hop, and the junction that it leads to.
pub data Stage<W: Width> { hop: Hop<W>, to: Junction }

pub spec fn join_up<W: Width>(stages: [Stage<W>]) -> Bool {
  every i in 0..stages.size {
    stages[i].hop.course().end.is_at(stages[i].to)
      and (i == 0 or stages[i].hop.course().follows(stages[i - 1].hop.course(), stages[i - 1].to))
  }
}
