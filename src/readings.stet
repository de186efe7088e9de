// For claims: what a climb has read from a store, and what it means for that to describe a network.
import ./network { Lineage, Progress }
import ./records { Direction, Shape, Table }
import ./widths { Width, parts }

// The shape that was read at an address, for the ancestor of this `depth`. `parent` is 0 if it has
// none.
pub spec data Outline { address: Int, depth: Int, deepest: Int, members: Int, parent: Int }

// Its members from that one on are the next ancestors, and its parent has the one after them.
pub spec fn Outline.describes(self, line: Lineage) -> Bool {
  above = @deepest - @members
  -1 <= above < line.junctions.size - 1
    and (every depth in above + 1..@depth + 1 { line.group(depth) == @address })
    and if @parent == 0 {
      above == -1
    } else {
      above >= 0 and @parent == line.group(above) and @parent > @address
    }
}

// A group's ways in one direction, as they were read for the members from `first` on.
pub spec data Rows<W: Width> {
  bytes: List<u8>,
  shape: Shape<W>,
  table: Table<W>,
  direction: Direction,
  deepest: Int,
  first: Int,
}

pub spec fn Rows.depth(self, column: Int) -> Int { @shape.depth_in(@bytes, column) }

pub spec fn Rows.time(self, member: Int, column: Int) -> Int {
  @table.seconds(@bytes, @direction, member, column)
}

// The columns lead upward, and no time is over `blocked`.
pub spec fn Rows.are_sound(self) -> Bool {
  @shape.members <= @shape.columns
    and (every column in 0..Int(@shape.columns) {
      if column < @shape.members {
        @depth(column) == @deepest - column
      } else {
        @depth(column) <= @deepest - @shape.members
      }
    })
    and every member in @first..Int(@shape.members) {
      every column in member + 1..Int(@shape.columns) { @time(member, column) <= W.blocked }
    }
}

// They have each open shortcut that the network has from those members.
pub spec fn Rows.describe(self, line: Lineage) -> Bool {
  @are_sound() and every member in @first..Int(@shape.members) {
    every upper in 0..@deepest - member {
      time = line.way(@direction, @deepest - member, upper)
      time >= W.blocked or any column in member + 1..Int(@shape.columns) {
        @depth(column) == upper and @time(member, column) == time
      }
    }
  }
}

pub spec data Readings<W: Width> {
  start_group: Int,
  start_depth: Int,
  outlines: List<Outline> = [],
  rows: List<Rows<W>> = [],
}

pub spec fn Readings.describe(self, line: Lineage) -> Bool {
  line.network.blocked == W.blocked
    and line.junctions.size == @start_depth + 1
    and line.group(@start_depth) == @start_group
    and (every outline in @outlines { outline.describes(line) })
    and every rows in @rows { rows.describe(line) }
}

pub spec fn time_in<W: Width>(labels: [W.Key], depth: Int) -> Int {
  if 0 <= depth < labels.size { parts<W>(labels[depth]).0 } else { 0 }
}

pub spec fn times_in<W: Width>(labels: [W.Key]) -> [Int] {
  opaque

  claim result.size == labels.size
  claim every depth in 0..result.size { result[depth] == time_in<W>(labels, depth) }

  labels.map(label => parts<W>(label).0)
}

// No label is slower than it was or has become negative, and those deeper than `depth` are the
// same.
pub spec fn is_improved<W: Width>(before: [W.Key], now: [W.Key], depth: Int) -> Bool {
  now.size == before.size and every each in 0..now.size {
    time_in<W>(now, each) == time_in<W>(before, each)
      or (each <= depth and 0 <= time_in<W>(now, each) < time_in<W>(before, each))
  }
}

pub spec fn Rows.is_followed(self, labels: [W.Key], member: Int, column: Int) -> Bool {
  time_in<W>(labels, @depth(column))
    <= time_in<W>(labels, @deepest - member) + @time(member, column)
}

// No shortcut from a member below `members`, to a column below `columns`, would improve a label.
pub spec fn Rows.are_followed(self, labels: [W.Key], members: Int, columns: Int) -> Bool {
  every member in @first..members {
    every column in member + 1..columns { @is_followed(labels, member, column) }
  }
}

pub proof fn following_is_thorough<W: Width>(
  rows: Rows<W>,
  line: Lineage,
  before: [W.Key],
  now: [W.Key],
  depth: Int,
  best: Int,
) {
  require rows.describe(line),
    line.network.blocked == W.blocked,
    0 <= rows.first < rows.shape.members,
    rows.deepest - rows.first <= depth
  require Progress { direction: rows.direction, times: times_in<W>(before), depth }.is_thorough(
    line, best,
  )
  require every skipped in rows.deepest - rows.first + 1..depth + 1 {
    time_in<W>(before, skipped) >= best
  }

  require rows.are_followed(now, rows.shape.members, rows.shape.columns),
    is_improved<W>(before, now, rows.deepest - rows.first)

  claim Progress {
    direction: rows.direction,
    times: times_in<W>(now),
    depth: rows.deepest - rows.shape.members,
  }.is_thorough(line, best)
}
