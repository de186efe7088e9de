// Which of a group's columns have a shortcut with a new time. That's the only thing that a change
// spreads from.
import ./spans { Span }

// `end` is just past the last column that has moved.
pub type Moves { moved: List<Bool> = [], pub readonly end: Size = 0 }
  claim @end <= @moved.size and (@end == 0 or @moved[@end - 1])
  claim every column in @end..@moved.size { not @moved[column] }

pub fn Moves.new() -> Moves { Moves {} }

pub spec fn Moves.has(self, column: Int) -> Bool { 0 <= column < @moved.size and @moved[column] }

// Begins on a group with this many columns.
pub inline fn Moves.reset(edit self, columns: Size) {
  claim @end == 0

  @moved[..replace(edit @end, 0)].fill(false)
  @moved.grow_to(columns, false)
}

pub inline fn Moves.note(edit self, column: Int, has_moved: Bool) {
  claim every other: Int {
    @has(other) == ((old self).has(other) or (other == column and has_moved))
  }

  @moved[column] |= has_moved
  @end = max(@end, if has_moved { column + 1 } else { 0 })
}

// The later columns to which the junction in this column may have a way with a new time.
pub inline fn Moves.affected(self, column: Size, column_count: Size) -> Span {
  // It has each column where either half of the way has moved.
  claim every far in column + 1..column_count {
    if @has(column) or @has(far) { result.has(far) }
  }

  // It's empty unless it begins and ends with such a column.
  claim result.is_empty()
    or (column < result.first and (@has(column) or (@has(result.first) and @has(result.end - 1))))
  claim result.end <= max(@end, column_count)

  if column >= @end { return Span {} }
  if @moved[column] { return Span { first: column + 1, end: column_count } }
  var first = column + 1
  while not @moved[first] { first += 1 }

  Span { first, end: @end }
}
