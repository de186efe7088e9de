// A range of numbers that grows to cover others: a group's columns, or addresses in a store.

// `first..end`. It's empty if `first` isn't the less, and a new one is.
pub data Span { first: Int = Int.max_value(), end: Int = 0 }

pub spec fn Span.has(self, number: Int) -> Bool { @first <= number < @end }

pub spec fn Span.covers(self, part: Span) -> Bool {
  part.is_empty() or (@first <= part.first and part.end <= @end)
}

pub inline fn Span.is_empty(self) -> Bool { @first >= @end }

pub inline fn Span.cover(edit self, first: Int, end: Int) {
  (@first, @end) = (min(@first, first), max(@end, end))
}
