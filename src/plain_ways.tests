// For the plain version: the arithmetic of travel times, and the rule for which of two ways is the
// better.

// A path that passes no junction twice takes under 2^60 seconds, so even two of them together stay
// below this.
pub const blocked = 1 << 61

pub type Time = Int where 0 <= it <= blocked

// What a shortcut stands for: one street, or the two shortcuts that meet at a lower junction.
pub type Via = nothing | street(u32) | junction(u32)

pub data Way { time: Time, via: Via }

pub const no_way = Way { time: blocked, via: :nothing }

// The time to drive one stretch and then another.
pub fn chain(first: Time, second: Time) -> Time { min(first + second, blocked) }

// Ties go to a street, and then to the lowest junction. So a shortcut depends only on the present
// times and not on their history, and streets that take no time never put a loop in a route.
fn Via.precedence(self) -> Int {
  match self {
    :nothing => -1
    :street(number) => number
    :junction(rank) => (1 << 32) + Int(rank)
  }
}

pub fn Way.beats(self, other: Way) -> Bool {
  @time < other.time or (@time == other.time and @via.precedence() < other.via.precedence())
}

// Takes the offer if it's better.
pub fn Way.consider(edit self, offer: Way) {
  if offer.beats(self) { self = offer }
}

test "a tie goes to a street, and then to the lowest junction" {
  ranked = [Via.street(0), :street(9), :junction(0), :junction(1)].map(via => Way { time: 5, via })
  for i, first in ranked {
    for j, second in ranked { expect first.beats(second) == (i < j) }
  }
}

test "a blocked way never replaces having none" (via: Via) {
  var way = no_way
  way.consider(Way { time: chain(blocked, 0), via })
  expect way == no_way
}
