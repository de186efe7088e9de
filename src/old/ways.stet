// The arithmetic of travel times, and the rule for which of two ways is the better.

// A path that passes no junction twice takes under 2^60 seconds, so even two of them together stay
// below this.
pub const blocked = 1 << 61

pub type Time = Int where 0 <= it <= blocked

// What a shortcut stands for: one street, or the two shortcuts that meet at a lower junction.
pub type Via = nothing | street(u32) | junction(u32)

pub data Way { time: Time, via: Via }

pub const no_way = Way { time: blocked, via: :nothing }

// The time to drive one stretch and then another.
pub fn chain(first: Time, second: Time) -> Time {
  // A closure anywhere blocks the whole, and otherwise no second is lost.
  claim if first == blocked or second == blocked { result == blocked }
  claim if first + second < blocked { result == first + second }

  min(first + second, blocked)
}

// Ties go to a street, and then to the lowest junction. So a shortcut depends only on the present
// times and not on their history, and streets that take no time never put a loop in a route.
fn Via.precedence(self) -> Int {
  match self {
    :nothing => -1
    :street(number) => number
    :junction(rank) => (1 << 32) + Int(rank)
  }
}

pub fn Way.beats(self, other: Way) -> Bool {
  // A slower way never wins, and a quicker one always does.
  claim if @time != other.time { result == (@time < other.time) }

  @time < other.time or (@time == other.time and @via.precedence() < other.via.precedence())
}

// Takes the offer if it's better.
pub fn Way.consider(edit self, offer: Way) {
  claim @time == min(old @time, offer.time)
  claim self == old self or self == offer

  if offer.beats(self) { self = offer }
}

// What it means for the best way when one of the candidates gets a new time.
pub type Effect = unaffected | beaten | undermined

pub fn Way.effect_of(self, offer: Way) -> Effect {
  // A shortcut is passed over only if its time is still the least, and still that of its own way.
  claim if result is :unaffected { @time <= offer.time and (@via != offer.via or self == offer) }

  // The other candidates are looked at again just when the way that was in use has got slower.
  claim (result is :undermined) == (@via == offer.via and offer.time > @time)

  if offer.beats(self) {
    :beaten
  } else if @via == offer.via and offer != self {
    :undermined
  } else {
    :unaffected
  }
}
