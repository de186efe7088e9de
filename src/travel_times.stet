// A street's times, and how they're written.
import ./mistakes { Problem }

// With `road_map.max_streets`, this keeps every route's time within 60 bits.
pub const max_seconds = 999_999_999

pub type Seconds = Int where 0 <= it <= max_seconds

// How long a street takes in each direction, or none if it can't be driven that way.
pub data Times { forward: Seconds?, backward: Seconds? }

// A street's times as they're kept. Each is a number of seconds or `closed`, and a one-way street
// has `no_way_back`.
pub data PackedTimes { forward: u32, backward: u32 }

const closed: u32 = 0xffff_fffe
const no_way_back: u32 = 0xffff_ffff

pub fn Times.pack(self, is_one_way: Bool) -> PackedTimes {
  // Packing loses nothing.
  claim result.is_one_way() == is_one_way
  claim if not is_one_way or @backward is none { result.unpack() == self }

  forward = if @forward is some(seconds) { u32(seconds) } else { closed }
  backward = if @backward is some(seconds) { u32(seconds) } else { closed }
  PackedTimes { forward, backward: if is_one_way { no_way_back } else { backward } }
}

pub inline fn PackedTimes.unpack(self) -> Times {
  Times { forward: Seconds.of(@forward), backward: Seconds.of(@backward) }
}

pub fn PackedTimes.is_one_way(self) -> Bool { @backward == no_way_back }

// The most that the street adds to a path.
pub inline fn PackedTimes.longest(self) -> Seconds {
  claim (@unpack().forward else 0) <= result and (@unpack().backward else 0) <= result

  times = @unpack()
  max(times.forward else 0, times.backward else 0)
}

// Returns none for "closed".
pub fn parse_time(word: [u8]) -> Seconds? {
  if word == "closed" { return none }
  number = word.parse_digits(10) else fail Problem.bad_time
  Seconds.of(number) else fail Problem.bad_time
}

pub fn spell_time(time: Seconds?) -> Text {
  if time is some(seconds) { "{seconds}" } else { "closed" }
}

// A two-way street takes the same time in both directions, unless `back` is given.
pub fn parse_times(time: [u8], back: [u8]?, is_one_way: Bool) -> Times {
  // Nothing opens a one-way street in the wrong direction.
  claim if succeeds and is_one_way { result.backward is none }

  forward = parse_time(time)
  if back is some(word) {
    if is_one_way { fail Problem.one_way }
    return Times { forward, backward: parse_time(word) }
  }

  Times { forward, backward: if is_one_way { none } else { forward } }
}
