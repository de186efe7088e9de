// What a change does to one street's own times: TIME [BACK], where either may be signed.
import ./road_map { PackedTimes, Problem, Seconds, Times, max_seconds }

// These are in 32 bits, since a large report holds millions.
type Plain = i32 where 0 <= it <= max_seconds
type Delay = i32 where -max_seconds <= it <= max_seconds

// For one direction.
pub type Timing = closed | plain(Plain) | signed(Delay)

fn Timing.of(time: Seconds?) -> Timing {
  if time is some(seconds) { :plain(i32(seconds)) } else { :closed }
}

fn Timing.parse(word: [u8]) -> Timing {
  if not (word.first() is some('+' | '-')) { return Timing.of(road_map.parse_time(word)) }
  number = word[1..].parse_digits(10) else fail Problem.bad_signed_time
  seconds = Seconds.of(number) else fail Problem.bad_signed_time
  :signed(i32(if word[0] == '-' { -seconds } else { seconds }))
}

// A time is none if it's closed.
fn Timing.applied_to(self, before: Seconds?) -> Seconds? {
  match self {
    :closed => none
    :plain(seconds) => Seconds(seconds)
    :signed(delay) => Seconds.of((try before) + delay) else fail Problem.out_of_range
  }
}

pub data Timings { forward: Timing, backward: Timing }

// A single time is for both directions.
pub fn parse(time: [u8], back: [u8]?, is_one_way: Bool) -> Timings {
  forward = Timing.parse(time)
  word = back else return Timings { forward, backward: forward }
  if is_one_way { fail Problem.one_way }
  Timings { forward, backward: Timing.parse(word) }
}

pub fn Timings.applied_to(self, before: PackedTimes) -> PackedTimes {
  times = before.unpack()
  Times {
    forward: @forward.applied_to(times.forward),
    backward: @backward.applied_to(times.backward),
  }.pack(before.is_one_way())
}
