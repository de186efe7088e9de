// What a change does to one street's own times: TIME [BACK], where either may be signed.
import ./mistakes { Problem }
import ./travel_times { PackedTimes, Seconds, Times, max_seconds }

// These are in 32 bits, since a large report holds millions.
type Plain = i32 where 0 <= it <= max_seconds
type Delay = i32 where -max_seconds <= it <= max_seconds

// For one direction.
pub type Timing = closed | plain(Plain) | signed(Delay)

fn Timing.of(time: Seconds?) -> Timing {
  if time is some(seconds) { :plain(i32(seconds)) } else { :closed }
}

fn Timing.parse(word: [u8]) -> Timing {
  spec is_signed = word.size > 0 and (word[0] == '+' or word[0] == '-')

  // The number is taken whole, with its sign, and only refused if it's over the limit.
  claim if is_signed {
    succeeds == (word[1..].parse_digits(10) is some(number) and number <= 999_999_999)
  }

  claim if succeeds {
    match result {
      :closed => word == "closed"
      :plain(seconds) => not is_signed and word.parse_digits(10) == Int(seconds)
      :signed(delay) => is_signed
        and word[1..].parse_digits(10) == if word[0] == '+' { Int(delay) } else { -Int(delay) }
    }
  }

  if not (word.first() is some('+' | '-')) { return Timing.of(travel_times.parse_time(word)) }
  number = word[1..].parse_digits(10) else fail Problem.bad_signed_time
  seconds = Seconds.of(number) else fail Problem.bad_signed_time
  :signed(i32(if word[0] == '-' { -seconds } else { seconds }))
}

// The time that's asked for, with no limit on it. A time is none if it's closed.
spec fn Timing.works_out_to(self, before: Seconds?) -> Int? {
  match self {
    :closed => none
    :plain(seconds) => Int(seconds)
    :signed(delay) => if before is some(seconds) { Int(seconds) + Int(delay) } else { none }
  }
}

spec fn is_in_range(time: Int?) -> Bool { 0 <= (time else 0) <= 999_999_999 }

spec fn is_same(time: Seconds?, wanted: Int?) -> Bool {
  if time is some(seconds) { wanted == Int(seconds) } else { wanted is none }
}

fn Timing.applied_to(self, before: Seconds?) -> Seconds? {
  // A signed time neither opens nor closes a direction, and never moves its time the wrong way.
  claim if succeeds and self is :signed(delay) {
    (result is none) == (before is none)
      and (delay < 0 or (result else 0) >= (before else 0))
      and (delay > 0 or (result else 0) <= (before else 0))
  }

  match self {
    :closed => none
    :plain(seconds) => Seconds(seconds)
    :signed(delay) => Seconds.of((try before) + delay) else fail Problem.out_of_range
  }
}

pub data Timings { forward: Timing, backward: Timing }

// A single time is for both directions.
pub fn parse(time: [u8], back: [u8]?, is_one_way: Bool) -> Timings {
  claim if succeeds {
    result.forward == Timing.parse(time) and result.backward == Timing.parse(back else time)
  }

  forward = Timing.parse(time)
  word = back else return Timings { forward, backward: forward }
  if is_one_way { fail Problem.one_way }
  Timings { forward, backward: Timing.parse(word) }
}

pub fn Timings.applied_to(self, before: PackedTimes) -> PackedTimes {
  spec forward = @forward.works_out_to(before.unpack().forward)
  spec backward = if before.is_one_way() {
    none
  } else {
    @backward.works_out_to(before.unpack().backward)
  }

  // Each direction gets just the time that it works out to, or else the line is refused.
  claim succeeds == (is_in_range(forward) and is_in_range(backward))
  claim if succeeds {
    is_same(result.unpack().forward, forward) and is_same(result.unpack().backward, backward)
  }

  claim if succeeds { result.is_one_way() == before.is_one_way() }

  times = before.unpack()
  Times {
    forward: @forward.applied_to(times.forward),
    backward: @backward.applied_to(times.backward),
  }.pack(before.is_one_way())
}

// A line that's accepted leaves the very same bytes as the plain times that it works out to.
pub proof fn signed_is_as_plain(line: Timings, before: PackedTimes, now: PackedTimes) {
  require (line.applied_to(before) == now) catch _ { false }

  claim plain_times(now).applied_to(before) == now
}

spec fn plain_times(times: PackedTimes) -> Timings {
  Timings {
    forward: Timing.of(times.unpack().forward),
    backward: Timing.of(times.unpack().backward),
  }
}
