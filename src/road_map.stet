// Reads a map, which has a line for each street:
//
//     mill-lane  depot  <-> market 40
//     hill-road  market <-> castle 90 60
//     high-st    market  -> bridge closed

// These two limits keep every junction's number within 32 bits, and every route's time within 60.
pub const max_streets = 100_000_000
pub const max_seconds = 999_999_999

pub type Seconds = Int where 0 <= it <= max_seconds

// How long a street takes in each direction, or none if it can't be driven that way.
pub data Times { forward: Seconds?, backward: Seconds? }

// `from` and `to` are indexes into the map's junctions.
pub data Street { name: Text, from: u32, to: u32, is_one_way: Bool, times: Times }

pub data RoadMap { junctions: List<Text>, streets: List<Street> }

pub table Problem  | message: Str {
  not_utf8         | "it isn't UTF-8"
  not_a_street     | "expected STREET FROM <-> TO TIME [BACK], or STREET FROM -> TO TIME"
  not_a_change     | "expected STREET TIME [BACK]"
  not_a_query      | "expected FROM TO"
  unknown_street   | "no street has this name"
  bad_time         | "a time is a whole number of seconds up to 999999999, or closed"
  one_way          | "a one-way street has only one time"
  repeated_street  | "an earlier street has this name"
  too_many_streets | "a map can have at most 100 million streets"
}

pub data BadLine { number: Int, problem: Problem }

// Returns none for "closed".
fn parse_time(word: Str) -> Seconds? {
  if word == "closed" { return none }
  number = word.parse_digits(10) else fail Problem.bad_time
  Seconds.of(number) else fail Problem.bad_time
}

// A two-way street takes the same time in both directions, unless `back` is given.
pub fn parse_times(time: Str, back: Str?, is_one_way: Bool) -> Times {
  // Nothing opens a one-way street in the wrong direction.
  claim if succeeds and is_one_way { result.backward is none }

  forward = parse_time(time)
  if back is some(word) {
    if is_one_way { fail Problem.one_way }
    return Times { forward, backward: parse_time(word) }
  }

  Times { forward, backward: if is_one_way { none } else { forward } }
}

// Returns no words for a blank line or a comment.
pub fn words_of(line: [u8]) -> List<Str> {
  text = line.utf8() else fail Problem.not_utf8
  if text.trim_start().starts_with("#") { [] } else { text.words().list() }
}

// Passes on the words of each line that has some, and adds the line's number to any problem.
pub fn each_entry<E>(input: [u8], handle: fn([Str]) fails E | Problem) {
  for index, line in (input.strip_prefix("\u{feff}") else input).lines() {
    {
      words = words_of(line)
      if not words.is_empty() { handle(words) }
    } catch Problem(problem) {
      fail BadLine { number: index + 1, problem }
    }
  }
}

// Numbers the junctions in the order that they're first named.
pub fn parse(input: [u8]) -> RoadMap {
  var numbers = Map<Text, u32>(), names = Set<Text>(), streets = List<Street>()
  each_entry(input, words => {
    [name, from, arrow, to, time, ..] = words else fail Problem.not_a_street
    if words.size > 6 or arrow is not "->" | "<->" { fail Problem.not_a_street }
    if names.has(name) { fail Problem.repeated_street }
    if streets.size == max_streets { fail Problem.too_many_streets }

    is_one_way = arrow == "->"
    names.add(name)
    streets.push(Street {
      name,
      from: number_of(edit numbers, from),
      to: number_of(edit numbers, to),
      is_one_way,
      times: parse_times(time, words.get(5), is_one_way),
    })
  })

  RoadMap { junctions: numbers.keys(), streets }
}

fn number_of(edit numbers: Map<Text, u32>, junction: Str) -> u32 {
  next = u32(numbers.size)
  numbers.get_or_insert(junction, next)
}
