// Reads a map, which has a line for each street:
//
//     mill-lane  depot  <-> market 40
//     hill-road  market <-> castle 90 60
//     high-st    market  -> bridge closed
import cores
import io
import streams
import system
import ./names { Names, Numbering }

// These two limits keep every junction's number within 32 bits, and every route's time within 60.
pub const max_streets = 100_000_000
pub const max_seconds = 999_999_999

pub type Seconds = Int where 0 <= it <= max_seconds

// How long a street takes in each direction, or none if it can't be driven that way.
pub data Times { forward: Seconds?, backward: Seconds? }

// A street's times as they're kept. Each is a number of seconds or `closed`, and a one-way street
// has `no_way_back`.
pub data PackedTimes { forward: u32, backward: u32 }

const closed: u32 = 0xffff_fffe
const no_way_back: u32 = 0xffff_ffff

pub fn Times.pack(self, is_one_way: Bool) -> PackedTimes {
  // Packing loses nothing.
  claim result.is_one_way() == is_one_way
  claim if not is_one_way or @backward is none { result.unpack() == self }

  forward = if @forward is some(seconds) { u32(seconds) } else { closed }
  backward = if @backward is some(seconds) { u32(seconds) } else { closed }
  PackedTimes { forward, backward: if is_one_way { no_way_back } else { backward } }
}

pub inline fn PackedTimes.unpack(self) -> Times {
  Times { forward: Seconds.of(@forward), backward: Seconds.of(@backward) }
}

pub fn PackedTimes.is_one_way(self) -> Bool { @backward == no_way_back }

// The most that the street adds to a path.
pub inline fn PackedTimes.longest(self) -> Seconds {
  claim (@unpack().forward else 0) <= result and (@unpack().backward else 0) <= result

  times = @unpack()
  max(times.forward else 0, times.backward else 0)
}

// `from` and `to` are junctions' numbers.
pub data Street { from: u32, to: u32, times: PackedTimes }

pub data RoadMap { junctions: Names, street_names: Names, streets: List<Street> }

pub table Problem  | message: Str {
  not_utf8         | "it isn't UTF-8"
  not_a_street     | "expected STREET FROM <-> TO TIME [BACK], or STREET FROM -> TO TIME"
  not_a_change     | "expected STREET TIME [BACK]"
  not_a_closure    | "expected CLOSURE STREET [FROM]"
  not_a_query      | "expected FROM TO"
  unknown_street   | "no street has this name"
  unknown_closure  | "no closure in force has this name"
  no_direction     | "no direction of the street leaves this junction"
  bad_time         | "a time is a whole number of seconds up to 999999999, or closed"
  bad_signed_time  | "after + or - comes a whole number of seconds up to 999999999"
  out_of_range     | "this would take a time below 0 or above 999999999"
  one_way          | "a one-way street has only one time"
  repeated_street  | "an earlier street has this name"
  too_many_streets | "a map can have at most 100 million streets"
}

// A problem, with the name that's at fault.
pub data BadName { problem: Problem, name: Text }

pub fn BadName.message(self) -> Text { "{@problem.message}: {@name}" }

pub data BadLine { number: Int, problem: Problem, name: Text? = none }

pub fn BadLine.message(self) -> Text {
  name = @name else return "line {@number}: {@problem.message}"
  "line {@number}: {BadName { problem: @problem, name }.message()}"
}

// Returns none for "closed".
pub fn parse_time(word: [u8]) -> Seconds? {
  if word == "closed" { return none }
  number = word.parse_digits(10) else fail Problem.bad_time
  Seconds.of(number) else fail Problem.bad_time
}

pub fn spell_time(time: Seconds?) -> Text {
  if time is some(seconds) { "{seconds}" } else { "closed" }
}

// A two-way street takes the same time in both directions, unless `back` is given.
pub fn parse_times(time: [u8], back: [u8]?, is_one_way: Bool) -> Times {
  // Nothing opens a one-way street in the wrong direction.
  claim if succeeds and is_one_way { result.backward is none }

  forward = parse_time(time)
  if back is some(word) {
    if is_one_way { fail Problem.one_way }
    return Times { forward, backward: parse_time(word) }
  }

  Times { forward, backward: if is_one_way { none } else { forward } }
}

pub const byte_order_mark = "\u{feff}"

// Any line may begin with one, since files get joined. A second is part of a name.
pub inline fn without_byte_order_mark(line: [u8]) -> [u8] {
  line.strip_prefix(byte_order_mark) else line
}

// Passes on the number and the words of each line that has some, and adds that number to any
// problem. Returns how many lines have ended.
pub inline fn each_entry<E>(
  input: [u8],
  handle: fn(Int, [[u8]]) fails E | Problem | BadName,
) -> Int {
  valid_size = input.find_invalid_utf8() else input.size
  var words = List<[u8]>(), number = 0, end = -1
  for line in input.split('\n') {
    number += 1
    end += line.size + 1
    if end > valid_size { fail BadLine { number, problem: :not_utf8 } }

    words.clear()
    for word in without_byte_order_mark(line).words() { words.push(word) }
    if words.is_empty() or words[0].starts_with("#") { continue }
    handle(number, words) catch failure {
      match failure {
        Problem(problem) => fail BadLine { number, problem }
        BadName(bad) => fail BadLine { number, problem: bad.problem, name: bad.name }
        else => fail failure
      }
    }
  }

  number - 1
}

// Some whole lines of a map, as far as the first that's wrong in itself. It numbers its junctions
// for itself, so the map only has to look each one up once.
type Batch {
  junctions: Numbering = Numbering.new(),
  junction_hashes: List<u64> = [],
  street_names: Names = Names.new(),
  street_hashes: List<u64> = [],
  streets: List<(Int, Street)> = [],  // with their lines
  line_count: Int = 0,
  mistake: BadLine? = none,
}

inline fn Batch.number_of(edit self, junction: [u8]) -> u32 {
  hashed = names.hash(junction)
  number = @junctions.number_of(junction, hashed)
  if number == @junction_hashes.size { @junction_hashes.push(hashed) }
  number
}

fn Batch.of(input: [u8]) -> Batch {
  var batch = Batch {}
  batch.line_count = each_entry(input, (line, words) => {
    [name, start, arrow, end, time, ..] = words else fail Problem.not_a_street
    is_one_way = arrow == "->"
    if words.size > 6 or not (is_one_way or arrow == "<->") { fail Problem.not_a_street }
    batch.street_names.push(name)
    batch.street_hashes.push(names.hash(name))
    from = batch.number_of(start)
    to = batch.number_of(end)

    // The street counts even if its times are wrong, since a repeated name is reported first.
    batch.streets.push(
      (line, Street { from, to, times: PackedTimes { forward: closed, backward: closed } })
    )
    times = parse_times(time, words.get(5), is_one_way)
    batch.streets[batch.streets.size - 1].1.times = times.pack(is_one_way)
  }) catch mistake {
    batch.mistake = mistake
    0
  }

  batch
}

// Numbers the junctions in the order that they're first named.
type Draft {
  junctions: Numbering = Numbering.new(),
  street_names: Numbering = Numbering.new(),
  streets: List<Street> = [],
  line_count: Int = 0,
}

fn Draft.add(edit self, batch: Batch) {
  ends = @junctions.numbers_of(batch.junctions.names, batch.junction_hashes)
  numbers = @street_names.numbers_of(batch.street_names, batch.street_hashes)
  for i, (line, street) in batch.streets {
    if numbers[i] < @streets.size { @refuse(line, :repeated_street) }
    if @streets.size == max_streets { @refuse(line, :too_many_streets) }
    @streets.push(Street { ..street, from: ends[street.from], to: ends[street.to] })
  }

  if batch.mistake is some(mistake) { @refuse(mistake.number, mistake.problem) }
  @line_count += batch.line_count
}

fn Draft.refuse(self, line: Int, problem: Problem) -> never {
  fail BadLine { number: @line_count + line, problem }
}

fn Draft.finish(take self) -> RoadMap {
  RoadMap {
    junctions: take @junctions.names,
    street_names: take @street_names.names,
    streets: take @streets,
  }
}

// For a map that's already in memory, as the tests' are.
pub fn parse(input: [u8]) -> RoadMap {
  var draft = Draft {}
  draft.add(Batch.of(input))
  draft.finish()
}

type Source { file: io.Reader, lines: streams.LineReader }

fn Source.next(edit self) -> List<u8>? {
  has_more = @lines.next(() => @file.next()) catch streams.LineTooLong(_) {
    panic("there's no limit")
  }

  if not has_more { return none }
  @lines.take_line_with_ending()
}

// Gives the same map as `parse`, with the lines shared between cores.
pub fn read(take file: io.Reader) -> RoadMap {
  lines = streams.LineReader.new_batching(system.no_limit, batch_bytes: 1 << 18)
  (draft, _) = cores.fold_stream(
    Source { file, lines },
    Source.next,
    :in_order,
    Draft {},
    piece => Batch.of(piece),
    (edit draft, take batch) => draft.add(batch),
  )

  draft.finish()
}
