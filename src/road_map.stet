// Reads a map, which has a line for each street:
//
//     mill-lane  depot  <-> market 40
//     hill-road  market <-> castle 90 60
//     high-st    market  -> bridge closed
import cores
import io
import streams
import system
import ./input_lines
import ./mistakes { BadLine, Problem }
import ./names { Names, Numbering }
import ./travel_times { PackedTimes, Times }

// This keeps every junction's number within 32 bits.
pub const max_streets = 100_000_000

// `from` and `to` are junctions' numbers.
pub data Street { from: u32, to: u32, times: PackedTimes }

pub data RoadMap { junctions: Names, street_names: Names, streets: List<Street> }

// Some whole lines of a map, as far as the first that's wrong in itself. It numbers its junctions
// for itself, so the map only has to look each one up once.
type Batch {
  junctions: Numbering = Numbering.new(),
  junction_hashes: List<u64> = [],
  street_names: Names = Names.new(),
  street_hashes: List<u64> = [],
  streets: List<(Int, Street)> = [],  // with their lines
  line_count: Int = 0,
  mistake: BadLine? = none,
}

inline fn Batch.number_of(edit self, junction: [u8]) -> u32 {
  hashed = names.hash(junction)
  number = @junctions.number_of(junction, hashed)
  if number == @junction_hashes.size { @junction_hashes.push(hashed) }
  number
}

fn Batch.of(input: [u8]) -> Batch {
  var batch = Batch {}
  batch.line_count = input_lines.each_line(input, (line, words) => {
    [name, start, arrow, end, time, ..] = words else fail Problem.not_a_street
    is_one_way = arrow == "->"
    if words.size > 6 or not (is_one_way or arrow == "<->") { fail Problem.not_a_street }
    batch.street_names.push(name)
    batch.street_hashes.push(names.hash(name))
    from = batch.number_of(start)
    to = batch.number_of(end)

    // The street counts even if its times are wrong, since a repeated name is reported first.
    unread = Times { forward: none, backward: none }.pack(is_one_way: false)
    batch.streets.push((line, Street { from, to, times: unread }))
    times = travel_times.parse_times(time, words.get(5), is_one_way)
    batch.streets[batch.streets.size - 1].1.times = times.pack(is_one_way)
  }) catch mistake {
    batch.mistake = mistake
    0
  }

  batch
}

// Numbers the junctions in the order that they're first named.
type Draft {
  junctions: Numbering = Numbering.new(),
  street_names: Numbering = Numbering.new(),
  streets: List<Street> = [],
  line_count: Int = 0,
}

fn Draft.add(edit self, batch: Batch) {
  ends = @junctions.numbers_of(batch.junctions.names, batch.junction_hashes)
  numbers = @street_names.numbers_of(batch.street_names, batch.street_hashes)
  for i, (line, street) in batch.streets {
    if numbers[i] < @streets.size { @refuse(line, :repeated_street) }
    if @streets.size == max_streets { @refuse(line, :too_many_streets) }
    @streets.push(Street { ..street, from: ends[street.from], to: ends[street.to] })
  }

  if batch.mistake is some(mistake) { @refuse(mistake.number, mistake.problem) }
  @line_count += batch.line_count
}

fn Draft.refuse(self, line: Int, problem: Problem) -> never {
  fail BadLine { number: @line_count + line, problem }
}

fn Draft.finish(take self) -> RoadMap {
  RoadMap {
    junctions: take @junctions.names,
    street_names: take @street_names.names,
    streets: take @streets,
  }
}

// For a map that's already in memory, as the tests' are.
pub fn parse(input: [u8]) -> RoadMap {
  var draft = Draft {}
  draft.add(Batch.of(input))
  draft.finish()
}

type Source { file: io.Reader, lines: streams.LineReader }

fn Source.next(edit self) -> List<u8>? {
  has_more = @lines.next(() => @file.next()) catch streams.LineTooLong(_) {
    panic("there's no limit")
  }

  if not has_more { return none }
  @lines.take_line_with_ending()
}

// Gives the same map as `parse`, with the lines shared between cores.
pub fn read(take file: io.Reader) -> RoadMap {
  lines = streams.LineReader.new_batching(system.no_limit, batch_bytes: 1 << 18)
  (draft, _) = cores.fold_stream(
    Source { file, lines },
    Source.next,
    :in_order,
    Draft {},
    piece => Batch.of(piece),
    (edit draft, take batch) => draft.add(batch),
  )

  draft.finish()
}
