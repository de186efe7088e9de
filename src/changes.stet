// Reads changes, which have a line for each street: STREET TIME [BACK].
import cores
import ./cache { Cache }
import ./input_lines
import ./layout { Contents }
import ./mistakes { BadLine, BadName, Problem }
import ./names { Names }
import ./pager { Pager }
import ./spans { Span }
import ./store { Store }
import ./streets { StreetPlace }
import ./timings { Timings }
import ./travel_times { PackedTimes }

// `street` counts from the first of its group's.
pub data Change { group: Size, street: u32, times: PackedTimes }

// The most that these can add to a store's total.
pub spec fn seconds_in(all: [Change]) -> Int {
  claim result >= 0

  all.sum(change => change.times.longest())
}

// A shorter file isn't worth sharing between cores.
const least_piece_size = 1 << 12

// A piece that's this long needs the same pages many times, so it keeps more of them.
const long_piece_size = 1 << 18

// A record that's larger than the cache's room isn't read again for every line.
const lines_per_trim = 48

// Fewer requests aren't worth sharing between cores.
const least_span_size = 256

// What one line asks for. `line` counts from the start of its piece.
pub data Request { line: Int, place: StreetPlace, timings: Timings }

// Some whole lines, as far as the first that's wrong in itself. `names` has each request's street,
// and `span` has the addresses of those streets' times.
data Piece {
  requests: List<Request> = [],
  names: Names = Names.new(),
  span: Span = Span {},
  lines_before: Int = 0,
  line_count: Int = 0,
  mistake: BadLine? = none,
}

fn Piece.add(edit self, name: [u8], request: Request) {
  address = request.place.times_address()
  @span.cover(address, address + 1)
  @requests.push(request)
  @names.push(name)
}

fn look_up(
  pager: Pager,
  contents: Contents,
  edit cache: Cache,
  line: Int,
  words: [[u8]],
) -> Request {
  if words.size is not 2 | 3 { fail Problem.not_a_change }
  place = streets.find(pager, contents, edit cache, words[0])
  asked = timings.parse(words[1], words.get(2), place.is_one_way) catch :bad_signed_time {
    fail BadName { problem: :bad_signed_time, name: words[0].utf8_lossy() }
  }

  Request { line, place, timings: asked }
}

fn Piece.of(pager: Pager, contents: Contents, input: [u8]) -> Piece {
  var piece = Piece {}, cache = Cache.new(pager.root)
  piece.line_count = input_lines.each_line(input, (line, words) => {
    if piece.requests.size % lines_per_trim == 0 {
      cache.trim(if input.size < long_piece_size { 1 << 18 } else { 1 << 25 })
    }

    piece.add(words[0], look_up(pager, contents, edit cache, line, words))
  }) catch BadLine(mistake) {
    piece.mistake = mistake
    0
  }

  piece
}

// The requests as far as the first line that's wrong in itself. That `mistake` has to wait, since
// an earlier line may take a time out of range.
pub type Requests { pieces: List<Piece> = [], mistake: BadLine? = none, is_file: Bool = true }

pub fn parse_one(edit roads: Store, words: [[u8]]) -> Requests {
  var piece = Piece {}
  piece.add(words[0], look_up(roads.pager, roads.contents, edit roads.cache, 1, words))
  Requests { pieces: [piece], is_file: false }
}

pub fn parse(roads: Store, input: [u8]) -> Requests {
  var parts = List<[u8]>(), rest = input
  while not rest.is_empty() {
    least = min(max(least_piece_size, input.size / 4), rest.size)
    size = min(least + rest[least..].find_or_end('\n') + 1, rest.size)
    parts.push(rest[..size])
    rest = rest[size..]
  }

  (pager, contents) = (roads.pager, roads.contents)
  var requests = Requests {}, line_count = 0
  for piece in take cores.map(parts, part => Piece.of(pager, contents, part)) {
    requests.mistake = piece.mistake.map(bad => BadLine { ..bad, number: line_count + bad.number })
    lines_before = line_count
    line_count += piece.line_count
    requests.pieces.push(Piece { ..piece, lines_before })
    if requests.mistake is not none { break }
  }

  requests
}

// Divides the streets that are named between cores, in order of their groups.
pub fn Requests.spans(self) -> List<Span> {
  var all = Span {}
  for piece in @pieces { all.cover(piece.span.first, piece.span.end) }
  count = min(@pieces.sum(piece => piece.requests.size).ceil_div(least_span_size), 4)
  List.filled_by(count, i => Span {
    first: all.first + (all.end - all.first) * i / count,
    end: all.first + (all.end - all.first) * (i + 1) / count,
  })
}

// A request, with its street's name and its line in the whole file.
pub data NamedRequest { line: Int, name: [u8], request: read Request }

// Passes on the requests for each street of a span, in the order that they were given.
pub inline fn Requests.each_street<E>(self, span: Span, handle: fn([NamedRequest]) fails E) {
  var found = List<NamedRequest>()
  for piece in @pieces {
    for i, request in piece.requests {
      if span.first <= request.place.times_address() < span.end {
        found.push(NamedRequest {
          line: piece.lines_before + request.line,
          name: piece.names.get(i),
          request,
        })
      }
    }
  }

  found.sort_by_int(named => named.request.place.times_address())
  for run in found.chunks_by(named => named.request.place.times_address()) { handle(run) }
}

// A line that would take a time out of range.
pub data Overrun { line: Int, street: Text }

// Fails with the earliest mistake, if there's any.
pub fn Requests.refuse_mistakes(self, overruns: [Overrun]) {
  if overruns.min_by(overrun => overrun.line) is some(first) {
    if not @is_file { fail BadName { problem: :out_of_range, name: first.street } }
    fail BadLine { number: first.line, problem: :out_of_range, name: first.street }
  }

  if @mistake is some(mistake) { fail mistake }
}
