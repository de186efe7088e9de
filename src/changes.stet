// Reads changes, which have a line for each street: STREET TIME [BACK].
import cores
import ./cache { Cache }
import ./layout { Contents }
import ./names { Names }
import ./pager { Pager }
import ./road_map { BadLine, BadName, PackedTimes, Problem }
import ./store { Store }
import ./streets { Place }
import ./timings { Timings }

// `street` counts from the first of its group's.
pub data Change { group: Size, street: u32, times: PackedTimes }

// What one line asks for. `number` counts the requests before it.
pub data Request { number: Size, place: Place, timings: Timings }

// The requests as far as the first line that's wrong in itself, whose `mistake` has to wait, since
// an earlier line may take a time out of range. `names` and `lines` go by a request's number. The
// command line's has no line.
pub type Requests {
  pub all: List<Request> = [],
  pub readonly names: Names = Names.new(),
  lines: List<Int> = [],
  mistake: BadLine? = none,
}

fn Requests.add(edit self, name: [u8], place: Place, asked: Timings) {
  @all.push(Request { number: @all.size, place, timings: asked })
  @names.push(name)
}

// Fails with the earliest mistake, if there's any. Pass the first request that's out of range.
pub fn Requests.refuse_mistakes(self, out_of_range: Size?) {
  if out_of_range is some(number) {
    name = @names.get(number).utf8_lossy()
    line = @lines.get(number) else fail BadName { problem: :out_of_range, name }
    fail BadLine { number: line, problem: :out_of_range, name }
  }

  if @mistake is some(mistake) { fail mistake }
}

// The most that these can add to a store's total.
pub spec fn seconds_in(all: [Change]) -> Int {
  claim result >= 0

  all.sum(change => change.times.longest())
}

// A shorter file isn't worth sharing between cores.
const least_piece_size = 1 << 12

// A piece that's this long needs the same pages many times, so it keeps more of them.
const long_piece_size = 1 << 18

// A record that's larger than the cache's room isn't read again for every line.
const lines_per_trim = 48

fn Requests.read(edit self, pager: Pager, contents: Contents, edit cache: Cache, words: [[u8]]) {
  if words.size is not 2 | 3 { fail Problem.not_a_change }
  place = streets.find(pager, contents, edit cache, words[0])
  asked = timings.parse(words[1], words.get(2), place.is_one_way) catch :bad_signed_time {
    fail BadName { problem: :bad_signed_time, name: words[0].utf8_lossy() }
  }

  @add(words[0], place, asked)
}

pub fn parse_one(edit roads: Store, words: [[u8]]) -> Requests {
  var requests = Requests {}
  requests.read(roads.pager, roads.contents, edit roads.cache, words)
  requests
}

// Some whole lines, as far as the first mistake.
data Piece { requests: Requests, line_count: Int }

fn Piece.of(pager: Pager, contents: Contents, input: [u8]) -> Piece {
  var requests = Requests {}, cache = Cache.new(pager.root)
  line_count = road_map.each_entry(input, (line, words) => {
    if requests.all.size % lines_per_trim == 0 {
      cache.trim(if input.size < long_piece_size { 1 << 18 } else { 1 << 25 })
    }

    requests.read(pager, contents, edit cache, words)
    requests.lines.push(line)
  }) catch BadLine(mistake) {
    requests.mistake = mistake
    0
  }

  Piece { requests, line_count }
}

pub fn parse(roads: Store, input: [u8]) -> Requests {
  var parts = List<[u8]>(), rest = road_map.without_byte_order_mark(input)
  while not rest.is_empty() {
    least = min(max(least_piece_size, input.size / 4), rest.size)
    size = min(least + rest[least..].find_or_end('\n') + 1, rest.size)
    parts.push(rest[..size])
    rest = rest[size..]
  }

  (pager, contents) = (roads.pager, roads.contents)
  var requests = Requests {}, line_count = 0
  for piece in cores.map(parts, part => Piece.of(pager, contents, part)) {
    found = piece.requests
    for i, request in found.all {
      requests.add(found.names.get(i), request.place, request.timings)
      requests.lines.push(line_count + found.lines[i])
    }

    if found.mistake is some(mistake) {
      requests.mistake = BadLine { ..mistake, number: line_count + mistake.number }
      break
    }

    line_count += piece.line_count
  }

  requests
}
