// Reads changes, which have a line for each street: STREET TIME [BACK].
import cores
import ./cache { Cache }
import ./layout { Contents }
import ./names { Names }
import ./pager { Pager }
import ./road_map { BadLine, PackedTimes, Problem }
import ./store { Store }
import ./streets { Place }

// `street` counts from the first of its group's.
pub data Change { group: Size, street: u32, times: PackedTimes }

// What one line asks for. `name` is the number of its street's name.
pub data Request { place: Place, name: Size, times: PackedTimes }

// Requests in the order that they were given.
pub data Requests { all: List<Request> = [], names: Names = Names.new() }

fn Requests.add(edit self, name: [u8], request: Request) {
  @all.push(Request { ..request, name: @names.count() })
  @names.push(name)
}

// The most that these can add to a store's total.
pub spec fn seconds_in(all: [Change]) -> Int {
  claim result >= 0

  all.sum(change => change.times.longest())
}

// A shorter file isn't worth sharing between cores.
const least_piece_size = 1 << 12

// A piece that's this long needs the same pages many times, so it keeps more of them.
const long_piece_size = 1 << 18

// A record that's larger than the cache's room isn't read again for every line.
const lines_per_trim = 48

fn look_up(pager: Pager, contents: Contents, edit cache: Cache, words: [[u8]]) -> Request {
  if words.size is not 2 | 3 { fail Problem.not_a_change }
  place = streets.find(pager, contents, edit cache, words[0])
  times = road_map.parse_times(words[1], words.get(2), place.is_one_way)
  Request { place, name: 0, times: times.pack(place.is_one_way) }
}

pub fn parse_one(edit roads: Store, words: [[u8]]) -> Requests {
  var requests = Requests {}
  requests.add(words[0], look_up(roads.pager, roads.contents, edit roads.cache, words))
  requests
}

// Some whole lines, as far as the first mistake.
data Piece { requests: Requests = Requests {}, line_count: Int = 0, mistake: BadLine? = none }

fn Piece.of(pager: Pager, contents: Contents, input: [u8]) -> Piece {
  var piece = Piece {}, cache = Cache.new(pager.root)
  piece.line_count = road_map.each_entry(input, (_, words) => {
    if piece.requests.all.size % lines_per_trim == 0 {
      cache.trim(if input.size < long_piece_size { 1 << 18 } else { 1 << 25 })
    }

    piece.requests.add(words[0], look_up(pager, contents, edit cache, words))
  }) catch BadLine(mistake) {
    piece.mistake = mistake
    0
  }

  piece
}

pub fn parse(roads: Store, input: [u8]) -> Requests {
  var parts = List<[u8]>(), rest = road_map.without_byte_order_mark(input)
  while not rest.is_empty() {
    least = min(max(least_piece_size, input.size / 4), rest.size)
    size = min(least + rest[least..].find_or_end('\n') + 1, rest.size)
    parts.push(rest[..size])
    rest = rest[size..]
  }

  (pager, contents) = (roads.pager, roads.contents)
  var requests = Requests {}, line_count = 0
  for piece in cores.map(parts, part => Piece.of(pager, contents, part)) {
    if piece.mistake is some(mistake) {
      fail BadLine { ..mistake, number: line_count + mistake.number }
    }

    for i, change in piece.requests.all { requests.add(piece.requests.names.get(i), change) }
    line_count += piece.line_count
  }

  requests
}
