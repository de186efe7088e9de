// Answers requests for routes, as text.
import io
import ./input_lines
import ./mistakes { Problem }
import ./name_index { NamePosition }
import ./opening { Session }
import ./routing { Route }
import ./store { Store }

// The most bytes of pages that are kept from one route to the next.
const cache_room = 256 << 20

// Lines that have arrived together are answered under one lock, but only this many, since a commit
// has to wait for them.
const most_at_once = 32

pub data UnknownJunction { name: Text }

pub fn UnknownJunction.message(self) -> Text { "no junction is named {@name}" }

fn junction_named(edit roads: Store, name: Str) -> NamePosition {
  roads.find_junction(name) else fail UnknownJunction { name }
}

fn find_route(edit roads: Store, from: Str, to: Str) -> Route? {
  start = junction_named(edit roads, from)
  end = junction_named(edit roads, to)
  routing.quickest(edit roads, start, end)
}

// Returns none if there's no route.
pub fn directions(take roads: Store, from: Str, to: Str) -> List<u8>? {
  route = try find_route(edit roads, from, to)
  var text = "{route.seconds} seconds\n".into_bytes(), start = from.bytes
  for leg in route.legs {
    end = leg.end_name(roads)
    for part in [leg.street_name(roads), " ".bytes, start, " -> ".bytes, end, " ".bytes] {
      text.extend(part)
    }

    text.extend_number(leg.seconds, 10)
    text.push('\n')
    start = end
  }

  text
}

// Adds a route's time and streets. No line is a comment, since a junction's name may begin with #.
fn add_route(edit roads: Store, line: [u8], edit out: List<u8>) {
  text = input_lines.without_byte_order_mark(line).utf8() else fail Problem.not_utf8
  [from, to] = text.words().list() else fail Problem.not_a_query
  roads.cache.trim(cache_room)
  route = find_route(edit roads, from, to) else {
    out.extend("no route")
    return
  }

  out.extend_number(route.seconds, 10)
  for leg in route.legs {
    out.push(' ')
    out.extend(leg.street_name(roads))
  }
}

// Adds a line's answer, and returns whether the line was right.
fn answer(edit roads: Store, line: [u8], edit out: List<u8>) -> Bool {
  var is_right = true
  add_route(edit roads, line, edit out) catch failure {
    is_right = false
    match failure {
      Problem(problem) => out.extend("error: {problem.message}")
      UnknownJunction(unknown) => out.extend("error: {unknown.message()}")
      else => fail failure
    }
  }

  out.push('\n')
  is_right
}

// Answers each line as it arrives, and returns whether they were all right. The store is only
// locked while lines that have already arrived are being answered, so each sees the latest update.
pub fn print_answers(take session: Session, take input: io.Reader) -> Bool {
  var unread = List<u8>(), out = List<u8>(), all_right = true, has_ended = false
  while not has_ended {
    piece = input.next()
    has_ended = piece is none
    searched = unread.size
    unread.extend(piece else [])
    size = if has_ended {
      unread.size
    } else {
      searched + (unread[searched..].find_last('\n') else continue) + 1
    }

    for lines in unread[..size].lines().chunks(most_at_once) {
      session.with_store(
        (edit roads) => for line in lines {
          if not answer(edit roads, line, edit out) { all_right = false }
        }
      ) catch failure {
        io.write_stdout(out)
        fail failure
      }

      io.write_stdout(out)
      out.clear()
    }

    unread.remove_range(0, size)
  }

  all_right
}
