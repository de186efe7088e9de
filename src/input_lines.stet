// Splits a map, a report or a file of closures into lines of words. Queries have no comments or
// blank lines to skip, so they share only the rule for byte-order marks.
import ./mistakes { BadLine, BadName, Problem }

pub const byte_order_mark = "\u{feff}"

// Any line may begin with one, since files get joined. A second is part of a name.
pub inline fn without_byte_order_mark(line: [u8]) -> [u8] {
  line.strip_prefix(byte_order_mark) else line
}

// Passes on the number and the words of each line that has some, and adds that number to any
// problem. Returns how many lines have ended.
pub inline fn each_line<E>(
  input: [u8],
  handle: fn(Int, [[u8]]) fails E | Problem | BadName,
) -> Int {
  valid_size = input.find_invalid_utf8() else input.size
  var words = List<[u8]>(), number = 0, end = -1
  for line in input.split('\n') {
    number += 1
    end += line.size + 1
    if end > valid_size { fail BadLine { number, problem: :not_utf8 } }

    words.clear()
    for word in without_byte_order_mark(line).words() { words.push(word) }
    if words.is_empty() or words[0].starts_with("#") { continue }
    handle(number, words) catch failure {
      match failure {
        Problem(problem) => fail BadLine { number, problem }
        BadName(bad) => fail BadLine { number, problem: bad.problem, name: bad.name }
        else => fail failure
      }
    }
  }

  number - 1
}
