// Lists closures, in the form that `close` reads.
import ./input_lines
import ./register { Line, Register }
import ./store { Store }
import ./streets

fn add_line(edit roads: Store, line: Line, edit out: List<u8>) {
  out.extend(concat([line.closure, " ", line.street]))
  if line.cover is not :whole {
    place = streets.named(edit roads, line.street)
    ends = place.ends(edit roads)
    out.push(' ')
    out.extend(if line.cover.shuts_forward { ends.from } else { ends.to })
  }

  out.push('\n')
}

pub fn closures(take roads: Store) -> List<u8> {
  var out = List<u8>()
  for line in Register.open(roads.pager).lines(roads.pager) {
    // `close` skips one mark, which mustn't be a name's.
    if line.closure.starts_with(input_lines.byte_order_mark) {
      out.extend(input_lines.byte_order_mark)
    }

    add_line(edit roads, line, edit out)
  }

  out
}

// Returns the street's line of a map, with its own times, and then its closures.
pub fn street(take roads: Store, name: [u8]) -> List<u8> {
  place = streets.named(edit roads, name)
  var in_force = Register.open(roads.pager)
  standing = in_force.standing(roads.pager, edit roads.cache, name, place)
  var out = streets.map_line(name, place.ends(edit roads), standing.own)
  for closure, cover in standing.closures {
    add_line(edit roads, Line { closure, street: copy name, cover }, edit out)
  }

  out
}
