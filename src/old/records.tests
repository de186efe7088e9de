import codec
import ./layout { Section }

fn matches(section: Section, bytes: [u8], hex: Str) -> Bool {
  bytes.size == section.record_size and codec.hex(bytes) == hex.replace(" ", "")
}

// Existing stores have these bytes, so a change here needs a new `format_name` in pager.stet.
test "each record has its section's size, and its bytes stay the same" {
  starts = Starts { shortcuts: 1, links_down: 2, streets: 3, name: 4 }
  expect matches(
    :junctions,
    encode_starts(starts),
    "0100000000000000 0200000000000000 0300000000000000 0400000000000000",
  )

  link = LinkDown { lower: 1, shortcut: 2 }
  expect matches(:links_down, encode_link(link), "01000000 0200000000000000")

  (up, down) = (Way { time: 3, via: :street(4) }, Way { time: 5, via: :junction(6) })
  expect matches(
    :shortcuts,
    encode_shortcut(Shortcut { upper: 1, upper_depth: 2, up, down }),
    "01000000 02000000 0300000000000000 01 04000000 0500000000000000 02 06000000",
  )

  times = Times { forward: 3, backward: none }
  street = StoredStreet { from: 1, to: 2, is_one_way: true, times, name_start: 4, name_end: 5 }
  expect matches(
    :streets,
    encode_street(street),
    "01000000 02000000 03000000 ffffffff 0400000000000000 0500000000000000 01",
  )
}
