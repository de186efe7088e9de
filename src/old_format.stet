// Reads the map out of a store in the first format. After its root, that has a page with the count
// of each section's records, and then the sections. Each begins a page, and no record crosses one.
import ./ledger { Ledger }
import ./names { Names }
import ./page
import ./pager { Pager }
import ./ranking { Ranking }
import ./road_map { RoadMap, Street }
import ./travel_times { Seconds, Times }

table Section    | record_size: Int {
  junctions      | 32  // by rank, and one more to mark the ends
  shortcuts      | 34
  links_down     | 12
  streets        | 33
  junction_index | 4
  street_index   | 4
  names          | 1  // the junctions' and then the streets', end to end
}

// Every page is read, so any damage is reported.
pub fn read(pager: Pager) -> (RoadMap, Ranking) {
  var counts = page.blank(), bytes = page.blank(), number: Size = 2
  var junction_starts = List<Size>(), street_ends = List<Size>()
  var streets = List<Street>(), text = List<u8>(), known = Ledger.new()
  pager.load(edit known, 1, edit counts)
  for section in Section.all {
    (count, per_page) =
      (Size(counts.load_le64(8 * Int(section))), page.capacity / section.record_size)
    for first in 0..count by per_page {
      pager.load(edit known, number, edit bytes)
      number += 1
      records = bytes[..min(count - first, per_page) * section.record_size]
      match section {
        :junctions => for record in records.chunks(32) {
          junction_starts.push(Size(record.load_le64(24)))
        }
        :streets => for record in records.chunks(33) {
          streets.push(street_of(record))
          street_ends.push(Size(record.load_le64(24)))
        }
        :names => text.extend(records)
        :shortcuts | :links_down | :junction_index | :street_index => {}
      }
    }
  }

  junctions = names_in(text, 0, junction_starts[1..])
  street_names = names_in(text, junction_starts[junction_starts.size - 1], street_ends)
  ranks = List.filled_by(junctions.count(), rank => u32(rank))
  (RoadMap { junctions, street_names, streets }, Ranking { order: ranks, precedence: ranks })
}

fn street_of(record: [u8]) -> Street {
  times = Times {
    forward: Seconds.of(record.load_le32(8)),
    backward: Seconds.of(record.load_le32(12)),
  }

  Street { from: record.load_le32(0), to: record.load_le32(4), times: times.pack(record[32] == 1) }
}

fn names_in(text: [u8], first: Size, ends: [Size]) -> Names {
  var all = Names.new(), start = first
  for end in ends { all.push(text[replace(edit start, end)..end]) }
  all
}
