// Checks a whole store: every page's checksum, and every shortcut against the streets.
import ./hierarchy { Shortcut, Street }
import /src/page { Damage }
import ./store { Store }

pub fn check(take roads: Store) {
  roads.read_every_page()

  var streets = List<Street>(), rows = List<List<Shortcut>>()
  for number in 0..roads.street_count() {
    stored = roads.street(u32(number))
    streets.push(Street {
      name: "",  // Shortcuts don't depend on names.
      from: stored.from,
      to: stored.to,
      is_one_way: stored.is_one_way,
      times: stored.times,
    })
  }

  for rank in 0..roads.junction_count() {
    rows.push(roads.shortcuts(roads.junction(u32(rank)).shortcuts))
  }

  _ = roads.close()  // Updates needn't wait for the slow part.
  if rows != hierarchy.shortcuts_for(rows.size, streets) { fail Damage.out_of_step }
}
