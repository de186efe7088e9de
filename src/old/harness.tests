// Builds stores, and compares their routes with the model's.
import ./building
import ./hierarchy
import /src/model { Lane }
import ./pager
import /src/road_map
import ./routing
import ./store { Store }

pub fn build(folder: Path, map: Str) {
  building.create(folder, hierarchy.build(road_map.parse(map)))
}

// Checks the routes from every `stride`th junction to every junction.
pub fn expect_quickest_routes(folder: Path, map: Str, stride: Int = 1) {
  var roads = Store.of(pager.open_to_read(folder)), names = List<Text>()
  for rank in 0..roads.junction_count() { names.push(roads.junction_name(u32(rank))) }
  lanes = model.lanes_of(map)
  open_lanes = Set.of(lanes)

  for from in 0..names.size by stride {
    least = model.times_from(lanes, names[from])
    for to in 0..names.size {
      found = routing.quickest(edit roads, u32(from), u32(to))
      expect found?.seconds == least.get(names[to])
      route = found else continue

      var passed: List<u32> = [u32(from)]
      for leg in route.legs {
        street = roads.street_name(leg.street)
        lane = Lane { street, from: names[leg.from], to: names[leg.to], seconds: leg.seconds }
        expect open_lanes.has(lane)
        expect passed.last() == leg.from and not passed.has(leg.to)
        passed.push(leg.to)
      }

      expect passed.last() == u32(to) and route.legs.sum(leg => leg.seconds) == route.seconds
    }
  }
}
