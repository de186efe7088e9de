// Divides the groups into districts, which have pages of their own and so can be worked on at once.
// A district is a run of groups. It depends only on districts of earlier waves.
import ./hierarchy { Hierarchy }

// `start` is the first group: its number in a Hierarchy, or its shape's address in a store.
pub data District { start: Size, wave: Size }

// There are enough districts to keep the cores busy, and each fits in a core's cache.
fn size_for(junction_count: Size) -> Int { max(junction_count / 128, 64) }

// A tree that's small enough stays whole, with its neighbors. Above those, a new district begins at
// each fork.
pub fn divide(map: Hierarchy) -> List<District> {
  count = map.group_count()
  limit = size_for(map.junctions.size)
  var sizes = List.filled(count, u32(0)), forks = List.filled(count, u8(0))
  var districts = List<District>()
  for group in 0..count {
    sizes[group] += u32(map.members(group))
    is_large = sizes[group] > limit
    if map.parent(group) is some(parent) {
      sizes[parent] += sizes[group]
      if is_large { forks[parent] = min(forks[parent] + 1, 2) }
    }
  }

  for group in 0..count {
    is_new = if group == 0 or (sizes[group] > limit) != (sizes[group - 1] > limit) {
      true
    } else if sizes[group] > limit {
      forks[group] != 1
    } else {
      2 * (map.first(group) - map.first(districts[districts.size - 1].start)) >= limit
        and (map.parent(group - 1).map(parent => sizes[parent] > limit) else true)
    }

    if is_new { districts.push(District { start: group, wave: 0 }) }
  }

  for i in 0..districts.size - 1 {
    end = districts[i + 1].start
    for group in districts[i].start..end {
      if map.parent(group) is some(parent) and parent >= end {
        above = districts.partition_point(district => district.start <= parent) - 1
        districts[above].wave = max(districts[above].wave, districts[i].wave + 1)
      }
    }
  }

  districts
}

// Returns the districts' indexes, wave by wave.
pub fn waves(districts: [District]) -> List<List<Size>> {
  var all = List<List<Size>>()
  for i, district in districts {
    all.grow_to(district.wave + 1, [])
    all[district.wave].push(i)
  }

  all
}
