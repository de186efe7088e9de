// Writes a new store, a wave of districts at a time.
import cores
import ./cache { Cache }
import ./districts
import ./hierarchy { Hierarchy }
import ./layout { Plan }
import ./name_index { NamePosition }
import ./new_pages
import ./pager { Pager, Receipt }
import ./records
import ./shaping
import ./ways { Row }
import ./widths { Narrow, Wide, Width }

pub fn plan_wide(map: Hierarchy) -> Plan {
  claim result.contents.is_wide

  layout.plan<Wide>(map) else panic("max_streets keeps every number within the wide width")
}

pub fn plan_for(map: Hierarchy) -> Plan { layout.plan<Narrow>(map) else plan_wide(map) }

pub fn create(folder: Path, map: Hierarchy) {
  plan = plan_for(map)
  new_pages.create(folder, plan.root(), (edit draft) => fill(edit draft, map, plan))
}

type Job = street_index | junction_index | district_list | district(Size)

// Puts every page but the root.
pub fn fill(edit pager: Pager, map: Hierarchy, plan: Plan) {
  var jobs: List<Job> = [:street_index, :junction_index, :district_list]
  for wave in districts.waves(plan.districts) {
    for number in wave { jobs.push(:district(number)) }
    run_all(edit pager, map, plan, jobs.take())
  }

  run_all(edit pager, map, plan, jobs)  // An empty map has no waves.
}

fn run_all(edit pager: Pager, map: Hierarchy, plan: Plan, jobs: [Job]) {
  receipts = cores.map(jobs, job => {
    if plan.contents.is_wide {
      run<Wide>(pager, map, plan, job)
    } else {
      run<Narrow>(pager, map, plan, job)
    }
  })

  for receipt in take receipts { pager.accept(receipt) }
}

fn run<W: Width>(pager: Pager, map: Hierarchy, plan: Plan, job: Job) -> Receipt {
  var cache = Cache.new(pager.root)
  match job {
    :junction_index => plan.contents.junction_index().write<W>(edit cache, add => {
      for rank, junction in map.junctions {
        group = map.group_of[rank]
        add(map.map.junctions.get(junction), NamePosition {
          group: plan.shapes[group],
          index: u32(rank - map.first(group)),
        })
      }
    })
    :street_index => plan.contents.street_index<W>().write<W>(edit cache, add => {
      for group, address in plan.shapes {
        for i, number in map.streets_of(group) {
          add(map.map.street_names.get(number), NamePosition {
            group: address,
            index: u32(map.members(group) + i),
          })
        }
      }
    })
    :district_list => {
      at = cache.add(layout.districts_address, plan.districts.size * layout.district_size)
      for i, district in plan.districts {
        cache.bytes.store_le64(at + i * layout.district_size, u64(plan.shapes[district.start]))
        cache.bytes.store_le64(at + i * layout.district_size + 8, u64(district.wave))
      }
    }
    :district(number) => {
      var row = Row.new<W>()
      end = plan.districts.get(number + 1)?.start else map.group_count()
      for group in plan.districts[number].start..end {
        at = cache.add(plan.shapes[group], layout.shape_size<W>(map, group))
        shape = layout.shape_of<W>(map, group, at)
        _ = shaping.write(edit cache.bytes, shape, map, plan, group)

        table = shape.table_at(cache.add(plan.tables[group], layout.table_size(shape)))
        times_at = cache.add(plan.times[group], layout.times_size(shape))
        for i, street in map.streets_of(group) {
          records.set_street_times(edit cache.bytes, times_at, i, map.map.streets[street].times)
        }

        row.fill(pager, edit cache, shape, table)
      }
    }
  }

  cache.save(pager)
}
