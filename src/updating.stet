// Applies changes to a store. Many changes are shared between cores, a wave of districts at a time.
import cores
import ./cache { Cache }
import ./changes { Change }
import ./districts
import ./layout { Contents }
import ./pager { Pager, Receipt }
import ./spreading { Handover, Report }
import ./store { Store }
import ./widths { Narrow, Wide }

// Fewer changes take less time than starting the other cores.
const least_shared = 16

// If not, the store has to be widened first.
pub fn has_room(roads: Store, all: [Change]) -> Bool {
  roads.contents.is_wide
    or roads.contents.total_seconds + all.sum(change => change.times.longest()) < Narrow.blocked
}

// The groups from `changes` or `arrivals` up to the address `end`.
data Job { changes: List<Change>, arrivals: List<Handover> = [], end: Int }

data Outcome { report: Report, handovers: List<Handover>, receipt: Receipt }

fn Job.run(self, pager: Pager, is_wide: Bool, take cache: Cache) -> Outcome {
  (report, handovers) = if is_wide {
    spreading.spread<Wide>(pager, edit cache, @changes, @arrivals, @end)
  } else {
    spreading.spread<Narrow>(pager, edit cache, @changes, @arrivals, @end)
  }

  Outcome { report, handovers, receipt: cache.save(pager) }
}

// A district with this many changes of its own needs nearly all of its pages.
const least_dense = 16

fn Job.new_cache(self, pager: Pager) -> Cache {
  var cache = Cache.new(pager.root)
  if @arrivals.is_empty() and @changes.size >= least_dense { cache.read_ahead() }
  cache
}

// If a street is changed twice, the later change stands. Nothing is saved until the pager's commit.
pub fn apply(take roads: Store, take all: List<Change>) -> (Report, Pager) {
  require has_room(roads, all)

  all.sort_by_int(change => change.group)
  (report, pager) = if all.size < least_shared {
    job = Job { changes: all, end: Int.max_value() }
    outcome = job.run(roads.pager, roads.contents.is_wide, take roads.cache)
    roads.pager.accept(take outcome.receipt)
    (outcome.report, take roads.pager)
  } else {
    (by_districts(edit roads, all), take roads.pager)
  }

  var updated = take pager
  total_seconds = roads.contents.total_seconds + report.added_seconds
  updated.root.set_contents(Contents { ..roads.contents, total_seconds }.encode())
  (report, updated)
}

fn by_districts(edit roads: Store, all: [Change]) -> Report {
  areas = roads.districts()
  var jobs = List.filled_by(areas.size, i => {
    end = areas.get(i + 1)?.start else Int.max_value()
    first = all.partition_point(change => change.group < areas[i].start)
    Job { changes: copy all[first..all.partition_point(change => change.group < end)], end }
  })

  var report = Report {}
  for wave in districts.waves(areas) {
    var due = wave.map(i => replace(edit jobs[i], Job { changes: [], end: 0 }))
    due.retain(job => not (job.changes.is_empty() and job.arrivals.is_empty()))
    for edit job in due { job.arrivals.sort_by(arrival => arrival.group) }

    (pager, is_wide) = (roads.pager, roads.contents.is_wide)
    outcomes = cores.map(due, job => job.run(pager, is_wide, job.new_cache(pager)))
    for outcome in take outcomes {
      report.add(outcome.report)
      roads.pager.accept(take outcome.receipt)
      for handover in take outcome.handovers {
        jobs[areas.partition_point(area => area.start <= handover.group) - 1].arrivals.push(
          handover
        )
      }
    }
  }

  report
}
