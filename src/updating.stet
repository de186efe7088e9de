// Applies changes to a store. Many changes are shared between cores, a wave of districts at a time.
import cores
import ./cache { Cache }
import ./changes { Change, seconds_in }
import ./districts { District }
import ./layout { Contents }
import ./pager { Pager, Receipt }
import ./spreading { Handover, Report }
import ./store { Store }
import ./widths { Narrow, Wide }

// Fewer changes take less time than starting the other cores.
const least_shared = 16

// If not, the store has to be widened first.
pub fn has_room(roads: Store, all: [Change]) -> Bool {
  roads.contents.is_wide
    or roads.contents.total_seconds + all.sum(change => change.times.longest()) < Narrow.blocked
}

// The groups from `changes` or `arrivals` up to the address `end`.
data Job { changes: List<Change>, arrivals: List<Handover> = [], end: Int }

data Outcome { report: Report, handovers: List<Handover>, receipt: Receipt }

fn Job.run(self, pager: Pager, is_wide: Bool, take cache: Cache) -> Outcome {
  claim if succeeds { result.report.added_seconds <= seconds_in(@changes) }

  (report, handovers) = if is_wide {
    spreading.spread<Wide>(pager, edit cache, @changes, @arrivals, @end)
  } else {
    spreading.spread<Narrow>(pager, edit cache, @changes, @arrivals, @end)
  }

  Outcome { report, handovers, receipt: cache.save(pager) }
}

// A district with this many changes of its own needs nearly all of its pages.
const least_dense = 16

fn Job.new_cache(self, pager: Pager) -> Cache {
  var cache = Cache.new(pager.root)
  if @arrivals.is_empty() and @changes.size >= least_dense { cache.read_ahead() }
  cache
}

// If a street is changed twice, the later change stands. Nothing is saved until the commit.
pub fn apply(take roads: Store, take all: List<Change>) -> (Report, Pager) {
  proved require roads.contents.is_wide
    or roads.contents.total_seconds + seconds_in(all) < Narrow.blocked

  all.sort_by_int(change => change.group)
  (report, pager) = if all.size < least_shared {
    job = Job { changes: all, end: Int.max_value() }
    outcome = job.run(roads.pager, roads.contents.is_wide, take roads.cache)
    roads.pager.accept(take outcome.receipt)
    (outcome.report, take roads.pager)
  } else {
    (by_districts(edit roads, all), take roads.pager)
  }

  var updated = take pager
  total_seconds = roads.contents.total_seconds + report.added_seconds
  updated.root.set_contents(Contents { ..roads.contents, total_seconds }.encode())
  (report, updated)
}

spec fn seconds_due(jobs: [Job]) -> Int {
  claim result >= 0

  jobs.sum(job => seconds_in(job.changes))
}

// Returns a job for each district.
fn share_out(areas: [District], all: [Change]) -> List<Job> {
  claim seconds_due(result) <= seconds_in(all)

  var jobs = List<Job>(), later = all
  for i in 0..areas.size {
    invariant seconds_due(jobs) + seconds_in(later) == seconds_in(all)

    end = areas.get(i + 1)?.start else Int.max_value()
    count = later.partition_point(change => change.group < end)
    jobs.push(Job { changes: copy later[..count], end })
    later = later[count..]
  }

  jobs
}

fn by_districts(edit roads: Store, all: [Change]) -> Report {
  claim if succeeds { result.added_seconds <= seconds_in(all) }

  areas = roads.districts()
  var jobs = share_out(areas, all), report = Report {}
  for wave in districts.waves(areas) {
    invariant report.added_seconds + seconds_due(jobs) <= seconds_in(all)

    (work, handovers) = run_together(edit roads, take_due(edit jobs, wave))
    report.add(work)
    for handover in take handovers {
      above = areas.partition_point(area => area.start <= handover.group) - 1
      jobs[above].arrivals.push(handover)
    }
  }

  report
}

// Takes out a wave's jobs, and returns those that have anything to do.
fn take_due(edit jobs: [Job], wave: [Size]) -> List<Job> {
  claim seconds_due(jobs) + seconds_due(result) == seconds_due(old jobs)

  var due = List<Job>()
  for i in wave {
    var job = replace(edit jobs[i], Job { changes: [], end: 0 })
    job.arrivals.sort_by(arrival => arrival.group)
    if not (job.changes.is_empty() and job.arrivals.is_empty()) { due.push(job) }
  }

  due
}

fn run_together(edit roads: Store, jobs: [Job]) -> (Report, List<Handover>) {
  claim if succeeds { result.0.added_seconds <= seconds_due(jobs) }

  (pager, is_wide) = (roads.pager, roads.contents.is_wide)
  outcomes = cores.map(jobs, job => job.run(pager, is_wide, job.new_cache(pager)))
  prove outcomes.size == jobs.size and every i in 0..jobs.size {
    outcomes[i].report.added_seconds <= seconds_in(jobs[i].changes)
  }

  var report = Report {}, handovers = List<Handover>()
  for i, outcome in take outcomes {
    invariant report.added_seconds <= seconds_due(jobs[..i])

    report.add(outcome.report)
    roads.pager.accept(take outcome.receipt)
    handovers.append(take outcome.handovers)
  }

  (report, handovers)
}
