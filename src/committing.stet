// Takes an update from its revision to its commit.
import io
import ./opening
import ./page { Damage }
import ./pager { Commit }
import ./rebuilding
import ./revisions { Revision }
import ./spreading { Report }
import ./store { Store }
import ./target { Target }
import ./updating

// What an update did, and how many closures it left in force.
pub data Summary { work: Report, commit: Commit, closures: Size }

// `revise` may be called more than once, and only its last answer is committed. The store has been
// let go when this returns.
pub fn run<E>(
  target: Target,
  revise: fn(edit Store) -> Revision fails E | Damage | io.Error,
) -> Summary {
  target.update((take pages) => run_in_turn(opening.to_update(pages), revise))
}

fn run_in_turn<E>(
  take roads: Store,
  revise: fn(edit Store) -> Revision fails E | Damage | io.Error,
) -> Summary {
  var revision = revise(edit roads)
  if not updating.has_room(roads, revision.changes) {
    roads = rebuilding.widen(roads)
    revision = revise(edit roads)  // The groups have new addresses.
  }

  closures = revision.register.count
  (work, updated) = updating.apply(roads, take revision.changes)
  var pages = take updated
  (take revision.register).save(edit pages)
  Summary { work, commit: pages.finish(), closures }
}
