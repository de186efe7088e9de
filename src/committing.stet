// Takes an update from its revision to its commit.
import io
import ./opening
import ./page { Damage }
import ./pager { Pager }
import ./rebuilding
import ./revisions { Revision }
import ./spreading { Report }
import ./store { Store }
import ./target { Target }
import ./updating
import ./writer { Commit, Writer }

// What an update did, and how many closures it left in force.
pub data Summary { work: Report, commit: Commit, closures: Size }

// `revise` may be called more than once, and only its last answer is committed. The store has been
// let go when this returns.
pub fn run<E>(
  target: Target,
  revise: fn(edit Store) -> Revision fails E | Damage | io.Error,
) -> Summary {
  target.update((take writer, take pages) => run_in_turn(writer, pages, revise))
}

fn run_in_turn<E>(
  take writer: Writer,
  take pages: Pager,
  revise: fn(edit Store) -> Revision fails E | Damage | io.Error,
) -> Summary {
  var roads = opening.to_update(edit writer, pages)
  var revision = revise(edit roads)
  if not updating.has_room(roads, revision.changes) {
    roads = rebuilding.widen(edit writer, roads)
    revision = revise(edit roads)  // The groups have new addresses.
  }

  closures = revision.register.count
  var (work, updated) = updating.apply(roads, take revision.changes)
  (take revision.register).save(edit updated)
  Summary { work, commit: writer.finish(updated), closures }
}
