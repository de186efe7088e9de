// Opens a store for a command. One in an older format is brought up to date on the way.
import io
import ./cache { Cache }
import ./freshness { Imprint, Snapshot }
import ./page { Damage }
import ./pager { Pager }
import ./rebuilding
import ./root { Format }
import ./store { Store }
import ./target { Target }
import ./writer { Writer }

pub fn to_update(edit writer: Writer, take pages: Pager) -> Store {
  if pages.root.is_old() { rebuilding.upgrade(edit writer, pages) } else { Store.of(pages) }
}

pub fn to_read(folder: Path) -> Store { take View.of(upgraded_if_possible(folder)).roads }

fn upgraded_if_possible(folder: Path) -> Snapshot {
  found = Snapshot.of(folder)
  if not found.pages.root.is_old() { return found }
  _ = take found

  // A reader doesn't have to be able to write, and reads whichever store is there afterward.
  Target.of(folder).update((take writer, take old_pages) => {
    _ = to_update(edit writer, old_pages)
  }) catch failure {
    if failure is Damage(damage) { fail damage }
  }

  Snapshot.of(folder)
}

// What a reader has open. `format` is the file's. If that has no ledger, `roads` is a stand-in in
// the present format.
//
// Just after a write, a commit and an old root could both come without changing the `imprint`. So
// until that can't happen, the root is checked again at `next_check`.
data View { roads: Store, format: Format, imprint: Imprint, next_check: MonotonicTime? = none }

// Keeps what's still current of an `earlier` store's cache.
fn View.of(take found: Snapshot, take earlier: Store? = none) -> View {
  Snapshot { pages, imprint } = take found
  format = pages.root.format
  if not format.has_ledger {
    return View { roads: rebuilding.upgrade_in_memory(pages), format, imprint }
  }

  next_check = next_check_of(imprint)
  roads = match take earlier {
    some(cached) => Store.resume(pages, cached)
    none => Store.of(pages)
  }

  View { roads, format, imprint, next_check }
}

// To check for every query would slow them by nearly half.
const check_interval = 1ms

fn next_check_of(imprint: Imprint) -> MonotonicTime? {
  if imprint.is_recent(Clock.now()) { Clock.monotonic() + check_interval } else { none }
}

fn View.check_root_if_due(edit self) {
  if @next_check is some(time) and Clock.monotonic() >= time {
    @next_check = next_check_of(@imprint)
    if not freshness.has_latest_root(@roads.pager) { @roads.cache = Cache.new(@roads.pager.root) }
  }
}

// A reader that lets go of the store between its queries, and keeps what's still current.
pub type Session { folder: Path, view: View? = none }

pub fn Session.new(take folder: Path) -> Session { Session { folder } }

// No commit changes what `use` sees.
pub fn Session.with_store<E>(edit self, use: fn(edit Store) fails E | Damage | io.Error) {
  if edit @view is some(view) and view.imprint.lock_if_unchanged(@folder) is some(lock) {
    view.check_root_if_due()
    use(edit view.roads)
    _ = take lock
    return
  }

  var view = @open_again()
  use(edit view.roads)
  view.roads.pager.let_go()
  @view = view
}

fn Session.open_again(edit self) -> View {
  last = @view.take() else return View.of(upgraded_if_possible(@folder))

  // A store that couldn't be converted isn't tried again, and none of its pages can be kept.
  if last.format.is_old() { return View.of(Snapshot.of(@folder)) }
  View.of(upgraded_if_possible(@folder), take last.roads)
}
