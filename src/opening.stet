// Opens a store for a command. One in an older format is brought up to date on the way.
import io
import ./cache { Cache }
import ./page { Damage }
import ./pager { Pager }
import ./rebuilding
import ./store { Store }
import ./target { Target }
import ./writer { Writer }

pub fn to_update(edit writer: Writer, take pages: Pager) -> Store {
  if pages.root.is_old() { rebuilding.upgrade(edit writer, pages) } else { Store.of(pages) }
}

// A reader that lets go of the store between its queries, and keeps what's still current.
//
// If the store has no ledger and can't be written, `memory` is a stand-in in the present format.
//
// Just after a write, a commit and an old root could both come without changing the file's imprint.
// So until that can't happen, the root is checked again at `next_check`.
pub type Session {
  folder: Path,
  memory: Store? = none,
  is_stand_in: Bool = false,
  next_check: MonotonicTime? = none,
}

// To check for every query would slow them by nearly half.
const check_interval = 1ms

fn next_check_of(pages: Pager) -> MonotonicTime? {
  if pages.imprint.pages.is_recent(Clock.now()) { Clock.monotonic() + check_interval } else { none }
}

pub fn Session.new(take folder: Path) -> Session { Session { folder } }

// No commit changes what `use` sees.
pub fn Session.with_store<E>(edit self, use: fn(edit Store) fails E | Damage | io.Error) {
  if edit @memory is some(roads) and roads.pager.lock_if_unchanged(@folder) is some(lock) {
    if @next_check is some(time) and Clock.monotonic() >= time {
      @next_check = next_check_of(roads.pager)
      if not roads.pager.has_latest_root() { roads.cache = Cache.new(roads.pager.root) }
    }

    use(edit roads)
    _ = take lock
    return
  }

  var roads = @open_again()
  use(edit roads)
  roads.pager.let_go()
  @memory = roads
}

fn Session.open_again(edit self) -> Store {
  has_stayed_old = @is_stand_in or (@memory is some(last) and last.pager.root.is_old())
  pages = if has_stayed_old { pager.open_to_read(@folder) } else { upgraded_if_possible(@folder) }
  earlier = @memory.take()
  was_stand_in = replace(edit @is_stand_in, not pages.root.format.has_ledger)
  @next_check = if @is_stand_in { none } else { next_check_of(pages) }
  if @is_stand_in { return rebuilding.upgrade_in_memory(pages) }
  match take earlier {
    some(roads) if not was_stand_in => Store.resume(pages, roads)
    else => Store.of(pages)
  }
}

fn upgraded_if_possible(folder: Path) -> Pager {
  pages = pager.open_to_read(folder)
  if not pages.root.is_old() { return pages }
  _ = take pages

  // A reader doesn't have to be able to write, and reads whichever store is there afterward.
  Target.of(folder).update((take writer, take old_pages) => {
    _ = to_update(edit writer, old_pages)
  }) catch failure {
    if failure is Damage(damage) { fail damage }
  }

  pager.open_to_read(folder)
}

pub fn to_read(folder: Path) -> Store {
  pages = upgraded_if_possible(folder)
  if pages.root.format.has_ledger { Store.of(pages) } else { rebuilding.upgrade_in_memory(pages) }
}
