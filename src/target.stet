// The store that an update began with. Another may take its path while the update waits for its
// input or its turn, and has to be told from this one, which other updates may change meanwhile.
import io
import ./home { Home, lock_name }
import ./identity { Identity, Replaced }
import ./locks { TurnLost }
import ./page { Damage }
import ./pager { Pager }
import ./writer { Writer }

// `home` is kept open, so that no other folder can be given its inode.
pub type Target { path: Path, home: Home, identity: Identity }

// It holds no lock once this returns.
pub fn Target.of(take path: Path) -> Target {
  home = Home.to_read(path)
  identity = Identity.of(glance(home))
  Target { path, home, identity }
}

fn glance(home: Home) -> Pager { Pager.of(home, locks.share_pages_without_gate(home)) }

// Returns none if the store has gone from its folder. This reads just what `of` could read, so
// damage is a sign of that too.
fn Target.latest_version(self) -> u64? {
  {
    pages = glance(@home)
    if @identity.matches(pages) { return pages.root.version() }
  } catch failure {
    if failure is io.Error(error) and error.reason is not :missing { fail error }
  }

  none
}

fn Target.has_gone(self) -> Bool { @latest_version() is none }

// Waits for the writers' turn. Readers carry on until the commit.
pub fn Target.open(self) -> (Writer, Pager) {
  home = Home.to_edit(@path) catch io.Error { reason: :missing, .. } { fail Replaced {} }
  if not home.is_same_folder(@home) { fail Replaced {} }

  // The lock file marks a folder as a store's, so no other folder may get one.
  if not home.folder.exists(lock_name) and @has_gone() { fail Replaced {} }
  turn = locks.take_turn(home)
  _gate = locks.pass_gate(turn.home)
  opened = writer.open(turn)
  if not @identity.matches(opened.1) { fail Replaced {} }
  opened
}

// Gives `work` the pages to update, and does so again if it loses its turn before its commit. A
// missing file or a wrong page isn't blamed on a store that has been replaced.
pub fn Target.update<T: Owned, E>(
  self,
  work: fn(take Writer, take Pager) -> T fails E | Damage | Replaced | TurnLost | io.Error,
) -> T {
  var version = @identity.version()
  loop {
    {
      (writer, pages) = @open()
      return work(writer, pages)
    } catch failure {
      match failure {
        TurnLost(_) => {}

        // Without the turn, it may have read a page that another update had just written.
        Damage(damage) => {
          latest = @latest_version() else fail Replaced {}
          if latest == version { fail damage }
          version = latest
        }

        // This may have come after the commit, so the work can't be done again.
        io.Error(error) => {
          if @has_gone() { fail Replaced {} }
          fail error
        }
        else => fail failure
      }
    }
  }
}
