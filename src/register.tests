import system { FakeDisk }
import ./harness
import ./opening
import ./rebuilding
import ./travel_times { Times }

with Fs, Disk, FileInfo, FileControl = FakeDisk.new()

type Slip =
  | nothing
  | left_open
  | one_tree
  | wrong_count
  | no_own_times
  | stray_times
  | no_street
  | lost_page

test "check finds closures that are wrong, even if the root vouches for them" {
  harness.build("db", "s a -> b closed\nt a -> b 5")
  var (writer, pages) = harness.open_to_update("db")
  var in_force = Register { count: 1 }
  slip = each(Slip.all)
  street = match slip {
    :left_open => "t"
    :no_street => "u"
    else => "s"
  }

  own = Times { forward: 5, backward: none }.pack(is_one_way: true)
  in_force.set_cover("works", street, :whole)
  if slip is not :no_own_times { in_force.set_own_times(street, own) }
  match slip {
    :one_tree => in_force.closure_edits.clear()
    :wrong_count => in_force.count = 2
    :stray_times => in_force.set_own_times("t", own)
    :lost_page => {
      var space = Annex.open(pages)
      _ = space.add(edit pages, "lost")
      space.save(edit pages, [])
    }
    else => {}
  }

  in_force.save(edit pages)
  _ = writer.finish(pages)
  if slip is :nothing {
    rebuilding.check(opening.to_read("db"))
  } else {
    expect rebuilding.check(opening.to_read("db")) fails Damage.out_of_step
  }
}
