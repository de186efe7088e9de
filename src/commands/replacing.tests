// A store's folder, pages or lock file that's replaced or deleted under an update.
import file_details
import io
import sim
import server/scenarios {
  CommandResult, HostProcess, read_file_bytes, remove_file, run_command, start_command, write_file,
}
import /src/main {
  close_lines, on_disk, printed, refused, time_of, town, with_old_store, with_town,
}

const replaced = "the store was replaced or deleted during this update"

// By this file operation an update has opened its store's pages, and by the last it has ended.
const first_pause = 6
const last_pause = 160

fn views_of(store: Str) -> List<CommandResult> {
  ["check", "info", "closures"].map(command => run_command("{command} {store}"))
    + [run_command("routes {store} -", input: "depot castle\nbridge island\ndepot market\n")]
}

// It has the town's map, so its pages could pass for db's.
fn build_other(store: Str) {
  expect run_command("build {store} -", input: town.replace("40", "41")).exit_code == 0
  expect run_command("close {store} -", input: "other towpath").exit_code == 0
}

// How another store comes to be at `here`, which begins as a link to db.
type Swap = relink | rename_folder | rebuild_folder | rebuild_files

// Returns where the first store is now.
fn Swap.make(self) -> Text? {
  match self {
    :relink => on_disk(() => {
      io.remove("here")
      file_details.make_symlink("other", "here")
    })
    :rename_folder => on_disk(() => {
      io.rename("db", "aside")
      io.rename("other", "db")
    })
    :rebuild_folder => on_disk(() => io.remove_tree("db"))
    :rebuild_files => on_disk(() => for name in io.list_names("db") { io.remove("db/{name}") })
  }

  match self {
    :relink => "db"
    :rename_folder => "aside"
    :rebuild_folder | :rebuild_files => {
      build_other("db")
      none
    }
  }
}

// An update that has begun, and is waiting for its input.
fn start_waiting(command: Str) -> HostProcess {
  waiting = start_command(command)
  expect waiting.wait_for_exit(1s) is none
  waiting
}

fn finish(waiting: HostProcess, input: Str) -> (Int?, Text) {
  waiting.type_text(input)
  waiting.close_input()
  (waiting.wait_for_exit(1m), waiting.stderr())
}

test "whenever another store takes its path, an update is kept in its own or refused"
    with scenarios {
  set_time_limit(120s)
  (command, file) = each(("close", "works"), ("update", "gridlock"))
  (swap, operation) = (each(Swap.all), each(first_pause..=last_pause))
  with_town(() => {
    on_disk(() => file_details.make_symlink("db", "here"))
    build_other("other")
    expected = views_of("other")
    (result, swapped) = sim.pause_at_file_operation(
      operation,
      1s,
      () => run_command("{command} here {file}"),
      _ => (swap.make(), views_of("here")),
    )

    if operation == last_pause { expect swapped is none }
    (first, meanwhile) = swapped else return
    expect meanwhile == expected and views_of("here") == expected
    expect run_command("build twin town").exit_code == 0
    if result != refused(3, replaced) { expect result == run_command("{command} twin {file}") }
    if first is some(store) { expect views_of(store) == views_of("twin") }
  })
}

test "nor does an update that's waiting for its input take another store for its own"
    with scenarios {
  (command, input) = each(("update here -", "mill-lane 7\n"), ("close here -", "works ferry\n"))
  swap = each(Swap.all)
  with_town(() => {
    on_disk(() => file_details.make_symlink("db", "here"))
    build_other("other")
    waiting = start_waiting(command)
    _ = swap.make()
    if each(false, true) { expect run_command("update here gridlock").exit_code == 0 }
    expected = views_of("here")
    expect finish(waiting, input) == (3, "shortcuts: {replaced}\n") and views_of("here") == expected
  })
}

test "pages that are moved or copied in are another store's, even if they're a backup"
    with scenarios {
  with_town(() => {
    write_file("backup/pages", read_file_bytes("db/pages") else panic("it was just built"))
    build_other("other")
    expect run_command("update db {each("storm", "gridlock")}").exit_code == 0
    waiting = start_waiting("update db -")
    (source, is_moved) = (each("backup", "other"), each(false, true))
    pages = read_file_bytes("{source}/pages") else panic("it was just made")
    on_disk(() => {
      if is_moved { io.remove("db/pages") }
      file = io.open_to_write("db/pages")
      file.resize(0)
      file.write_at(0, pages)
    })

    expect finish(waiting, "mill-lane 7\n") == (3, "shortcuts: {replaced}\n")
    expect read_file_bytes("db/pages") == pages
  })
}

test "a store that's updated, converted and widened meanwhile is still the update's own"
    with scenarios {
  with_old_store(() => {
    if each(false, true) { expect run_command("info old").exit_code == 0 }
    waiting = start_waiting("update old -")
    scenarios.move_clock(-1h)
    expect run_command("close old -", input: "tide twin").exit_code == 0
    before = run_command("info old")
    for street in ["twin", "ferry", "e0,0", "e2,0"] {
      expect run_command("set old {street} 999999999").exit_code == 0
    }

    expect run_command("info old") != before
    expect finish(waiting, "ferry -9\n") == (0, "")
    expect run_command("street old ferry") == printed("ferry 8,8 <-> île 999999990 999999990\n")
  })
}

test "a store's pages may be a link to another file in its folder" with scenarios {
  with_town(() => {
    on_disk(() => {
      io.rename("db/pages", "db/monday")
      file_details.make_symlink("./monday", "db/pages")
    })

    for file in ["storm", "gridlock"] { expect run_command("update db {file}").exit_code == 0 }
    expect time_of("bridge island") == "999999999 seconds"
  })
}

test "whenever writer.lock is deleted, two updates act as if one ran after the other"
    with scenarios {
  set_time_limit(120s)
  (first, second) = each(
    ("update STORE gridlock", "close STORE works"),
    ("set STORE mill-lane +5", "set STORE mill-lane +7"),
    ("close STORE works", "update STORE gridlock"),
  )

  operation = each(1..=last_pause)
  with_town(() => {
    (result, other) = sim.pause_at_file_operation(
      operation,
      1s,
      () => run_command(first.replace("STORE", "db")),
      _ => {
        remove_file("db/writer.lock")
        run_command(second.replace("STORE", "db"))
      },
    )

    if operation == last_pause { expect other is none }
    meanwhile = other else return
    expect (result.exit_code, result.stderr, meanwhile.exit_code, meanwhile.stderr)
      == (0, "", 0, "")
    expect run_command("build twin town").exit_code == 0
    for command in [first, second] {
      expect run_command(command.replace("STORE", "twin")).exit_code == 0
    }

    expect views_of("db") == views_of("twin")
  })
}

test "a store whose writer.lock was deleted while it was idle still takes updates" with scenarios {
  with_town(() => {
    remove_file("db/writer.lock")
    expect close_lines("works towpath").exit_code == 0
    expect run_command("closures db") == printed("works towpath\n")
  })
}
