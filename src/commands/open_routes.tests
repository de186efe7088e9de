// A `routes` that stays open while its store changes.
import io
import server/scenarios {
  HostProcess, becomes_true, read_file_bytes, remove_file, run_command, start_command,
}
import /src/main { close_lines, on_disk, printed, separate_streets, with_tool, with_town }

// Asks a `routes` that's open, and returns all that it prints in reply.
fn ask(routes: HostProcess, query: Str) -> Text {
  printed_before = routes.stdout().size
  routes.type_text("{query}\n")
  _ = becomes_true(1s, () => routes.stdout().size > printed_before)
  "{routes.stdout()[printed_before..]}{routes.stderr()}"
}

// In these two, the new times leave a page with the checksum that it had.
test "an open routes sees an update that keeps a page's checksum, or two that do" with scenarios {
  updates: List<Text> =
    each(["s0 141984271\ns1 134218155 134217728"], ["s0 141984271", "s1 134218155 134217728"])
  with_tool(() => {
    expect run_command("build db -", input: separate_streets(3, 134_217_728)).exit_code == 0
    routes = start_command("routes db -")
    expect ask(routes, "a0 b0") == "134217728 s0\n"
    for changes in updates {
      expect run_command("update db -", input: changes).exit_code == 0
    }

    expect ask(routes, "a0 b0") == "141984271 s0\n"
  })
}

test "an open routes doesn't take such an update for damage" with scenarios {
  with_tool(() => {
    expect run_command("build db -", input: separate_streets(4, 64)).exit_code == 0
    routes = start_command("routes db -")
    expect ask(routes, "a0 b0") == "64 s0\n"
    expect run_command("update db -", input: "s0 closed\ns1 91 76\ns2 104 114\ns3 72 76\n")
      == printed("4 shortcuts recomputed, 4 with a new time, 3 pages written\n")
    expect ask(routes, "a0 b0") == "no route\n"

    (queries, answers) = ("a1 b1\nb1 a1\nb2 a2\na3 b3", "91 s1\n76 s1\n114 s2\n72 s3\n")
    expect ask(routes, queries) == answers
    expect run_command("routes db -", input: "a0 b0\n{queries}\n") == printed("no route\n{answers}")
  })
}

test "an open routes follows a store that's built again, with the same checksums" with scenarios {
  with_tool(() => {
    expect run_command("build db -", input: separate_streets(3, 134_217_728)).exit_code == 0
    routes = start_command("routes db -")
    expect ask(routes, "a0 b0") == "134217728 s0\n"

    remove_file("db/pages")
    map = "s0 a0 <-> b0 141984271\ns1 a1 <-> b1 134218155 134217728\ns2 a2 <-> b2 134217728"
    expect run_command("build db -", input: map).exit_code == 0
    expect ask(routes, "a0 b0") == "141984271 s0\n"
  })
}

test "an open routes sees such an update of a store that was put back" with scenarios {
  with_tool(() => {
    expect run_command("build db -", input: separate_streets(3, 1)).exit_code == 0
    backup = read_file_bytes("db/pages") else panic("it was just built")
    expect run_command("update db -", input: "s0 134217728\ns1 134217728\ns2 134217728").exit_code
      == 0
    routes = start_command("routes db -")
    expect ask(routes, "a0 b0") == "134217728 s0\n"

    scenarios.main_host().edit_disk(disk => { disk.files["db/pages"] = backup })
    changes = "s0 141984271\ns1 134218155 134217728\ns2 134217728"
    expect run_command("update db -", input: changes).exit_code == 0
    expect ask(routes, "a0 b0") == "141984271 s0\n"
  })
}

test "an open routes sees closures come and go" with scenarios {
  with_town(() => {
    routes = start_command("routes db -")
    expect ask(routes, "market bridge") == "25 high-street\n"
    expect close_lines("works high-street").exit_code == 0
    expect run_command("set db high-street 70").exit_code == 0
    expect ask(routes, "market bridge") == "120 hill-road castle-gate\n"
    expect run_command("reopen db works").exit_code == 0
    expect ask(routes, "market bridge") == "70 high-street\n"
  })
}

test "an open routes isn't fooled by a root from before a closure" with scenarios {
  with_town(() => {
    saved = read_file_bytes("db/pages") else panic("it was just built")
    routes = start_command("routes db -")
    expect ask(routes, "depot castle") == "95 mill-lane high-street castle-gate\n"
    expect close_lines("works high-street").exit_code == 0
    on_disk(() => io.open_to_write("db/pages").write_at(0, saved[..4096]))
    expect ask(routes, "depot castle")
      == "shortcuts: the store can't be used: its shortcuts don't agree with its streets\n"
    expect routes.wait_for_exit(1s) == 3
  })
}
