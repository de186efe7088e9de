// Making, listing and lifting closures.
import server/scenarios { read_file_bytes, run_command }
import /src/main {
  bom, close_lines, escaped, out_of_range, printed, refused, time_of, with_old_store, with_town,
}

test "a week of closures" with scenarios {
  with_town(() => {
    expect close_lines("""
      # this week
      works hill-road market
      parade castle-gate

      works high-street
      parade ferry
      works hill-road market
      """)
      == printed("2 closures in force, 5 shortcuts recomputed, 5 with a new time\n")
    expect close_lines("""
      parade towpath depot
      parade high-street market
      Tides ferry island
      parade hill-road castle
      Tides ferry bridge
      """)
      == printed("3 closures in force, 4 shortcuts recomputed, 4 with a new time\n")
    expect close_lines("works mill-lane\nfair high-street bridge\n")
      == refused(2, "line 2: no direction of the street leaves this junction: bridge")
    expect run_command("closures db") == printed("""
      Tides ferry
      parade high-street
      parade hill-road castle
      parade towpath depot
      works high-street
      works hill-road market

      """)
    expect run_command("street db hill-road") == printed(
      "hill-road market <-> castle 90 60\nparade hill-road castle\nworks hill-road market\n"
    )

    expect run_command("reopen db works Tides works")
      == printed("1 closure in force, 2 shortcuts recomputed, 2 with a new time\n")
    trips =
      "depot castle\nmarket bridge\ndepot bridge\ncastle market\nbridge depot\nbridge island\n"
    expect run_command("routes db -", input: trips) == printed("""
      130 mill-lane hill-road
      120 hill-road castle-gate
      160 mill-lane hill-road castle-gate
      190 castle-gate towpath mill-lane
      120 towpath
      no route

      """)
  })
}

test "a report gives a street its own time under a closure, and recomputes nothing" with scenarios {
  with_town(() => {
    expect close_lines("works high-street").exit_code == 0
    expect run_command(each("set db high-street 70", "update db -"), input: "high-street 70")
      == printed("0 shortcuts recomputed, 0 with a new time, 3 pages written\n")
    expect run_command("update db -", input: "high-street 5\nferry 5\nhigh-street 70\nferry closed")
      == printed("0 shortcuts recomputed, 0 with a new time, 0 pages written\n")
    expect time_of("market bridge") == "120 seconds"
    expect run_command("street db high-street")
      == printed("high-street market -> bridge 70\nworks high-street\n")
  })
}

test "under a closure, a delay goes by the street's own time" with scenarios {
  with_town(() => {
    expect close_lines("works towpath\nfair hill-road market").exit_code == 0
    expect run_command("set db towpath -20")
      == printed("0 shortcuts recomputed, 0 with a new time, 3 pages written\n")
    expect run_command("set db towpath -101") == refused(2, "{out_of_range}: towpath")
    expect run_command("set db hill-road +30").exit_code == 0
    expect time_of("castle market") == "90 seconds"
    expect run_command("street db hill-road")
      == printed("hill-road market <-> castle 120 90\nfair hill-road market\n")
    expect run_command("reopen db works").exit_code == 0
    expect time_of("bridge depot") == "100 seconds"
  })
}

test "a mistake in a closure leaves the store as it was, and so does an empty file" with scenarios {
  with_town(() => {
    before = read_file_bytes("db/pages")
    for (line, message) in [
      ("fair", "expected CLOSURE STREET [FROM]"),
      ("fair ferry bridge island", "expected CLOSURE STREET [FROM]"),
      ("fair canal", "no street has this name: canal"),
      ("fair ferry depot", "no direction of the street leaves this junction: depot"),
      ("fair ferry moon", "no direction of the street leaves this junction: moon"),
    ] {
      expect close_lines("works towpath\n\n{line}\nlater") == refused(2, "line 3: {message}")
    }

    expect close_lines("# none")
      == printed("0 closures in force, 0 shortcuts recomputed, 0 with a new time\n")
    expect run_command("closures db") == printed("") and read_file_bytes("db/pages") == before
  })
}

test "closures are sorted byte for byte, and their list reads back whatever their names"
    with scenarios {
  names: List<Text> =
    each(["-", "a", "a\u{1}", "a!", "ferry", "é".repeat(9000)], ["\u{feff}#", "\u{feff}a"])
  with_town(() => {
    expect close_lines(
      "\n{names.reversed().map(name => "{escaped(name)} ferry island\n").join("")}"
    ).exit_code == 0
    listed = run_command("closures db")
    lines = names.map(name => "{name} ferry island\n").join("")
    expect listed == printed(lines.replace(bom, "{bom}{bom}"))
    expect run_command("street db ferry")
      == printed("ferry bridge <-> island closed closed\n{lines}")

    expect run_command("build new town").exit_code == 0
    expect run_command("close new -", input: listed.stdout).exit_code == 0
    expect run_command("closures new") == listed
  })
}

test "a closure that isn't in force can't be reopened, and then no other is" with scenarios {
  with_town(() => {
    expect run_command("reopen db works") == refused(2, "no closure in force has this name: works")
    expect close_lines("works towpath\nfair ferry\n--help ferry").exit_code == 0
    expect run_command("reopen db -- fair --help").stdout.starts_with("1 closure in force")
    before = read_file_bytes("db/pages")
    name = each("fair", "work", "towpath")
    expect run_command("reopen db works {name} other")
      == refused(2, "no closure in force has this name: {name}")
    expect run_command("reopen db").exit_code == 2 and read_file_bytes("db/pages") == before
  })
}

test "an old store has no closures, and can be given some" with scenarios {
  with_old_store(() => {
    if each(false, true) { expect run_command("closures old") == printed("") }
    expect run_command("close old -", input: "tide ferry île").exit_code == 0
    expect run_command("street old ferry") == printed("ferry 8,8 <-> île 600 700\ntide ferry île\n")
    expect run_command("route old île 8,8").stdout == "no route\n"
  })
}
