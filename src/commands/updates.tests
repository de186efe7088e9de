// Plain and signed times, given by `set` and `update`.
import server/scenarios { read_file_bytes, run_command }
import /src/main {
  close_lines, out_of_range, printed, refused, time_of, update_lines, with_tool, with_town,
}

test "a street closes, reopens and takes a time for each direction" with scenarios {
  with_town(() => {
    expect run_command("set db high-street closed")
      == printed("2 shortcuts recomputed, 2 with a new time, 3 pages written\n")
    expect time_of("depot castle") == "130 seconds"
    expect run_command("set db high-street 5").exit_code == 0
    expect time_of("depot castle") == "75 seconds" and time_of("bridge market") == "90 seconds"
    expect run_command("set db ferry 600 closed").exit_code == 0
    expect time_of("bridge island") == "600 seconds" and time_of("island bridge") == "no route"
    expect run_command("set db ferry 600 closed")
      == printed("0 shortcuts recomputed, 0 with a new time, 0 pages written\n")
  })
}

test "street prints a line of a map, with the latest times" with scenarios {
  with_town(() => {
    expect run_command("set db ferry closed 7").exit_code == 0
    expect run_command("street db ferry") == printed("ferry bridge <-> island closed 7\n")
    expect run_command("street db towpath") == printed("towpath bridge <-> depot 120 120\n")
    expect run_command("street db high-street") == printed("high-street market -> bridge 25\n")
    expect run_command("street db canal") == refused(2, "no street has this name: canal")
  })
}

test "in a file of changes, a street's last plain time stands" with scenarios {
  with_town(() => {
    expect run_command("update db -", input: "ferry 1\n# later\nferry 2 3\n").exit_code == 0
    expect time_of("bridge island") == "2 seconds" and time_of("island bridge") == "3 seconds"
  })
}

test "a mistake in a change leaves the store as it was" with scenarios {
  with_town(() => {
    before = read_file_bytes("db/pages")
    expect run_command("set db canal 5") == refused(2, "no street has this name: canal")
    expect run_command("set db high-street 5 5") == refused(2, "a one-way street has only one time")
    expect run_command("set db ferry 1.5")
      == refused(2, "a time is a whole number of seconds up to 999999999, or closed")
    expect run_command("update db -", input: "ferry 1\ncanal 2")
      == refused(2, "line 2: no street has this name: canal")
    expect run_command("update db -", input: "ferry")
      == refused(2, "line 1: expected STREET TIME [BACK]")
    expect read_file_bytes("db/pages") == before
  })
}

// The second and third files name times that would have the store widened, if they counted.
test "a file that changes a street and changes it back writes nothing" with scenarios {
  with_town(() => {
    expect run_command("update db -", input: "towpath 999999999\nmill-lane 999999999").exit_code
      == 0
    if each(false, true) { expect close_lines("works hill-road").exit_code == 0 }
    before = read_file_bytes("db/pages")
    for input in [
      "ferry 5\nferry closed",
      "ferry 999999999\nferry closed",
      "towpath 5\ntowpath 999999999",
    ] {
      expect run_command("update db -", input)
        == printed("0 shortcuts recomputed, 0 with a new time, 0 pages written\n")
      expect read_file_bytes("db/pages") == before
    }
  })
}

test "a day of delays" with scenarios {
  with_town(() => {
    expect run_command("set db hill-road +30")
      == printed("2 shortcuts recomputed, 2 with a new time, 3 pages written\n")
    expect update_lines("""
      # noon
      towpath +10
      towpath +10 -20
      high-street 50
      high-street -5
      ferry +60
      castle-gate +0 closed
      castle-gate +3
      """)
      == printed("3 shortcuts recomputed, 3 with a new time, 3 pages written\n")
    expect update_lines("mill-lane +5\nhigh-street -46\nhigh-street +46\nnowhere 5\n")
      == refused(2, "line 2: {out_of_range}: high-street")
    expect update_lines("mill-lane -40\nhill-road 7\nmill-lane +40\nhill-road 120 90\n")
      == printed("0 shortcuts recomputed, 0 with a new time, 0 pages written\n")
    expect run_command("set db mill-lane +999999960") == refused(2, "{out_of_range}: mill-lane")
    expect run_command("set db mill-lane -40 -15")
      == printed("4 shortcuts recomputed, 4 with a new time, 3 pages written\n")

    trips = """
      depot market
      market depot
      depot castle
      castle market
      castle bridge
      market bridge
      bridge castle
      bridge depot
      bridge island
      """
    expect run_command("routes db -", input: trips) == printed("""
      0 mill-lane
      25 mill-lane
      120 mill-lane hill-road
      90 hill-road
      33 castle-gate
      45 high-street
      260 towpath mill-lane hill-road
      140 towpath
      no route

      """)
  })
}

test "a file's first bad line is the one that's named, whatever is wrong with it" with scenarios {
  mistakes = [
    ("towpath -121", "{out_of_range}: towpath"),
    ("hill-road 5 +999999940", "{out_of_range}: hill-road"),
    ("ferry +1000000000", "after + or - comes a whole number of seconds up to 999999999: ferry"),
    ("ferry soon", "a time is a whole number of seconds up to 999999999, or closed"),
    ("high-street +0 +0", "a one-way street has only one time"),
    ("canal +5", "no street has this name: canal"),
    ("ferry +1 +2 +3", "expected STREET TIME [BACK]"),
  ]

  with_town(() => {
    before = read_file_bytes("db/pages")
    for (first, message) in mistakes {
      for (second, _) in mistakes {
        expect update_lines("# noon\nmill-lane +5\n\n{first}\n{second}\ntowpath 9\nhill-road 9")
          == refused(2, "line 4: {message}")
      }
    }

    expect read_file_bytes("db/pages") == before
  })
}

test "an update of a store that isn't there names its path" with scenarios {
  with_tool(() => {
    expect run_command("set nowhere quay 5")
      == refused(3, "\"nowhere/pages\": no such file or folder")
  })
}
