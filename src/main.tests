// These tests run the real main on a simulated machine.
import file_details
import sim
import server/scenarios {
  CommandResult, HostProcess, becomes_true, check_all_or_nothing, check_concurrent, read_file_bytes,
  remove_file, run_command, start_command, write_file,
}
import ./old_stores { OldStore }
import ./plain_closures { Town }
import ./samples { Pace, Road }

const town = """
  mill-lane   depot  <-> market  40
  high-street market  -> bridge  25
  hill-road   market <-> castle  90 60
  castle-gate castle <-> bridge  30
  towpath     bridge <-> depot   120
  ferry       bridge <-> island  closed
  """

fn with_tool(scene: fn()) {
  scenarios.run(
    main,
    autostart: false,
    files: [
      ("town", town),
      ("lane", "l a -> b 1"),
      ("storm", "high-street closed\nferry 600 700"),
      ("works", "works high-street\nworks towpath depot"),
      ("fair", "fair high-street\nworks mill-lane\n{"x".repeat(5000)} ferry"),
      // This widens a store.
      ("gridlock", "ferry 999999999\ntowpath 999999999\nmill-lane 999999999"),
    ],
    scene,
  )
}

// The town's store is in db.
fn with_town(scene: fn()) {
  with_tool(() => {
    expect run_command("build db town").exit_code == 0
    scene()
  })
}

fn printed(stdout: Str) -> CommandResult { CommandResult { stdout } }

fn refused(exit_code: Int, message: Str) -> CommandResult {
  CommandResult { exit_code, stderr: "shortcuts: {message}\n" }
}

test "build and info count what's stored" with scenarios {
  with_tool(() => {
    expect run_command("build db town") == printed("5 junctions, 6 streets, 7 shortcuts, 7 pages\n")
    expect run_command("info db") == printed("5 junctions, 6 streets, 7 shortcuts, 7 pages\n")
    expect run_command("build empty -") == printed("0 junctions, 0 streets, 0 shortcuts, 4 pages\n")
  })
}

test "build refuses a bad map, and keeps a store that's there" with scenarios {
  with_town(() => {
    expect run_command("build new -", input: "s a -> b 1 2")
      == refused(2, "line 1: a one-way street has only one time")
    expect run_command("info new") == refused(3, "\"new/pages\": no such file or folder")

    before = read_file_bytes("db/pages")
    expect run_command("build db lane") == refused(3, "\"db/pages\": it already exists")
    expect read_file_bytes("db/pages") == before
  })
}

test "another program's file isn't taken for a store" with scenarios {
  with_tool(() => {
    write_file("db/pages", "hello")
    expect run_command("info db") == refused(3, "the store can't be used: page 0 is damaged")
  })
}

test "whatever fails, a store is built whole or not at all" with scenarios {
  set_time_limit(120s)
  with_tool(() => check_all_or_nothing("build db town", reads: ["info db"]))
}

test "of two builds at once, one wins" with scenarios {
  with_tool(() => check_concurrent("build db town", "build db lane", reads: ["info db"]))
}

test "a route lists its streets, and keeps to one-way ones" with scenarios {
  with_town(() => {
    expect run_command("route db depot castle") == printed("""
      95 seconds
      mill-lane depot -> market 40
      high-street market -> bridge 25
      castle-gate bridge -> castle 30

      """)
    expect run_command("route db bridge market")
      == printed("90 seconds\ncastle-gate bridge -> castle 30\nhill-road castle -> market 60\n")
    expect run_command("route db depot depot") == printed("0 seconds\n")
  })
}

test "a junction that's cut off differs from one that's unknown" with scenarios {
  with_town(() => {
    expect run_command("route db depot island")
      == CommandResult { exit_code: 1, stdout: "no route\n" }
    expect run_command("route db depot moon") == refused(2, "no junction is named moon")
    expect run_command("route db moon depot") == refused(2, "no junction is named moon")
  })
}

test "a damaged page never changes a route, and check finds it" with scenarios {
  with_town(() => {
    right = run_command("route db depot castle")
    intact = read_file_bytes("db/pages") else panic("it was just built")
    for number in 0..7 {
      var bytes = copy intact
      bytes[number * 4096 + 8] ^= 1
      write_file("db/pages", bytes)

      damaged = refused(3, "the store can't be used: page {number} is damaged")
      expect run_command("check db") == damaged

      // A route doesn't read the list of districts, or the index of streets.
      expect run_command("route db depot castle") == if number is 1 | 3 { right } else { damaged }
    }
  })
}

fn time_of(ends: Str) -> Text { run_command("route db {ends}").stdout.cut('\n').0 }

test "a street closes, reopens and takes a time for each direction" with scenarios {
  with_town(() => {
    expect run_command("set db high-street closed")
      == printed("2 shortcuts recomputed, 2 with a new time, 3 pages written\n")
    expect time_of("depot castle") == "130 seconds"
    expect run_command("set db high-street 5").exit_code == 0
    expect time_of("depot castle") == "75 seconds" and time_of("bridge market") == "90 seconds"
    expect run_command("set db ferry 600 closed").exit_code == 0
    expect time_of("bridge island") == "600 seconds" and time_of("island bridge") == "no route"
    expect run_command("set db ferry 600 closed")
      == printed("0 shortcuts recomputed, 0 with a new time, 0 pages written\n")
  })
}

test "street prints a line of a map, with the latest times" with scenarios {
  with_town(() => {
    expect run_command("set db ferry closed 7").exit_code == 0
    expect run_command("street db ferry") == printed("ferry bridge <-> island closed 7\n")
    expect run_command("street db towpath") == printed("towpath bridge <-> depot 120 120\n")
    expect run_command("street db high-street") == printed("high-street market -> bridge 25\n")
    expect run_command("street db canal") == refused(2, "no street has this name: canal")
  })
}

test "in a file of changes, a street's last plain time stands" with scenarios {
  with_town(() => {
    expect run_command("update db -", input: "ferry 1\n# later\nferry 2 3\n").exit_code == 0
    expect time_of("bridge island") == "2 seconds" and time_of("island bridge") == "3 seconds"
  })
}

test "a mistake in a change leaves the store as it was" with scenarios {
  with_town(() => {
    before = read_file_bytes("db/pages")
    expect run_command("set db canal 5") == refused(2, "no street has this name: canal")
    expect run_command("set db high-street 5 5") == refused(2, "a one-way street has only one time")
    expect run_command("set db ferry 1.5")
      == refused(2, "a time is a whole number of seconds up to 999999999, or closed")
    expect run_command("update db -", input: "ferry 1\ncanal 2")
      == refused(2, "line 2: no street has this name: canal")
    expect run_command("update db -", input: "ferry")
      == refused(2, "line 1: expected STREET TIME [BACK]")
    expect read_file_bytes("db/pages") == before
  })
}

fn update_lines(lines: Str) -> CommandResult { run_command("update db -", input: lines) }

const out_of_range = "this would take a time below 0 or above 999999999"

test "a day of delays" with scenarios {
  with_town(() => {
    expect run_command("set db hill-road +30")
      == printed("2 shortcuts recomputed, 2 with a new time, 3 pages written\n")
    expect update_lines("""
      # noon
      towpath +10
      towpath +10 -20
      high-street 50
      high-street -5
      ferry +60
      castle-gate +0 closed
      castle-gate +3
      """)
      == printed("3 shortcuts recomputed, 3 with a new time, 3 pages written\n")
    expect update_lines("mill-lane +5\nhigh-street -46\nhigh-street +46\nnowhere 5\n")
      == refused(2, "line 2: {out_of_range}: high-street")
    expect update_lines("mill-lane -40\nhill-road 7\nmill-lane +40\nhill-road 120 90\n")
      == printed("0 shortcuts recomputed, 0 with a new time, 0 pages written\n")
    expect run_command("set db mill-lane +999999960") == refused(2, "{out_of_range}: mill-lane")
    expect run_command("set db mill-lane -40 -15")
      == printed("4 shortcuts recomputed, 4 with a new time, 3 pages written\n")

    trips = """
      depot market
      market depot
      depot castle
      castle market
      castle bridge
      market bridge
      bridge castle
      bridge depot
      bridge island
      """
    expect run_command("routes db -", input: trips) == printed("""
      0 mill-lane
      25 mill-lane
      120 mill-lane hill-road
      90 hill-road
      33 castle-gate
      45 high-street
      260 towpath mill-lane hill-road
      140 towpath
      no route

      """)
  })
}

test "a file's first bad line is the one that's named, whatever is wrong with it" with scenarios {
  mistakes = [
    ("towpath -121", "{out_of_range}: towpath"),
    ("hill-road 5 +999999940", "{out_of_range}: hill-road"),
    ("ferry +1000000000", "after + or - comes a whole number of seconds up to 999999999: ferry"),
    ("ferry soon", "a time is a whole number of seconds up to 999999999, or closed"),
    ("high-street +0 +0", "a one-way street has only one time"),
    ("canal +5", "no street has this name: canal"),
    ("ferry +1 +2 +3", "expected STREET TIME [BACK]"),
  ]

  with_town(() => {
    before = read_file_bytes("db/pages")
    for (first, message) in mistakes {
      for (second, _) in mistakes {
        expect update_lines("# noon\nmill-lane +5\n\n{first}\n{second}\ntowpath 9\nhill-road 9")
          == refused(2, "line 4: {message}")
      }
    }

    expect read_file_bytes("db/pages") == before
  })
}

test "a delay that widens the store is added once" with scenarios {
  with_town(() => {
    expect update_lines("towpath +999999000\nmill-lane +999999000\nhill-road +999999000").exit_code
      == 0
    expect time_of("depot market") == "999999040 seconds"
    expect run_command("check db") == printed("ok\n")
  })
}

const views: List<Text> = [
  "check db",
  "route db depot island",
  "route db market bridge",
  "route db island depot",
]

test "whatever fails, an update is made whole or not at all" with scenarios {
  set_time_limit(120s)
  with_town(() => check_all_or_nothing("update db storm", reads: views))
}

test "so is one that has to widen the store" with scenarios {
  set_time_limit(120s)
  with_town(() => check_all_or_nothing("update db gridlock", reads: views))
}

test "a widened store has routes that 31 bits can't count" with scenarios {
  with_town(() => {
    expect run_command("update db gridlock").exit_code == 0
    expect run_command("update db -", input: "high-street 999999999\nhill-road closed").exit_code
      == 0
    expect time_of("market island") == "1999999998 seconds"
    expect run_command("set db high-street closed").exit_code == 0
    expect time_of("market island") == "2999999997 seconds"
  })
}

test "a route that grows to just the narrow limit, or past it, isn't taken for closed"
    with scenarios {
  last = each(147_483_648, 147_483_649, 147_483_650)
  with_tool(() => {
    expect run_command("build db -", input: "a a -> b closed\nb b -> c 0\nc c -> d 0").exit_code
      == 0
    for change in ["a 999999999", "b 999999999", "c {last}"] {
      expect run_command("set db {change}").exit_code == 0
    }

    expect time_of("a d") == "{1_999_999_998 + last} seconds"
    expect run_command("check db") == printed("ok\n")
  })
}

const old_views: List<Text> = ["route old 8,8 île", "route old 0,0 1,0"]

fn with_old_store(scene: fn()) {
  old_store = each(OldStore.all)
  with_tool(() => {
    write_file("old/pages", old_store.pages)
    write_file("old/redo", old_store.log)
    scene()
  })
}

test "whatever fails, an update of an old store is made whole or not at all" with scenarios {
  set_time_limit(120s)
  with_old_store(() => check_all_or_nothing("set old twin 0", reads: old_views))
}

test "two commands may both find that a store is old" with scenarios {
  set_time_limit(120s)
  second = each("route old 8,8 île", "set old ferry 5")
  with_old_store(() => check_concurrent("route old île 8,8", second, reads: old_views[..1]))
}

table Concurrent | arguments: Str {
  storm          | "update db storm"
  repair         | "set db ferry 5"
  jam            | "set db castle-gate 500"
  route          | "route db depot island"
  gridlock       | "update db gridlock"
}

test "two commands at once act as if one ran after the other" with scenarios {
  set_time_limit(120s)
  (first, second) = (each(Concurrent.all), each(Concurrent.all))
  with_town(() => check_concurrent(first.arguments, second.arguments, reads: views))
}

test "two delays at once both count, and the second may find no time left to take off"
    with scenarios {
  set_time_limit(120s)
  first = each("set db towpath -70", "set db towpath +999999000")
  second = each("set db towpath -70 +5", "update db gridlock", "close db works")
  with_town(() => check_concurrent(first, second, reads: ["check db", "street db towpath"]))
}

test "routes answers every line, and carries on after a mistake" with scenarios {
  with_town(() => {
    queries = "depot bridge\ndepot island\ndepot moon\n\ndepot depot"
    expect run_command("routes db -", input: queries) == CommandResult {
      exit_code: 2,
      stdout: """
        65 mill-lane high-street
        no route
        error: no junction is named moon
        error: expected FROM TO
        0

        """,
    }

    expect run_command("routes nowhere -")
      == refused(3, "\"nowhere/pages\": no such file or folder")
  })
}

test "routes can begin at a junction whose name begins with #" with scenarios {
  with_tool(() => {
    expect run_command("build db -", input: "lane #1 <-> #2 5").exit_code == 0
    expect run_command("routes db -", input: "#1 #2") == printed("5 lane\n")
  })
}

// At the start of a line, a name's own byte-order mark needs another before it.
fn escaped(name: Str) -> Text {
  if name.starts_with(bom) { "{bom}{name}" } else { name }
}

test "routes knows every junction that a map can name" with scenarios {
  var marks: List<Text> = ["\u{85}", "\u{a0}", "\u{2003}", "\u{2028}", "\u{feff}", "é"]
  for byte in u8(0)..128 {
    if not byte.is_space() { marks.push("{Char(byte)}") }
  }

  names = marks.flat_map(mark => [copy mark, "{mark}ab", "ab{mark}"])
  with_tool(() => {
    map = List.filled_by(names.size, i => "s{i} {names[i]} <-> depot 1\n").join("")
    expect run_command("build db -", input: map).exit_code == 0

    queries = names.map(name => "depot {name}\n{escaped(name)} depot\n").join("")
    answers = run_command("routes db -", input: queries).stdout.lines()
    for i, name in names {
      expect (name, answers[2 * i], answers[2 * i + 1]) == (name, "1 s{i}", "1 s{i}")
    }
  })
}

test "routes takes a byte-order mark, CR LF and more lines than it answers at once" with scenarios {
  with_town(() => {
    expect run_command("routes db -", input: "\u{feff}{"depot market\r\n".repeat(400)}")
      == printed("40 mill-lane\n".repeat(400))
    expect run_command("routes db -", input: "\u{feff}").stdout == "error: expected FROM TO\n"
  })
}

test "shortcuts from before an update are noticed, though their page is intact" with scenarios {
  with_town(() => {
    stale = read_file_bytes("db/pages") else panic("it was just built")
    expect run_command("set db high-street closed").exit_code == 0
    expect run_command("check db") == printed("ok\n")

    var mixed = read_file_bytes("db/pages") else panic("it was just updated")
    mixed[5 * 4096..6 * 4096].copy_from(stale[5 * 4096..6 * 4096])
    write_file("db/pages", mixed)
    out_of_step = refused(3, "the store can't be used: its shortcuts don't agree with its streets")
    expect run_command("check db") == out_of_step
    expect run_command("route db depot castle") == out_of_step
  })
}

// Asks a `routes` that's open, and returns all that it prints in reply.
fn ask(routes: HostProcess, query: Str) -> Text {
  printed_before = routes.stdout().size
  routes.type_text("{query}\n")
  _ = becomes_true(1s, () => routes.stdout().size > printed_before)
  "{routes.stdout()[printed_before..]}{routes.stderr()}"
}

fn separate_streets(count: Size, seconds: Int) -> Text {
  List.filled_by(count, i => "s{i} a{i} <-> b{i} {seconds}\n").join("")
}

// In these two, the new times leave a page with the checksum that it had.
test "an open routes sees an update that keeps a page's checksum, or two that do" with scenarios {
  updates: List<Text> =
    each(["s0 141984271\ns1 134218155 134217728"], ["s0 141984271", "s1 134218155 134217728"])
  with_tool(() => {
    expect run_command("build db -", input: separate_streets(3, 134_217_728)).exit_code == 0
    routes = start_command("routes db -")
    expect ask(routes, "a0 b0") == "134217728 s0\n"
    for changes in updates {
      expect run_command("update db -", input: changes).exit_code == 0
    }

    expect ask(routes, "a0 b0") == "141984271 s0\n"
  })
}

test "an open routes doesn't take such an update for damage" with scenarios {
  with_tool(() => {
    expect run_command("build db -", input: separate_streets(4, 64)).exit_code == 0
    routes = start_command("routes db -")
    expect ask(routes, "a0 b0") == "64 s0\n"
    expect run_command("update db -", input: "s0 closed\ns1 91 76\ns2 104 114\ns3 72 76\n")
      == printed("4 shortcuts recomputed, 4 with a new time, 3 pages written\n")
    expect ask(routes, "a0 b0") == "no route\n"

    (queries, answers) = ("a1 b1\nb1 a1\nb2 a2\na3 b3", "91 s1\n76 s1\n114 s2\n72 s3\n")
    expect ask(routes, queries) == answers
    expect run_command("routes db -", input: "a0 b0\n{queries}\n") == printed("no route\n{answers}")
  })
}

test "an open routes follows a store that's built again, with the same checksums" with scenarios {
  with_tool(() => {
    expect run_command("build db -", input: separate_streets(3, 134_217_728)).exit_code == 0
    routes = start_command("routes db -")
    expect ask(routes, "a0 b0") == "134217728 s0\n"

    remove_file("db/pages")
    map = "s0 a0 <-> b0 141984271\ns1 a1 <-> b1 134218155 134217728\ns2 a2 <-> b2 134217728"
    expect run_command("build db -", input: map).exit_code == 0
    expect ask(routes, "a0 b0") == "141984271 s0\n"
  })
}

test "an open routes sees such an update of a store that was put back" with scenarios {
  with_tool(() => {
    expect run_command("build db -", input: separate_streets(3, 1)).exit_code == 0
    backup = read_file_bytes("db/pages") else panic("it was just built")
    expect run_command("update db -", input: "s0 134217728\ns1 134217728\ns2 134217728").exit_code
      == 0
    routes = start_command("routes db -")
    expect ask(routes, "a0 b0") == "134217728 s0\n"

    scenarios.main_host().edit_disk(disk => { disk.files["db/pages"] = backup })
    changes = "s0 141984271\ns1 134218155 134217728\ns2 134217728"
    expect run_command("update db -", input: changes).exit_code == 0
    expect ask(routes, "a0 b0") == "141984271 s0\n"
  })
}

test "build refuses a folder whose own files have a store's names, every time" with scenarios {
  name = each("redo", "redo.new", "pages.new")
  with_tool(() => {
    write_file("docs/{name}", "lane depot <-> market 40\n")
    for map in ["town", "docs/{name}", "docs/{name}"] {
      expect run_command("build docs {map}") == refused(3, "\"docs/{name}\": it already exists")
    }

    expect run_command("build data docs/{name}")
      == printed("2 junctions, 1 street, 1 shortcut, 7 pages\n")
  })
}

test "in a folder that has writer.lock, build clears away what's left" with scenarios {
  with_tool(() => {
    write_file("data/four.map", separate_streets(4, 64))
    write_file("data/writer.lock", "")
    write_file("data/pages.new", "left by a killed build")
    write_file("data/redo", "left by a deleted store")
    expect run_command("build data data/four.map")
      == printed("8 junctions, 4 streets, 4 shortcuts, 7 pages\n")
    expect run_command("check data") == printed("ok\n")
  })
}

fn files_in_docs() -> Map<Text, List<u8>> {
  scenarios.main_host().edit_disk(disk => disk.files.filter((path, _) => path.starts_with("docs/")))
}

// A command that left writer.lock behind would let the next build take the folder for a store's.
test "no command costs me a file in a folder that isn't a store's, or marks it as one"
    with scenarios {
  mine = ["redo", "redo.new", "pages.new", "pages", "redo.txt"].filter(_ => each(false, true))
  with_tool(() => {
    for name in mine { write_file("docs/{name}", "my own {name}") }
    before = files_in_docs()
    for command in [
      "set docs l 2", "update docs storm", "route docs a b", "routes docs -", "check docs",
      "info docs", "close docs -", "reopen docs works", "closures docs", "street docs l",
    ] {
      expect run_command(command).exit_code == 3 and files_in_docs() == before
    }

    built = run_command("build docs lane")
    if mine.find_where(name => name != "redo.txt") is some(first) {
      expect built == refused(3, "\"docs/{mine[first]}\": it already exists")
      expect files_in_docs() == before
    } else {
      expect built.exit_code == 0 and run_command("set docs l 2").exit_code == 0
      expect before.all((path, bytes) => read_file_bytes(path) == bytes)
    }
  })
}

fn close_lines(lines: Str) -> CommandResult { run_command("close db -", input: lines) }

test "a week of closures" with scenarios {
  with_town(() => {
    expect close_lines("""
      # this week
      works hill-road market
      parade castle-gate

      works high-street
      parade ferry
      works hill-road market
      """)
      == printed("2 closures in force, 5 shortcuts recomputed, 5 with a new time\n")
    expect close_lines("""
      parade towpath depot
      parade high-street market
      Tides ferry island
      parade hill-road castle
      Tides ferry bridge
      """)
      == printed("3 closures in force, 4 shortcuts recomputed, 4 with a new time\n")
    expect close_lines("works mill-lane\nfair high-street bridge\n")
      == refused(2, "line 2: no direction of the street leaves this junction: bridge")
    expect run_command("closures db") == printed("""
      Tides ferry
      parade high-street
      parade hill-road castle
      parade towpath depot
      works high-street
      works hill-road market

      """)
    expect run_command("street db hill-road") == printed(
      "hill-road market <-> castle 90 60\nparade hill-road castle\nworks hill-road market\n"
    )

    expect run_command("reopen db works Tides works")
      == printed("1 closure in force, 2 shortcuts recomputed, 2 with a new time\n")
    trips =
      "depot castle\nmarket bridge\ndepot bridge\ncastle market\nbridge depot\nbridge island\n"
    expect run_command("routes db -", input: trips) == printed("""
      130 mill-lane hill-road
      120 hill-road castle-gate
      160 mill-lane hill-road castle-gate
      190 castle-gate towpath mill-lane
      120 towpath
      no route

      """)
  })
}

test "a report gives a street its own time under a closure, and recomputes nothing" with scenarios {
  with_town(() => {
    expect close_lines("works high-street").exit_code == 0
    expect run_command(each("set db high-street 70", "update db -"), input: "high-street 70")
      == printed("0 shortcuts recomputed, 0 with a new time, 3 pages written\n")
    expect run_command("update db -", input: "high-street 5\nferry 5\nhigh-street 70\nferry closed")
      == printed("0 shortcuts recomputed, 0 with a new time, 0 pages written\n")
    expect time_of("market bridge") == "120 seconds"
    expect run_command("street db high-street")
      == printed("high-street market -> bridge 70\nworks high-street\n")
  })
}

test "under a closure, a delay goes by the street's own time" with scenarios {
  with_town(() => {
    expect close_lines("works towpath\nfair hill-road market").exit_code == 0
    expect run_command("set db towpath -20")
      == printed("0 shortcuts recomputed, 0 with a new time, 3 pages written\n")
    expect run_command("set db towpath -101") == refused(2, "{out_of_range}: towpath")
    expect run_command("set db hill-road +30").exit_code == 0
    expect time_of("castle market") == "90 seconds"
    expect run_command("street db hill-road")
      == printed("hill-road market <-> castle 120 90\nfair hill-road market\n")
    expect run_command("reopen db works").exit_code == 0
    expect time_of("bridge depot") == "100 seconds"
  })
}

test "a mistake in a closure leaves the store as it was, and so does an empty file" with scenarios {
  with_town(() => {
    before = read_file_bytes("db/pages")
    for (line, message) in [
      ("fair", "expected CLOSURE STREET [FROM]"),
      ("fair ferry bridge island", "expected CLOSURE STREET [FROM]"),
      ("fair canal", "no street has this name: canal"),
      ("fair ferry depot", "no direction of the street leaves this junction: depot"),
      ("fair ferry moon", "no direction of the street leaves this junction: moon"),
    ] {
      expect close_lines("works towpath\n\n{line}\nlater") == refused(2, "line 3: {message}")
    }

    expect close_lines("# none")
      == printed("0 closures in force, 0 shortcuts recomputed, 0 with a new time\n")
    expect run_command("closures db") == printed("") and read_file_bytes("db/pages") == before
  })
}

test "closures are sorted byte for byte, and their list reads back whatever their names"
    with scenarios {
  names: List<Text> =
    each(["-", "a", "a\u{1}", "a!", "ferry", "é".repeat(9000)], ["\u{feff}#", "\u{feff}a"])
  with_town(() => {
    expect close_lines(
      "\n{names.reversed().map(name => "{escaped(name)} ferry island\n").join("")}"
    ).exit_code == 0
    listed = run_command("closures db")
    lines = names.map(name => "{name} ferry island\n").join("")
    expect listed == printed(lines.replace(bom, "{bom}{bom}"))
    expect run_command("street db ferry")
      == printed("ferry bridge <-> island closed closed\n{lines}")

    expect run_command("build new town").exit_code == 0
    expect run_command("close new -", input: listed.stdout).exit_code == 0
    expect run_command("closures new") == listed
  })
}

test "a closure that isn't in force can't be reopened, and then no other is" with scenarios {
  with_town(() => {
    expect run_command("reopen db works") == refused(2, "no closure in force has this name: works")
    expect close_lines("works towpath\nfair ferry\n--help ferry").exit_code == 0
    expect run_command("reopen db -- fair --help").stdout.starts_with("1 closure in force")
    before = read_file_bytes("db/pages")
    name = each("fair", "work", "towpath")
    expect run_command("reopen db works {name} other")
      == refused(2, "no closure in force has this name: {name}")
    expect run_command("reopen db").exit_code == 2 and read_file_bytes("db/pages") == before
  })
}

test "closures outlast a widening, and lifting one can cause it" with scenarios {
  with_town(() => {
    expect close_lines(each("works ferry", "works ferry\nworks towpath\nworks mill-lane")).exit_code
      == 0
    expect close_lines("fair high-street\nfair hill-road market").exit_code == 0
    expect run_command("update db gridlock").exit_code == 0
    if each(false, true) {
      expect run_command("set db castle-gate 999999999").exit_code == 0
    }

    expect time_of("market island") == "no route"
    expect run_command("reopen db works").exit_code == 0
    expect time_of("market island") == "2999999997 seconds"
    expect run_command("reopen db fair").exit_code == 0
    expect time_of("market island") == "1000000024 seconds"
  })
}

test "an old store has no closures, and can be given some" with scenarios {
  with_old_store(() => {
    if each(false, true) { expect run_command("closures old") == printed("") }
    expect run_command("close old -", input: "tide ferry île").exit_code == 0
    expect run_command("street old ferry") == printed("ferry 8,8 <-> île 600 700\ntide ferry île\n")
    expect run_command("route old île 8,8").stdout == "no route\n"
  })
}

test "an open routes sees closures come and go" with scenarios {
  with_town(() => {
    routes = start_command("routes db -")
    expect ask(routes, "market bridge") == "25 high-street\n"
    expect close_lines("works high-street").exit_code == 0
    expect run_command("set db high-street 70").exit_code == 0
    expect ask(routes, "market bridge") == "120 hill-road castle-gate\n"
    expect run_command("reopen db works").exit_code == 0
    expect ask(routes, "market bridge") == "70 high-street\n"
  })
}

test "an open routes isn't fooled by a root from before a closure" with scenarios {
  with_town(() => {
    saved = read_file_bytes("db/pages") else panic("it was just built")
    routes = start_command("routes db -")
    expect ask(routes, "depot castle") == "95 mill-lane high-street castle-gate\n"
    expect close_lines("works high-street").exit_code == 0
    on_disk(() => io.open_to_write("db/pages").write_at(0, saved[..4096]))
    expect ask(routes, "depot castle")
      == "shortcuts: the store can't be used: its shortcuts don't agree with its streets\n"
    expect routes.wait_for_exit(1s) == 3
  })
}

test "a damaged or old page never changes an answer about closures, and check finds it"
    with scenarios {
  set_time_limit(120s)
  with_town(() => {
    lines = "works high-street\nfair towpath depot\n{"x".repeat(5000)} ferry"
    last = each("close db -", "set db high-street 70", "reopen db fair {"x".repeat(5000)}")
    if last != "close db -" { expect close_lines(lines).exit_code == 0 }
    stale = read_file_bytes("db/pages") else panic("it was just built")
    expect run_command(last, input: lines).exit_code == 0
    intact = read_file_bytes("db/pages") else panic("it was just updated")
    expect run_command("check db") == printed("ok\n")
    expect run_command("info db").stdout.ends_with(" {intact.size / 4096} pages\n")

    reads = ["closures db", "street db high-street", "route db depot bridge"]
    right = reads.map(command => run_command(command))
    is_stale = each(false, true)
    for number in 0..(if is_stale { stale.size } else { intact.size }) / 4096 {
      var bytes = copy intact
      if is_stale {
        bytes.chunk(number, 4096).copy_from(stale.chunk(number, 4096))
      } else {
        bytes[number * 4096 + 8] ^= 1
      }

      if bytes == intact { continue }
      write_file("db/pages", bytes)

      why = if is_stale {
        "its shortcuts don't agree with its streets"
      } else {
        "page {number} is damaged"
      }

      refusal = refused(3, "the store can't be used: {why}")
      expect run_command("check db") == refusal
      for i, command in reads { expect [right[i], refusal].has(run_command(command)) }
    }
  })
}

type Step = close(FewLines) | reopen(FewNames) | update(List<(u8, Pace, Pace)>) | delay(FewDelays)
type FewDelays = List<plain_closures.Delay> where it.size <= 6
type FewLines = List<plain_closures.Line> where it.size <= 6
type FewNames = List<plain_closures.Name> where 1 <= it.size <= 2
type SomeRoads = List<Road> where 1 <= it.size <= 12

// The store `twin` has no closures, and is updated with just the times that a courier meets.
fn expect_step(edit model: Town, step: Step) {
  var in_force = "", is_right = true
  result = match step {
    :close(lines) => {
      (text, is_accepted) = model.close(lines)
      is_right = is_accepted
      close_lines(text)
    }
    :reopen(names) => {
      is_right = model.reopen(names)
      run_command("reopen db {names.map(name => "c{name}").join(" ")}")
    }
    :update(retimings) => {
      var text = ""
      for (road, pace, back) in retimings { text.add(model.retime(road, pace, back)) }
      run_command("update db -", input: text)
    }
    :delay(lines) => {
      (text, first_bad) = model.delay(lines)
      is_right = first_bad is none
      updated = update_lines(text)
      if first_bad is some(number) {
        expect updated.stderr.starts_with("shortcuts: line {number}: ")
      }

      updated
    }
  }

  expect result.exit_code == if is_right { 0 } else { 2 }
  expect run_command("closures db") == printed(model.listing())
  if not is_right { return }

  lines = model.map_met().lines().map(line => line.words().map(word => "{word}"))
  met = lines.map(words => "{words[0]} {words[4..].join(" ")}\n").join("")
  counts = run_command("update twin -", input: met).stdout.cut_last(',').0
  if step is :close(..) | :reopen(..) {
    in_force = "{model.count().with_noun("closure", "closures")} in force, "
  }

  expect result.stdout.starts_with("{in_force}{counts}")

  junctions = Set.of(lines.flat_map(words => [copy words[1], copy words[3]])).keys()
  trips = junctions.flat_map(from => junctions.map(to => "{from} {to}\n")).join("")
  expect run_command("routes db -", input: trips) == run_command("routes twin -", input: trips)
}

test "closures and reports act as a plain model says" (roads: SomeRoads, steps: List<Step>)
    with scenarios {
  set_time_limit(120s)
  with_tool(() => {
    var model = Town.new(roads)
    for name in ["db", "twin"] {
      expect run_command("build {name} -", input: model.map_met()).exit_code == 0
    }

    if each(true, false) {
      expect_step(edit model, :close([plain_closures.Line { closure: 0, road: 0, from: :start }]))
    }

    for step in steps { expect_step(edit model, step) }
    for i in 0..roads.size {
      expect run_command("street db s{i}") == printed(model.describe(i))
    }

    expect run_command("check db") == printed("ok\n")
  })
}

// The second and third files name times that would have the store widened, if they counted.
test "a file that changes a street and changes it back writes nothing" with scenarios {
  with_town(() => {
    expect run_command("update db -", input: "towpath 999999999\nmill-lane 999999999").exit_code
      == 0
    if each(false, true) { expect close_lines("works hill-road").exit_code == 0 }
    before = read_file_bytes("db/pages")
    for input in [
      "ferry 5\nferry closed",
      "ferry 999999999\nferry closed",
      "towpath 5\ntowpath 999999999",
    ] {
      expect run_command("update db -", input)
        == printed("0 shortcuts recomputed, 0 with a new time, 0 pages written\n")
      expect read_file_bytes("db/pages") == before
    }
  })
}

const closure_views: List<Text> = [
  "check db",
  "closures db",
  "street db high-street",
  "route db depot bridge",
]

test "whatever fails, a store's first closure is made whole or not at all" with scenarios {
  set_time_limit(120s)
  with_town(() => check_all_or_nothing("close db works", reads: closure_views))
}

table UnderWorks | arguments: Str {
  fair           | "close db fair"
  reopen         | "reopen db works"
  storm          | "update db storm"
  gridlock       | "update db gridlock"
}

fn with_works(scene: fn()) {
  with_town(() => {
    expect run_command("close db works").exit_code == 0
    scene()
  })
}

test "so is any update while a closure is in force" with scenarios {
  set_time_limit(120s)
  command = each(UnderWorks.all)
  with_works(() => check_all_or_nothing(command.arguments, reads: closure_views))
}

test "two commands at once take turns with closures too" with scenarios {
  set_time_limit(120s)
  first = each(UnderWorks.all)
  second = each("close db fair", "reopen db works", "closures db", "street db high-street")
  with_works(() => check_concurrent(first.arguments, second, reads: closure_views))
}

fn on_disk(work: fn()) { scenarios.main_host().run_function(work) }

fn views_of(store: Str) -> List<CommandResult> {
  ["check", "info", "closures"].map(command => run_command("{command} {store}"))
    + [run_command("routes {store} -", input: "depot castle\nbridge island\ndepot market\n")]
}

// It has the town's map, so its pages could pass for db's.
fn build_other(store: Str) {
  expect run_command("build {store} -", input: town.replace("40", "41")).exit_code == 0
  expect run_command("close {store} -", input: "other towpath").exit_code == 0
}

const replaced = "the store was replaced or deleted during this update"

// How another store comes to be at `here`, which begins as a link to db.
type Swap = relink | rename_folder | rebuild_folder | rebuild_files

// Returns where the first store is now.
fn Swap.make(self) -> Text? {
  match self {
    :relink => on_disk(() => {
      io.remove("here")
      file_details.make_symlink("other", "here")
    })
    :rename_folder => on_disk(() => {
      io.rename("db", "aside")
      io.rename("other", "db")
    })
    :rebuild_folder => on_disk(() => io.remove_tree("db"))
    :rebuild_files => on_disk(() => for name in io.list_names("db") { io.remove("db/{name}") })
  }

  match self {
    :relink => "db"
    :rename_folder => "aside"
    :rebuild_folder | :rebuild_files => {
      build_other("db")
      none
    }
  }
}

// By this file operation an update has opened its store's pages, and by the last it has ended.
const first_pause = 6
const last_pause = 160

test "whenever another store takes its path, an update is kept in its own or refused"
    with scenarios {
  set_time_limit(120s)
  (command, file) = each(("close", "works"), ("update", "gridlock"))
  (swap, operation) = (each(Swap.all), each(first_pause..=last_pause))
  with_town(() => {
    on_disk(() => file_details.make_symlink("db", "here"))
    build_other("other")
    expected = views_of("other")
    (result, swapped) = sim.pause_at_file_operation(
      operation,
      1s,
      () => run_command("{command} here {file}"),
      _ => (swap.make(), views_of("here")),
    )

    if operation == last_pause { expect swapped is none }
    (first, meanwhile) = swapped else return
    expect meanwhile == expected and views_of("here") == expected
    expect run_command("build twin town").exit_code == 0
    if result != refused(3, replaced) { expect result == run_command("{command} twin {file}") }
    if first is some(store) { expect views_of(store) == views_of("twin") }
  })
}

// An update that has begun, and is waiting for its input.
fn start_waiting(command: Str) -> HostProcess {
  waiting = start_command(command)
  expect waiting.wait_for_exit(1s) is none
  waiting
}

fn finish(waiting: HostProcess, input: Str) -> (Int?, Text) {
  waiting.type_text(input)
  waiting.close_input()
  (waiting.wait_for_exit(1m), waiting.stderr())
}

test "nor does an update that's waiting for its input take another store for its own"
    with scenarios {
  (command, input) = each(("update here -", "mill-lane 7\n"), ("close here -", "works ferry\n"))
  swap = each(Swap.all)
  with_town(() => {
    on_disk(() => file_details.make_symlink("db", "here"))
    build_other("other")
    waiting = start_waiting(command)
    _ = swap.make()
    if each(false, true) { expect run_command("update here gridlock").exit_code == 0 }
    expected = views_of("here")
    expect finish(waiting, input) == (3, "shortcuts: {replaced}\n") and views_of("here") == expected
  })
}

test "pages that are moved or copied in are another store's, even if they're a backup"
    with scenarios {
  with_town(() => {
    write_file("backup/pages", read_file_bytes("db/pages") else panic("it was just built"))
    build_other("other")
    expect run_command("update db {each("storm", "gridlock")}").exit_code == 0
    waiting = start_waiting("update db -")
    (source, is_moved) = (each("backup", "other"), each(false, true))
    pages = read_file_bytes("{source}/pages") else panic("it was just made")
    on_disk(() => {
      if is_moved { io.remove("db/pages") }
      file = io.open_to_write("db/pages")
      file.resize(0)
      file.write_at(0, pages)
    })

    expect finish(waiting, "mill-lane 7\n") == (3, "shortcuts: {replaced}\n")
    expect read_file_bytes("db/pages") == pages
  })
}

test "a store that's updated, converted and widened meanwhile is still the update's own"
    with scenarios {
  with_old_store(() => {
    if each(false, true) { expect run_command("info old").exit_code == 0 }
    waiting = start_waiting("update old -")
    scenarios.move_clock(-1h)
    expect run_command("close old -", input: "tide twin").exit_code == 0
    before = run_command("info old")
    for street in ["twin", "ferry", "e0,0", "e2,0"] {
      expect run_command("set old {street} 999999999").exit_code == 0
    }

    expect run_command("info old") != before
    expect finish(waiting, "ferry -9\n") == (0, "")
    expect run_command("street old ferry") == printed("ferry 8,8 <-> île 999999990 999999990\n")
  })
}

test "a store's pages may be a link to another file in its folder" with scenarios {
  with_town(() => {
    on_disk(() => {
      io.rename("db/pages", "db/monday")
      file_details.make_symlink("./monday", "db/pages")
    })

    for file in ["storm", "gridlock"] { expect run_command("update db {file}").exit_code == 0 }
    expect time_of("bridge island") == "999999999 seconds"
  })
}

test "whenever writer.lock is deleted, two updates act as if one ran after the other"
    with scenarios {
  set_time_limit(120s)
  (first, second) = each(
    ("update STORE gridlock", "close STORE works"),
    ("set STORE mill-lane +5", "set STORE mill-lane +7"),
    ("close STORE works", "update STORE gridlock"),
  )

  operation = each(1..=last_pause)
  with_town(() => {
    (result, other) = sim.pause_at_file_operation(
      operation,
      1s,
      () => run_command(first.replace("STORE", "db")),
      _ => {
        remove_file("db/writer.lock")
        run_command(second.replace("STORE", "db"))
      },
    )

    if operation == last_pause { expect other is none }
    meanwhile = other else return
    expect (result.exit_code, result.stderr, meanwhile.exit_code, meanwhile.stderr)
      == (0, "", 0, "")
    expect run_command("build twin town").exit_code == 0
    for command in [first, second] {
      expect run_command(command.replace("STORE", "twin")).exit_code == 0
    }

    expect views_of("db") == views_of("twin")
  })
}

test "a store whose writer.lock was deleted while it was idle still takes updates" with scenarios {
  with_town(() => {
    remove_file("db/writer.lock")
    expect close_lines("works towpath").exit_code == 0
    expect run_command("closures db") == printed("works towpath\n")
  })
}

const bom = "\u{feff}"

test "files that each begin with a byte-order mark may be joined" with scenarios {
  with_tool(() => {
    map = "{bom}{town.replace("castle-gate", "{bom}# by the river\n{bom}castle-gate")}\n"
    expect run_command("build db -", input: map)
      == printed("5 junctions, 6 streets, 7 shortcuts, 7 pages\n")
    expect close_lines("{bom}works high-street\n{bom}# towpath\n{bom}works towpath\n")
      == printed("1 closure in force, 2 shortcuts recomputed, 2 with a new time\n")
    expect update_lines("{bom}ferry 600\r\n{bom}\r\n{bom}castle-gate +5\r\n")
      == printed("2 shortcuts recomputed, 2 with a new time, 3 pages written\n")
    expect run_command("routes db -", input: "{bom}depot bridge\n{bom}island depot\n")
      == printed("165 mill-lane hill-road castle-gate\n735 ferry castle-gate hill-road mill-lane\n")

    marked = "{bom}{bom}works hill-road market\n{bom}{bom}works mill-lane market\n"
    expect close_lines("parade ferry island\n{marked}")
      == printed("3 closures in force, 4 shortcuts recomputed, 4 with a new time\n")
    expect run_command("closures db")
      == printed("parade ferry island\nworks high-street\nworks towpath\n{marked}")
    expect run_command("reopen db works")
      == printed("2 closures in force, 2 shortcuts recomputed, 2 with a new time\n")

    trips = "depot castle\n{bom}market depot\nbridge island\n{bom}island bridge\n"
    expect run_command("routes db -", input: trips) == printed(
      "100 mill-lane high-street castle-gate\n145 high-street towpath\n600 ferry\nno route\n"
    )
  })
}

// How a name begins. The line that it's on has a mark or a blank before it, or nothing.
data Spelling { marks: Int where 0 <= it <= 2, before: Before, has_hash: Bool }
type FewSpellings = List<Spelling> where 1 <= it.size <= 5

table Before | text: Str {
  nothing    | ""
  a_mark     | "\u{feff}"
  a_blank    | " "
  both       | "\u{feff} "
}

fn Spelling.name(self, number: Int) -> Text {
  "{bom.repeat(@marks)}{if @has_hash and @marks > 0 { "#" } else { "" }}n{number}"
}

// Only a name that begins with a mark needs something before it.
fn Spelling.line(self, number: Int, rest: Str) -> Text {
  before = if @marks > 0 and @before is :nothing { bom } else { @before.text }
  "{before}{@name(number)} {rest}\n"
}

// Each name is a street's, a junction's and a closure's. A long comment after each line has it
// begin one of the pieces that a map or a report is read in.
test "in every kind of file, a name is the same whichever line it's on" (
  spellings: FewSpellings,
  is_long: Bool,
) with scenarios {
  set_time_limit(120s)
  comment = "{bom}#{if is_long { "x".repeat(1 << 18) } else { "" }}\n"
  var map = "", changes = "", closures = "", queries = "", answers = "", listed = List<Text>()
  for i, spelling in spellings {
    name = spelling.name(i)
    map.add("{spelling.line(i, "{name} -> depot 1")}{comment}")
    changes.add("{spelling.line(i, "+{i}")}{comment}")
    closures.add("{spelling.line(i, name)}{comment}")
    queries.add(spelling.line(i, "depot"))
    answers.add("{i + 1} {name}\n")
    listed.push("{name} {name}\n")
  }

  listing = listed.sorted().map(line => escaped(line)).join("")
  with_tool(() => {
    for store in ["db", "twin"] {
      expect run_command("build {store} -", input: map).exit_code == 0
    }

    expect update_lines(changes).exit_code == 0
    expect run_command("routes db -", input: queries) == printed(answers)
    expect close_lines(closures).exit_code == 0 and run_command("closures db") == printed(listing)
    expect run_command("close twin -", input: listing).exit_code == 0
    expect run_command("closures twin") == printed(listing)
  })
}
