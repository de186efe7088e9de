// Answers from `route` and `routes`.
import server/scenarios { CommandResult, run_command }
import /src/main { escaped, printed, refused, update_lines, with_tool, with_town }

test "a route lists its streets, and keeps to one-way ones" with scenarios {
  with_town(() => {
    expect run_command("route db depot castle") == printed("""
      95 seconds
      mill-lane depot -> market 40
      high-street market -> bridge 25
      castle-gate bridge -> castle 30

      """)
    expect run_command("route db bridge market")
      == printed("90 seconds\ncastle-gate bridge -> castle 30\nhill-road castle -> market 60\n")
    expect run_command("route db depot depot") == printed("0 seconds\n")
  })
}

test "a junction that's cut off differs from one that's unknown" with scenarios {
  with_town(() => {
    expect run_command("route db depot island")
      == CommandResult { exit_code: 1, stdout: "no route\n" }
    expect run_command("route db depot moon") == refused(2, "no junction is named moon")
    expect run_command("route db moon depot") == refused(2, "no junction is named moon")
  })
}

test "routes answers every line, and carries on after a mistake" with scenarios {
  with_town(() => {
    queries = "depot bridge\ndepot island\ndepot moon\n\ndepot depot"
    expect run_command("routes db -", input: queries) == CommandResult {
      exit_code: 2,
      stdout: """
        65 mill-lane high-street
        no route
        error: no junction is named moon
        error: expected FROM TO
        0

        """,
    }

    expect run_command("routes nowhere -")
      == refused(3, "\"nowhere/pages\": no such file or folder")
  })
}

test "routes can begin at a junction whose name begins with #" with scenarios {
  with_tool(() => {
    expect run_command("build db -", input: "lane #1 <-> #2 5").exit_code == 0
    expect run_command("routes db -", input: "#1 #2") == printed("5 lane\n")
  })
}

test "routes knows every junction that a map can name" with scenarios {
  var marks: List<Text> = ["\u{85}", "\u{a0}", "\u{2003}", "\u{2028}", "\u{feff}", "é"]
  for byte in u8(0)..128 {
    if not byte.is_space() { marks.push("{Char(byte)}") }
  }

  names = marks.flat_map(mark => [copy mark, "{mark}ab", "ab{mark}"])
  with_tool(() => {
    map = List.filled_by(names.size, i => "s{i} {names[i]} <-> depot 1\n").join("")
    expect run_command("build db -", input: map).exit_code == 0

    queries = names.map(name => "depot {name}\n{escaped(name)} depot\n").join("")
    answers = run_command("routes db -", input: queries).stdout.lines()
    for i, name in names {
      expect (name, answers[2 * i], answers[2 * i + 1]) == (name, "1 s{i}", "1 s{i}")
    }
  })
}

test "routes takes a byte-order mark, CR LF and more lines than it answers at once" with scenarios {
  with_town(() => {
    expect run_command("routes db -", input: "\u{feff}{"depot market\r\n".repeat(400)}")
      == printed("40 mill-lane\n".repeat(400))
    expect run_command("routes db -", input: "\u{feff}").stdout == "error: expected FROM TO\n"
  })
}

test "a harbor has parallel streets, a loop, and times at both limits" with scenarios {
  with_tool(() => {
    counts = printed("3 junctions, 5 streets, 3 shortcuts, 7 pages\n")
    expect run_command("build db -", input: """
      # the harbor
      quay dock <-> mill 10 50
      slipway\tdock -> mill 0
      ring mill <-> mill 5
      lane mill -> farm 999999999
      track farm -> dock closed

      """)
      == counts
    expect run_command("route db dock farm")
      == printed("999999999 seconds\nslipway dock -> mill 0\nlane mill -> farm 999999999\n")
    expect run_command("route db farm dock") == CommandResult { exit_code: 1, stdout: "no route\n" }
    expect update_lines("track 999999999\nslipway closed\nquay 999999999 50\nlane -1\n")
      == printed("3 shortcuts recomputed, 3 with a new time, 3 pages written\n")

    queries = "farm mill\n\nmill mill\ndock moon\n# mill\nmill dock\ndock farm"
    expect run_command("routes db -", input: queries) == CommandResult {
      exit_code: 2,
      stdout: """
        1999999998 track quay
        error: expected FROM TO
        0
        error: no junction is named moon
        error: no junction is named #
        50 quay
        1999999997 quay lane

        """,
    }

    expect run_command("check db") == printed("ok\n") and run_command("info db") == counts
  })
}
