// Byte-order marks, in every kind of file.
import server/scenarios { run_command }
import /src/main { bom, close_lines, escaped, printed, town, update_lines, with_tool }

// How a name begins. The line that it's on has a mark or a blank before it, or nothing.
data Spelling { marks: Int where 0 <= it <= 2, before: Before, has_hash: Bool }
type FewSpellings = List<Spelling> where 1 <= it.size <= 5

table Before | text: Str {
  nothing    | ""
  a_mark     | "\u{feff}"
  a_blank    | " "
  both       | "\u{feff} "
}

fn Spelling.name(self, number: Int) -> Text {
  "{bom.repeat(@marks)}{if @has_hash and @marks > 0 { "#" } else { "" }}n{number}"
}

// Only a name that begins with a mark needs something before it.
fn Spelling.line(self, number: Int, rest: Str) -> Text {
  before = if @marks > 0 and @before is :nothing { bom } else { @before.text }
  "{before}{@name(number)} {rest}\n"
}

test "files that each begin with a byte-order mark may be joined" with scenarios {
  with_tool(() => {
    map = "{bom}{town.replace("castle-gate", "{bom}# by the river\n{bom}castle-gate")}\n"
    expect run_command("build db -", input: map)
      == printed("5 junctions, 6 streets, 7 shortcuts, 7 pages\n")
    expect close_lines("{bom}works high-street\n{bom}# towpath\n{bom}works towpath\n")
      == printed("1 closure in force, 2 shortcuts recomputed, 2 with a new time\n")
    expect update_lines("{bom}ferry 600\r\n{bom}\r\n{bom}castle-gate +5\r\n")
      == printed("2 shortcuts recomputed, 2 with a new time, 3 pages written\n")
    expect run_command("routes db -", input: "{bom}depot bridge\n{bom}island depot\n")
      == printed("165 mill-lane hill-road castle-gate\n735 ferry castle-gate hill-road mill-lane\n")

    marked = "{bom}{bom}works hill-road market\n{bom}{bom}works mill-lane market\n"
    expect close_lines("parade ferry island\n{marked}")
      == printed("3 closures in force, 4 shortcuts recomputed, 4 with a new time\n")
    expect run_command("closures db")
      == printed("parade ferry island\nworks high-street\nworks towpath\n{marked}")
    expect run_command("reopen db works")
      == printed("2 closures in force, 2 shortcuts recomputed, 2 with a new time\n")

    trips = "depot castle\n{bom}market depot\nbridge island\n{bom}island bridge\n"
    expect run_command("routes db -", input: trips) == printed(
      "100 mill-lane high-street castle-gate\n145 high-street towpath\n600 ferry\nno route\n"
    )
  })
}

// Each name is a street's, a junction's and a closure's. A long comment after each line has it
// begin one of the pieces that a map or a report is read in.
test "in every kind of file, a name is the same whichever line it's on" (
  spellings: FewSpellings,
  is_long: Bool,
) with scenarios {
  set_time_limit(120s)
  comment = "{bom}#{if is_long { "x".repeat(1 << 18) } else { "" }}\n"
  var map = "", changes = "", closures = "", queries = "", answers = "", listed = List<Text>()
  for i, spelling in spellings {
    name = spelling.name(i)
    map.add("{spelling.line(i, "{name} -> depot 1")}{comment}")
    changes.add("{spelling.line(i, "+{i}")}{comment}")
    closures.add("{spelling.line(i, name)}{comment}")
    queries.add(spelling.line(i, "depot"))
    answers.add("{i + 1} {name}\n")
    listed.push("{name} {name}\n")
  }

  listing = listed.sorted().map(line => escaped(line)).join("")
  with_tool(() => {
    for store in ["db", "twin"] {
      expect run_command("build {store} -", input: map).exit_code == 0
    }

    expect update_lines(changes).exit_code == 0
    expect run_command("routes db -", input: queries) == printed(answers)
    expect close_lines(closures).exit_code == 0 and run_command("closures db") == printed(listing)
    expect run_command("close twin -", input: listing).exit_code == 0
    expect run_command("closures twin") == printed(listing)
  })
}
