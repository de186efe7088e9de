// Any mix of closures, reports and delays, against plain_closures.tests.
import server/scenarios { run_command }
import /src/main { close_lines, printed, update_lines, with_tool }
import /src/plain_closures { Town }
import /src/samples { Pace, Road }

type Step = close(FewLines) | reopen(FewNames) | update(List<(u8, Pace, Pace)>) | delay(FewDelays)
type FewDelays = List<plain_closures.Delay> where it.size <= 6
type FewLines = List<plain_closures.Line> where it.size <= 6
type FewNames = List<plain_closures.Name> where 1 <= it.size <= 2
type SomeRoads = List<Road> where 1 <= it.size <= 12

// The store `twin` has no closures, and is updated with just the times that a courier meets.
fn expect_step(edit model: Town, step: Step) {
  var in_force = "", is_right = true
  result = match step {
    :close(lines) => {
      (text, is_accepted) = model.close(lines)
      is_right = is_accepted
      close_lines(text)
    }
    :reopen(names) => {
      is_right = model.reopen(names)
      run_command("reopen db {names.map(name => "c{name}").join(" ")}")
    }
    :update(retimings) => {
      var text = ""
      for (road, pace, back) in retimings { text.add(model.retime(road, pace, back)) }
      run_command("update db -", input: text)
    }
    :delay(lines) => {
      (text, first_bad) = model.delay(lines)
      is_right = first_bad is none
      updated = update_lines(text)
      if first_bad is some(number) {
        expect updated.stderr.starts_with("shortcuts: line {number}: ")
      }

      updated
    }
  }

  expect result.exit_code == if is_right { 0 } else { 2 }
  expect run_command("closures db") == printed(model.listing())
  if not is_right { return }

  lines = model.map_met().lines().map(line => line.words().map(word => "{word}"))
  met = lines.map(words => "{words[0]} {words[4..].join(" ")}\n").join("")
  counts = run_command("update twin -", input: met).stdout.cut_last(',').0
  if step is :close(..) | :reopen(..) {
    in_force = "{model.count().with_noun("closure", "closures")} in force, "
  }

  expect result.stdout.starts_with("{in_force}{counts}")

  junctions = Set.of(lines.flat_map(words => [copy words[1], copy words[3]])).keys()
  trips = junctions.flat_map(from => junctions.map(to => "{from} {to}\n")).join("")
  expect run_command("routes db -", input: trips) == run_command("routes twin -", input: trips)
}

test "closures and reports act as a plain model says" (roads: SomeRoads, steps: List<Step>)
    with scenarios {
  set_time_limit(120s)
  with_tool(() => {
    var model = Town.new(roads)
    for name in ["db", "twin"] {
      expect run_command("build {name} -", input: model.map_met()).exit_code == 0
    }

    if each(true, false) {
      expect_step(edit model, :close([plain_closures.Line { closure: 0, road: 0, from: :start }]))
    }

    for step in steps { expect_step(edit model, step) }
    for i in 0..roads.size {
      expect run_command("street db s{i}") == printed(model.describe(i))
    }

    expect run_command("check db") == printed("ok\n")
  })
}
