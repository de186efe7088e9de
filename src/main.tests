// What the tests in commands/ share. They run the real main on a simulated machine.
import server/scenarios { CommandResult, run_command, write_file }
import ./old_stores { OldStore }

pub const town = """
  mill-lane   depot  <-> market  40
  high-street market  -> bridge  25
  hill-road   market <-> castle  90 60
  castle-gate castle <-> bridge  30
  towpath     bridge <-> depot   120
  ferry       bridge <-> island  closed
  """

pub const bom = "\u{feff}"

pub const out_of_range = "this would take a time below 0 or above 999999999"

pub fn with_tool(scene: fn()) {
  scenarios.run(
    main,
    autostart: false,
    files: [
      ("town", town),
      ("lane", "l a -> b 1"),
      ("storm", "high-street closed\nferry 600 700"),
      ("works", "works high-street\nworks towpath depot"),
      ("fair", "fair high-street\nworks mill-lane\n{"x".repeat(5000)} ferry"),
      // This widens a store.
      ("gridlock", "ferry 999999999\ntowpath 999999999\nmill-lane 999999999"),
    ],
    scene,
  )
}

// The town's store is in db.
pub fn with_town(scene: fn()) {
  with_tool(() => {
    expect run_command("build db town").exit_code == 0
    scene()
  })
}

pub fn with_old_store(scene: fn()) {
  old_store = each(OldStore.all)
  with_tool(() => {
    write_file("old/pages", old_store.pages)
    write_file("old/redo", old_store.log)
    scene()
  })
}

pub fn printed(stdout: Str) -> CommandResult { CommandResult { stdout } }

pub fn refused(exit_code: Int, message: Str) -> CommandResult {
  CommandResult { exit_code, stderr: "shortcuts: {message}\n" }
}

pub fn time_of(ends: Str) -> Text { run_command("route db {ends}").stdout.cut('\n').0 }

pub fn update_lines(lines: Str) -> CommandResult { run_command("update db -", input: lines) }

pub fn close_lines(lines: Str) -> CommandResult { run_command("close db -", input: lines) }

// At the start of a line, a name's own byte-order mark needs another before it.
pub fn escaped(name: Str) -> Text {
  if name.starts_with(bom) { "{bom}{name}" } else { name }
}

pub fn separate_streets(count: Size, seconds: Int) -> Text {
  List.filled_by(count, i => "s{i} a{i} <-> b{i} {seconds}\n").join("")
}

pub fn on_disk(work: fn()) { scenarios.main_host().run_function(work) }
