// Commands that are killed, meet a failing disk or run at the same time.
import server/scenarios { check_all_or_nothing, check_concurrent, run_command }
import /src/main { with_old_store, with_tool, with_town }

const views: List<Text> = [
  "check db",
  "route db depot island",
  "route db market bridge",
  "route db island depot",
]

const old_views: List<Text> = ["route old 8,8 île", "route old 0,0 1,0"]

const closure_views: List<Text> = [
  "check db",
  "closures db",
  "street db high-street",
  "route db depot bridge",
]

table Concurrent | arguments: Str {
  storm          | "update db storm"
  repair         | "set db ferry 5"
  jam            | "set db castle-gate 500"
  route          | "route db depot island"
  gridlock       | "update db gridlock"
}

table UnderWorks | arguments: Str {
  fair           | "close db fair"
  reopen         | "reopen db works"
  storm          | "update db storm"
  gridlock       | "update db gridlock"
}

fn with_works(scene: fn()) {
  with_town(() => {
    expect run_command("close db works").exit_code == 0
    scene()
  })
}

test "whatever fails, a store is built whole or not at all" with scenarios {
  set_time_limit(120s)
  with_tool(() => check_all_or_nothing("build db town", reads: ["info db"]))
}

test "whatever fails, an update is made whole or not at all" with scenarios {
  set_time_limit(120s)
  with_town(() => check_all_or_nothing("update db storm", reads: views))
}

test "so is one that has to widen the store" with scenarios {
  set_time_limit(120s)
  with_town(() => check_all_or_nothing("update db gridlock", reads: views))
}

test "whatever fails, an update of an old store is made whole or not at all" with scenarios {
  set_time_limit(120s)
  with_old_store(() => check_all_or_nothing("set old twin 0", reads: old_views))
}

test "whatever fails, a store's first closure is made whole or not at all" with scenarios {
  set_time_limit(120s)
  with_town(() => check_all_or_nothing("close db works", reads: closure_views))
}

test "so is any update while a closure is in force" with scenarios {
  set_time_limit(120s)
  command = each(UnderWorks.all)
  with_works(() => check_all_or_nothing(command.arguments, reads: closure_views))
}

test "of two builds at once, one wins" with scenarios {
  with_tool(() => check_concurrent("build db town", "build db lane", reads: ["info db"]))
}

test "two commands at once act as if one ran after the other" with scenarios {
  set_time_limit(120s)
  (first, second) = (each(Concurrent.all), each(Concurrent.all))
  with_town(() => check_concurrent(first.arguments, second.arguments, reads: views))
}

test "two delays at once both count, and the second may find no time left to take off"
    with scenarios {
  set_time_limit(120s)
  first = each("set db towpath -70", "set db towpath +999999000")
  second = each("set db towpath -70 +5", "update db gridlock", "close db works")
  with_town(() => check_concurrent(first, second, reads: ["check db", "street db towpath"]))
}

test "two commands may both find that a store is old" with scenarios {
  set_time_limit(120s)
  second = each("route old 8,8 île", "set old ferry 5")
  with_old_store(() => check_concurrent("route old île 8,8", second, reads: old_views[..1]))
}

test "two commands at once take turns with closures too" with scenarios {
  set_time_limit(120s)
  first = each(UnderWorks.all)
  second = each("close db fair", "reopen db works", "closures db", "street db high-street")
  with_works(() => check_concurrent(first.arguments, second, reads: closure_views))
}
