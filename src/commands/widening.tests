// Times that outgrow 32 bits.
import server/scenarios { run_command }
import /src/main { close_lines, printed, time_of, update_lines, with_tool, with_town }

test "a widened store has routes that 31 bits can't count" with scenarios {
  with_town(() => {
    expect run_command("update db gridlock").exit_code == 0
    expect run_command("update db -", input: "high-street 999999999\nhill-road closed").exit_code
      == 0
    expect time_of("market island") == "1999999998 seconds"
    expect run_command("set db high-street closed").exit_code == 0
    expect time_of("market island") == "2999999997 seconds"
  })
}

test "a route that grows to just the narrow limit, or past it, isn't taken for closed"
    with scenarios {
  last = each(147_483_648, 147_483_649, 147_483_650)
  with_tool(() => {
    expect run_command("build db -", input: "a a -> b closed\nb b -> c 0\nc c -> d 0").exit_code
      == 0
    for change in ["a 999999999", "b 999999999", "c {last}"] {
      expect run_command("set db {change}").exit_code == 0
    }

    expect time_of("a d") == "{1_999_999_998 + last} seconds"
    expect run_command("check db") == printed("ok\n")
  })
}

test "a delay that widens the store is added once" with scenarios {
  with_town(() => {
    expect update_lines("towpath +999999000\nmill-lane +999999000\nhill-road +999999000").exit_code
      == 0
    expect time_of("depot market") == "999999040 seconds"
    expect run_command("check db") == printed("ok\n")
  })
}

test "closures outlast a widening, and lifting one can cause it" with scenarios {
  with_town(() => {
    expect close_lines(each("works ferry", "works ferry\nworks towpath\nworks mill-lane")).exit_code
      == 0
    expect close_lines("fair high-street\nfair hill-road market").exit_code == 0
    expect run_command("update db gridlock").exit_code == 0
    if each(false, true) {
      expect run_command("set db castle-gate 999999999").exit_code == 0
    }

    expect time_of("market island") == "no route"
    expect run_command("reopen db works").exit_code == 0
    expect time_of("market island") == "2999999997 seconds"
    expect run_command("reopen db fair").exit_code == 0
    expect time_of("market island") == "1000000024 seconds"
  })
}
