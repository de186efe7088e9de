// What can be wrong with a command's arguments or input, and the message for each.

pub table Problem  | message: Str {
  not_utf8         | "it isn't UTF-8"
  not_a_street     | "expected STREET FROM <-> TO TIME [BACK], or STREET FROM -> TO TIME"
  not_a_change     | "expected STREET TIME [BACK]"
  not_a_closure    | "expected CLOSURE STREET [FROM]"
  not_a_query      | "expected FROM TO"
  unknown_street   | "no street has this name"
  unknown_closure  | "no closure in force has this name"
  no_direction     | "no direction of the street leaves this junction"
  bad_time         | "a time is a whole number of seconds up to 999999999, or closed"
  bad_signed_time  | "after + or - comes a whole number of seconds up to 999999999"
  out_of_range     | "this would take a time below 0 or above 999999999"
  one_way          | "a one-way street has only one time"
  repeated_street  | "an earlier street has this name"
  too_many_streets | "a map can have at most 100 million streets"
}

// A problem, with the name that's at fault.
pub data BadName { problem: Problem, name: Text }

pub fn BadName.message(self) -> Text { "{@problem.message}: {@name}" }

pub data BadLine { number: Int, problem: Problem, name: Text? = none }

pub fn BadLine.message(self) -> Text {
  name = @name else return "line {@number}: {@problem.message}"
  "line {@number}: {BadName { problem: @problem, name }.message()}"
}
