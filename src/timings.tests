fn two_way(forward: Seconds?, backward: Seconds?) -> PackedTimes {
  Times { forward, backward }.pack(is_one_way: false)
}

fn changed(before: PackedTimes, line: Str) -> PackedTimes {
  words = line.bytes.words().list()
  parse(words[0], words.get(1), before.is_one_way()).applied_to(before)
}

test "a single signed time is for each direction, and two mix with plain times" {
  expect changed(two_way(90, 60), "+30") == two_way(120, 90)
  expect changed(two_way(90, 60), "+0 45") == two_way(90, 45)
  expect changed(two_way(90, 60), "closed -007") == two_way(none, 53)
  expect changed(two_way(90, 60), "-0 closed") == two_way(90, none)
}

test "a closed direction stays closed" {
  expect changed(two_way(none, 60), "-60") == two_way(none, 0)
  expect changed(two_way(none, none), each("+999999999", "-999999999")) == two_way(none, none)
}

test "a one-way street gets no way back" {
  lane = Times { forward: 25, backward: none }.pack(is_one_way: true)
  expect changed(lane, each("+5", "30")) == Times { forward: 30, backward: none }.pack(true)
  expect changed(lane, "+5 +0") fails Problem.one_way
}

test "a time may reach either limit, and not pass it" {
  expect changed(two_way(0, 999_999_999), "+999999999 -999999999") == two_way(999_999_999, 0)
  line = each("-1 5", "5 +1", "+999999999", "-999999999")
  expect changed(two_way(0, 999_999_999), line) fails Problem.out_of_range
}

test "a sign is followed by a whole number within the limit, even for a closed direction" {
  rest = each("", "+5", "-5", "1.5", "closed", "1000000000", "4294967301", "18446744073709551621")
  expect changed(two_way(none, none), "{each("+", "-")}{rest}") fails Problem.bad_signed_time
}
