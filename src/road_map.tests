test "a map has two-way, uneven, one-way and closed streets" {
  map = parse("# A village\nmill a <-> b 40\r\n\n  hill\tb <-> c 90 closed\nhigh c -> a 0")
  expect map.junctions == ["a", "b", "c"]
  expect map.streets.map(
    street => (street.name, Int(street.from), Int(street.to), street.is_one_way)
  ) == [("mill", 0, 1, false), ("hill", 1, 2, false), ("high", 2, 0, true)]
  expect map.streets.map(street => street.times) == [
    Times { forward: 40, backward: 40 },
    Times { forward: 90, backward: none },
    Times { forward: 0, backward: none },
  ]
}

test "a byte-order mark isn't part of the first name" {
  expect parse("\u{feff}mill a -> b 1").streets[0].name == "mill"
}

test "a time is a whole number within the limit" {
  expect parse("s a -> b 999999999").streets[0].times.forward == 999_999_999
  time = each("1000000000", "99999999999999999999", "-1", "+1", "1.5", "open")
  expect parse("s a -> b {time}") fails BadLine { number: 1, problem: :bad_time }
}

test "a mistake is reported with its line" {
  line = each("s a b 1", "s a => b 1", "s a -> b", "s a <-> b 1 2 3")
  expect parse("\n# note\n{line}") fails BadLine { number: 3, problem: :not_a_street }
  expect parse("s a -> b 1 2") fails BadLine { number: 1, problem: :one_way }
  expect parse("s a -> b 1\ns b -> c 1") fails BadLine { number: 2, problem: :repeated_street }
  expect parse([0xff]) fails BadLine { number: 1, problem: :not_utf8 }
}
