import system { FakeDisk }

fn listed(all: Names) -> List<Text> { List.filled_by(all.count(), i => all.get(i).utf8_lossy()) }

test "a map has two-way, uneven, one-way and closed streets" {
  map = parse("# A village\nmill a <-> b 40\r\n\n  hill\tb <-> c 90 closed\nhigh c -> a 0")
  expect listed(map.junctions) == ["a", "b", "c"]
  expect listed(map.street_names) == ["mill", "hill", "high"]
  expect map.streets.map(street => (Int(street.from), Int(street.to), street.times.is_one_way()))
    == [(0, 1, false), (1, 2, false), (2, 0, true)]
  expect map.streets.map(street => street.times.unpack()) == [
    Times { forward: 40, backward: 40 },
    Times { forward: 90, backward: none },
    Times { forward: 0, backward: none },
  ]
}

test "a byte-order mark isn't part of the first name" {
  expect listed(parse("\u{feff}mill a -> b 1").street_names) == ["mill"]
}

test "a time is a whole number within the limit" {
  expect parse("s a -> b 999999999").streets[0].times.unpack().forward == 999_999_999
  time = each("1000000000", "99999999999999999999", "-1", "+1", "1.5", "open")
  expect parse("s a -> b {time}") fails BadLine { number: 1, problem: :bad_time, name: none }
}

test "a mistake is reported with its line" {
  line = each("s a b 1", "s a => b 1", "s a -> b", "s a <-> b 1 2 3")
  expect parse("\n# note\n{line}") fails BadLine { number: 3, problem: :not_a_street, name: none }
  expect parse("s a -> b 1 2") fails BadLine { number: 1, problem: :one_way, name: none }
  expect parse("s a -> b 1\ns b -> c 1") fails BadLine {
    number: 2,
    problem: :repeated_street,
    name: none,
  }

  expect parse([0xff]) fails BadLine { number: 1, problem: :not_utf8, name: none }
}

test "the first mistake is the one that's reported" {
  expect parse("s a -> b 1\ns b -> c x") fails BadLine {
    number: 2,
    problem: :repeated_street,
    name: none,
  }

  expect parse("s a -> b x\ns b -> c 1") fails BadLine { number: 1, problem: :bad_time, name: none }
  expect parse(concat(["s a\n", [0xff]])) fails BadLine {
    number: 1,
    problem: :not_a_street,
    name: none,
  }

  expect parse(concat(["\n# ", [0xff], "\ns"])) fails BadLine {
    number: 2,
    problem: :not_utf8,
    name: none,
  }
}

test "a long file reads as it parses" with Fs, Disk, FileInfo, FileControl = FakeDisk.new() {
  var text = "\u{feff}"
  for i in 0..600 {
    text.add("s{i} j{i % 70} <-> j{i % 9} {i}\n# {"note ".repeat(200)}\n")
  }

  io.save("map", text)
  expect read(io.reader("map")) == parse(text)

  io.save("map", "{text}s5 a -> b 1")
  expect read(io.reader("map")) fails BadLine {
    number: 1201,
    problem: :repeated_street,
    name: none,
  }
}
