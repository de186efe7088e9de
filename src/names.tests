test "names are numbered as they're first seen, even if their hashes collide" (words: List<Text>) {
  mask = each(u64(0), 3 << 62, u64.max_value())
  var numbering = Numbering.new(), plain = List<Text>()
  for word in words + words {
    plain.push_unique(word)
    expect Int(numbering.number_of(word, hash(word) & mask)) == plain.find(word)
  }

  expect numbering.names.count() == plain.size
  for number, word in plain { expect numbering.names.get(number) == word.bytes }
}

test "similar names are spread evenly" {
  var tally = [0; 16]
  for i in 0..1600 { tally[home(hash("street-{i % 40},{i / 40}"), 16)] += 1 }
  expect tally.all(count => 60 < count < 140)
}
