import ./widths { Narrow, Wide }

fn expect_in_order<W: Width>() {
  ranked: List<Via> = [
    :nothing,
    :street(0),
    :street(max_streets<W>() - 1),
    :junction(0, 0),
    :junction(0, 15),
    :junction(1, 0),
    :junction(own_link<W>(), 15),
  ]

  numbers = ranked.map(via => via.number<W>())
  for i in 1..numbers.size { expect numbers[i - 1] < numbers[i] < 1 << (8 * W.small) }
  expect numbers.map(number => via_of<W>(number)) == ranked
}

test "a tie goes to a street, and then to the lowest junction" {
  expect_in_order<Narrow>()
  expect_in_order<Wide>()
}
