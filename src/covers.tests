fn two_way(forward: travel_times.Seconds?, backward: travel_times.Seconds?) -> PackedTimes {
  Times { forward, backward }.pack(is_one_way: false)
}

test "a direction stays shut until its last closure is lifted, and then takes its latest time" {
  var street = Standing { own: two_way(25, 25) }
  (works, parade) = (copy "works".bytes, copy "parade".bytes)
  street.set_cover(works, :whole)
  street.set_cover(parade, :backward)
  street.own = two_way(70, 80)
  expect street.met() == two_way(none, none)
  street.set_cover(works, none)
  expect street.met() == two_way(70, none)
  street.own = two_way(none, 80)
  street.set_cover(parade, none)
  expect street.met() == two_way(none, 80)
}

test "both directions of a loop leave its junction" {
  expect leaving("a", Ends { from: ['a'], to: ['a'] }, each(false, true)) == :whole
}
