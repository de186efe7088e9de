test "a tie goes to a street, and then to the lowest junction" {
  ranked = [Via.street(0), :street(9), :junction(0), :junction(1)].map(via => Way { time: 5, via })
  for i, first in ranked {
    for j, second in ranked { expect first.beats(second) == (i < j) }
  }
}

test "a blocked way never replaces having none" (via: Via) {
  var way = no_way
  way.consider(Way { time: chain(blocked, 0), via })
  expect way == no_way
}
