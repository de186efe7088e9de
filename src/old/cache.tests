type Number = Int where 0 <= it < 6

fn page_for(number: Int) -> Box<Page> { Box.of([u8(number); page.size]) }

test "a cache keeps the right pages, and no more than it has room for" (reads: List<Number>) {
  var cache = Cache.new(6, room: 3)
  for number in reads {
    if not cache.has(number) { cache.add(number, page_for(number)) }
    cache.mark_used(number)
    expect cache.get(number)[0] == number
    expect cache.slots.count(slot => slot.page is not none) <= 3
  }
}

test "a page that's in use outlasts one that isn't" {
  var cache = Cache.new(3, room: 2)
  for number in 0..2 { cache.add(number, page_for(number)) }
  cache.mark_used(0)
  cache.add(2, page_for(2))
  expect cache.has(0) and not cache.has(1)
}

test "a changed page stays, however many others are read" (reads: List<Number>) {
  var cache = Cache.new(7, room: 1)
  cache.add(6, page_for(6))
  cache.hold(6)[0] = 99
  cache.hold(6)[1] = 98
  for number in reads {
    if not cache.has(number) { cache.add(number, page_for(number)) }
  }

  expect cache.get(6)[..3] == [99, 98, 6] and cache.held == [6]
}
