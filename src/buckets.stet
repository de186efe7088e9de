// A short list of numbers for each of many keys, packed end to end.
import parallel

pub type Buckets { starts: List<Size>, items: List<u32> }

// `fill` is called twice, and has to put the same items both times. They stay in that order.
pub inline fn Buckets.of(key_count: Size, fill: fn(fn(u32, u32))) -> Buckets {
  var starts = List.filled(key_count + 2, Size(0))
  fill((key, _) => { starts[Int(key) + 2] += 1 })
  for i in 2..starts.size { starts[i] += starts[i - 1] }

  // Each key's count was put one place too far, so filling its bucket leaves the next one's start.
  var items = List.filled(starts[key_count + 1], u32(0))
  fill((key, item) => {
    items[starts[Int(key) + 1]] = item
    starts[Int(key) + 1] += 1
  })

  Buckets { starts, items }
}

pub inline fn Buckets.get(self, key: Int) -> edit [u32] { @items[@starts[key]..@starts[key + 1]] }

// How many items the keys from `first` up to `end` have.
pub inline fn Buckets.count(self, first: Int, end: Int) -> Size { @starts[end] - @starts[first] }

pub inline fn Buckets.joined(self, first: Int, end: Int) -> [u32] {
  @items[@starts[first]..@starts[end]]
}

pub inline fn Buckets.sort_each_by(edit self, key: pure fn(u32) -> u32) {
  keys_per_part = 4096
  (starts, key_count) = (@starts[..], @starts.size - 2)
  bounds = List.filled_by(
    key_count.ceil_div(keys_per_part) + 1,
    part => Int(starts[min(part * keys_per_part, key_count)]),
  )
  parallel.parts(edit @items, bounds, (part, edit items) => {
    for bucket in part * keys_per_part..min((part + 1) * keys_per_part, key_count) {
      edit list = items[starts[bucket] - bounds[part]..starts[bucket + 1] - bounds[part]]
      if list.size > 1 { list.sort_by(key) }
    }
  })
}
