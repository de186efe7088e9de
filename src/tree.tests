import random
import system { FakeDisk }
import ./harness

with Fs, Disk, FileInfo, FileControl = FakeDisk.new()

// A tree, and a plain map that has had the same edits.
type Twins { pager: Pager, tree: Tree = Tree.new(none), plain: Map<List<u8>, u64> = Map() }

fn Twins.new() -> Twins {
  harness.build("db", "s a -> b 1")
  Twins { pager: harness.open_to_update("db").1 }
}

fn Twins.apply(edit self, take edits: List<Edit>) {
  edits.sort_by(change => change.key[..])
  edits.dedup_by(change => copy change.key)
  var space = Annex.open(@pager)
  @tree.apply(edit @pager, edit space, edits)
  space.save(edit @pager, [])
  for change in edits {
    if change.value is some(value) {
      @plain[change.key] = value
    } else {
      _ = @plain.swap_remove(change.key)
    }
  }

  listing = @tree.list(@pager)
  expect listing.entries == @expected([])
  Annex.open(@pager).check(@pager, listing.pages)
}

fn Twins.expected(self, prefix: [u8]) -> List<Entry> {
  @plain.keys()
    .filter(key => key.starts_with(prefix))
    .sorted()
    .map(key => Entry { key, value: @plain[key] })
}

fn key_of(number: Int, padding: Int) -> List<u8> {
  "{number.zero_pad(4)}{"-".repeat(padding)}".into_bytes()
}

test "a tree has what a plain map has, whatever the lengths of its keys" {
  set_time_limit(120s)
  paddings: List<Int> = each([0], [400], [0, 0, 0, 30, 700, 2100, 9000])
  var twins = Twins.new(), rng = random.new(each(0..4))
  for _ in 0..40 {
    (first, spread, removals) = (rng.below(300), 1 + rng.below(300), rng.below(4))
    var edits = List<Edit>()
    for _ in 0..[1, 5, 600][rng.below(3)] {
      number = first + rng.below(spread)
      value: u64? = if rng.below(3) < removals { none } else { u64(rng.below(1000)) }
      edits.push(Edit { key: key_of(number, paddings[number % paddings.size]), value })
    }

    twins.apply(edits)
    for size in 0..=5 {
      prefix = copy key_of(rng.below(600), 1)[..size]
      expect twins.tree.find(twins.pager, prefix) == twins.expected(prefix)
    }
  }

  twins.apply(twins.plain.keys().map(key => Edit { key, value: none }))
  expect twins.tree.top is none
}

test "a tree that loses most of its keys gives back most of its pages" {
  var twins = Twins.new()
  twins.apply(List.filled_by(4000, i => Edit { key: key_of(i, 20), value: 1 }))
  for round in 1..50 {
    twins.apply(List.filled_by(80, i => Edit { key: key_of(50 * i + round, 20), value: none }))
  }

  expect twins.plain.size == 80 and twins.tree.list(twins.pager).pages.size <= 3
}

test "long keys that arrive in order leave a tree shallow" {
  var twins = Twins.new()
  is_rising = each(false, true)
  for i in 0..64 {
    twins.apply([Edit { key: key_of(if is_rising { i } else { 64 - i }, 5000), value: 1 }])
  }

  expect decode(annex.read(twins.pager, twins.tree.top).bytes).height <= 5
}
