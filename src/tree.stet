// A sorted map from bytes to numbers, as a B+ tree in the annex.
//
// A node is a record: its height, and then each entry's value and key. A leaf's height is 0. Any
// other node has an entry for each child, with the child's first key and the link to it. A node
// fits a page unless its keys are very long.
import ./annex { Annex, PageLink }
import ./page { Damage }
import ./pager { Pager }

pub data Entry { key: List<u8>, value: u64 }

// With no value, this removes the key.
pub data Edit { key: List<u8>, value: u64? }

data Node { height: u8 = 0, entries: List<Entry> = [] }

const room = annex.room - 1

fn Entry.size(self) -> Int { 16 + @key.size }

fn encode(height: u8, entries: [Entry]) -> List<u8> {
  var bytes: List<u8> = [height]
  for entry in entries {
    bytes.put_le64(entry.value)
    bytes.put_le64(u64(entry.key.size))
    bytes.extend(entry.key)
  }

  bytes
}

// An empty tree has no record, which reads as a leaf with no entries.
fn decode(bytes: [u8]) -> Node {
  height = bytes.first() else return Node {}
  var entries = List<Entry>(), rest = bytes[1..]
  while not rest.is_empty() {
    entry = Entry { key: copy rest[16..][..Size(rest.load_le64(8))], value: rest.load_le64(0) }
    rest = rest[entry.size()..]
    entries.push(entry)
  }

  Node { height, entries }
}

// `nodes` are those that searches have read.
pub type Tree { pub readonly top: PageLink?, nodes: Map<PageLink, Node> = Map() }

pub fn Tree.new(top: PageLink?) -> Tree { Tree { top } }

// Returns the entries whose keys begin with `prefix`, in order.
pub fn Tree.find(edit self, pager: Pager, prefix: [u8]) -> List<Entry> {
  var found = List<Entry>()
  @search(pager, @top, prefix, edit found)
  found
}

fn Tree.search(edit self, pager: Pager, start: PageLink?, prefix: [u8], edit found: List<Entry>) {
  link = start else return
  if not @nodes.has(link) { @nodes[link] = decode(annex.read(pager, link).bytes) }
  node = @nodes[link]
  first = node.entries.partition_point(entry => entry.key[..] < prefix)
  var end = first
  while end < node.entries.size and node.entries[end].key.starts_with(prefix) { end += 1 }
  if node.height == 0 {
    found.extend(node.entries[first..end])
    return
  }

  // The child before those may end with such keys.
  for child in node.entries[max(first - 1, 0)..end].map(entry => annex.unpack(entry.value)) {
    @search(pager, child, prefix, edit found)
  }
}

// The edits have to be in order, each with a key of its own.
pub fn Tree.apply(edit self, edit pager: Pager, edit space: Annex, edits: [Edit]) {
  require every i in 1..edits.size { edits[i - 1].key < edits[i].key }

  if edits.is_empty() { return }
  var node = rewrite(edit pager, edit space, @top, edits)
  while node.height > 0 and node.entries.size == 1 {
    node = take_node(pager, edit space, annex.unpack(node.entries[0].value))
  }

  loop {
    above = write_nodes(edit pager, edit space, node.height, node.entries)
    if above.size <= 1 {
      self = Tree.new(if above is [only] { annex.unpack(only.value) } else { none })
      return
    }

    node = Node { height: node.height + 1, entries: above }
  }
}

fn take_node(pager: Pager, edit space: Annex, link: PageLink?) -> Node {
  decode(space.remove(pager, link))
}

// Takes a node out of the annex, and returns it with the edits made, however large that leaves it.
fn rewrite(edit pager: Pager, edit space: Annex, link: PageLink?, edits: [Edit]) -> Node {
  node = take_node(pager, edit space, link)
  if node.height == 0 { return Node { entries: merge(node.entries, edits) } }

  // `loose` has the entries of some neighboring children, which are yet to be written.
  var children = List<Entry>(), loose = List<Entry>(), later = edits
  for i, child in node.entries {
    count = if node.entries.get(i + 1) is some(next) {
      later.partition_point(change => change.key < next.key)
    } else {
      later.size
    }

    if count == 0 and loose.is_empty() {
      children.push(child)
      continue
    }

    loose.append(rewrite(edit pager, edit space, annex.unpack(child.value), later[..count]).entries)
    later = later[count..]
    if not is_scant(loose) {
      children.append(write_nodes(edit pager, edit space, node.height - 1, loose.take()))
    }
  }

  if not loose.is_empty() and children.pop() is some(last) {
    loose = take_node(pager, edit space, annex.unpack(last.value)).entries + loose
  }

  children.append(write_nodes(edit pager, edit space, node.height - 1, loose))
  Node { height: node.height, entries: children }
}

fn merge(entries: [Entry], edits: [Edit]) -> List<Entry> {
  var merged = List<Entry>(), rest = entries
  for change in edits {
    count = rest.partition_point(entry => entry.key < change.key)
    merged.extend(rest[..count])
    rest = rest[count..]
    if rest.first()?.key == change.key { rest = rest[1..] }
    if change.value is some(value) { merged.push(Entry { key: change.key, value }) }
  }

  merged.extend(rest)
  merged
}

// Such entries join a neighbor's, so that removals don't leave pages nearly empty.
fn is_scant(entries: [Entry]) -> Bool {
  entries.size < 2 or entries.sum(entry => entry.size()) < room / 3
}

// Shares entries evenly between new nodes, and returns an entry for each node. Every node gets at
// least two, if there are two, so even long keys leave the tree shallow.
fn write_nodes(edit pager: Pager, edit space: Annex, height: u8, entries: [Entry]) -> List<Entry> {
  var above = List<Entry>(), rest = entries, rest_size = entries.sum(entry => entry.size())
  while not rest.is_empty() {
    share = rest_size / rest_size.ceil_div(room)
    var count = 0, size = 0
    for entry in rest {
      is_full = size >= share or size + entry.size() > room
      if is_full and count >= 2 and rest.size - count >= 2 { break }
      (count, size) = (count + 1, size + entry.size())
    }

    link = space.add(edit pager, encode(height, rest[..count]))
    above.push(Entry { key: rest[0].key, value: annex.pack(link) })
    rest = rest[count..]
    rest_size -= size
  }

  above
}

// All of a tree's entries, in order, and the pages that it takes.
pub data Listing { entries: List<Entry> = [], pages: List<u32> = [] }

// This fails if any key is where a search wouldn't find it.
pub fn Tree.list(self, pager: Pager) -> Listing {
  var listing = Listing {}
  listing.add_node(pager, @top)
  listing
}

fn Listing.add_node(edit self, pager: Pager, link: PageLink?) {
  record = annex.read(pager, link)
  @pages.extend(record.pages)
  Node { height, entries } = decode(record.bytes)
  for entry in entries {
    first = @entries.size
    if height > 0 {
      @add_node(pager, annex.unpack(entry.value))
      if @entries.get(first)?.key != entry.key { fail Damage.out_of_step }
    } else {
      if @entries.last() is some(last) and last.key >= entry.key { fail Damage.out_of_step }
      @entries.push(entry)
    }
  }
}
