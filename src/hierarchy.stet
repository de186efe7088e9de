// Works out which shortcuts a map has.
//
// Two junctions have a shortcut if some path joins them through junctions that rank below both,
// whatever its times. So a change of time never adds or removes a shortcut.
//
// A junction's parent is the lowest one that it has a shortcut up to, and all the others are
// ancestors of that. Its depth is how many ancestors it has. Ranks are given so that each junction
// comes right after its descendants, which keeps neighborhoods together in the pages.
import parallel
import ./buckets { Buckets }
import ./ranking { Ranking }
import ./road_map { RoadMap }

pub const max_members = 16

// A group is a run of junctions, its members, each the parent of the one before. Every member has
// a shortcut up to each later one, and to each junction of the group's `boundary`, and no others.
// So its shortcuts make a dense table, which can be worked on in vectors.
data Group { first: u32, precedence: u32, boundary_start: Size }

// The ends of the map's streets are ranks here, and junctions[rank] is the number of a name.
// `streets` has the streets whose lower end each junction is. `links` has the groups that have it
// in their boundary, in order of precedence.
pub type Hierarchy {
  pub readonly map: RoadMap,
  pub readonly junctions: List<u32>,
  pub readonly depths: List<u32>,
  pub readonly streets: Buckets,
  pub readonly links: Buckets,
  pub readonly group_of: List<u32>,
  groups: List<Group>,  // with one more, to mark the ends
  boundaries: List<u32>,
}

pub fn Hierarchy.group_count(self) -> Size { @groups.size - 1 }

pub inline fn Hierarchy.first(self, group: Int) -> Int { @groups[group].first }

pub inline fn Hierarchy.members(self, group: Int) -> Int { @first(group + 1) - @first(group) }

// The first member's. The others follow it with no gap.
pub inline fn Hierarchy.precedence(self, group: Int) -> u32 { @groups[group].precedence }

// Returns ranks, in order.
pub inline fn Hierarchy.boundary(self, group: Int) -> [u32] {
  @boundaries[@groups[group].boundary_start..@groups[group + 1].boundary_start]
}

pub inline fn Hierarchy.parent(self, group: Int) -> Int? { @group_of[try @boundary(group).first()] }

// A group's columns are its members and then its boundary.
pub inline fn Hierarchy.column_of(self, group: Int, rank: u32) -> Int {
  if rank < @first(group + 1) { return rank - @first(group) }
  @members(group) + @boundary(group).partition_point(each => each < rank)
}

pub inline fn Hierarchy.place_in_links(self, rank: u32, group: Int) -> Int {
  links = @links.get(rank)
  if links.size > 256 {
    return links.partition_point(each => @precedence(each) < @precedence(group))
  }

  links.find(u32(group)) else panic("a group is a link of each junction in its boundary")
}

pub inline fn Hierarchy.rank_in(self, group: Int, column: Int) -> u32 {
  if column < @members(group) { return u32(@first(group) + column) }
  @boundary(group)[column - @members(group)]
}

// Returns the numbers of the streets whose lower ends are a group's members.
pub inline fn Hierarchy.streets_of(self, group: Int) -> [u32] {
  @streets.joined(@first(group), @first(group + 1))
}

// The members' names come first, and then those of their streets.
pub inline fn Hierarchy.name(self, group: Int, index: Int) -> [u8] {
  if index < @members(group) { return @map.junctions.get(@junctions[@first(group) + index]) }
  @map.street_names.get(@streets_of(group)[index - @members(group)])
}

pub fn of(take map: RoadMap) -> Hierarchy {
  ranks = ranking.rank(map)
  build(map, ranks)
}

// For a map that already has its ranks.
pub fn build(take map: RoadMap, take ranking: Ranking) -> Hierarchy {
  count = ranking.order.size
  renumber(edit map, places_of(ranking.order))
  (ranks, depths) = ranks_and_depths(parents_of(map, count))
  renumber(edit map, ranks)

  streets = Buckets.of(
    count,
    put => for number, street in map.streets { put(min(street.from, street.to), u32(number)) },
  )

  junctions = moved(take ranking.order, ranks)
  (groups, boundaries) = find_groups(map, streets, moved(take ranking.precedence, ranks))
  (links, group_of) = parallel.both_complete(
    () => links_of(groups, boundaries, count),
    () => {
      var group_of = List<u32>()
      for group in 1..groups.size { group_of.grow_to(groups[group].first, u32(group - 1)) }
      group_of
    },
  )

  Hierarchy { map, junctions, depths, streets, links, group_of, groups, boundaries }
}

fn places_of(order: [u32]) -> List<u32> {
  var places = List.filled(order.size, u32(0))
  for place, junction in order { places[junction] = u32(place) }
  places
}

fn moved(take items: List<u32>, places: [u32]) -> List<u32> {
  var arranged = List.filled(items.size, u32(0))
  for i, item in items { arranged[places[i]] = item }
  arranged
}

fn renumber(edit map: RoadMap, numbers: [u32]) {
  map.streets.parallel_chunks(
    1 << 16,
    (_, edit streets) => for edit street in streets {
      (street.from, street.to) = (numbers[street.from], numbers[street.to])
    },
  )
}

// A junction becomes the parent of the top of each tree that it has a street down to. `tops` leads
// toward those. One that has no parent is given `count`.
fn parents_of(map: RoadMap, count: Size) -> List<u32> {
  lower_ends = Buckets.of(
    count,
    put => for street in map.streets {
      put(max(street.from, street.to), min(street.from, street.to))
    },
  )

  var parents = List.filled(count, u32(count)), tops = List.filled_by(count, i => u32(i))
  for junction in 0..count {
    for lower in lower_ends.get(junction) {
      var at = lower
      while at != junction {
        next = replace(edit tops[at], u32(junction))
        if next == at { parents[at] = u32(junction) }
        at = if next == at { u32(junction) } else { next }
      }
    }
  }

  parents
}

// Returns each junction's rank, and each rank's depth. Children keep their order.
fn ranks_and_depths(take parents: List<u32>) -> (List<u32>, List<u32>) {
  count = parents.size
  var sizes = List.filled(count + 1, u32(0))
  for junction, parent in parents { sizes[parent] += sizes[junction] + 1 }

  // Once a junction has its rank, its size is replaced with where its next child's tree ends.
  var ranks = List.filled(count, u32(0)), depths = List.filled(count, u32(0))
  for junction, parent in reverse parents {
    rank = sizes[parent] - 1
    sizes[parent] = rank - sizes[junction]
    (ranks[junction], sizes[junction]) = (rank, rank)
    depths[rank] = if parent == count { 0 } else { depths[ranks[parent]] + 1 }
  }

  (ranks, depths)
}

// A junction's upper neighbors all need shortcuts to each other. It's enough to hand them to its
// parent, which hands them on in its turn. `waiting` has the boundaries that are yet to be handed
// on.
fn find_groups(map: RoadMap, streets: Buckets, precedence: [u32]) -> (List<Group>, List<u32>) {
  var groups = List<Group>(), boundaries = List<u32>(), waiting = List<(Size, Size)>()
  var row = List<u32>(), spare = List<u32>()
  for rank in 0..precedence.size {
    var children = 0, last_child_size = 0
    row.clear()
    while waiting.last() is some((start, end)) and boundaries[start] == rank {
      waiting.pop()
      if children == 0 { last_child_size = end - start }
      children += 1
      merge(edit row, boundaries[start + 1..end], edit spare)
    }

    for number in streets.get(rank) {
      upper = max(map.streets[number].from, map.streets[number].to)
      if upper != rank { merge(edit row, [upper], edit spare) }
    }

    if row.size == last_child_size - 1
        and groups.last() is some(group)
        and rank - group.first < max_members
        and precedence[rank] == precedence[rank - 1] + 1 {
      boundaries.truncate(group.boundary_start)
    } else {
      groups.push(Group {
        first: u32(rank),
        precedence: precedence[rank],
        boundary_start: boundaries.size,
      })
    }

    if not row.is_empty() { waiting.push((boundaries.size, boundaries.size + row.size)) }
    boundaries.extend(row)
  }

  groups.push(Group { first: u32(precedence.size), precedence: 0, boundary_start: boundaries.size })
  (groups, boundaries)
}

// Both lists are in order and have no repeats, and so does the result.
inline fn merge(edit row: List<u32>, more: [u32], edit spare: List<u32>) {
  if row.is_empty() {
    row.extend(more)
    return
  }

  spare.clear()
  var i = 0, j = 0
  while i < row.size and j < more.size {
    (ours, theirs) = (row[i], more[j])
    spare.push(min(ours, theirs))
    i += Int(ours <= theirs)
    j += Int(theirs <= ours)
  }

  spare.extend(row[i..])
  spare.extend(more[j..])
  swap(edit row, edit spare)
}

fn links_of(groups: [Group], boundaries: [u32], junction_count: Size) -> Buckets {
  var links = Buckets.of(
    junction_count,
    put => for number in 0..groups.size - 1 {
      for rank in boundaries[groups[number].boundary_start..groups[number + 1].boundary_start] {
        put(rank, u32(number))
      }
    },
  )

  links.sort_each_by(number => groups[number].precedence)
  links
}
