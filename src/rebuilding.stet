// Makes a store again from its own streets and ranks: to check it, to widen it, or to bring it from
// an older format.
import ./building
import ./hierarchy { Hierarchy }
import ./layout { Plan }
import ./ledger { Ledger }
import ./mistakes { BadName }
import ./names { Names }
import ./old_format
import ./page { Damage }
import ./pager { Pager }
import ./ranking { Ranking }
import ./records
import ./register { Register }
import ./road_map { RoadMap, Street }
import ./store { Store }
import ./streets
import ./widths { Narrow, Wide, Width }
import ./writer { Writer }

// Junctions are numbered by rank.
fn read_map<W: Width>(edit roads: Store) -> (RoadMap, Ranking) {
  var map = RoadMap { junctions: Names.new(), street_names: Names.new(), streets: [] }
  var precedence = List<u32>(), waiting = List<List<(Size, Bool)>>()
  for address in roads.groups<W>() {
    roads.cache.trim(1 << 20)
    shape = roads.shape<W>(address)
    times_at = roads.cache.locate(roads.pager, shape.times_address(roads.cache.bytes))
    bytes = roads.cache.bytes[..]
    waiting.grow_to(shape.depth(bytes, 0) + 1, [])
    for member in 0..Int(shape.members) {
      rank = u32(precedence.size)
      precedence.push(shape.precedence(bytes) + u32(member))
      map.junctions.push(shape.name(bytes, member))

      // A street waits for its upper end, which is the next junction of that depth.
      (first, end) = shape.streets_of(bytes, member)
      for street in first..end {
        reach = shape.reach(bytes, street)
        waiting[shape.depth(bytes, reach.column)].push((map.streets.size, reach.climbs))
        map.street_names.push(shape.name(bytes, Int(shape.members) + street))
        map.streets.push(Street {
          from: rank,
          to: rank,
          times: records.street_times(bytes, times_at, street),
        })
      }

      for (number, climbs) in waiting[shape.depth(bytes, member)].take() {
        if climbs { map.streets[number].to = rank } else { map.streets[number].from = rank }
      }
    }
  }

  (map, Ranking { order: List.filled_by(precedence.size, rank => u32(rank)), precedence })
}

fn hierarchy_of(edit roads: Store) -> Hierarchy {
  roads.cache.read_ahead()
  (map, ranking) = if roads.contents.is_wide {
    read_map<Wide>(edit roads)
  } else {
    read_map<Narrow>(edit roads)
  }

  hierarchy.build(map, ranking)
}

// Returns the checksum of every page after the root, and fails if any is damaged or is from another
// store.
fn checksums_of(pager: Pager) -> List<u32> {
  var checksums = List<u32>(), bytes = List.filled(64 * page.size, u8(0)), known = Ledger.new()
  for first in 1..pager.root.page_count() by 64 {
    edit pages = bytes[..min(pager.root.page_count() - first, 64) * page.size]
    pager.load(edit known, first, edit pages)
    for each in pages.chunks(page.size) { checksums.push(page.stored_checksum(each)) }
  }

  layout_sum = checksums[..pager.root.first_changing() - 1].sum(checksum => u64(checksum))
  if layout_sum != pager.root.layout_sum() { fail Damage.out_of_step }
  checksums
}

// What a store is to be made from. If it has `checksums`, its pages have to come out with those.
data Recipe { map: Hierarchy, plan: Plan, checksums: List<u32>? = none }

fn Recipe.fill(self, edit fresh: Pager) {
  building.fill(edit fresh, @map, @plan)
  if @checksums is some(expected) and checksums_of(fresh) != expected { fail Damage.out_of_step }
}

fn Recipe.in_place_of(self, edit writer: Writer, take pages: Pager) -> Store {
  fresh = writer.replace(pages, @plan.root(), (edit draft) => @fill(edit draft))
  Store { ..Store.of(fresh), contents: @plan.contents }
}

// This lets go of `pages` first, so updates needn't wait for it.
fn Recipe.in_memory(self, take pages: Pager) -> Store {
  var fresh = pages.into_stand_in(@plan.root())
  @fill(edit fresh)
  Store.of(fresh)
}

fn recipe_for_the_same(edit roads: Store) -> Recipe {
  checksums = checksums_of(roads.pager)
  map = hierarchy_of(edit roads)
  plan = if roads.contents.is_wide { building.plan_wide(map) } else { building.plan_for(map) }
  if plan.contents != roads.contents { fail Damage.out_of_step }
  Recipe { map, plan, checksums }
}

// A street that has closures has to have just the times that they leave it.
fn check_closures(edit roads: Store) {
  var in_force = Register.open(roads.pager)
  for name in in_force.check(roads.pager) {
    place = streets.named(edit roads, name) catch BadName(_) { fail Damage.out_of_step }
    standing = in_force.listed_standing(roads.pager, name) else panic("it was just listed")
    if place.times(roads.pager, edit roads.cache) != standing.met() { fail Damage.out_of_step }
  }
}

// Checks every page, and that it's just what the streets and closures would give now.
pub fn check(take roads: Store) {
  check_closures(edit roads)
  recipe = recipe_for_the_same(edit roads)
  _ = recipe.in_memory(take roads.pager)
}

pub fn widen(edit writer: Writer, take roads: Store) -> Store {
  claim if succeeds { result.contents.is_wide }

  _ = checksums_of(roads.pager)
  map = hierarchy_of(edit roads)
  plan = building.plan_wide(map)
  Recipe { map, plan }.in_place_of(edit writer, take roads.pager)
}

// Brings a store from an older format.
pub fn upgrade(edit writer: Writer, take old_pages: Pager) -> Store {
  (recipe, pages) = recipe_for_old(old_pages)
  recipe.in_place_of(edit writer, pages)
}

pub fn upgrade_in_memory(take old_pages: Pager) -> Store {
  (recipe, pages) = recipe_for_old(old_pages)
  recipe.in_memory(pages)
}

fn recipe_for_old(take old_pages: Pager) -> (Recipe, Pager) {
  if old_pages.root.format is :first {
    (old_map, ranking) = old_format.read(old_pages)
    map = hierarchy.build(old_map, ranking)
    plan = building.plan_for(map)
    (Recipe { map, plan }, take old_pages)
  } else {
    // Where there's no ledger, only a full check shows that the new one won't vouch for an old
    // page.
    var roads = Store.of(old_pages)
    (recipe_for_the_same(edit roads), take roads.pager)
  }
}
