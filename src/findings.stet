// Works out all that's reported about a merged tree's addresses.
import ./address_map { AddressMap, Region }
import ./address_rules { Place, is_enabled, is_well_formed, occupies }
import ./intended { Excuses }
import ./overlap { Overlap }
import ./span { Address }
import ./tree { NodeId, Tree }

// The overlaps leave out those that are intended.
pub data Findings { map: AddressMap, overlaps: List<Overlap> }

// Whether two different enabled devices are both at this place.
spec fn collide(tree: Tree, a: NodeId, b: NodeId, place: Place) -> Bool {
  a != b
    and is_enabled(tree, a)
    and is_enabled(tree, b)
    and occupies(tree, a, place)
    and occupies(tree, b, place)
}

// Whether the overlap says that these devices, in this order, share this place.
spec fn says(found: Overlap, regions: [Region], a: NodeId, b: NodeId, place: Place) -> Bool {
  found.first < found.second < regions.size
    and regions[found.first].device == a
    and regions[found.second].device == b
    and regions[found.first].space == place.bus
    and found.common.has(place.address)
}

spec fn Findings.tell_of(self, a: NodeId, b: NodeId, place: Place) -> Bool {
  any found in @overlaps {
    says(found, @map.regions, a, b, place) or says(found, @map.regions, b, a, place)
  }
}

// Whether these are the pairs of regions that clash, less just those that are excused.
spec fn are_conflicts(
  overlaps: [Overlap],
  tree: Tree,
  regions: [Region],
  allows_nested: Bool,
) -> Bool {
  (every found in overlaps {
    overlap.is_real(found, regions)
      and not intended.is_excused(
        tree,
        regions,
        regions[found.first],
        regions[found.second],
        allows_nested,
      )
  })
    and every second in 0..regions.size {
      every first in 0..second {
        every address: Address {
          if overlap.clash(regions[first], regions[second], address) {
            overlap.lists(overlaps, first, second)
              or intended.is_excused(tree, regions, regions[first], regions[second], allows_nested)
          }
        }
      }
    }
}

// Whether `inner` is below `outer`, and has no address that `outer` doesn't.
spec fn lies_inside(tree: Tree, inner: NodeId, outer: NodeId) -> Bool {
  tree.is_within(inner, outer) and every place: Place {
    if occupies(tree, inner, place) { occupies(tree, outer, place) }
  }
}

pub fn of(tree: Tree, allows_nested: Bool) -> Findings {
  claim every region in result.map.regions {
    address_map.is_marked(tree, region) and address_map.is_placed(tree, region)
  }

  claim result.map.errors.is_empty() == every id: NodeId {
    if is_enabled(tree, id) { is_well_formed(tree, id) }
  }

  claim if result.map.errors.is_empty() {
    every id: NodeId {
      if is_enabled(tree, id) { address_map.has_all_of(result.map.regions, tree, id) }
    }
  }

  claim are_conflicts(result.overlaps, tree, result.map.regions, allows_nested)

  // If I'm told that two devices overlap, they really do, and neither is disabled.
  claim every a: NodeId, b: NodeId, place: Place {
    if result.tell_of(a, b, place) { collide(tree, a, b, place) }
  }

  // If two devices overlap, I'm told, unless they're one of the two kinds that can be excused.
  claim every a: NodeId, b: NodeId, place: Place {
    if result.map.errors.is_empty() and collide(tree, a, b, place) {
      result.tell_of(a, b, place)
        or intended.sets_aside(tree, a, b)
        or intended.sets_aside(tree, b, a)
        or (allows_nested and (tree.is_within(a, b) or tree.is_within(b, a)))
    }
  }

  // If I allow nesting, I'm never told of a device that lies inside one above it.
  claim every inner: NodeId, outer: NodeId, place: Place {
    if allows_nested and result.map.errors.is_empty() and lies_inside(tree, inner, outer) {
      not result.tell_of(inner, outer, place)
    }
  }

  map = address_map.build(tree)
  overlaps = unintended(tree, map.regions, allows_nested)
  prove every a: NodeId, b: NodeId, place: Place {
    if map.errors.is_empty() and collide(tree, a, b, place) {
      (any found in overlaps {
        says(found, map.regions, a, b, place) or says(found, map.regions, b, a, place)
      })
        or intended.sets_aside(tree, a, b)
        or intended.sets_aside(tree, b, a)
        or (allows_nested and (tree.is_within(a, b) or tree.is_within(b, a)))
    }
  } by {
    collision_is_listed(tree, map.regions, overlaps, allows_nested, a, b, place)
  }

  prove every inner: NodeId, outer: NodeId {
    if map.errors.is_empty() and lies_inside(tree, inner, outer) {
      every region in map.regions {
        if region.device == inner and is_enabled(tree, outer) and inner != outer {
          intended.is_part_of(tree, map.regions, region, outer)
        }
      }
    }
  } by {
    inside_is_part_of(tree, map.regions, inner, outer)
  }

  Findings { map, overlaps }
}

proof fn collision_is_listed(
  tree: Tree,
  regions: [Region],
  overlaps: [Overlap],
  allows_nested: Bool,
  a: NodeId,
  b: NodeId,
  place: Place,
) {
  require are_conflicts(overlaps, tree, regions, allows_nested)
  require every region in regions { address_map.is_marked(tree, region) }
  require collide(tree, a, b, place)
  require address_map.has_all_of(regions, tree, a), address_map.has_all_of(regions, tree, b)
  claim (any found in overlaps {
    says(found, regions, a, b, place) or says(found, regions, b, a, place)
  })
    or intended.sets_aside(tree, a, b)
    or intended.sets_aside(tree, b, a)
    or (allows_nested and (tree.is_within(a, b) or tree.is_within(b, a)))

  i = regions.find_where(region => region.device == a and region.has(place)) else return
  j = regions.find_where(region => region.device == b and region.has(place)) else return
  (first, second) = (min(i, j), max(i, j))
  prove overlap.clash(regions[first], regions[second], place.address)
  prove overlap.lists(overlaps, first, second)
    or intended.is_excused(tree, regions, regions[first], regions[second], allows_nested)
}

proof fn inside_is_part_of(tree: Tree, regions: [Region], inner: NodeId, outer: NodeId) {
  require every region in regions { address_map.is_placed(tree, region) }
  claim if lies_inside(tree, inner, outer)
      and address_map.has_all_of(regions, tree, outer)
      and inner != outer {
    every region in regions {
      if region.device == inner { intended.is_part_of(tree, regions, region, outer) }
    }
  }

  prove every region in regions {
    every address: Address {
      if region.span.has(address) { region.has(Place { bus: region.space, address }) }
    }
  }
}

fn unintended(tree: Tree, regions: [Region], allows_nested: Bool) -> List<Overlap> {
  proved require address_map.is_in_order(regions)
  claim are_conflicts(result, tree, regions, allows_nested)

  excuses = Excuses(tree, regions, allows_nested)
  all = overlap.find(regions)
  conflicts = all.filter(found => not excuses.cover(regions[found.first], regions[found.second]))
  prove every found in all {
    conflicts.has(found)
      or intended.is_excused(
        tree,
        regions,
        regions[found.first],
        regions[found.second],
        allows_nested,
      )
  }

  conflicts
}
