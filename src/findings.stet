// Works out all that's reported about a merged tree's addresses.
import ./address_map { AddressMap, Region }
import ./address_rules { Place, is_enabled, is_well_formed, occupies }
import ./intended { Excuses }
import ./overlap { Overlap }
import ./span { Address }
import ./tree { NodeId, Tree }

// The overlaps leave out those that are intended.
pub data Findings { map: AddressMap, overlaps: List<Overlap> }

// Whether two different enabled devices are both at this place.
spec fn collide(tree: Tree, a: NodeId, b: NodeId, place: Place) -> Bool {
  a != b
    and is_enabled(tree, a)
    and is_enabled(tree, b)
    and occupies(tree, a, place)
    and occupies(tree, b, place)
}

// Whether the overlap says that these devices, in this order, share this place.
spec fn says(found: Overlap, regions: [Region], a: NodeId, b: NodeId, place: Place) -> Bool {
  found.first < found.second < regions.size
    and regions[found.first].device == a
    and regions[found.second].device == b
    and regions[found.first].space == place.bus
    and found.common.has(place.address)
}

spec fn Findings.tell_of(self, a: NodeId, b: NodeId, place: Place) -> Bool {
  any found in @overlaps {
    says(found, @map.regions, a, b, place) or says(found, @map.regions, b, a, place)
  }
}

// Whether `inner` is below `outer`, and has no address that `outer` doesn't.
spec fn lies_inside(tree: Tree, inner: NodeId, outer: NodeId) -> Bool {
  tree.is_within(inner, outer) and every place: Place {
    if occupies(tree, inner, place) { occupies(tree, outer, place) }
  }
}

pub fn of(tree: Tree, allows_nested: Bool) -> Findings {
  claim every region in result.map.regions {
    address_map.is_marked(tree, region) and address_map.is_placed(tree, region)
  }

  claim result.map.errors.is_empty() == every id: NodeId {
    if is_enabled(tree, id) { is_well_formed(tree, id) }
  }

  // If I'm told that two devices overlap, they really do, and neither is disabled.
  claim every a: NodeId, b: NodeId, place: Place {
    if result.tell_of(a, b, place) { collide(tree, a, b, place) }
  }

  // If two devices overlap, I'm told, unless they're one of the two kinds that can be excused.
  claim every a: NodeId, b: NodeId, place: Place {
    if result.map.errors.is_empty() and collide(tree, a, b, place) {
      result.tell_of(a, b, place)
        or intended.sets_aside(tree, a, b)
        or intended.sets_aside(tree, b, a)
        or (allows_nested and (tree.is_within(a, b) or tree.is_within(b, a)))
    }
  }

  // If I allow nesting, I'm never told of a device that lies inside one above it.
  claim every inner: NodeId, outer: NodeId, place: Place {
    if allows_nested and result.map.errors.is_empty() and lies_inside(tree, inner, outer) {
      not result.tell_of(inner, outer, place)
    }
  }

  map = address_map.build(tree)
  overlaps = unintended(tree, map.regions, allows_nested)
  prove every a: NodeId, b: NodeId, place: Place {
    if map.errors.is_empty() and collide(tree, a, b, place) {
      (any found in overlaps {
        says(found, map.regions, a, b, place) or says(found, map.regions, b, a, place)
      })
        or intended.sets_aside(tree, a, b)
        or intended.sets_aside(tree, b, a)
        or (allows_nested and (tree.is_within(a, b) or tree.is_within(b, a)))
    }
  } by {
    if map.regions.find_where(region => region.device == a and region.has(place)) is some(i)
        and map.regions.find_where(region => region.device == b and region.has(place)) is some(j) {
      prove overlap.clash(map.regions[min(i, j)], map.regions[max(i, j)], place.address)
    }
  }

  prove every inner: NodeId, outer: NodeId {
    if map.errors.is_empty() and lies_inside(tree, inner, outer) {
      every region in map.regions {
        if region.device == inner and is_enabled(tree, outer) and inner != outer {
          intended.is_part_of(tree, map.regions, region, outer)
        }
      }
    }
  } by {
    inside_is_part_of(tree, map.regions, inner, outer)
  }

  Findings { map, overlaps }
}

proof fn inside_is_part_of(tree: Tree, regions: [Region], inner: NodeId, outer: NodeId) {
  require every region in regions { address_map.is_placed(tree, region) }
  claim if lies_inside(tree, inner, outer)
      and address_map.has_all_of(regions, tree, outer)
      and inner != outer {
    every region in regions {
      if region.device == inner { intended.is_part_of(tree, regions, region, outer) }
    }
  }

  prove every region in regions {
    every address: Address {
      if region.span.has(address) { region.has(Place { bus: region.space, address }) }
    }
  }
}

fn unintended(tree: Tree, regions: [Region], allows_nested: Bool) -> List<Overlap> {
  proved require address_map.is_in_order(regions)
  claim every found in result {
    overlap.is_real(found, regions)
      and not intended.is_excused(
        tree,
        regions,
        regions[found.first],
        regions[found.second],
        allows_nested,
      )
  }

  claim every second in 0..regions.size {
    every first in 0..second {
      every address: Address {
        if overlap.clash(regions[first], regions[second], address) {
          overlap.lists(result, first, second)
            or intended.is_excused(tree, regions, regions[first], regions[second], allows_nested)
        }
      }
    }
  }

  excuses = Excuses(tree, regions, allows_nested)
  all = overlap.find(regions)
  conflicts = all.filter(found => not excuses.cover(regions[found.first], regions[found.second]))
  prove every found in all {
    conflicts.has(found)
      or intended.is_excused(
        tree,
        regions,
        regions[found.first],
        regions[found.second],
        allows_nested,
      )
  }

  conflicts
}
