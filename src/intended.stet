// Recognizes overlaps that are how a board is meant to be described, and not conflicts.
import ./address_map { Region }
import ./span { Address, Span, covers }
import ./tree { NodeId, Tree }
import ./value

// Whether `reservation` is a child of /reserved-memory, and `memory` is a memory node that isn't.
pub spec fn sets_aside(tree: Tree, reservation: NodeId, memory: NodeId) -> Bool {
  tree.has(reservation)
    and tree.has(memory)
    and tree.node(reservation).parent is some(parent)
    and tree.is_live(parent)
    and tree.node(parent).name == "reserved-memory"
    and tree.node(parent).parent == tree.root()
    and tree.node(memory).parent != parent
    and tree.node(memory).properties.get("device_type") is some(device_type)
    and value.spells(device_type.parts, "memory")
}

// Whether `inner` belongs to a node below `outer`, and `outer`'s regions have all of its addresses.
pub spec fn is_part_of(tree: Tree, regions: [Region], inner: Region, outer: NodeId) -> Bool {
  inner.device != outer and tree.is_within(inner.device, outer) and every address: Address {
    if inner.span.has(address) { has_address(regions, outer, inner.space, address) }
  }
}

spec fn has_address(regions: [Region], device: NodeId, space: NodeId, address: Address) -> Bool {
  any region in regions {
    region.device == device and region.space == space and region.span.has(address)
  }
}

pub spec fn is_excused(
  tree: Tree,
  regions: [Region],
  a: Region,
  b: Region,
  allows_nested: Bool,
) -> Bool {
  sets_aside(tree, a.device, b.device)
    or sets_aside(tree, b.device, a.device)
    or (allows_nested
      and (is_part_of(tree, regions, a, b.device) or is_part_of(tree, regions, b, a.device)))
}

// What may be excused among the regions of one map.
pub type Excuses {
  pub readonly tree: read Tree,
  pub readonly regions: [Region],
  pub readonly allows_nested: Bool,
  by_device: Map<NodeId, List<Region>>,
}
  claim if @allows_nested { are_grouped(@by_device, @regions) }

spec fn are_grouped(by_device: Map<NodeId, List<Region>>, regions: [Region]) -> Bool {
  (every region in regions {
    by_device.get(region.device) is some(group) and group.has(region)
  })
    and every device, group in by_device {
      every region in group { region.device == device and regions.has(region) }
    }
}

pub fn Excuses.new(tree: Tree, regions: [Region], allows_nested: Bool) -> Excuses {
  by_device: Map<NodeId, List<Region>> = if allows_nested {
    regions.group_by(region => region.device)
  } else {
    Map()
  }

  Excuses { tree, regions, allows_nested, by_device }
}

pub fn Excuses.cover(self, a: Region, b: Region) -> Bool {
  proved require @regions.has(a) and @regions.has(b) and a.space == b.space
  claim result == is_excused(@tree, @regions, a, b, @allows_nested)

  // Two devices side by side on one bus are never excused.
  claim if result { @tree.node(a.device).parent != @tree.node(b.device).parent }

  is_reserved_in(@tree, a, b)
    or is_reserved_in(@tree, b, a)
    or (@allows_nested and (@is_nested_in(a, b) or @is_nested_in(b, a)))
}

// A child of /reserved-memory isn't a device. It sets aside some of a memory node's addresses.
fn is_reserved_in(tree: Tree, reservation: Region, memory: Region) -> Bool {
  reservations = tree.child(tree.root(), "reserved-memory") else return false
  tree.node(reservation.device).parent == reservations
    and tree.node(memory.device).parent != reservations
    and is_memory(tree, memory.device)
}

fn is_memory(tree: Tree, id: NodeId) -> Bool {
  device_type = tree.node(id).properties.get("device_type") else return false
  value.to_string(device_type.parts) is some(word) and word == "memory".bytes
}

// Whether `inner` belongs to a descendant of `outer`'s device, and lies wholly inside that device.
fn Excuses.is_nested_in(self, inner: Region, outer: Region) -> Bool {
  proved require @allows_nested and @regions.has(outer) and inner.space == outer.space
  claim result == is_part_of(@tree, @regions, inner, outer.device)

  if not @tree.is_below(inner.device, outer.device) { return false }

  // One row is usually enough, and that saves going through all of the device's.
  inner.span.intersection(outer.span) == inner.span or is_covered(inner, @by_device[outer.device])
}

fn is_covered(inner: Region, parts: [Region]) -> Bool {
  claim result == every address: Address {
    if inner.span.has(address) {
      any part in parts { part.space == inner.space and part.span.has(address) }
    }
  }

  var rest: List<Span> = [inner.span]
  for done, part in parts {
    invariant every address: Address {
      covers(rest, address)
        == (inner.span.has(address) and every each in parts[..done] {
          each.space != inner.space or not each.span.has(address)
        })
    }

    if part.space == inner.space { rest = span.without(rest, part.span) }
  }

  prove if rest.first() is some(left) { covers(rest, Address { value: left.start.value() }) }
  rest.is_empty()
}
