// Recognizes overlaps that are how a board is meant to be described, and not conflicts.
import ./address_map { Region }
import ./tree { NodeId, Tree }

// Whether `reservation` is a child of /reserved-memory, and `memory` is a memory node that isn't.
pub spec fn sets_aside(tree: Tree, reservation: NodeId, memory: NodeId) -> Bool {
  tree.has(reservation)
    and tree.has(memory)
    and tree.node(reservation).parent is some(parent)
    and tree.is_live(parent)
    and tree.node(parent).name == "reserved-memory"
    and tree.node(parent).parent == tree.root()
    and tree.node(memory).parent != parent
    and tree.node(memory).properties.get("device_type") is some(device_type)
    and device_type.parts is [:string(word)]
    and word == "memory".bytes
}

spec fn is_part_of(tree: Tree, inner: Region, outer: Region) -> Bool {
  inner.device != outer.device
    and tree.is_within(inner.device, outer.device)
    and outer.span.start.value() <= inner.span.start.value()
    and inner.span.end.value() <= outer.span.end.value()
}

pub spec fn is_excused(tree: Tree, a: Region, b: Region, allows_nested: Bool) -> Bool {
  sets_aside(tree, a.device, b.device)
    or sets_aside(tree, b.device, a.device)
    or (allows_nested and (is_part_of(tree, a, b) or is_part_of(tree, b, a)))
}

pub fn is_intended(tree: Tree, a: Region, b: Region, allows_nested: Bool) -> Bool {
  claim result == is_excused(tree, a, b, allows_nested)

  // Two devices side by side on one bus are never excused.
  claim if result { tree.node(a.device).parent != tree.node(b.device).parent }

  is_reserved_in(tree, a, b)
    or is_reserved_in(tree, b, a)
    or (allows_nested and (is_nested_in(tree, a, b) or is_nested_in(tree, b, a)))
}

// A child of /reserved-memory isn't a device. It sets aside some of a memory node's addresses.
fn is_reserved_in(tree: Tree, reservation: Region, memory: Region) -> Bool {
  reservations = tree.child(tree.root(), "reserved-memory") else return false
  tree.node(reservation.device).parent == reservations
    and tree.node(memory.device).parent != reservations
    and is_memory(tree, memory.device)
}

fn is_memory(tree: Tree, id: NodeId) -> Bool {
  device_type = tree.node(id).properties.get("device_type") else return false
  device_type.parts is [:string(word)] and word == "memory".bytes
}

// Whether `inner` belongs to a descendant of `outer`'s device, and lies wholly inside it.
fn is_nested_in(tree: Tree, inner: Region, outer: Region) -> Bool {
  inner.span.intersection(outer.span) == inner.span and tree.is_below(inner.device, outer.device)
}
