// Recognizes overlaps that are how a board is meant to be described, and not conflicts.
import ./address_map { Region }
import ./tree { NodeId, Tree }

pub fn is_intended(tree: Tree, a: Region, b: Region, allows_nested: Bool) -> Bool {
  is_reserved_in(tree, a, b)
    or is_reserved_in(tree, b, a)
    or (allows_nested and (is_nested_in(tree, a, b) or is_nested_in(tree, b, a)))
}

// A child of /reserved-memory isn't a device. It sets aside some of a memory node's addresses.
fn is_reserved_in(tree: Tree, reservation: Region, memory: Region) -> Bool {
  reservations = tree.child(tree.root(), "reserved-memory") else return false
  tree.node(reservation.device).parent == reservations and is_memory(tree, memory.device)
}

fn is_memory(tree: Tree, id: NodeId) -> Bool {
  device_type = tree.node(id).properties.get("device_type") else return false
  device_type.parts is [:string(word)] and word == "memory".bytes
}

// Whether `inner` belongs to a descendant of `outer`'s device, and lies wholly inside it.
fn is_nested_in(tree: Tree, inner: Region, outer: Region) -> Bool {
  inner.span.intersection(outer.span) == inner.span and tree.is_below(inner.device, outer.device)
}
