// Says where a device is, in the terms of the Devicetree Specification, for claims to use.
import ./span { Address }
import ./tree { Node, NodeId, Tree }
import ./value

pub spec fn is_okay(node: Node) -> Bool {
  status = node.properties.get("status") else return true
  value.spells(status.parts, "okay") or value.spells(status.parts, "ok")
}

// Whether the node is in the tree, and neither it nor any node above it has been turned off.
pub spec fn is_enabled(tree: Tree, id: NodeId) -> Bool {
  tree.is_live(id) and every above: NodeId {
    if tree.has(above) and tree.is_within(id, above) { is_okay(tree.node(above)) }
  }
}

// Returns none if the property is missing, or isn't made of cells.
pub spec fn cells_in(node: Node, name: Str) -> List<u32>? {
  property = try node.properties.get(name)
  value.spelled_cells(property.parts)
}

pub spec fn address_cells(bus: Node) -> Int {
  if cells_in(bus, "#address-cells") is some([count]) { count } else { 2 }
}

pub spec fn size_cells(bus: Node) -> Int {
  if cells_in(bus, "#size-cells") is some([count]) { count } else { 1 }
}

// Whether the cells are one or more whole entries.
pub spec fn divides_into(cells: [u32], width: Int) -> Bool {
  width > 0 and cells.size > 0 and cells.size % width == 0
}

spec fn is_count_or_missing(node: Node, name: Str) -> Bool {
  not node.properties.has(name) or cells_in(node, name) is some([_])
}

pub spec fn has_valid_counts(node: Node) -> Bool {
  is_count_or_missing(node, "#address-cells") and is_count_or_missing(node, "#size-cells")
}

pub spec fn has_valid_reg(device: Node, parent: Node) -> Bool {
  cells = cells_in(device, "reg") else return not device.properties.has("reg")
  divides_into(cells, address_cells(parent) + size_cells(parent))
}

spec fn has_valid_ranges(bus: Node, parent: Node) -> Bool {
  cells = cells_in(bus, "ranges") else return not bus.properties.has("ranges")
  cells.is_empty()
    or divides_into(cells, address_cells(bus) + address_cells(parent) + size_cells(bus))
}

pub spec fn is_valid_bus(bus: Node, parent: Node) -> Bool {
  has_valid_counts(bus) and has_valid_ranges(bus, parent)
}

pub spec fn is_well_formed(tree: Tree, id: NodeId) -> Bool {
  if not tree.has(id) { return false }
  node = tree.node(id)
  parent = node.parent else return has_valid_counts(node)
  has_valid_reg(node, tree.node(parent)) and is_valid_bus(node, tree.node(parent))
}

pub spec fn number_at(cells: [u32], at: Int, width: Int) -> Int {
  claim result >= 0

  if 0 <= at <= at + width <= cells.size { span.cells_value(cells[at..at + width]) } else { 0 }
}

// With no size cells, an entry is one address.
spec fn size_at(cells: [u32], at: Int, width: Int) -> Int {
  if width == 0 { 1 } else { number_at(cells, at, width) }
}

pub spec data Run { start: Int, size: Int }

pub spec fn Run.has(self, address: Address) -> Bool { @start <= address.value < @start + @size }

// An entry of `reg` is an address and then a size.
pub spec fn reg_entries(cells: [u32], address_width: Int, size_width: Int) -> [Run] {
  width = address_width + size_width
  if width <= 0 { return [] }
  range_list(0, cells.size / width).map(entry => Run {
    start: number_at(cells, entry * width, address_width),
    size: size_at(cells, entry * width + address_width, size_width),
  })
}

pub spec data Mapping { child: Run, parent_start: Int }

// An entry of `ranges` is an address on the bus, an address on its parent, and then a size.
pub spec fn ranges_entries(
  cells: [u32],
  child_width: Int,
  parent_width: Int,
  size_width: Int,
) -> [Mapping] {
  width = child_width + parent_width + size_width
  if width <= 0 { return [] }
  range_list(0, cells.size / width).map(entry => Mapping {
    child: Run {
      start: number_at(cells, entry * width, child_width),
      size: size_at(cells, entry * width + child_width + parent_width, size_width),
    },
    parent_start: number_at(cells, entry * width + child_width, parent_width),
  })
}

// Whether the device's `reg` has this address of its parent's bus. The cell counts are the
// parent's.
pub spec fn reg_has(device: Node, parent: Node, address: Address) -> Bool {
  cells_in(device, "reg") is some(cells)
    and any run in reg_entries(cells, address_cells(parent), size_cells(parent)) {
      run.has(address)
    }
}

pub spec fn mappings(bus: Node, parent: Node) -> [Mapping] {
  cells = cells_in(bus, "ranges") else return []
  ranges_entries(cells, address_cells(bus), address_cells(parent), size_cells(bus))
}

pub spec fn Mapping.image_of(self, address: Address) -> Address {
  Address { value: @parent_start + (address.value - @child.start) }
}

// An address on one bus. The root's bus is the processor's.
pub spec data Place { bus: NodeId, address: Address }

// Whether an address on this bus, carried up as far as it goes, comes to `end`.
pub spec fn comes_to(tree: Tree, bus: NodeId, address: Address, end: Place) -> Bool {
  decreases Int(bus)

  if not tree.has(bus) { return false }
  stays = end.bus == bus and end.address == address
  parent = tree.node(bus).parent else return stays
  if cells_in(tree.node(bus), "ranges") is some([]) { return comes_to(tree, parent, address, end) }

  entries = mappings(tree.node(bus), tree.node(parent))
  (stays and every entry in entries { not entry.child.has(address) }) or any entry in entries {
    entry.child.has(address) and comes_to(tree, parent, entry.image_of(address), end)
  }
}

// Whether some address in the device's `reg` comes to this place.
pub spec fn occupies(tree: Tree, device: NodeId, place: Place) -> Bool {
  tree.has(device) and tree.node(device).parent is some(parent) and any address: Address {
    reg_has(tree.node(device), tree.node(parent), address)
      and comes_to(tree, parent, address, place)
  }
}
