// Says where a device is, in the terms of the Devicetree Specification, for claims to use.
import ./span { Address }
import ./tree { Node, NodeId, Tree }
import ./value

pub spec fn is_okay(node: Node) -> Bool {
  status = node.properties.get("status") else return true
  status.parts is [:string(word)] and (word == "okay".bytes or word == "ok".bytes)
}

// Whether the node is in the tree, and neither it nor any node above it has been turned off.
pub spec fn is_enabled(tree: Tree, id: NodeId) -> Bool {
  tree.is_live(id) and every above: NodeId {
    if tree.has(above) and tree.is_within(id, above) { is_okay(tree.node(above)) }
  }
}

// Returns none if the property is missing, or isn't made of cells.
pub spec fn cells_in(node: Node, name: Str) -> List<u32>? {
  property = try node.properties.get(name)
  value.to_cells(property.parts)
}

pub spec fn address_cells(bus: Node) -> Int {
  if cells_in(bus, "#address-cells") is some([count]) { count } else { 2 }
}

pub spec fn size_cells(bus: Node) -> Int {
  if cells_in(bus, "#size-cells") is some([count]) { count } else { 1 }
}

// Whether the cells are one or more whole entries.
pub spec fn divides_into(cells: [u32], width: Int) -> Bool {
  width > 0 and cells.size > 0 and cells.size % width == 0
}

pub spec fn number_at(cells: [u32], at: Int, width: Int) -> Int {
  claim result >= 0

  if 0 <= at <= at + width <= cells.size { span.cells_value(cells[at..at + width]) } else { 0 }
}

// With no size cells, an entry is one address.
spec fn size_at(cells: [u32], at: Int, width: Int) -> Int {
  if width == 0 { 1 } else { number_at(cells, at, width) }
}

pub spec data Run { start: Int, size: Int }

pub spec fn Run.has(self, address: Address) -> Bool { @start <= address.value < @start + @size }

// An entry of `reg` is an address and then a size.
pub spec fn reg_entries(cells: [u32], address_width: Int, size_width: Int) -> [Run] {
  width = address_width + size_width
  if width <= 0 { return [] }
  range_list(0, cells.size / width).map(entry => Run {
    start: number_at(cells, entry * width, address_width),
    size: size_at(cells, entry * width + address_width, size_width),
  })
}

pub spec data Mapping { child: Run, parent_start: Int }

// An entry of `ranges` is an address on the bus, an address on its parent, and then a size.
pub spec fn ranges_entries(
  cells: [u32],
  child_width: Int,
  parent_width: Int,
  size_width: Int,
) -> [Mapping] {
  width = child_width + parent_width + size_width
  if width <= 0 { return [] }
  range_list(0, cells.size / width).map(entry => Mapping {
    child: Run {
      start: number_at(cells, entry * width, child_width),
      size: size_at(cells, entry * width + child_width + parent_width, size_width),
    },
    parent_start: number_at(cells, entry * width + child_width, parent_width),
  })
}
