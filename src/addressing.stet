// Reads the properties that say where a device is: the cell counts, `reg` and `ranges`.
import big { Nat }
import ./source { Problem }
import ./span { Span }
import ./tree { Node, Property }
import ./value
import ./window { Window }

// How a node's children write their addresses and sizes. These aren't inherited, and the defaults
// are those of the Devicetree Specification.
pub data CellCounts { address: u32 = 2, size: u32 = 1 }

// How a bus's addresses appear on its parent: not at all, unchanged, or through windows.
pub type Ranges = closed | identity | windows(List<Window>)

pub fn cell_counts(node: Node) -> CellCounts {
  var counts = CellCounts {}
  if cell_count(node, "#address-cells") is some(count) { counts.address = count }
  if cell_count(node, "#size-cells") is some(count) { counts.size = count }
  counts
}

fn cell_count(node: Node, name: Str) -> u32? {
  property = try node.properties.get(name)
  [count] = cells_of(name, property)
    else fail Problem { at: property.at, message: "'{name}' must be one cell" }
  count
}

// Returns the addresses of each entry, or none for one whose size is 0.
pub fn reg(property: Property, parent: CellCounts) -> List<Span?> {
  entries("reg", property, [parent.address, parent.size])
    .map(fields => sized(fields[0], fields[1], parent))
}

// An entry has an address on the node's own bus, one on its parent's, and a size on its own.
pub fn ranges(node: Node, own: CellCounts, parent: CellCounts) -> Ranges {
  property = node.properties.get("ranges") else return :closed
  if cells_of("ranges", property).is_empty() { return :identity }

  windows = entries("ranges", property, [own.address, parent.address, own.size])
    .filter_map(fields => {
      Window { child: try sized(fields[0], fields[2], own), parent_start: fields[1] }
    })

  :windows(windows)
}

// On a bus with no size cells, such as I2C, each entry is a single address.
fn sized(start: Nat, size: Nat, counts: CellCounts) -> Span? {
  span.between(start, start.add(if counts.size == 0 { Nat.from_u64(1) } else { size }))
}

// Splits a property into entries, each of which has a number for each of the widths, in cells.
fn entries(name: Str, property: Property, widths: [u32]) -> List<List<Nat>> {
  cells = cells_of(name, property)
  entry_width = widths.sum(width => Int(width))
  if entry_width == 0 or cells.is_empty() or cells.size % entry_width != 0 {
    layout = widths.map(width => "{width}").join(" + ")
    message = "'{name}' has {cells.size.with_noun("cell", "cells")}, but each entry takes {layout}"
    fail Problem { at: property.at, message }
  }

  cells.chunks(entry_width).map(entry => fields_of(entry, widths))
}

fn fields_of(entry: [u32], widths: [u32]) -> List<Nat> {
  var fields = List<Nat>(), at = 0
  for width in widths {
    fields.push(span.from_cells(entry[at..at + width]))
    at += width
  }

  fields
}

fn cells_of(name: Str, property: Property) -> List<u32> {
  value.to_cells(property.parts)
    else fail Problem { at: property.at, message: "'{name}' must be numbers in whole 32-bit cells" }
}
