// Reads the properties that say where a device is, and whether it's on: the cell counts, `reg`,
// `ranges` and `status`.
import big { Nat }
import ./address_rules {
  Mapping, Run, address_cells, cells_in, divides_into, number_at, size_cells,
}
import ./source { Location, Problem }
import ./span { Span }
import ./tree { Node, Property }
import ./value
import ./window { Window }

// How a node's children write their addresses and sizes. These aren't inherited, and the defaults
// are those of the Devicetree Specification.
pub data CellCounts { address: u32 = 2, size: u32 = 1 }

// How a bus's addresses appear on its parent: not at all, unchanged, or through windows.
pub type Ranges = closed | identity | windows(List<Window>)

// A `status` that isn't known, such as a misspelled one, disables too.
pub data DisablingStatus { at: Location, is_known: Bool }

// Whether these are the run's addresses. None stands for no addresses.
pub spec fn is_run(span: Span?, run: Run) -> Bool {
  some(found) = span else return run.size == 0
  found.start.value() == run.start and found.end.value() == run.start + run.size
}

pub spec fn is_mapping(window: Window, mapping: Mapping) -> Bool {
  is_run(window.child, mapping.child) and window.parent_start.value() == mapping.parent_start
}

// Whether the windows are those of the mappings that aren't empty.
pub spec fn are_mappings(windows: [Window], mappings: [Mapping]) -> Bool {
  (every window in windows {
    any mapping in mappings { is_mapping(window, mapping) }
  })
    and every mapping in mappings {
      mapping.child.size == 0 or any window in windows { is_mapping(window, mapping) }
    }
}

// Returns the node's own `status`, if that turns it off.
pub fn disabling_status(node: Node) -> DisablingStatus? {
  claim (result is none) == address_rules.is_okay(node)

  Property { parts, at } = try node.properties.get("status")
  word = value.to_string(parts) else return DisablingStatus { at, is_known: false }
  if word == "okay".bytes or word == "ok".bytes { return none }

  is_failure = word == "fail".bytes or (word.starts_with("fail-") and not word.has(0))
  DisablingStatus {
    at,
    is_known: word == "disabled".bytes or word == "reserved".bytes or is_failure,
  }
}

pub fn cell_counts(node: Node) -> CellCounts {
  claim if succeeds {
    result.address == address_cells(node) and result.size == size_cells(node)
  }

  claim succeeds == address_rules.has_valid_counts(node)

  var counts = CellCounts {}
  if cell_count(node, "#address-cells") is some(count) { counts.address = count }
  if cell_count(node, "#size-cells") is some(count) { counts.size = count }
  counts
}

fn cell_count(node: Node, name: Str) -> u32? {
  property = try node.properties.get(name)
  [count] = cells_of(name, property)
    else fail Problem { at: property.at, message: "'{name}' must be one cell" }
  count
}

// Returns the addresses of each entry, or none for one whose size is 0.
pub fn reg(property: Property, parent: CellCounts) -> List<Span?> {
  claim succeeds
    == (value.spelled_cells(property.parts) is some(cells)
      and divides_into(cells, parent.address + parent.size))
  claim if succeeds and value.spelled_cells(property.parts) is some(cells) {
    runs = address_rules.reg_entries(cells, parent.address, parent.size)
    result.size == runs.size and every at, run in runs { is_run(result[at], run) }
  }

  entries("reg", property, [parent.address, parent.size])
    .map(fields => sized(fields[0], fields[1], parent))
}

// An entry has an address on the node's own bus, one on its parent's, and a size on its own.
pub fn ranges(node: Node, own: CellCounts, parent: CellCounts) -> Ranges {
  claim succeeds
    == (not node.properties.has("ranges")
      or (cells_in(node, "ranges") is some(cells)
        and (cells.is_empty() or divides_into(cells, own.address + parent.address + own.size))))
  claim if succeeds {
    match result {
      :closed => not node.properties.has("ranges")
      :identity => cells_in(node, "ranges") is some([])
      :windows(windows) => cells_in(node, "ranges") is some(cells)
        and not cells.is_empty()
        and are_mappings(
          windows,
          address_rules.ranges_entries(cells, own.address, parent.address, own.size),
        )
    }
  }

  property = node.properties.get("ranges") else return :closed
  if cells_of("ranges", property).is_empty() { return :identity }

  :windows(windows_in(property, own, parent))
}

fn windows_in(property: Property, own: CellCounts, parent: CellCounts) -> List<Window> {
  claim if succeeds and value.spelled_cells(property.parts) is some(cells) {
    are_mappings(result, address_rules.ranges_entries(cells, own.address, parent.address, own.size))
  }

  spec cells = value.spelled_cells(property.parts) else []
  spec mappings = address_rules.ranges_entries(cells, own.address, parent.address, own.size)
  var windows = List<Window>()
  for at, fields in entries("ranges", property, [own.address, parent.address, own.size]) {
    invariant at <= mappings.size and are_mappings(windows, mappings[..at])

    prove fields[0].value() == mappings[at].child.start
    prove fields[1].value() == mappings[at].parent_start
    child = sized(fields[0], fields[2], own) else continue
    prove is_run(child, mappings[at].child)
    windows.push(Window { child, parent_start: fields[1] })
  }

  windows
}

// On a bus with no size cells, such as I2C, each entry is a single address.
fn sized(start: Nat, size: Nat, counts: CellCounts) -> Span? {
  span.between(start, start.add(if counts.size == 0 { Nat.from_u64(1) } else { size }))
}

// Splits a property into entries, each of which has a number for each of the widths, in cells.
fn entries(name: Str, property: Property, widths: [u32]) -> List<List<Nat>> {
  claim succeeds
    == (value.spelled_cells(property.parts) is some(cells) and divides_into(cells, widths.sum()))
  claim if succeeds and value.spelled_cells(property.parts) is some(cells) {
    result.size == cells.size / widths.sum() and every entry, fields in result {
      fields.size == widths.size and every field, width in widths {
        fields[field].value()
          == number_at(cells, entry * widths.sum() + widths[..field].sum(), width)
      }
    }
  }

  cells = cells_of(name, property)
  entry_width = widths.sum(width => Int(width))
  if entry_width == 0 or cells.is_empty() or cells.size % entry_width != 0 {
    layout = widths.map(width => "{width}").join(" + ")
    message = "'{name}' has {cells.size.with_noun("cell", "cells")}, but each entry takes {layout}"
    fail Problem { at: property.at, message }
  }

  List.filled_by(cells.size / entry_width, entry => fields_at(cells, entry * entry_width, widths))
}

fn fields_at(cells: [u32], start: Int, widths: [u32]) -> List<Nat> {
  claim result.size == widths.size
  claim every field, width in widths {
    result[field].value() == number_at(cells, start + widths[..field].sum(), width)
  }

  var fields = List<Nat>(), at = start
  for width in widths {
    fields.push(span.from_cells(cells[at..at + width]))
    at += width
  }

  fields
}

fn cells_of(name: Str, property: Property) -> List<u32> {
  value.to_cells(property.parts)
    else fail Problem { at: property.at, message: "'{name}' must be numbers in whole 32-bit cells" }
}
