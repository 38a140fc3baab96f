// Compares the map and the overlaps with a plain model, which follows one address at a time.
import big { Nat }
import ./address_map
import ./helpers { merged }
import ./overlap
import ./span { Span }

// A bus's addresses are a few steps from its base. The wider bases are just below a carry into the
// next cell.
table Width | cells: Int | base: i128 {
  one       | 1          | 0
  two       | 2          | 0xffff_fffc
  three     | 3          | 0xffff_ffff_ffff_fffc
}

type Small = Int where 0 <= it <= 7
type SizeCells = Int where 0 <= it <= 2
type Status = absent | okay | disabled
data Entry { offset: Small, size: Small }
data Mapping { offset: Small, parent_offset: Small, size: Small }

data Device {
  parent_choice: Small,
  status: Status,
  width: Width,
  size_cells: SizeCells,
  reg: List<Entry>,
  ranges: List<Mapping>?,
}

// The first device is the root, and each other one is a child of an earlier one.
type Board = List<Device> where it.size > 0

fn parent_of(board: Board, id: Int) -> Int { board[id].parent_choice % id }

fn cells_text(number: i128, count: Int) -> Text {
  var text = ""
  for cell in reverse 0..count { text.add(" {(number >> (32 * cell)) & 0xffff_ffff}") }
  text
}

fn address_text(bus: Device, offset: Int) -> Text {
  cells_text(bus.width.base + offset, bus.width.cells)
}

fn source_of(board: Board) -> Text {
  var text = ""
  for id, device in board {
    var body = "#address-cells = <{device.width.cells}>; #size-cells = <{device.size_cells}>;"
    if device.status != :absent { body.add("status = \"{device.status.name}\";") }
    if id == 0 {
      text.add("n0: / \{ {body} };\n")
      continue
    }

    parent = board[parent_of(board, id)]
    reg = device.reg.map(
      entry => address_text(parent, entry.offset) + cells_text(entry.size, parent.size_cells)
    )
    if not reg.is_empty() { body.add("reg = <{reg.join("")}>;") }
    if device.ranges is some(mappings) {
      entries = mappings.map(each => {
        addresses = address_text(device, each.offset) + address_text(parent, each.parent_offset)
        addresses + cells_text(each.size, device.size_cells)
      })

      body.add("ranges = <{entries.join("")}>;")
    }

    text.add("&n{parent_of(board, id)} \{ n{id}: n{id} \{ {body} }; };\n")
  }

  text
}

fn is_enabled(board: Board, id: Int) -> Bool {
  board[id].status != :disabled and (id == 0 or is_enabled(board, parent_of(board, id)))
}

fn size_on(bus: Device, size: Int) -> Int {
  if bus.size_cells == 0 { 1 } else { size }
}

// Adds each bus and address at which this address of bus `id` ends up.
fn follow(board: Board, id: Int, address: i128, edit ends: Set<(Int, i128)>) {
  bus = board[id]
  var is_passed_on = false
  if id > 0 and bus.ranges is some(mappings) {
    parent = parent_of(board, id)
    if mappings.is_empty() { return follow(board, parent, address, edit ends) }
    for each in mappings {
      distance = address - (bus.width.base + each.offset)
      if 0 <= distance < size_on(bus, each.size) {
        follow(board, parent, board[parent].width.base + each.parent_offset + distance, edit ends)
        is_passed_on = true
      }
    }
  }

  if not is_passed_on { ends.add((id, address)) }
}

fn occupied_by(board: Board, id: Int) -> Set<(Int, i128)> {
  var ends = Set<(Int, i128)>()
  if id == 0 { return ends }

  parent = parent_of(board, id)
  for entry in board[id].reg {
    for step in 0..size_on(board[parent], entry.size) {
      follow(board, parent, board[parent].width.base + entry.offset + step, edit ends)
    }
  }

  ends
}

fn addresses_in(span: Span) -> List<Text> {
  var addresses = List<Text>(), address = span.start
  while address != span.end {
    addresses.push(address.decimal())
    address = address.add(Nat.from_u64(1))
  }

  addresses
}

test "any board's map and overlaps are the model's" (board: Board) {
  var expected = Set<Text>()
  occupied = List.filled_by(board.size, id => occupied_by(board, id))
  for id, ends in occupied {
    for (bus, address) in ends {
      expected.add("n{id} at n{bus} {address} {is_enabled(board, id)}")
      for other in 0..id {
        if occupied[other].has((bus, address))
            and is_enabled(board, id)
            and is_enabled(board, other) {
          expected.add("n{other} and n{id} at n{bus} {address}")
        }
      }
    }
  }

  tree = merged(source_of(board)).tree
  map = address_map.build(tree)
  expect map.errors.is_empty()

  // Nodes are numbered in the order that they're defined, as the model's are.
  var found = Set<Text>()
  for region in map.regions {
    for address in addresses_in(region.span) {
      found.add("n{Int(region.device)} at n{Int(region.space)} {address} {region.is_enabled}")
    }
  }

  for each in overlap.find(map.regions) {
    (a, b) = (map.regions[each.first], map.regions[each.second])
    (low, high) = (min(Int(a.device), Int(b.device)), max(Int(a.device), Int(b.device)))
    for address in addresses_in(each.common) {
      found.add("n{low} and n{high} at n{Int(a.space)} {address}")
    }
  }

  expect found == expected
}
