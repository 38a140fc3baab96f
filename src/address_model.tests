// Compares the map and the overlaps with a plain model, which follows one address at a time.
import big { Nat }
import server/scenarios { run_command, write_file }
import ./address_map
import ./helpers { merged }
import ./overlap
import ./runs { with_tool }
import ./span { Span }

// A bus's addresses are a few steps from its base. The wider bases are just below a carry into the
// next cell.
table Width | cells: Int | base: i128 {
  one       | 1          | 0
  two       | 2          | 0xffff_fffc
  three     | 3          | 0xffff_ffff_ffff_fffc
}

type Small = Int where 0 <= it <= 7
type SizeCells = Int where 0 <= it <= 2
type Status = absent | okay | disabled
type Role = plain | memory | reservations
data Entry { offset: Small, size: Small }
data Mapping { offset: Small, parent_offset: Small, size: Small }

data Device {
  parent_choice: Small,
  status: Status,
  role: Role,
  width: Width,
  size_cells: SizeCells,
  reg: List<Entry>,
  ranges: List<Mapping>?,
}

// The first device is the root, and each other one is a child of an earlier one.
type Board = List<Device> where it.size > 0

fn parent_of(board: Board, id: Int) -> Int { board[id].parent_choice % id }

// Only one of a node's children can have the special name.
fn name_of(board: Board, id: Int) -> Text {
  for other in 1..=id {
    if board[other].role == :reservations and parent_of(board, other) == parent_of(board, id) {
      return if other == id { "reserved-memory" } else { "n{id}" }
    }
  }

  "n{id}"
}

fn path_of(board: Board, id: Int) -> Text {
  if id == 0 {
    ""
  } else {
    "{path_of(board, parent_of(board, id))}/{name_of(board, id)}"
  }
}

fn cells_text(number: i128, count: Int) -> Text {
  var text = ""
  for cell in reverse 0..count { text.add(" {(number >> (32 * cell)) & 0xffff_ffff}") }
  text
}

fn address_text(bus: Device, offset: Int) -> Text {
  cells_text(bus.width.base + offset, bus.width.cells)
}

// With `only_enabled`, the line of each disabled device but the root is left blank.
fn source_of(board: Board, only_enabled: Bool = false) -> Text {
  var text = ""
  for id, device in board {
    if only_enabled and id > 0 and not is_enabled(board, id) {
      text.add("\n")
      continue
    }

    var body = "#address-cells = <{device.width.cells}>; #size-cells = <{device.size_cells}>;"
    if device.status != :absent { body.add("status = \"{device.status.name}\";") }
    if device.role == :memory { body.add(`device_type = "memory";`) }
    if id == 0 {
      text.add("n0: / \{ {body} };\n")
      continue
    }

    parent = board[parent_of(board, id)]
    reg = device.reg.map(
      entry => address_text(parent, entry.offset) + cells_text(entry.size, parent.size_cells)
    )
    if not reg.is_empty() { body.add("reg = <{reg.join("")}>;") }
    if device.ranges is some(mappings) {
      entries = mappings.map(each => {
        addresses = address_text(device, each.offset) + address_text(parent, each.parent_offset)
        addresses + cells_text(each.size, device.size_cells)
      })

      body.add("ranges = <{entries.join("")}>;")
    }

    text.add("&n{parent_of(board, id)} \{ n{id}: {name_of(board, id)} \{ {body} }; };\n")
  }

  text
}

fn is_enabled(board: Board, id: Int) -> Bool {
  board[id].status != :disabled and (id == 0 or is_enabled(board, parent_of(board, id)))
}

fn size_on(bus: Device, size: Int) -> Int {
  if bus.size_cells == 0 { 1 } else { size }
}

// Adds each bus and address at which this address of bus `id` ends up.
fn follow(board: Board, id: Int, address: i128, edit ends: Set<(Int, i128)>) {
  bus = board[id]
  var is_passed_on = false
  if id > 0 and bus.ranges is some(mappings) {
    parent = parent_of(board, id)
    if mappings.is_empty() { return follow(board, parent, address, edit ends) }
    for each in mappings {
      distance = address - (bus.width.base + each.offset)
      if 0 <= distance < size_on(bus, each.size) {
        follow(board, parent, board[parent].width.base + each.parent_offset + distance, edit ends)
        is_passed_on = true
      }
    }
  }

  if not is_passed_on { ends.add((id, address)) }
}

fn occupied_by(board: Board, id: Int) -> Set<(Int, i128)> {
  var ends = Set<(Int, i128)>()
  if id == 0 { return ends }

  parent = parent_of(board, id)
  for entry in board[id].reg {
    for step in 0..size_on(board[parent], entry.size) {
      follow(board, parent, board[parent].width.base + entry.offset + step, edit ends)
    }
  }

  ends
}

fn addresses_in(span: Span) -> List<Text> {
  var addresses = List<Text>(), address = span.start
  while address != span.end {
    addresses.push(address.decimal())
    address = address.add(Nat.from_u64(1))
  }

  addresses
}

test "any board's map and overlaps are the model's" (board: Board) {
  var expected = Set<Text>()
  occupied = List.filled_by(board.size, id => occupied_by(board, id))
  for id, ends in occupied {
    for (bus, address) in ends {
      expected.add("n{id} at n{bus} {address} {is_enabled(board, id)}")
      for other in 0..id {
        if occupied[other].has((bus, address))
            and is_enabled(board, id)
            and is_enabled(board, other) {
          expected.add("n{other} and n{id} at n{bus} {address}")
        }
      }
    }
  }

  tree = merged(source_of(board)).tree
  map = address_map.build(tree)
  expect map.errors.is_empty()

  // Nodes are numbered in the order that they're defined, as the model's are.
  var found = Set<Text>()
  for region in map.regions {
    for address in addresses_in(region.span) {
      found.add("n{Int(region.device)} at n{Int(region.space)} {address} {region.is_enabled}")
    }
  }

  for each in overlap.find(map.regions) {
    (a, b) = (map.regions[each.first], map.regions[each.second])
    (low, high) = (min(Int(a.device), Int(b.device)), max(Int(a.device), Int(b.device)))
    for address in addresses_in(each.common) {
      found.add("n{low} and n{high} at n{Int(a.space)} {address}")
    }
  }

  expect found == expected
}

// An unbroken run of addresses that one entry of a device's `reg` comes to, on one bus.
data Row { id: Int, bus: Int, first: i128, last: i128 }

fn rows_of(board: Board) -> List<Row> {
  var rows = List<Row>()
  for id in 1..board.size {
    parent = parent_of(board, id)
    for entry in board[id].reg {
      var ends = Set<(Int, i128)>()
      for step in 0..size_on(board[parent], entry.size) {
        follow(board, parent, board[parent].width.base + entry.offset + step, edit ends)
      }

      for (bus, first) in ends {
        if ends.has((bus, first - 1)) { continue }
        var last = first
        while ends.has((bus, last + 1)) { last += 1 }
        rows.push(Row { id, bus, first, last })
      }
    }
  }

  rows
}

fn excuses(board: Board, inner: Row, outer: Row, allows_nested: Bool) -> Bool {
  (inner_path, outer_path) = (path_of(board, inner.id), path_of(board, outer.id))
  if path_of(board, parent_of(board, inner.id)) == "/reserved-memory"
      and path_of(board, parent_of(board, outer.id)) != "/reserved-memory"
      and board[outer.id].role == :memory {
    return true
  }

  if not allows_nested or not inner_path.starts_with("{outer_path}/") { return false }

  around = occupied_by(board, outer.id)
  var address = inner.first
  while address <= inner.last and around.has((inner.bus, address)) { address += 1 }
  address > inner.last
}

fn hex_text(address: i128) -> Text {
  digits = "{u64(address >> 64).hex(1)}{u64.wrap(address).hex(16)}"
  "0x{digits[digits.skip(0, "0")..].pad_start(8, '0')}"
}

fn bus_text(board: Board, bus: Int) -> Text {
  if bus == 0 { "the processor" } else { "bus {path_of(board, bus)}" }
}

// Each device is on a line of its own in the source.
fn row_text(board: Board, row: Row) -> Text {
  mark = if is_enabled(board, row.id) { "" } else { " disabled" }
  "{hex_text(row.first)}-{hex_text(row.last)} {path_of(board, row.id)} a.dts:{row.id + 1}{mark}"
}

// Returns each overlap's heading and its two rows.
fn overlaps_of(board: Board, allows_nested: Bool) -> List<List<Text>> {
  rows = rows_of(board).filter(row => is_enabled(board, row.id))
  var overlaps = List<List<Text>>()
  for a in rows {
    for b in rows {
      (first, last) = (max(a.first, b.first), min(a.last, b.last))
      if a.id >= b.id or a.bus != b.bus or first > last { continue }
      if excuses(board, a, b, allows_nested) or excuses(board, b, a, allows_nested) { continue }
      heading = "Overlap at {hex_text(first)}-{hex_text(last)} of {bus_text(board, a.bus)}"
      overlaps.push([heading, row_text(board, a), row_text(board, b)].sorted())
    }
  }

  overlaps.sorted()
}

fn map_of(board: Board) -> List<List<Text>> {
  var groups = Map<Int, List<Text>>()
  for row in rows_of(board) {
    heading = "Address map of {bus_text(board, row.bus)}"
    groups.get_or_insert(row.bus, [heading]).push(row_text(board, row))
  }

  groups.values().map(lines => lines.sorted()).sorted()
}

// Returns the lines of each paragraph, without their order or their padding.
fn paragraphs_of(text: Str) -> List<List<Text>> {
  text.lines()
    .split_where(line => line.is_empty())
    .map(lines => lines.map(line => line.words().list().join(" ")).sorted())
    .sorted()
}

fn simple_bus(role: Role, reg: List<Entry>) -> Device {
  Device { parent_choice: 0, status: :absent, role, width: :one, size_cells: 1, reg, ranges: [] }
}

type Devices = List<Device> where it.size <= 12

test "any board's printed report and exit code are the model's" (
  devices: Devices,
  allows_nested: Bool,
) with scenarios {
  // Starting with these gives most boards something to excuse.
  start: List<Device> = [
    simple_bus(:plain, []),
    simple_bus(:reservations, []),
    simple_bus(:memory, [Entry { offset: 2, size: 6 }]),
  ]
  board: Board = start + devices
  overlaps = overlaps_of(board, allows_nested)
  total: Text = if overlaps.is_empty() { "Overlaps: none" } else { "Overlaps: {overlaps.size}" }
  arguments = if allows_nested { "a.dts --allow-nested" } else { "a.dts" }

  with_tool(() => {
    write_file("a.dts", source_of(board))
    outcome = run_command("{arguments} --only overlaps")
    expect outcome.exit_code == if overlaps.is_empty() { 0 } else { 1 }
    expect paragraphs_of(outcome.stdout) == (overlaps + [[total]]).sorted()
    expect paragraphs_of(run_command("{arguments} --only map").stdout) == map_of(board)
  })
}

test "--omit-disabled prints what the board would if its disabled devices weren't written" (
  devices: Devices,
  allows_nested: Bool,
) with scenarios {
  board: Board = [simple_bus(:plain, [])] + devices
  arguments = if allows_nested { "a.dts --allow-nested" } else { "a.dts" }
  with_tool(() => {
    write_file("a.dts", source_of(board, only_enabled: true))
    by_hand = run_command(arguments)
    write_file("a.dts", source_of(board))
    whole = run_command("{arguments} --only overlaps")
    outcome = run_command("{arguments} --omit-disabled")
    expect outcome.stdout == by_hand.stdout and outcome.stdout.ends_with(whole.stdout)
    expect outcome.stderr == whole.stderr and outcome.exit_code == whole.exit_code
  })
}
