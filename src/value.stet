// A property's value: reading it, writing it back, and taking it as 32-bit cells or a string.
import codec
import ./expression
import ./input { Input, word_chars }
import ./source { Location, Problem }

// A value is a list of these, with commas between them in the source.
pub type Part = string(List<u8>) | array(Width, List<Cell>) | bytes(List<u8>) | path_of(Reference)
pub type Cell = number(u64) | phandle_of(Reference)

pub table Width | bits: Int {
  bits8         | 8
  bits16        | 16
  bits32        | 32
  bits64        | 64
}

pub data Reference { target: Target, at: Location }
pub type Target = label(Text) | path(Text)

const path_chars = ascii_set_where(c => c > ' ' and c < 127 and c != '}')
const hex_digits = ascii_set("0123456789abcdefABCDEF")

pub fn parse(edit input: Input) -> List<Part> {
  var parts = List<Part>()
  loop {
    parts.push(parse_part(edit input))
    if not input.eat(",") { return parts }
  }
}

fn parse_part(edit input: Input) -> Part {
  at = input.next_token()
  if input.is_at("\"") { return :string(input.quoted("\"")) }
  if input.is_at("&") { return :path_of(parse_reference(edit input)) }
  if input.is_at("<") { return parse_array(edit input, :bits32) }
  if input.eat("[") { return parse_bytes(edit input) }
  if input.eat("/incbin/") { fail Problem { at, message: "/incbin/ isn't supported" } }
  if not input.eat("/bits/") { fail input.expected("a value") }

  bits = expression.parse_integer(edit input)
  width = Width.all.first_where(each => each.bits == bits)
    else fail Problem { at, message: "/bits/ must be 8, 16, 32 or 64" }
  parse_array(edit input, width)
}

pub fn parse_reference(edit input: Input) -> Reference {
  at = input.next_token()
  input.demand("&")
  if input.eat("\{") {
    path = input.path(path_chars)
    if not path.starts_with("/") { fail Problem { at, message: "a path must begin with '/'" } }
    input.demand("}")
    return Reference { target: :path(path), at }
  }

  label = input.word(word_chars)
  if label.is_empty() { fail input.expected("a label") }
  Reference { target: :label(label), at }
}

fn parse_array(edit input: Input, width: Width) -> Part {
  input.demand("<")
  var cells = List<Cell>()
  while not input.eat(">") {
    at = input.next_token()
    if input.is_at("&") {
      if width != :bits32 {
        fail Problem { at, message: "a reference needs a 32-bit cell" }
      }

      cells.push(:phandle_of(parse_reference(edit input)))
    } else {
      number = expression.parse_integer(edit input)
      limit = i128(1) << width.bits
      if not -limit <= number < limit {
        fail Problem { at, message: "this doesn't fit in {width.bits} bits" }
      }

      cells.push(:number(u64(number.floor_mod(limit))))
    }
  }

  :array(width, cells)
}

fn parse_bytes(edit input: Input) -> Part {
  var bytes = List<u8>()
  while not input.eat("]") {
    at = input.next_token()
    digits = input.word(hex_digits)
    if digits.is_empty() { fail input.expected("hex digits or ']'") }
    bytes.append(codec.from_hex(digits) else fail Problem { at, message: "a byte has two digits" })
  }

  :bytes(bytes)
}

spec fn is_literal(part: Part) -> Bool {
  match part {
    :string(_) | :bytes(_) => true
    :array(_, cells) => every cell in cells { cell is :number(_) }
    :path_of(_) => false
  }
}

spec fn cell_bytes(cell: Cell, width: Width) -> [u8] {
  if cell is :number(number) { big_endian_bytes(number, 8)[8 - width.bits / 8..] } else { [] }
}

spec fn part_bytes(part: Part) -> [u8] {
  match part {
    :string(bytes) => bytes + [0]
    :bytes(bytes) => bytes
    :array(width, cells) => cells.flat_map(cell => cell_bytes(cell, width))
    :path_of(_) => []
  }
}

spec fn value_bytes(parts: [Part]) -> [u8] { parts.flat_map(part => part_bytes(part)) }

spec fn by_fours(bytes: [u8]) -> List<u32>? {
  if bytes.size % 4 != 0 { return none }
  range_list(0, bytes.size / 4).map(at => u32(big_endian(bytes[4 * at..4 * at + 4])))
}

// The rules for addresses and overlaps only see a value through this. It's none for one that has a
// reference, since those are never turned into bytes.
spec fn spelled_bytes(parts: [Part]) -> List<u8>? {
  opaque

  if every part in parts { is_literal(part) } { value_bytes(parts) } else { none }
}

pub spec fn spelled_cells(parts: [Part]) -> List<u32>? {
  opaque

  by_fours(try spelled_bytes(parts))
}

// Whether the value has the same bytes as this one string.
pub spec fn spells(parts: [Part], word: Str) -> Bool {
  spelled_bytes(parts) is some(bytes) and bytes == word.bytes + [0]
}

// Returns the cells that the value's bytes make, however they were written. Returns none if it has
// a reference, or ends partway through a cell.
pub fn to_cells(parts: [Part]) -> List<u32>? {
  claim result == spelled_cells(parts)

  whole_cells(try to_bytes(parts))
}

// Returns the string that the value's bytes make, without its final NUL. Returns none if it has a
// reference, or doesn't end as a string does.
pub fn to_string(parts: [Part]) -> List<u8>? {
  claim (result is not none) == (spelled_bytes(parts) is some(bytes) and bytes.last() == 0)
  claim if result is some(string) { spelled_bytes(parts) == string + [0] }

  var bytes = try to_bytes(parts)
  if bytes.pop() == 0 { bytes } else { none }
}

fn to_bytes(parts: [Part]) -> List<u8>? {
  claim result == spelled_bytes(parts)

  var bytes = List<u8>()
  for done, part in parts {
    invariant bytes == value_bytes(parts[..done])

    match part {
      :string(more) => {
        bytes.extend(more)
        bytes.push(0)
      }
      :bytes(more) => bytes.extend(more)
      :array(width, items) => for at, item in items {
        invariant bytes
          == value_bytes(parts[..done]) + items[..at].flat_map(cell => cell_bytes(cell, width))

        :number(number) = item else return none
        bytes.extend(number.be_bytes().last_items(width.bits / 8))
      }
      :path_of(_) => return none
    }
  }

  prove bytes == value_bytes(parts) and every part in parts { is_literal(part) }
  bytes
}

fn whole_cells(bytes: [u8]) -> List<u32>? {
  claim result == by_fours(bytes)

  var whole = List<u32>()
  for at in 0..bytes.size by 4 { whole.push(try bytes.be32(at)) }
  prove every at, cell in whole { cell == big_endian(bytes[4 * at..4 * at + 4]) }
  whole
}

// Returns the value as source text, which `parse` reads back.
pub fn source_text(parts: [Part]) -> Text { parts.map(part => part_text(part)).join(", ") }

fn part_text(part: Part) -> Text {
  match part {
    :string(bytes) => quote(bytes)
    :bytes(bytes) => "[{bytes.map(byte => byte.hex(2)).join(" ")}]"
    :path_of(reference) => reference.source_text()
    :array(width, cells) => {
      array = "<{cells.map(cell => cell_text(cell)).join(" ")}>"
      if width == :bits32 { array } else { "/bits/ {width.bits} {array}" }
    }
  }
}

fn cell_text(cell: Cell) -> Text {
  match cell {
    :number(number) => if number < 10 { "{number}" } else { "0x{number.hex(1)}" }
    :phandle_of(reference) => reference.source_text()
  }
}

pub fn Reference.source_text(self) -> Text {
  match @target {
    :label(label) => "&{label}"
    :path(path) => "&\{{path}}"
  }
}

fn quote(bytes: [u8]) -> Text {
  var text = "\"", at = 0
  while at < bytes.size {
    if bytes.decode_char(at) is some((char, size))
        and char >= ' '
        and not char.is_unsafe_to_print() {
      if char is '"' | '\\' { text.push('\\') }
      text.push_char(char)
      at += size
    } else {
      text.add("\\x{bytes[at].hex(2)}")
      at += 1
    }
  }

  text + "\""
}
