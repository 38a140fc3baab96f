// Parses one file into statements. What they do to the tree is up to merge.stet.
import ./directive
import ./expression
import ./input { Input, name_chars, word_chars }
import ./source { Location, Note, Problem }
import ./value { Part, Reference }

// What may stand outside all nodes. `/ { … };` opens the node at the path "/".
pub type Statement =
  | open(Reference, Block)
  | delete(Reference, Location)
  | reserve(Reservation)
  | include(Include)

// What may stand inside a node's braces.
pub type Item =
  | property(Name, List<Part>)
  | child(Name, Block)
  | delete_property(Name)
  | delete_child(Name)
  | include(Include)

pub data Block { labels: List<Name>, items: List<Item> }
pub data Name { text: Text, at: Location }
pub data Include { name: Text, is_in_angle_brackets: Bool, at: Location }
pub data Reservation { address: u64, size: u64 }

const unsupported: List<Text> = ["/plugin/", "/omit-if-no-ref/"]

pub fn parse_statements(edit input: Input) -> List<Statement> {
  var statements = List<Statement>()
  while input.peek() is not none {
    if input.eat("/dts-v1/") {
      input.demand(";")
    } else {
      statements.push(parse_statement(edit input) catch TooDeep(_) { fail too_deep(edit input) })
    }
  }

  statements
}

// Parses a file that's included inside a node.
pub fn parse_fragment(edit input: Input) -> List<Item> {
  items = parse_items(edit input) catch TooDeep(_) { fail too_deep(edit input) }
  if input.peek() is not none { fail input.expected("a property or a node") }
  items
}

fn too_deep(edit input: Input) -> Problem {
  Problem { at: input.next_token(), message: "this is nested too deeply" }
}

fn parse_statement(edit input: Input) -> Statement {
  if parse_include(edit input) is some(include) { return :include(include) }

  at = input.next_token()
  if input.eat("/delete-node/") {
    reference = value.parse_reference(edit input)
    input.demand(";")
    return :delete(reference, at)
  }

  if input.eat("/memreserve/") {
    address = expression.unsigned(expression.parse_integer(edit input))
    size = expression.unsigned(expression.parse_integer(edit input))
    input.demand(";")
    return :reserve(Reservation { address, size })
  }

  labels = parse_labels(edit input)
  refuse_unsupported(edit input)
  target_at = input.next_token()
  reference = if input.is_at("&") {
    value.parse_reference(edit input)
  } else if input.eat("/") {
    Reference { target: :path("/"), at: target_at }
  } else {
    fail input.expected("'/ \{', '&label \{' or a directive")
  }

  :open(reference, parse_block(edit input, labels))
}

fn parse_block(edit input: Input, take labels: List<Name>) -> Block {
  max_depth 500

  input.demand("\{")
  items = parse_items(edit input)
  input.demand("}")
  input.demand(";")
  Block { labels, items }
}

// Reads items up to a closing brace or the end of the file.
fn parse_items(edit input: Input) -> List<Item> {
  var items = List<Item>()
  while input.peek() is some(byte) and byte != '}' { items.push(parse_item(edit input)) }
  refuse_repeats(items)
  items
}

fn parse_item(edit input: Input) -> Item {
  if parse_include(edit input) is some(include) { return :include(include) }

  at = input.next_token()
  if input.eat("/delete-node/") { return :delete_child(parse_deleted_name(edit input, at)) }
  if input.eat("/delete-property/") { return :delete_property(parse_deleted_name(edit input, at)) }

  labels = parse_labels(edit input)
  refuse_unsupported(edit input)
  name = parse_name(edit input, "a property, a node or '}'")
  if input.peek() is some('{') { return :child(name, parse_block(edit input, labels)) }

  parts = if input.eat("=") { value.parse(edit input) } else { List<Part>() }
  input.demand(";")
  if not labels.is_empty() { fail Problem { at, message: "only a node can have a label" } }
  :property(name, parts)
}

// Returns none if the next token doesn't begin an include.
pub fn parse_include(edit input: Input) -> Include? {
  at = input.next_token()
  if not input.eat("/include/") {
    if peek_name(input) != "#include" { return none }
    input.demand("#include")
  }

  if input.peek() is some('<') {
    name = input.bracketed()
    if name.is_empty() { fail Problem { at, message: "this include's name is empty" } }
    return Include { name, is_in_angle_brackets: true, at }
  }

  name = input.quoted("\"").into_text() else fail Problem { at, message: "this name isn't UTF-8" }
  Include { name, is_in_angle_brackets: false, at }
}

fn peek_name(input: Input) -> Text {
  var ahead = copy input
  ahead.word(name_chars)
}

// The name's location is that of its directive, since that's what messages point to.
fn parse_deleted_name(edit input: Input, directive_at: Location) -> Name {
  name = parse_name(edit input, "a name")
  input.demand(";")
  Name { text: name.text, at: directive_at }
}

fn parse_name(edit input: Input, expected: Str) -> Name {
  at = input.next_token()
  text = input.word(name_chars)
  if text.is_empty() { fail input.expected(expected) }
  refuse_directive(text, at)
  Name { text, at }
}

fn parse_labels(edit input: Input) -> List<Name> {
  var labels = List<Name>()
  loop {
    var ahead = copy input
    at = ahead.next_token()
    text = ahead.word(name_chars)
    if text.is_empty() or not ahead.eat(":") { return labels }
    if text[0].is_digit() or not text.bytes.all(byte => word_chars.has(byte)) {
      fail Problem { at, message: "'{text}' isn't a valid label" }
    }

    labels.push(Name { text, at })
    input = ahead
  }
}

fn refuse_unsupported(edit input: Input) {
  at = input.next_token()
  if unsupported.first_where(each => input.is_at(each)) is some(keyword) {
    fail Problem { at, message: "{keyword} isn't supported" }
  }

  refuse_directive(peek_name(input), at)
}

fn refuse_directive(name: Str, at: Location) {
  if name.starts_with("#") and directive.word_for(name) is some(word) {
    rule = if word == :include { "" } else { ", and as a directive it must come first on its line" }
    fail Problem { at, message: "{name} can't name a property or a node{rule}" }
  }
}

// A name that's given twice in one pair of braces is a slip, and not a layer. Merging the two could
// turn two devices at one address into one device, and hide their overlap.
fn refuse_repeats(items: [Item]) {
  var properties = Map<Text, Location>(), children = Map<Text, Location>()
  for item in items {
    match item {
      :property(name, _) => add_unique(edit properties, name)
      :child(name, _) => add_unique(edit children, name)
      :delete_property(name) => _ = properties.swap_remove(name.text)
      :delete_child(name) => _ = children.swap_remove(name.text)
      :include(_) => {
        // The included file may delete any of them, so merge.stet checks across it.
        properties.clear()
        children.clear()
      }
    }
  }
}

fn add_unique(edit seen: Map<Text, Location>, name: Name) {
  if seen.get(name.text) is some(first) { fail defined_twice(name, first) }
  seen[name.text] = name.at
}

pub fn defined_twice(name: Name, first: Location) -> Problem {
  Problem {
    at: name.at,
    message: "'{name.text}' is defined twice in one block",
    notes: [Note { at: first, message: "it was first defined here" }],
  }
}
