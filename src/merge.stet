// Applies source files to a tree, one statement after another.
import ./context { Context }
import ./files { File }
import ./lookup
import ./preprocess { Expanded, Included }
import ./source { Location, Problem }
import ./syntax { Block, Include, Item, Name, Statement }
import ./tree { NodeId, Tree }

pub data Merger {
  include_folders: List<Text> = [],
  included: Included = Included {},  // what this layer has yet to include
  context: Context = Context {},
  tree: Tree = Tree.new(),
  has_opened_node: Bool = false,  // the tree can't say, since it starts with a root
  deletion_counts: Map<(NodeId, Kind, Text), Int> = Map(),  // of deletions by name
}

// A node's properties and its children have separate names.
pub type Kind = property | child

// Where an included file goes: outside all nodes, or inside one.
type Scope = top_level | inside(NodeId)

spec fn is_open(tree: Tree, scope: Scope) -> Bool {
  if scope is :inside(node) { tree.is_live(node) } else { true }
}

// Whether nothing was deleted that's as old as the node, so that it can go on being changed.
spec fn spares(before: Tree, after: Tree, scope: Scope) -> Bool {
  :inside(node) = scope else return true
  every id: NodeId {
    if id <= node and before.is_live(id) { after.is_live(id) }
  }
}

// Whether a node has been opened, either earlier or in this call.
spec fn has_opened(earlier: Bool) -> Bool { earlier or Merger.apply_block returned _ }

// Fails at the first mistake, since the statements after it may depend on it.
pub fn Merger.apply_file(edit self, file: File) {
  claim if succeeds { @has_opened_node == has_opened(old @has_opened_node) }

  (top, included) = preprocess.expand(edit @context, @include_folders, file)
  @included = included
  @apply_in(:top_level, top)
}

fn Merger.apply_in(edit self, scope: Scope, expanded: Expanded) {
  proved require is_open(@tree, scope)
  claim spares(old @tree, @tree, scope)
  claim if succeeds { @has_opened_node == has_opened(old @has_opened_node) }
  max_depth 500

  match scope {
    :top_level => {
      statements = @included.parse(expanded, syntax.parse_statements)
      for statement in statements { @apply_statement(statement) }
    }
    :inside(node) => @apply_items(node, @included.parse(expanded, syntax.parse_fragment))
  }
}

fn Merger.include(edit self, scope: Scope, include: Include) {
  proved require is_open(@tree, scope)
  claim spares(old @tree, @tree, scope)
  claim if succeeds { @has_opened_node == has_opened(old @has_opened_node) }

  expanded = @included.next(include)
  @apply_in(scope, expanded) catch TooDeep(_) { fail preprocess.too_deep(include) }
}

fn Merger.apply_statement(edit self, statement: Statement) {
  claim if succeeds { @has_opened_node == has_opened(old @has_opened_node) }

  match statement {
    :open(reference, block) => @apply_block(lookup.resolve(@tree, reference), block)
    :delete(reference, at) => @tree.delete(lookup.resolve(@tree, reference), at)
    :reserve(reservation) => @tree.reservations.push_unique(reservation)
    :include(include) => @include(:top_level, include)
  }
}

fn Merger.apply_block(edit self, node: NodeId, block: Block) {
  proved require @tree.is_live(node)
  claim spares(old @tree, @tree, :inside(node))
  claim if succeeds { @has_opened_node }

  // The parser's limit is for one file, and includes can add up many of those.
  max_depth 500

  for label in block.labels { @tree.add_label(node, label) }
  @apply_items(node, block.items)
  @has_opened_node = true
}

// Applies what's in one pair of braces, or at the top of a file that's included inside a node.
fn Merger.apply_items(edit self, node: NodeId, items: [Item]) {
  proved require @tree.is_live(node)
  claim spares(old @tree, @tree, :inside(node))
  claim if succeeds { @has_opened_node == has_opened(old @has_opened_node) }

  // The parser has refused every repeated name but those on both sides of an include. Two of those
  // clash if the name had been deleted as often at the first as at the second.
  has_include = items.any(item => item is :include(_))
  var seen = Map<(Kind, Text, Int), Location>()
  for item in items {
    if has_include and defined_by(item) is some((kind, name)) {
      key = (kind, name.text, @deletion_counts.get((node, kind, name.text)) else 0)
      if seen.get(key) is some(first) { fail syntax.defined_twice(name, first) }
      seen[key] = name.at
    }

    @apply_item(node, item)
  }
}

fn defined_by(item: Item) -> (Kind, Name)? {
  match item {
    :property(name, _) => (:property, name)
    :child(name, _) => (:child, name)
    :delete_property(_) | :delete_child(_) | :include(_) => none
  }
}

fn Merger.apply_item(edit self, node: NodeId, item: Item) {
  proved require @tree.is_live(node)
  claim spares(old @tree, @tree, :inside(node))
  claim if succeeds { @has_opened_node == has_opened(old @has_opened_node) }

  match item {
    :property(name, parts) => @tree.set_property(node, name, parts)
    :child(name, block) => {
      child = @tree.open_child(node, name.text)
      @apply_block(child, block)
    }
    :delete_property(name) => {
      @deletion_counts.increment((node, :property, name.text))
      if not @tree.delete_property(node, name.text, name.at) {
        @warn_missing(node, :property, name)
      }
    }
    :delete_child(name) => {
      @deletion_counts.increment((node, :child, name.text))
      match @tree.child(node, name.text) {
        some(child) => @tree.delete(child, name.at)
        none => @warn_missing(node, :child, name)
      }
    }
    :include(include) => @include(:inside(node), include)
  }
}

fn Merger.warn_missing(edit self, node: NodeId, kind: Kind, name: Name) {
  message = "{@tree.path(node)} has no {kind.name} '{name.text}' to delete"
  @context.warnings.push(Problem { at: name.at, message })
}
