// Applies source files to a tree, one statement after another.
import ./input { Input }
import ./source { FileId, Problem, Sources }
import ./syntax { Block, Item, Name, Statement }
import ./tree { NodeId, Tree }

pub data Merger {
  sources: Sources = Sources.new(),
  tree: Tree = Tree.new(),
  warnings: List<Problem> = [],
}

// Fails at the first mistake, since the statements after it may depend on it.
pub fn Merger.apply_file(edit self, file: FileId) {
  var input = Input.new(file, @sources.text(file))
  statements = syntax.parse_statements(edit input) catch TooDeep(_) { fail too_deep(edit input) }
  for statement in statements { @apply_statement(statement) }
}

fn Merger.apply_statement(edit self, statement: Statement) {
  match statement {
    :open(reference, block) => @apply_block(@tree.resolve(reference), block)
    :delete(reference, at) => @tree.delete(@tree.resolve(reference), at)
    :reserve(reservation) => @tree.reservations.push_unique(reservation)
  }
}

fn Merger.apply_block(edit self, node: NodeId, block: Block) {
  for label in block.labels { @tree.add_label(node, label) }
  for item in block.items { @apply_item(node, item) }
}

fn Merger.apply_item(edit self, node: NodeId, item: Item) {
  match item {
    :property(name, parts) => @tree.set_property(node, name, parts)
    :child(name, block) => {
      child = @tree.open_child(node, name.text)
      @apply_block(child, block)
    }
    :delete_property(name) => {
      if not @tree.delete_property(node, name.text) { @warn_missing(node, "property", name) }
    }
    :delete_child(name) => match @tree.child(node, name.text) {
      some(child) => @tree.delete(child, name.at)
      none => @warn_missing(node, "child", name)
    }
  }
}

fn Merger.warn_missing(edit self, node: NodeId, kind: Str, name: Name) {
  message = "{@tree.path(node)} has no {kind} '{name.text}' to delete"
  @warnings.push(Problem { at: name.at, message })
}

fn too_deep(edit input: Input) -> Problem {
  Problem { at: input.next_token(), message: "this is nested too deeply" }
}
