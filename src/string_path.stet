// Finds the paths that are written as strings, which the firmware looks up as it boots.
import ./source { Location, Note, Problem }
import ./tree { NodeId, Tree }
import ./value { Reference }

// Returns an error if this string, in a property of `holder`, is a path that only deleted nodes
// match. One that has never matched any node isn't an error.
pub fn problem_with(board: Tree, holder: NodeId, name: Str, bytes: [u8], at: Location) -> Problem? {
  path = try path_in(board, holder, name, bytes.utf8_lossy())
  var notes = List<Note>()
  for id in named_by(board, path) {
    notes.push(board.deletion_note(id, try board.node(id).deleted_at))
  }

  if notes.is_empty() { return none }
  tree.deleted(Reference { target: :path(path), at }, notes)
}

fn path_in(tree: Tree, holder: NodeId, name: Str, text: Str) -> Text? {
  is_alias = tree.child(tree.root(), "aliases") == holder
  is_choice = tree.child(tree.root(), "chosen") == holder and name != "bootargs"
  if not is_alias and not is_choice { return none }

  (path, _options) = text.cut(':')
  if path.starts_with("/") { path } else { none }
}

// Returns the node whose full path this is. If there has never been one, it returns all those that
// match when unit addresses may be left out. They may have been deleted.
fn named_by(tree: Tree, path: Str) -> List<NodeId> {
  if tree.ever_at(path) is some(id) { return [id] }

  var nodes: List<NodeId> = [tree.root()]
  for name in path.split('/') {
    if name.is_empty() { continue }
    nodes = nodes.flat_map(id => tree.node(id).children.values()).filter(id => {
      full_name = tree.node(id).name
      full_name == name or full_name.cut('@').0 == name
    })
  }

  nodes
}
