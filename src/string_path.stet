// Finds the paths that are written as strings, which the firmware looks up as it boots.
import ./source { Location, Note, Problem }
import ./tree { NodeId, Property, Tree }
import ./value { Reference }

// These properties of /chosen may begin with an alias, as in "serial0:115200".
const consoles: List<Text> = ["stdout-path", "stdin-path", "linux,stdout-path"]

// Returns an error if this string, in a property of `holder`, is a path that only deleted nodes
// match. One that has never matched any node isn't an error.
pub fn problem_with(board: Tree, holder: NodeId, name: Str, bytes: [u8], at: Location) -> Problem? {
  path = try path_in(board, holder, name, bytes.utf8_lossy())
  var notes = List<Note>()
  for id in named_by(board, path) {
    notes.push(board.deletion_note(id, try board.node(id).deleted_at))
  }

  if notes.is_empty() { return none }
  tree.deleted(Reference { target: :path(path), at }, notes)
}

fn path_in(tree: Tree, holder: NodeId, name: Str, text: Str) -> Text? {
  is_alias = tree.child(tree.root(), "aliases") == holder
  is_choice = tree.child(tree.root(), "chosen") == holder and name != "bootargs"
  if not is_alias and not is_choice { return none }

  (path, _options) = text.cut(':')
  if path.starts_with("/") { return path }
  if not is_choice or not consoles.has(name) { return none }

  // A path that's nothing but an alias is left to that alias's own error.
  (alias, below) = path.cut('/')
  "{try alias_path(tree, alias)}/{try below}"
}

fn alias_named(tree: Tree, name: Str) -> read Property? {
  tree.node(try tree.child(tree.root(), "aliases")).properties.get(name)
}

fn alias_path(tree: Tree, name: Str) -> Text? {
  match (try alias_named(tree, name)).parts {
    [:string(bytes)] => bytes.utf8_lossy()
    [:path_of(reference)] => tree.path(tree.resolve(reference) catch _ { return none })
    else => none
  }
}

// Returns a warning for each console that begins with an alias that isn't there. That's what is
// left when a UART is deleted along with its alias.
pub fn missing_aliases(tree: Tree) -> List<Problem> {
  chosen = tree.child(tree.root(), "chosen") else return []
  consoles.filter_map(name => {
    property = try tree.node(chosen).properties.get(name)
    [:string(bytes)] = property.parts else return none
    alias = bytes.cut(':').0.cut('/').0.utf8_lossy()
    if alias.is_empty() or alias_named(tree, alias) is not none { return none }
    Problem { at: property.at, message: "there's no alias '{alias}', for '{name}' of /chosen" }
  })
}

// Returns the node whose full path this is. If there has never been one, it returns all those that
// match when unit addresses may be left out. They may have been deleted.
fn named_by(tree: Tree, path: Str) -> List<NodeId> {
  if tree.ever_at(path) is some(id) { return [id] }

  var nodes: List<NodeId> = [tree.root()]
  for name in path.split('/') {
    if name.is_empty() { continue }
    nodes = nodes.flat_map(id => tree.node(id).children.values()).filter(id => {
      full_name = tree.node(id).name
      full_name == name or full_name.cut('@').0 == name
    })
  }

  nodes
}
