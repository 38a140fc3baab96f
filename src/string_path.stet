// Finds the paths that are written as strings, which the firmware looks up as it boots.
import ./lookup { shows_both }
import ./source { Location, Note, Problem }
import ./tree { NodeId, Property, Tree }
import ./value { Reference }

// These properties of /chosen may begin with an alias, as in "serial0:115200".
pub const consoles: List<Text> = ["stdout-path", "stdin-path", "linux,stdout-path"]

// Whether `name` is the node's name, or else all of it that comes before its unit address.
spec fn is_short_for(name: [u8], full_name: [u8]) -> Bool {
  name == full_name or (not name.has('@') and (name + ['@']).is_prefix_of(full_name))
}

spec fn matches(tree: Tree, id: NodeId, names: [List<u8>]) -> Bool {
  claim if result { tree.has(id) }

  name = names.last() else return Int(id) == 0
  above = names[..names.size - 1]
  if name.is_empty() { return matches(tree, id, above) }
  tree.has(id)
    and is_short_for(name, tree.node(id).name)
    and tree.node(id).parent is some(parent)
    and matches(tree, parent, above)
}

// A node's full path stands for just that node. Any other stands for all that it matches.
spec fn stands_for(tree: Tree, path: Str, id: NodeId) -> Bool {
  names = path.parts('/')
  if any exact: NodeId { lookup.has_path(tree, exact, names) } {
    lookup.has_path(tree, id, names)
  } else {
    matches(tree, id, names)
  }
}

// Whether this string, in a property of `holder`, is a path that only stands for deleted nodes, and
// one of those was deleted at `place`.
pub spec fn was_deleted_at(
  tree: Tree,
  holder: NodeId,
  name: Str,
  bytes: [u8],
  place: Location,
) -> Bool {
  path_in(tree, holder, name, bytes) is some(path)
    and (every id: NodeId { not (stands_for(tree, path, id) and tree.is_live(id)) })
    and any id: NodeId {
      stands_for(tree, path, id) and tree.has(id) and tree.node(id).deleted_at == place
    }
}

// Returns an error if the string has outlived its node. One that never had a node isn't an error.
pub fn problem_with(tree: Tree, holder: NodeId, name: Str, bytes: [u8], at: Location) -> Problem? {
  claim every place: Location {
    was_deleted_at(tree, holder, name, bytes, place)
      == (result is some(problem) and shows_both(problem, at, place))
  }

  claim if result is some(problem) {
    problem.notes.size > 0 and shows_both(problem, at, problem.notes[0].at)
  }

  path = try path_in(tree, holder, name, bytes)
  nodes = named_by(tree, path)
  if nodes.is_empty() { return none }
  lookup.deleted(Reference { target: :path(path), at }, try deletions_of(tree, nodes))
}

// Returns none unless all of the nodes have been deleted.
fn deletions_of(tree: Tree, nodes: [NodeId]) -> List<Note>? {
  claim (result is none) == any id in nodes { tree.is_live(id) }
  claim if result is some(notes) {
    notes.size == nodes.size and every at, id in nodes { tree.node(id).deleted_at == notes[at].at }
  }

  var notes = List<Note>()
  for id in nodes {
    notes.push(lookup.deletion_note(tree, id, try tree.node(id).deleted_at))
  }

  notes
}

fn path_in(tree: Tree, holder: NodeId, name: Str, bytes: [u8]) -> Text? {
  is_alias = aliases_node(tree) == holder
  is_choice = tree.child(tree.root(), "chosen") == holder and name != "bootargs"
  if not is_alias and not is_choice { return none }

  text = bytes.utf8_lossy()
  (path, _options) = text.cut(':')
  if path.starts_with("/") { return path }
  if not is_choice or not consoles.has(name) { return none }

  // A path that's nothing but an alias is left to that alias's own error.
  (alias, below) = path.cut('/')
  "{try alias_path(tree, alias)}/{try below}"
}

// Returns /aliases, even if it has been deleted, since it then still remembers the aliases that
// went with it.
pub fn aliases_node(tree: Tree) -> NodeId? { tree.node(tree.root()).children.get("aliases") }

// Returns none if there's no such alias now. A deleted /aliases has none.
pub fn alias_named(tree: Tree, name: Str) -> read Property? {
  tree.node(try aliases_node(tree)).properties.get(name)
}

fn alias_path(tree: Tree, name: Str) -> Text? {
  match (try alias_named(tree, name)).parts {
    [:string(bytes)] => bytes.utf8_lossy()
    [:path_of(reference)] => tree.path(lookup.resolve(tree, reference) catch _ { return none })
    else => none
  }
}

// Returns the nodes that the path stands for, which may have been deleted.
fn named_by(tree: Tree, path: Str) -> List<NodeId> {
  claim every id: NodeId { result.has(id) == stands_for(tree, path, id) }

  if lookup.ever_at(tree, path) is some(id) { return [id] }

  var nodes: List<NodeId> = [tree.root()]
  for at, name in path.split('/').list() {
    invariant every id: NodeId { nodes.has(id) == matches(tree, id, path.parts('/')[..at]) }

    if not name.is_empty() { nodes = children_matching(tree, nodes, name) }
  }

  nodes
}

fn children_matching(tree: Tree, parents: [NodeId], name: Str) -> List<NodeId> {
  claim every id: NodeId {
    result.has(id)
      == (tree.has(id)
        and is_short_for(name, tree.node(id).name)
        and tree.node(id).parent is some(parent)
        and parents.has(parent))
  }

  children = parents.flat_map(id => tree.node(id).children.values())
  prove every id in children {
    tree.has(id) and tree.node(id).parent is some(parent) and parents.has(parent)
  }

  prove every id: NodeId {
    if tree.has(id) and tree.node(id).parent is some(parent) and parents.has(parent) {
      children.has(id)
    }
  } by {
    prove if tree.has(id) and tree.node(id).parent is some(parent) {
      tree.node(parent).children.get(tree.node(id).name) == id
        and tree.node(parent).children.values().has(id)
    }
  }

  children.filter(id => is_called(tree.node(id).name, name))
}

fn is_called(full_name: Str, name: Str) -> Bool {
  claim result == is_short_for(name, full_name)

  full_name == name or full_name.cut('@').0 == name
}
