// Judges the alias that a console begins with. One that was deleted is an error, and one that was
// never defined is a warning.
import ./lookup { shows_both }
import ./source { Location, Note, Problem }
import ./string_path { consoles }
import ./tree { NodeId, Tree }
import ./value { Part }

// Whether this string is a console's, and begins with an alias that was once defined and is gone.
pub spec fn has_lost_alias(tree: Tree, holder: NodeId, name: Str, bytes: [u8]) -> Bool {
  alias_in(tree, holder, name, bytes) is some(alias)
    and string_path.aliases_node(tree) is some(aliases)
    and tree.node(aliases).deleted_properties.has(alias)
    and not tree.node(aliases).properties.has(alias)
}

// Whether the string has lost its alias, and `place` deleted that or a node that its value means.
pub spec fn lost_alias_at(
  tree: Tree,
  holder: NodeId,
  name: Str,
  bytes: [u8],
  place: Location,
) -> Bool {
  opaque

  has_lost_alias(tree, holder, name, bytes)
    and alias_in(tree, holder, name, bytes) is some(alias)
    and string_path.aliases_node(tree) is some(aliases)
    and tree.node(aliases).deleted_properties.get(alias) is some(deleted)
    and (deleted.deleted_at == place
      or any part in deleted.parts { means_deleted(tree, aliases, alias, part, place) })
}

// Whether this part of a value means a node that was deleted at `place`.
spec fn means_deleted(tree: Tree, holder: NodeId, name: Str, part: Part, place: Location) -> Bool {
  match part {
    :path_of(reference) => lookup.was_deleted_at(tree, reference.target, place)
    :array(_, cells) => any cell in cells {
      cell is :phandle_of(reference) and lookup.was_deleted_at(tree, reference.target, place)
    }
    :string(bytes) => string_path.was_deleted_at(tree, holder, name, bytes, place)
    :bytes(_) => false
  }
}

// Returns the alias that this string begins with, if it's in a console's property.
fn alias_in(tree: Tree, holder: NodeId, name: Str, bytes: [u8]) -> Text? {
  if not consoles.has(name) or tree.child(tree.root(), "chosen") != holder { return none }
  alias = bytes.cut(':').0.cut('/').0
  if alias.is_empty() { none } else { alias.utf8_lossy() }
}

// Returns an error if the string is a console's, and has outlived the alias that it begins with.
pub fn lost_alias(tree: Tree, holder: NodeId, name: Str, bytes: [u8], at: Location) -> Problem? {
  claim (result is not none) == has_lost_alias(tree, holder, name, bytes)
  claim every place: Location {
    lost_alias_at(tree, holder, name, bytes, place)
      == (result is some(problem) and shows_both(problem, at, place))
  }

  alias = try alias_in(tree, holder, name, bytes)
  if string_path.alias_named(tree, alias) is not none { return none }

  aliases = try string_path.aliases_node(tree)
  deleted = try tree.node(aliases).deleted_properties.get(alias)
  note = Note { at: deleted.deleted_at, message: "the alias '{alias}' was deleted here" }
  Problem {
    at,
    message: "'{alias}' refers to a deleted alias",
    notes: [note] + deleted.parts.flat_map(part => deletions_in(tree, aliases, alias, at, part)),
  }
}

// Returns a note for each deleted node that this part of a value would be refused for.
fn deletions_in(tree: Tree, holder: NodeId, name: Str, set_at: Location, part: Part) -> List<Note> {
  claim every place: Location {
    means_deleted(tree, holder, name, part, place) == any note in result { note.at == place }
  }

  match part {
    :path_of(reference) => [lookup.deletion_of(tree, reference.target) else return []]
    :array(_, cells) => cells.filter_map(cell => {
      :phandle_of(reference) = cell else return none
      lookup.deletion_of(tree, reference.target)
    })
    :string(bytes) => string_path.problem_with(tree, holder, name, bytes, set_at)?.notes else []
    :bytes(_) => []
  }
}

// Returns a warning for each console that begins with an alias that isn't there, since a boot
// loader may add it. One that was deleted has already been refused, by `lost_alias`.
pub fn missing_aliases(tree: Tree) -> List<Problem> {
  chosen = tree.child(tree.root(), "chosen") else return []
  consoles.filter_map(name => {
    property = try tree.node(chosen).properties.get(name)
    [:string(bytes)] = property.parts else return none
    alias = try alias_in(tree, chosen, name, bytes)
    if string_path.alias_named(tree, alias) is not none { return none }
    Problem { at: property.at, message: "there's no alias '{alias}', for '{name}' of /chosen" }
  })
}
