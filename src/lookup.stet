// Finds the node that a reference means, and words the error if it doesn't mean just one.
import ./source { Location, Note, Problem }
import ./tree { NodeId, Tree }
import ./value { Reference, Target }

// What a label or a path stands for now. Only a label can stand for several nodes.
type Meaning =
  | nothing
  | one(NodeId)
  | several(label: Text, holders: List<NodeId>)
  | deleted(NodeId, at: Location)

// Whether these are the names from the root down to the node. An empty name is skipped.
pub spec fn has_path(tree: Tree, id: NodeId, names: [List<u8>]) -> Bool {
  name = names.last() else return Int(id) == 0
  above = names[..names.size - 1]
  if name.is_empty() { return has_path(tree, id, above) }
  tree.has(id)
    and tree.node(id).name == name
    and tree.node(id).parent is some(parent)
    and has_path(tree, parent, above)
}

// Whether the target stands for this node of the merged tree.
spec fn is_named(tree: Tree, id: NodeId, target: Target) -> Bool {
  tree.is_live(id) and match target {
    :label(name) => tree.node(id).has_label(name)
    :path(path) => has_path(tree, id, path.parts('/'))
  }
}

pub spec fn is_only_named(tree: Tree, id: NodeId, target: Target) -> Bool {
  is_named(tree, id, target)
    and every other: NodeId { other == id or not is_named(tree, other, target) }
}

// Whether the target stands for no node now, and the last that it stood for was deleted at `place`.
pub spec fn was_deleted_at(tree: Tree, target: Target, place: Location) -> Bool {
  match target {
    :label(name) => tree.label_deleted_at(name) == place
      and every id: NodeId { not is_named(tree, id, target) }
    :path(path) => any id: NodeId {
      tree.has(id) and has_path(tree, id, path.parts('/')) and tree.node(id).deleted_at == place
    }
  }
}

pub spec fn shows_both(problem: Problem, reference_at: Location, deleted_at: Location) -> Bool {
  problem.at == reference_at and any note in problem.notes { note.at == deleted_at }
}

// Returns the node that a reference names now, or fails with the reason that there isn't one.
pub fn resolve(tree: Tree, reference: Reference) -> NodeId {
  claim if succeeds { is_only_named(tree, result, reference.target) }
  claim every id: NodeId {
    if is_only_named(tree, id, reference.target) { succeeds }
  }

  claim every place: Location {
    if was_deleted_at(tree, reference.target, place) {
      fails Problem(problem) and shows_both(problem, reference.at, place)
    }
  }

  match meaning_of(tree, reference.target) {
    :one(id) => id
    :deleted(id, at) => fail deleted(reference, [deletion_note(tree, id, at)])
    :nothing => fail Problem {
      at: reference.at,
      message: "{reference.source_text()} doesn't refer to any node",
    }
    :several(label, holders) => fail Problem {
      at: reference.at,
      message: "{reference.source_text()} refers to more than one node",
      notes: holders.map(id => label_note(tree, id, label)),
    }
  }
}

// Returns where the target's node was deleted, if that's why it stands for none.
pub fn deletion_of(tree: Tree, target: Target) -> Note? {
  claim every place: Location { was_deleted_at(tree, target, place) == (result?.at == place) }

  :deleted(id, at) = meaning_of(tree, target) else return none
  deletion_note(tree, id, at)
}

fn meaning_of(tree: Tree, target: Target) -> Meaning {
  claim every id: NodeId { is_only_named(tree, id, target) == (result == :one(id)) }
  claim every place: Location {
    was_deleted_at(tree, target, place) == (result is :deleted(_, at) and at == place)
  }

  match target {
    :label(name) => meaning_of_label(tree, name)
    :path(path) => {
      id = ever_at(tree, path) else return :nothing
      if tree.node(id).deleted_at is some(at) { :deleted(id, at) } else { :one(id) }
    }
  }
}

fn meaning_of_label(tree: Tree, name: Str) -> Meaning {
  claim every id: NodeId {
    is_only_named(tree, id, :label(name)) == (result == :one(id))
  }

  label = tree.label(name) else return :nothing
  match label.holders {
    [id] => :one(id)
    [] => {
      (id, at) = label.last_deleted else panic("a label only loses a node by a deletion")
      :deleted(id, at)
    }
    else => {
      prove is_named(tree, label.holders[0], :label(name))
        and is_named(tree, label.holders[1], :label(name))
      prove label.holders == [label.holders[0], label.holders[1]] + label.holders[2..]
      :several(name, label.holders)
    }
  }
}

// Returns the node at a path, even if it has been deleted.
pub fn ever_at(tree: Tree, path: Str) -> NodeId? {
  claim if result is some(id) { tree.has(id) }
  claim every id: NodeId { (result == id) == has_path(tree, id, path.parts('/')) }

  var found: NodeId? = tree.root()
  for at, name in path.split('/').list() {
    invariant every id: NodeId { (found == id) == has_path(tree, id, path.parts('/')[..at]) }

    if found is some(id) and not name.is_empty() { found = tree.node(id).children.get(name) }
  }

  found
}

pub fn deleted(reference: Reference, take notes: List<Note>) -> Problem {
  Problem { at: reference.at, message: "{reference.source_text()} refers to a deleted node", notes }
}

pub fn deletion_note(tree: Tree, id: NodeId, at: Location) -> Note {
  Note { at, message: "{tree.path(id)} was deleted here" }
}

fn label_note(tree: Tree, id: NodeId, name: Str) -> Note {
  label =
    tree.node(id).labels.first_where(each => each.text == name) else panic("id holds the label")
  Note { at: label.at, message: "{tree.path(id)} was labeled here" }
}
