// The tree that the layers build up.
//
// A deleted node stays here with the place that deleted it, so that a reference to it can be
// explained. Defining it again revives it, with no labels, properties or children.
import ./source { Location, Note, Problem }
import ./syntax { Name, Reservation }
import ./value { Part, Reference }

pub type NodeId = index of Tree.nodes
pub data Property { parts: List<Part>, at: Location }

pub type Node {
  pub readonly name: Text,
  pub readonly parent: NodeId?,
  pub readonly labels: List<Name> = [],
  pub readonly properties: Map<Text, Property> = Map(),
  pub readonly children: Map<Text, NodeId> = Map(),  // including those that have been deleted
  pub readonly deleted_at: Location? = none,
}

// A label may be on two nodes for a while, since a layer can add a replacement before it deletes
// the original. `last_deleted` is the last node that was deleted while it had the label.
type Label { holders: List<NodeId> = [], last_deleted: (NodeId, Location)? = none }

pub type Tree {
  nodes: List<Node>,
  labels: Map<Text, Label> = Map(),
  pub reservations: List<Reservation> = [],
}

pub fn Tree.new() -> Tree { Tree { nodes: [Node { name: "/", parent: none }] } }
pub fn Tree.root(self) -> NodeId { NodeId.at(@nodes, 0) }
pub fn Tree.node(self, id: NodeId) -> read Node { @nodes[id] }

// Returns the children that haven't been deleted, in the order that they were first defined.
pub fn Tree.children(self, id: NodeId) -> List<NodeId> {
  @nodes[id].children.values().filter(child => @nodes[child].deleted_at is none)
}

pub fn Tree.child(self, id: NodeId, name: Str) -> NodeId? {
  child = try @nodes[id].children.get(name)
  if @nodes[child].deleted_at is none { child } else { none }
}

// Returns `top` and all that's below it, with each node before its children.
pub fn Tree.subtree(self, top: NodeId) -> List<NodeId> {
  var found = List<NodeId>(), pending: List<NodeId> = [top]
  while pending.pop() is some(id) {
    found.push(id)
    pending.append(@children(id).reversed())
  }

  found
}

pub fn Tree.is_below(self, id: NodeId, ancestor: NodeId) -> Bool {
  var current = id
  while @nodes[current].parent is some(parent) {
    if parent == ancestor { return true }
    current = parent
  }

  false
}

pub fn Tree.path(self, id: NodeId) -> Text {
  var names = List<Str>(), current = id
  while @nodes[current].parent is some(parent) {
    names.push(@nodes[current].name)
    current = parent
  }

  "/" + names.reversed().join("/")
}

// Returns the child with this name, which is added if it isn't there.
pub fn Tree.open_child(edit self, parent: NodeId, name: Str) -> NodeId {
  if @nodes[parent].children.get(name) is some(child) {
    @nodes[child].deleted_at = none
    return child
  }

  @nodes.push(Node { name, parent })
  child = NodeId.at(@nodes, @nodes.size - 1)
  @nodes[parent].children[name] = child
  child
}

pub fn Tree.add_label(edit self, id: NodeId, label: Name) {
  if @nodes[id].labels.any(each => each.text == label.text) { return }
  @nodes[id].labels.push(label)
  @labels.get_or_insert(label.text, Label {}).holders.push(id)
}

pub fn Tree.set_property(edit self, id: NodeId, name: Name, take parts: List<Part>) {
  @nodes[id].properties[name.text] = Property { parts, at: name.at }
}

// Returns false if the node has no such property.
pub fn Tree.delete_property(edit self, id: NodeId, name: Str) -> Bool {
  had_it = @nodes[id].properties.has(name)
  @nodes[id].properties.retain((key, _) => key != name)
  had_it
}

// Deletes a node and all that's below it.
pub fn Tree.delete(edit self, top: NodeId, at: Location) {
  if top == @root() {
    fail Problem { at, message: "the root node can't be deleted" }
  }

  for id in @subtree(top) {
    @nodes[id].deleted_at = at
    @nodes[id].properties.clear()
    for name in replace(edit @nodes[id].labels, []) {
      edit label = @labels.get(name.text) else panic("add_label lists every label")
      label.holders.retain(holder => holder != id)
      label.last_deleted = (id, at)
    }
  }
}

// Returns the node that a reference names now, or fails with the reason that there isn't one.
pub fn Tree.resolve(self, reference: Reference) -> NodeId {
  match reference.target {
    :label(name) => @resolve_label(name, reference)
    :path(path) => @resolve_path(path, reference)
  }
}

fn Tree.resolve_label(self, name: Str, reference: Reference) -> NodeId {
  label = @labels.get(name) else fail unknown(reference)
  match label.holders {
    [id] => id
    [] => {
      (id, deleted_at) = label.last_deleted else panic("a label only loses a node by a deletion")
      fail deleted(reference, [@deletion_note(id, deleted_at)])
    }
    else => fail Problem {
      at: reference.at,
      message: "{reference.source_text()} refers to more than one node",
      notes: label.holders.map(id => @label_note(id, name)),
    }
  }
}

fn Tree.resolve_path(self, path: Str, reference: Reference) -> NodeId {
  id = @ever_at(path) else fail unknown(reference)
  if @nodes[id].deleted_at is some(at) { fail deleted(reference, [@deletion_note(id, at)]) }
  id
}

// Returns the node at a path, even if it has been deleted.
pub fn Tree.ever_at(self, path: Str) -> NodeId? {
  var id = @root()
  for name in path.split('/') {
    if not name.is_empty() { id = try @nodes[id].children.get(name) }
  }

  id
}

fn unknown(reference: Reference) -> Problem {
  Problem { at: reference.at, message: "{reference.source_text()} doesn't refer to any node" }
}

pub fn deleted(reference: Reference, take notes: List<Note>) -> Problem {
  Problem { at: reference.at, message: "{reference.source_text()} refers to a deleted node", notes }
}

pub fn Tree.deletion_note(self, id: NodeId, at: Location) -> Note {
  Note { at, message: "{@path(id)} was deleted here" }
}

fn Tree.label_note(self, id: NodeId, name: Str) -> Note {
  label = @nodes[id].labels.first_where(each => each.text == name) else panic("id holds the label")
  Note { at: label.at, message: "{@path(id)} was labeled here" }
}
