// The tree that the layers build up, and the changes that they make. lookup.stet finds what a
// reference means in it.
//
// A deleted node stays here with the place that deleted it, so that a reference to it can be
// explained. Defining it again revives it, with no labels, properties or children. A deleted
// property is remembered too, since a console refers to an alias by its name.
import ./source { Location, Problem }
import ./syntax { Name, Reservation }
import ./value { Part }

pub type NodeId = index of Tree.nodes
pub data Property { parts: List<Part>, at: Location }

// A property's value when it was last deleted, by itself or with its node.
pub data DeletedProperty { parts: List<Part>, deleted_at: Location }

pub type Node {
  pub readonly name: Text,
  pub readonly parent: NodeId?,
  pub readonly labels: List<Name> = [],
  pub readonly properties: Map<Text, Property> = Map(),
  pub readonly deleted_properties: Map<Text, DeletedProperty> = Map(),  // even if set again since
  pub readonly children: Map<Text, NodeId> = Map(),  // including those that have been deleted
  pub readonly deleted_at: Location? = none,
}

// A label may be on two nodes for a while, since a layer can add a replacement before it deletes
// the original. `last_deleted` is the last node that was deleted while it had the label.
pub type Label {
  pub readonly holders: List<NodeId> = [],
  pub readonly last_deleted: (NodeId, Location)? = none,
}

pub type Tree {
  nodes: List<Node>,
  labels: Map<Text, Label> = Map(),
  pub reservations: List<Reservation> = [],
}
  claim @nodes.size > 0 and @nodes[0].parent is none and @nodes[0].deleted_at is none
  // Every other node comes after its parent, which lists it, and it doesn't outlive that parent.
  claim every at in 1..@nodes.size {
    @nodes[at].parent is some(parent)
      and Int(parent) < at
      and (@nodes[parent].children.get(@nodes[at].name) is some(child) and Int(child) == at)
      and (@nodes[parent].deleted_at is none or @nodes[at].deleted_at is not none)
  }
  claim every at, node in @nodes {
    every name, child in node.children {
      Int(child) < @nodes.size
        and @nodes[child].name == name
        and (@nodes[child].parent is some(parent) and Int(parent) == at)
    }
  }
  claim every node in @nodes { node.deleted_at is none or node.properties.is_empty() }
  claim are_holders(@labels, @nodes)

// Whether each label's holders are just the nodes that have it, none of which has been deleted.
spec fn are_holders(labels: Map<Text, Label>, nodes: [Node]) -> Bool {
  (every name, label in labels {
    (label.holders.size > 0 or label.last_deleted is not none) and every id in label.holders {
      label.holders.count_of(id) == 1 and Int(id) < nodes.size and nodes[Int(id)].has_label(name)
    }
  })
    and every at, node in nodes {
      every name in node.labels {
        node.deleted_at is none
          and labels.get(name.text) is some(label)
          and any id in label.holders { Int(id) == at }
      }
    }
}

pub spec fn Node.has_label(self, name: Str) -> Bool {
  any label in @labels { label.text == name }
}

pub spec fn Tree.has(self, id: NodeId) -> Bool { Int(id) < @nodes.size }

// Whether the node is in the merged tree. If it is, so are all those above it.
pub spec fn Tree.is_live(self, id: NodeId) -> Bool { @has(id) and @nodes[id].deleted_at is none }

// Whether the node is `top`, or is anywhere below it.
pub spec fn Tree.is_within(self, id: NodeId, top: NodeId) -> Bool {
  decreases Int(id)
  claim if result { top <= id }

  id == top or (@has(id) and @nodes[id].parent is some(parent) and @is_within(parent, top))
}

pub fn Tree.new() -> Tree { Tree { nodes: [Node { name: "/", parent: none }] } }
pub fn Tree.root(self) -> NodeId { NodeId.at(@nodes, 0) }
pub fn Tree.node(self, id: NodeId) -> read Node { @nodes[id] }

// Returns none if no node has ever had this label.
pub fn Tree.label(self, name: Str) -> read Label? { @labels.get(name) }

// Returns the children that haven't been deleted, in the order that they were first defined.
pub fn Tree.children(self, id: NodeId) -> List<NodeId> {
  claim every child: NodeId {
    result.has(child) == (@is_live(child) and @nodes[child].parent == id)
  }

  @nodes[id].children.values().filter(child => @nodes[child].deleted_at is none)
}

pub fn Tree.child(self, id: NodeId, name: Str) -> NodeId? {
  claim every child: NodeId {
    (result == child)
      == (@is_live(child) and @nodes[child].parent == id and @nodes[child].name == name)
  }

  child = try @nodes[id].children.get(name)
  if @nodes[child].deleted_at is none { child } else { none }
}

// Returns `top` and all that's below it, with each node before its children.
pub fn Tree.subtree(self, top: NodeId) -> List<NodeId> {
  proved require @is_live(top)
  claim every id: NodeId { result.has(id) == (@is_live(id) and @is_within(id, top)) }
  claim every at, id in result {
    id == top or (@nodes[id].parent is some(parent) and result[..at].has(parent))
  }

  var found = List<NodeId>(), pending: List<NodeId> = [top]
  while pending.pop() is some(id) {
    invariant every each in found { @is_live(each) and @is_within(each, top) }
    invariant every each in pending { @is_live(each) and @is_within(each, top) }
    invariant every each in pending {
      each == top or (@nodes[each].parent is some(parent) and found.has(parent))
    }

    invariant every at, each in found {
      each == top or (@nodes[each].parent is some(parent) and found[..at].has(parent))
    }

    invariant every each: NodeId {
      if each == top
          or (@is_live(each) and @nodes[each].parent is some(parent) and found.has(parent)) {
        found.has(each) or pending.has(each)
      }
    }

    found.push(id)
    pending.append(@children(id).reversed())
  }

  prove every id: NodeId {
    if @is_live(id) and @is_within(id, top) { found.has(id) }
  } by {
    reaches_all(self, found, top, id)
  }

  found
}

// A list that has `top`, and every child of a node that it has, has all that's below `top`.
proof fn reaches_all(tree: Tree, found: [NodeId], top: NodeId, id: NodeId) {
  require found.has(top), tree.is_live(id), tree.is_within(id, top)
  require every each: NodeId {
    if tree.is_live(each) and tree.nodes[each].parent is some(parent) and found.has(parent) {
      found.has(each)
    }
  }

  decreases Int(id)
  claim found.has(id)

  if id != top and tree.nodes[id].parent is some(parent) { reaches_all(tree, found, top, parent) }
}

// Returns the nodes of the merged tree, each before its children.
pub fn Tree.live_nodes(self) -> List<NodeId> {
  claim every id: NodeId { result.has(id) == @is_live(id) }
  claim every at, id in result {
    if @nodes[id].parent is some(parent) { result[..at].has(parent) }
  }

  prove every id: NodeId {
    if @has(id) { @is_within(id, @root()) }
  } by {
    is_within_root(self, id)
  }

  @subtree(@root())
}

pub proof fn is_within_root(tree: Tree, id: NodeId) {
  require tree.has(id)
  decreases Int(id)
  claim tree.is_within(id, tree.root())

  if tree.nodes[id].parent is some(parent) { is_within_root(tree, parent) }
}

pub fn Tree.is_below(self, id: NodeId, ancestor: NodeId) -> Bool {
  claim result == (id != ancestor and @is_within(id, ancestor))

  var current = id
  while @nodes[current].parent is some(parent) {
    invariant (id != ancestor and @is_within(id, ancestor))
      == (current != ancestor and @is_within(current, ancestor))

    if parent == ancestor { return true }
    current = parent
  }

  false
}

pub fn Tree.path(self, id: NodeId) -> Text {
  var names = List<Str>(), current = id
  while @nodes[current].parent is some(parent) {
    names.push(@nodes[current].name)
    current = parent
  }

  "/" + names.reversed().join("/")
}

// Whether every node but these is as it was in `before`, as are the reservations and each record
// of a deletion.
pub spec fn Tree.has_kept_others(self, before: Tree, changed: [NodeId]) -> Bool {
  @nodes.size >= before.nodes.size
    and @reservations == before.reservations
    and (every id: NodeId, node in @nodes {
      changed.has(id) or (before.has(id) and identical(node, before.nodes[id]))
    })
    and every name: Text { @label_deleted_at(name) == before.label_deleted_at(name) }
}

// Whether one node's property of this name is all that differs from `before`.
pub spec fn Tree.has_only_changed(self, before: Tree, id: NodeId, name: Str) -> Bool {
  @has(id)
    and before.has(id)
    and @has_kept_others(before, [id])
    and identical(@nodes[id], Node {
      ..before.nodes[id],
      properties: @nodes[id].properties,
      deleted_properties: @nodes[id].deleted_properties,
    })
    and every other: Text {
      other == name
        or (@nodes[id].properties.get(other) == before.nodes[id].properties.get(other)
          and @nodes[id].deleted_properties.get(other)
            == before.nodes[id].deleted_properties.get(other))
    }
}

// Whether the node remembers that this property of `before` was deleted at `at`. If `before` didn't
// have it, any earlier deletion is still the one to blame.
pub spec fn Node.remembers(self, before: Node, name: Str, at: Location) -> Bool {
  if before.properties.get(name) is some(property) {
    @deleted_properties.get(name) is some(deleted)
      and deleted.parts == property.parts
      and deleted.deleted_at == at
  } else {
    @deleted_properties.get(name) == before.deleted_properties.get(name)
  }
}

// Returns the child with this name, which is added if it isn't there.
pub fn Tree.open_child(edit self, parent: NodeId, name: Str) -> NodeId {
  proved require @is_live(parent)
  claim @is_live(result) and @nodes[result].parent == parent and @nodes[result].name == name
  claim @has_kept_others(old self, [parent, result])
  claim identical(@nodes[parent], Node {
    ..(old self).nodes[parent],
    children: @nodes[parent].children,
  })

  // A child that was there is left as it was, and any other starts empty.
  claim if (old self).is_live(result) {
    identical(@nodes[result], (old self).nodes[result])
  } else {
    @nodes[result].properties.is_empty()
      and @nodes[result].labels.is_empty()
      and every id: NodeId, node in @nodes {
        if node.parent == result { not @is_live(id) }
      }
  }

  claim if (old self).has(result) {
    identical(@nodes[result].deleted_properties, (old self).nodes[result].deleted_properties)
  } else {
    @nodes[result].deleted_properties.is_empty()
  }

  if @nodes[parent].children.get(name) is some(child) {
    @nodes[child].deleted_at = none
    return child
  }

  @nodes.push(Node { name, parent })
  child = NodeId.at(@nodes, @nodes.size - 1)
  @nodes[parent].children[name] = child
  child
}

pub fn Tree.add_label(edit self, id: NodeId, label: Name) {
  proved require @is_live(id)
  claim every name: Text {
    @nodes[id].has_label(name) == (name == label.text or (old self).nodes[id].has_label(name))
  }

  claim @has_kept_others(old self, [id])
  claim identical(@nodes[id], Node { ..(old self).nodes[id], labels: @nodes[id].labels })

  if @nodes[id].labels.any(each => each.text == label.text) { return }
  @nodes[id].labels.push(label)
  @labels.get_or_insert(label.text, Label {}).holders.push(id)
}

pub fn Tree.set_property(edit self, id: NodeId, name: Name, take parts: List<Part>) {
  proved require @is_live(id)
  claim @nodes[id].properties.get(name.text) == Property { parts: old parts, at: name.at }
  claim @has_only_changed(old self, id, name.text)
  claim identical(@nodes[id].deleted_properties, (old self).nodes[id].deleted_properties)

  @nodes[id].properties[name.text] = Property { parts, at: name.at }
}

// Returns false if the node has no such property.
pub fn Tree.delete_property(edit self, id: NodeId, name: Str, at: Location) -> Bool {
  claim result == (old self).nodes[id].properties.has(name)
  claim not @nodes[id].properties.has(name)
  claim @nodes[id].remembers((old self).nodes[id], name, at)
  claim @has_only_changed(old self, id, name)

  property = @nodes[id].properties.get(name) else return false
  @nodes[id].deleted_properties[name] = DeletedProperty { parts: property.parts, deleted_at: at }
  @nodes[id].properties.retain((key, _) => key != name)
  true
}

// Returns the last deletion that took a node with this label.
pub spec fn Tree.label_deleted_at(self, name: Str) -> Location? { last_deletion(@labels, name) }

spec fn last_deletion(labels: Map<Text, Label>, name: Str) -> Location? {
  (_, at) = try (try labels.get(name)).last_deleted
  at
}

// Deletes a node and all that's below it.
pub fn Tree.delete(edit self, top: NodeId, at: Location) {
  proved require @is_live(top)
  claim fails == (top == @root())
  claim @nodes.size == old @nodes.size and @reservations == old @reservations
  claim every id: NodeId, node in @nodes {
    before = (old self).nodes[id]
    if succeeds and (old self).is_live(id) and (old self).is_within(id, top) {
      node.is_deleted_from(before, at)
        and every label in before.labels { @label_deleted_at(label.text) == at }
    } else {
      identical(node, before)
    }
  }

  // An earlier deletion is still the one to blame for any label that this one didn't take.
  claim every name: Text {
    @label_deleted_at(name) == (old self).label_deleted_at(name)
      or any id: NodeId, before in (old self).nodes {
        (old self).is_within(id, top) and before.has_label(name)
      }
  }

  if top == @root() {
    fail Problem { at, message: "the root node can't be deleted" }
  }

  doomed = @subtree(top)
  for done, id in doomed {
    invariant every each: NodeId, node in @nodes {
      before = (old self).nodes[each]
      if doomed[..done].has(each) {
        node.is_deleted_from(before, at)
          and every label in before.labels { last_deletion(@labels, label.text) == at }
      } else {
        identical(node, before)
      }
    }

    invariant are_holders(@labels, @nodes)

    @nodes[id].deleted_at = at
    @nodes[id].delete_properties(at)
    names = replace(edit @nodes[id].labels, [])
    take_labels(edit @labels, names, id, at)
  }
}

// Whether this is what a deletion leaves of `before`.
pub spec fn Node.is_deleted_from(self, before: Node, at: Location) -> Bool {
  @deleted_at == at
    and @labels.is_empty()
    and @properties.is_empty()
    and (every name: Text { @remembers(before, name, at) })
    and @name == before.name
    and @parent == before.parent
    and identical(@children, before.children)
}

fn Node.delete_properties(edit self, at: Location) {
  claim @properties.is_empty()
  claim every name: Text { @remembers(old self, name, at) }

  for name, property in @properties {
    @deleted_properties[name] = DeletedProperty { parts: property.parts, deleted_at: at }
  }

  @properties.clear()
}

fn take_labels(edit labels: Map<Text, Label>, names: [Name], id: NodeId, at: Location) {
  claim every name: Text { labels.has(name) == (old labels).has(name) }
  claim every name, label in labels {
    (old labels).get(name) is some(before)
      and if names.any(each => each.text == name) {
        label.holders == before.holders.filter(holder => holder != id)
          and label.last_deleted == (id, at)
      } else {
        label == before
      }
  }

  for done, name in names {
    invariant every each: Text { labels.has(each) == (old labels).has(each) }
    invariant every text, label in labels {
      (old labels).get(text) is some(before)
        and if names[..done].any(each => each.text == text) {
          label.holders == before.holders.filter(holder => holder != id)
            and label.last_deleted == (id, at)
        } else {
          label == before
        }
    }

    edit label = labels.get(name.text) else panic("add_label lists every label")
    label.holders.retain(holder => holder != id)
    label.last_deleted = (id, at)
  }
}
