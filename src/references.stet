// Checks the references and labels that remain once every layer has been applied.
import ./source { Problem }
import ./tree { NodeId, Property, Tree }
import ./value { Reference }

// Returns an error for each reference that doesn't name exactly one node, and for each label that's
// on more than one.
pub fn check(tree: Tree) -> List<Problem> {
  var errors = List<Problem>(), checked_labels = Set<Text>()
  for id in tree.subtree(tree.root()) {
    for label in tree.node(id).labels {
      if checked_labels.has(label.text) { continue }
      checked_labels.add(label.text)
      if problem_with(tree, Reference { target: :label(label.text), at: label.at }) is some(error) {
        errors.push(error)
      }
    }

    for name, property in tree.node(id).properties {
      for reference in references_in(tree, id, property) {
        error = problem_with(tree, reference) else continue
        errors.push(Problem { ..error, message: "{error.message}, in '{name}' of {tree.path(id)}" })
      }
    }
  }

  errors
}

fn problem_with(tree: Tree, reference: Reference) -> Problem? {
  _ = tree.resolve(reference) catch problem { return problem }
  none
}

fn references_in(tree: Tree, node: NodeId, property: Property) -> List<Reference> {
  var references = List<Reference>()
  for part in property.parts {
    match part {
      :path_of(reference) => references.push(reference)
      :array(_, cells) => for cell in cells {
        if cell is :phandle_of(reference) { references.push(reference) }
      }
      // An alias is a reference even as a string. But a string may shorten a node's name, so one
      // that matches nothing isn't an error.
      :string(bytes) => if tree.child(tree.root(), "aliases") == node {
        path = bytes.utf8_lossy()
        if path.starts_with("/") and tree.ever_at(path) is not none {
          references.push(Reference { target: :path(path), at: property.at })
        }
      }
      :bytes(_) => {}
    }
  }

  references
}
