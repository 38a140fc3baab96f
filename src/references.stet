// Checks the references and labels that remain once every layer has been applied.
import ./source { Problem }
import ./string_path
import ./tree { NodeId, Property, Tree }
import ./value { Reference }

// Returns an error for each reference that doesn't name exactly one node, and for each label that's
// on more than one.
pub fn check(tree: Tree) -> List<Problem> {
  var errors = List<Problem>(), checked_labels = Set<Text>()
  for id in tree.subtree(tree.root()) {
    for label in tree.node(id).labels {
      if checked_labels.has(label.text) { continue }
      checked_labels.add(label.text)
      if problem_with(tree, Reference { target: :label(label.text), at: label.at }) is some(error) {
        errors.push(error)
      }
    }

    for name, property in tree.node(id).properties {
      for error in problems_in(tree, id, name, property) {
        errors.push(Problem { ..error, message: "{error.message}, in '{name}' of {tree.path(id)}" })
      }
    }
  }

  errors
}

fn problem_with(tree: Tree, reference: Reference) -> Problem? {
  _ = tree.resolve(reference) catch problem { return problem }
  none
}

fn problems_in(tree: Tree, holder: NodeId, name: Str, property: Property) -> List<Problem> {
  var problems = List<Problem>()
  for part in property.parts {
    match part {
      :path_of(reference) => if problem_with(tree, reference) is some(problem) {
        problems.push(problem)
      }
      :array(_, cells) => for cell in cells {
        :phandle_of(reference) = cell else continue
        if problem_with(tree, reference) is some(problem) { problems.push(problem) }
      }
      :string(bytes) => {
        problems.push(
          string_path.problem_with(tree, holder, name, bytes, property.at) else continue
        )
      }
      :bytes(_) => {}
    }
  }

  problems
}
