// Checks the references and labels that remain once every layer has been applied.
import ./console
import ./lookup { shows_both }
import ./source { Location, Problem }
import ./string_path
import ./tree { Node, NodeId, Property, Tree }
import ./value { Part, Reference, Target }

// Whether the target stands for one node of the merged tree, and no more.
spec fn is_clear(tree: Tree, target: Target) -> Bool {
  any id: NodeId { lookup.is_only_named(tree, id, target) }
}

// Whether nothing in this part of a value refers to a node that's missing, deleted or ambiguous.
// `holder` and `name` say which property it's in.
spec fn is_sound_part(tree: Tree, holder: NodeId, name: Str, part: Part) -> Bool {
  match part {
    :path_of(reference) => is_clear(tree, reference.target)
    :array(_, cells) => every cell in cells {
      if cell is :phandle_of(reference) { is_clear(tree, reference.target) }
    }
    :string(bytes) => not console.has_lost_alias(tree, holder, name, bytes)
      and every place: Location {
        not string_path.was_deleted_at(tree, holder, name, bytes, place)
      }
    :bytes(_) => true
  }
}

spec fn has_sound_values(tree: Tree, id: NodeId) -> Bool {
  every name, property in tree.node(id).properties {
    every part in property.parts { is_sound_part(tree, id, name, part) }
  }
}

spec fn has_own_labels(tree: Tree, id: NodeId) -> Bool {
  every label in tree.node(id).labels { is_clear(tree, :label(label.text)) }
}

pub spec fn is_sound(tree: Tree) -> Bool {
  every id: NodeId {
    if tree.is_live(id) { has_sound_values(tree, id) and has_own_labels(tree, id) }
  }
}

// Whether this part of a value has a reference at `at` that the deletion at `deleted_at` broke.
spec fn dangles_in_part(
  tree: Tree,
  holder: NodeId,
  name: Str,
  set_at: Location,
  part: Part,
  at: Location,
  deleted_at: Location,
) -> Bool {
  match part {
    :path_of(reference) =>
      reference.at == at and lookup.was_deleted_at(tree, reference.target, deleted_at)
    :array(_, cells) => any cell in cells {
      cell is :phandle_of(reference)
        and reference.at == at
        and lookup.was_deleted_at(tree, reference.target, deleted_at)
    }
    :string(bytes) => set_at == at
      and (string_path.was_deleted_at(tree, holder, name, bytes, deleted_at)
        or console.lost_alias_at(tree, holder, name, bytes, deleted_at))
    :bytes(_) => false
  }
}

spec fn dangles_in(tree: Tree, id: NodeId, at: Location, deleted_at: Location) -> Bool {
  any name, property in tree.node(id).properties {
    any part in property.parts {
      dangles_in_part(tree, id, name, property.at, part, at, deleted_at)
    }
  }
}

spec fn reports(errors: [Problem], at: Location, deleted_at: Location) -> Bool {
  any error in errors { shows_both(error, at, deleted_at) }
}

spec fn reports_all(
  errors: [Problem],
  tree: Tree,
  id: NodeId,
  name: Str,
  property: Property,
) -> Bool {
  every part in property.parts {
    every at: Location, deleted_at: Location {
      if dangles_in_part(tree, id, name, property.at, part, at, deleted_at) {
        reports(errors, at, deleted_at)
      }
    }
  }
}

// Returns an error for each reference that doesn't name exactly one node, for each label that's on
// more than one, and for each console whose alias was deleted.
pub fn check(tree: Tree) -> List<Problem> {
  claim result.is_empty() == is_sound(tree)
  claim every id: NodeId, at: Location, deleted_at: Location {
    if tree.is_live(id) and dangles_in(tree, id, at, deleted_at) { reports(result, at, deleted_at) }
  }

  var errors = List<Problem>(), checked_labels = Set<Text>()
  ids = tree.live_nodes()
  for done, id in ids {
    invariant errors.is_empty()
      == every each in ids[..done] { has_sound_values(tree, each) and has_own_labels(tree, each) }
    invariant if errors.is_empty() {
      every name in checked_labels { is_clear(tree, :label(name)) }
    }

    invariant every each in ids[..done] {
      every at: Location, deleted_at: Location {
        if dangles_in(tree, each, at, deleted_at) { reports(errors, at, deleted_at) }
      }
    }

    errors.append(label_errors(tree, id, edit checked_labels))
    errors.append(value_errors(tree, id))
  }

  errors
}

// Skips the labels in `checked`, so that each is reported once.
fn label_errors(tree: Tree, id: NodeId, edit checked: Set<Text>) -> List<Problem> {
  claim result.is_empty() == every label in tree.node(id).labels {
    (old checked).has(label.text) or is_clear(tree, :label(label.text))
  }

  claim every name in checked { (old checked).has(name) or tree.node(id).has_label(name) }

  var errors = List<Problem>()
  labels = tree.node(id).labels
  for done, label in labels {
    invariant every name: Text {
      checked.has(name)
        == ((old checked).has(name) or any each in labels[..done] { each.text == name })
    }

    if checked.has(label.text) { continue }
    checked.add(label.text)
    if problem_with(tree, Reference { target: :label(label.text), at: label.at }) is some(error) {
      errors.push(error)
    }
  }

  errors
}

fn value_errors(tree: Tree, id: NodeId) -> List<Problem> {
  claim result.is_empty() == has_sound_values(tree, id)
  claim every name, property in tree.node(id).properties {
    reports_all(result, tree, id, name, property)
  }

  var errors = List<Problem>()
  for name, property in tree.node(id).properties {
    errors.append(property_errors(tree, id, name, property))
  }

  errors
}

fn property_errors(tree: Tree, id: NodeId, name: Str, property: Property) -> List<Problem> {
  claim result.is_empty() == every part in property.parts { is_sound_part(tree, id, name, part) }
  claim reports_all(result, tree, id, name, property)

  var errors = List<Problem>()
  for done, part in property.parts {
    // Without this, only a long search finds the proof.
    invariant every each in property.parts[..done] {
      every at: Location, deleted_at: Location {
        if dangles_in_part(tree, id, name, property.at, each, at, deleted_at) {
          reports(errors, at, deleted_at)
        }
      }
    }

    errors.append(problems_in(tree, id, name, property.at, part))
  }

  errors.map(error => Problem {
    ..error,
    message: "{error.message}, in '{name}' of {tree.path(id)}",
  })
}

fn problems_in(
  tree: Tree,
  holder: NodeId,
  name: Str,
  set_at: Location,
  part: Part,
) -> List<Problem> {
  claim result.is_empty() == is_sound_part(tree, holder, name, part)
  claim every at: Location, deleted_at: Location {
    if dangles_in_part(tree, holder, name, set_at, part, at, deleted_at) {
      reports(result, at, deleted_at)
    }
  }

  match part {
    :path_of(reference) => [problem_with(tree, reference) else return []]
    :array(_, cells) => {
      var problems = List<Problem>()
      for done, cell in cells {
        invariant every each in cells[..done] {
          if each is :phandle_of(reference) {
            every place: Location {
              if lookup.was_deleted_at(tree, reference.target, place) {
                reports(problems, reference.at, place)
              }
            }
          }
        }

        :phandle_of(reference) = cell else continue
        if problem_with(tree, reference) is some(problem) { problems.push(problem) }
      }

      problems
    }
    :string(bytes) => {
      var problems = List<Problem>()
      if string_path.problem_with(tree, holder, name, bytes, set_at) is some(problem) {
        problems.push(problem)
      }

      if console.lost_alias(tree, holder, name, bytes, set_at) is some(problem) {
        problems.push(problem)
      }

      problems
    }
    :bytes(_) => []
  }
}

fn problem_with(tree: Tree, reference: Reference) -> Problem? {
  claim (result is none) == is_clear(tree, reference.target)
  claim every place: Location {
    if lookup.was_deleted_at(tree, reference.target, place) {
      result is some(problem) and shows_both(problem, reference.at, place)
    }
  }

  _ = lookup.resolve(tree, reference) catch problem { return problem }
  none
}
