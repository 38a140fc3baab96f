// Compares merging with a plain model, which keeps a flat map from paths to nodes.
import ./helpers { merged, places_in }
import ./merge { Merger }
import ./omit
import ./print_tree
import ./references
import ./source { Problem }
import ./value

// With so few names, steps often meet.
table Place | names: List<Text> {
  a         | ["a"]
  b         | ["b"]
  aa        | ["a", "a"]
  ab        | ["a", "b"]
  aba       | ["a", "b", "a"]
}

type Label = x | y
type Field = p | q
type Target = by_label(Label) | by_path(Place)

type Step =
  | define(Place, Label?)
  | set(Target, Field, Target?)
  | unset(Target, Field)
  | delete(Target)
  | delete_by_name(Place)

fn path_of(names: [Text]) -> Text { "/" + names.join("/") }

fn Target.text(self) -> Text {
  match self {
    :by_label(label) => "&{label.name}"
    :by_path(place) => "&\{{path_of(place.names)}}"
  }
}

fn cell_text(target: Target?) -> Text {
  if target is some(to) { "<{to.text()}>" } else { "<0>" }
}

fn Step.text(self) -> Text {
  match self {
    :define(place, label) => {
      var blocks = place.names.map(name => "{name} \{ ")
      if label is some(given) { blocks[blocks.size - 1].insert(0, "{given.name}: ") }
      "/ \{ {blocks.join("")}{"}; ".repeat(blocks.size + 1)}"
    }
    :set(target, field, to) => "{target.text()} \{ {field.name} = {cell_text(to)}; };"
    :unset(target, field) => "{target.text()} \{ /delete-property/ {field.name}; };"
    :delete(target) => "/delete-node/ {target.text()};"
    :delete_by_name(place) => {
      last = place.names.size - 1
      "&\{{path_of(place.names[..last])}} \{ /delete-node/ {place.names[last]}; };"
    }
  }
}

// Each field has the line that set it. `deleted_on` has the last line that deleted each name.
type ModelNode { names: Set<Text> = Set(), fields: Map<Field, (Target?, Int)> = Map() }
type Model { nodes: Map<Text, ModelNode> = Map(), deleted_on: Map<Text, Int> = Map() }

fn Model.named(self, name: Str) -> List<Text> {
  @nodes.keys().filter(path => @nodes[path].names.has(name))
}

// Returns false, and changes nothing, if the step's target isn't exactly one node.
fn Model.apply(edit self, step: Step, line: Int) -> Bool {
  match step {
    :define(place, label) => {
      for depth in 1..=place.names.size {
        path = path_of(place.names[..depth])
        @nodes.get_or_insert(path, ModelNode {}).names.add("&\{{path}}")
      }

      if label is some(given) { @nodes[path_of(place.names)].names.add("&{given.name}") }
    }
    :set(target, field, to) => {
      [path] = @named(target.text()) else return false
      @nodes[path].fields[field] = (to, line)
    }
    :unset(target, field) => {
      [path] = @named(target.text()) else return false
      _ = @nodes[path].fields.swap_remove(field)
    }
    :delete(target) => {
      [top] = @named(target.text()) else return false
      for path in @nodes.keys().filter(each => "{each}/".starts_with("{top}/")) {
        node = @nodes.swap_remove(path) else panic("it was just listed")
        for name in node.names { @deleted_on[name] = line }
      }
    }
    // The parent has to exist, but a missing child is only a warning.
    :delete_by_name(place) => {
      above = place.names[..place.names.size - 1]
      if not above.is_empty() and not @nodes.has(path_of(above)) { return false }
      _ = @apply(:delete(:by_path(place)), line)
    }
  }

  true
}

fn Model.facts(self) -> List<Text> {
  var facts = List<Text>()
  for path, node in @nodes {
    for name in node.names { facts.push("{path} is {name}") }
    for field, (to, _) in node.fields { facts.push("{path} {field.name} = {cell_text(to)}") }
  }

  facts.sorted()
}

// Returns the lines of each reference to a deleted node, and of its deletion.
fn Model.dangling(self) -> List<Text> {
  var pairs = List<Text>()
  for _, node in @nodes {
    for _, (to, line) in node.fields {
      target = to else continue
      if @named(target.text()).is_empty() and @deleted_on.get(target.text()) is some(deletion) {
        pairs.push("test.dts:{line} test.dts:{deletion}")
      }
    }
  }

  pairs.sorted()
}

// Whether every label and every reference means one node.
fn Model.is_sound(self) -> Bool {
  @nodes.all((_, node) => {
    targets = node.fields.values().filter_map(((to, _)) => to?.text())
    (node.names.keys() + targets).all(name => @named(name).size == 1)
  })
}

fn facts_of(merger: Merger) -> List<Text> {
  var facts = List<Text>()
  for id in merger.tree.subtree(merger.tree.root())[1..] {
    (node, path) = (merger.tree.node(id), merger.tree.path(id))
    facts.push("{path} is &\{{path}}")
    for label in node.labels { facts.push("{path} is &{label.text}") }
    for name, property in node.properties {
      facts.push("{path} {name} = {value.source_text(property.parts)}")
    }
  }

  facts.sorted()
}

fn dangling_in(merger: Merger) -> List<Text> {
  places_in(
    merger,
    references.check(merger.tree).filter(error => error.message.contains("deleted")),
  )
}

// Starting from a board makes most steps valid.
const board: List<Step> = [
  :define(:aba, :x),
  :define(:b, :y),
  :set(:by_label(:y), :p, :by_label(:x)),
]

test "any layers merge as the model says, and the printed tree reads back" (steps: List<Step>) {
  var model = Model {}, lines = List<Text>()
  for step in board + steps {
    if model.apply(step, lines.size + 1) {
      lines.push(step.text())
    } else {
      expect merged(lines.join("\n") + step.text()) fails Problem { .. }
    }
  }

  merger = merged(lines.join("\n"))
  expect facts_of(merger) == model.facts()
  expect dangling_in(merger) == model.dangling()
  expect references.check(merger.tree).is_empty() == model.is_sound()
  expect facts_of(merged(print_tree.source_text(merger.tree))) == model.facts()
}

test "leaving out disabled nodes is refused just if a reference is lost, or else reads back" (
  steps: List<Step>,
  disabled: List<Place>,
) {
  var model = Model {}, lines = List<Text>()
  for step in board + steps {
    // Only a source that passes whole gets as far as leaving anything out.
    var next = copy model
    if next.apply(step, lines.size + 1) and next.is_sound() {
      model = next
      lines.push(step.text())
    }
  }

  // Those that are higher come first, so a deletion's line is that of the highest status.
  for place in disabled.sorted_by(each => each.names.size) {
    if model.apply(:delete(:by_path(place)), lines.size + 1) {
      lines.push("{Target.by_path(place).text()} \{ status = \"disabled\"; };")
    }
  }

  merger = merged(lines.join("\n"))
  kept = omit.checked_tree(merger.tree) catch omit.BrokenReferences { errors } {
    expect not model.is_sound()
    expect places_in(merger, errors) == model.dangling()
    return
  }

  again = merged(print_tree.source_text(kept))
  expect model.is_sound()
  expect facts_of(again) == model.facts() and references.check(again.tree).is_empty()
}
