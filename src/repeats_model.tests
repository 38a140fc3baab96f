// Compares the check for names that are written twice with a plain model, across any includes.
import server/scenarios { run_command, write_file }
import ./runs { with_tool }

type Name = a | b

type Step =
  | property(Name)
  | empty_child(Name)
  | delete_property(Name)
  | delete_child(Name)
  | empty_include
  | begin_child(Name)
  | begin_include
  | end

// One pair of braces, or the top of an included file. Its id is the line that began it.
type Scope { id: Int, file: Text, node: List<Name>, is_braces: Bool }

// A name that's written or deleted. `subject` says which node's, and whether it's a child.
type Event { is_deletion: Bool, subject: (List<Name>, Name, Bool), scope: Int, place: Text }

// `line` counts the lines of all the files, and `events` is in the order that they're applied.
type Model {
  files: Map<Text, List<Text>> = Map.of_pairs([("top", ["/ \{"])]),
  scopes: List<Scope> = [Scope { id: 0, file: "top", node: [], is_braces: true }],
  line: Int = 0,
  events: List<Event> = [],
}

fn Model.scope(self) -> Scope { @scopes.last() else panic("the root is closed last") }

fn Model.write(edit self, text: Str) {
  @files[@scope().file].push(text)
  @line += 1
}

fn Model.write_event(edit self, text: Str, name: Name, is_child: Bool) {
  @write(text)
  scope = @scope()
  @events.push(Event {
    is_deletion: text.starts_with("/delete"),
    subject: (scope.node, name, is_child),
    scope: scope.id,
    place: "{scope.file}:{@files[scope.file].size}:1",
  })
}

fn Model.close(edit self) {
  if @scope().is_braces { @write("};") }
  _ = @scopes.pop()
}

fn Model.apply(edit self, step: Step) {
  match step {
    :property(name) => @write_event("{name.name};", name, false)
    :empty_child(name) => @write_event("{name.name} \{};", name, true)
    :delete_property(name) => @write_event("/delete-property/ {name.name};", name, false)
    :delete_child(name) => @write_event("/delete-node/ {name.name};", name, true)
    :empty_include => @write(`/include/ "empty"`)
    :begin_child(name) => {
      @write_event("{name.name} \{", name, true)
      @scopes.push(Scope { ..@scope(), id: @line, node: @scope().node + [name], is_braces: true })
    }
    :begin_include => {
      file = "part{@files.size}"
      @write("/include/ \"{file}\"")
      @files[file] = []
      @scopes.push(Scope { ..@scope(), id: @line, file, is_braces: false })
    }
    :end => if @scopes.size > 1 { @close() }
  }
}

// Returns the error for each pair of places that breaks the rule.
fn Model.errors(self) -> List<Text> {
  var errors = List<Text>()
  for second_at, second in @events {
    for first_at, first in @events[..second_at] {
      if first.scope != second.scope or first.subject != second.subject { continue }
      span = @events[first_at..second_at + 1]
      if span.any(event => event.is_deletion and event.subject == first.subject) { continue }
      errors.push(
        "{second.place}: error: '{second.subject.1.name}' is defined twice in one block\n"
          + "{first.place}: note: it was first defined here\n"
      )
    }
  }

  errors
}

fn expect_as_modeled(steps: [Step]) {
  var model = Model {}
  for step in steps { model.apply(step) }
  while not model.scopes.is_empty() { model.close() }

  write_file("empty", "")
  for file, lines in model.files { write_file(file, lines.join("\n")) }
  outcome = run_command("top")
  if model.errors().is_empty() {
    expect outcome.exit_code == 0
  } else {
    expect outcome.exit_code == 2 and outcome.stdout == ""
    expect model.errors().any(error => outcome.stderr.ends_with(error))
  }
}

type Steps = List<Step> where it.size <= 8

test "a name that's written twice is refused just if no deletion of it comes between" (
  before: Steps,
  included: Steps,
  after: Steps,
) with scenarios {
  with_tool(() => {
    // Any steps soon have a repeat, so each part is also tried between the same two names.
    expect_as_modeled(before + [:begin_include] + included + [:end] + after)
    for twice in [Step.property(:a), :empty_child(:a)] {
      expect_as_modeled([twice, :begin_include] + included + [:end, twice])
    }
  })
}

// Returns the steps inside includes and children, which `wrappers` begins.
fn wrapped(wrappers: [Step], steps: [Step]) -> List<Step> {
  wrappers + steps + wrappers.map(_ => Step.end)
}

test "each kind of deletion, at each depth, excuses only its own name" with scenarios {
  twice = each(Step.property(:a), :empty_child(:a))
  nestings: List<List<Step>> = [
    [],
    [:begin_include],
    [:begin_include, :begin_include],
    [:begin_include, :begin_child(:a)],
  ]
  outside = nestings[each(0..nestings.size)]
  betweens: List<List<Step>> = [
    [:delete_property(:a)],
    [:delete_child(:a)],
    [:delete_property(:b), :delete_child(:b)],
    [:delete_property(:a), :delete_child(:a), :property(:a), :empty_child(:a)],
  ]

  with_tool(() => {
    for inside in nestings {
      for between in betweens {
        pair = [twice] + wrapped(inside, between) + [:empty_include, twice]
        expect_as_modeled(wrapped(outside, pair))

        // One deletion doesn't excuse a third as well.
        expect_as_modeled(wrapped(outside, pair + [:empty_include, twice]))
      }
    }
  })
}
