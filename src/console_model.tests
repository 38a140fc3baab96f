// Compares the errors about aliases and consoles with a plain model's, after any layers.
import ./helpers { merged, places_in }
import ./references

type Uart = a | b
type Alias = s0 | s1
type Spelling = label | phandle | path | string | short_string

table Port | property: Str {
  output   | "stdout-path"
  input    | "stdin-path"
  legacy   | "linux,stdout-path"
}

// What follows the alias in a console's value.
table Ending | text: Str {
  bare       | `"`
  options    | `:9600/8"`
  child      | `/port:9600"`
  more       | `", "other"`
}

type Step =
  | define_uart(Uart, is_labeled: Bool)
  | delete_uart(Uart)
  | set_alias(Alias, Uart, Spelling)
  | unset_alias(Alias)
  | delete_aliases
  | set_console(Port, Alias, Ending)
  | unset_console(Port)

fn Spelling.text(self, uart: Uart) -> Text {
  match self {
    :label => "&{uart.name}"
    :phandle => "<&{uart.name}>"
    :path => "&\{/{uart.name}@0}"
    :string => "\"/{uart.name}@0\""
    :short_string => "\"/{uart.name}:9600\""
  }
}

// Returns what the step writes inside the root's braces.
fn Step.text(self) -> Text {
  match self {
    :define_uart(uart, true) => "{uart.name}: {uart.name}@0 \{};"
    :define_uart(uart, false) => "{uart.name}@0 \{};"
    :delete_uart(uart) => "/delete-node/ {uart.name}@0;"
    :set_alias(alias, uart, spelling) => "aliases \{ {alias.name} = {spelling.text(uart)}; };"
    :unset_alias(alias) => "aliases \{ /delete-property/ {alias.name}; };"
    :delete_aliases => "/delete-node/ aliases;"
    :set_console(port, alias, ending) =>
      "chosen \{ {port.property} = \"{alias.name}{ending.text}; };"
    :unset_console(port) => "chosen \{ /delete-property/ {port.property}; };"
  }
}

// The Ints are line numbers. Each map of deletions has only what's gone now.
type Model {
  deleted_nodes: Map<Uart, Int> = Map(),
  deleted_labels: Map<Uart, Int> = Map(),
  deleted_aliases: Map<Alias, Int> = Map(),
  aliases: Map<Alias, (Uart, Spelling, Int)> = Map(),  // the last value, even of one that's gone
  consoles: Map<Port, (Alias, Int)> = Map(),
}

fn Model.apply(edit self, step: Step, line: Int) {
  match step {
    :define_uart(uart, is_labeled) => {
      _ = @deleted_nodes.swap_remove(uart)
      if is_labeled { _ = @deleted_labels.swap_remove(uart) }
    }
    :delete_uart(uart) => {
      if not @deleted_nodes.has(uart) { @deleted_nodes[uart] = line }
      if not @deleted_labels.has(uart) { @deleted_labels[uart] = line }
    }
    :set_alias(alias, uart, spelling) => {
      @aliases[alias] = (uart, spelling, line)
      _ = @deleted_aliases.swap_remove(alias)
    }
    :unset_alias(alias) => if @aliases.has(alias) and not @deleted_aliases.has(alias) {
      @deleted_aliases[alias] = line
    }
    :delete_aliases => for alias in Alias.all { @apply(:unset_alias(alias), line) }
    :set_console(port, alias, _) => @consoles[port] = (alias, line)
    :unset_console(port) => _ = @consoles.swap_remove(port)
  }
}

// Returns the line that deleted what the alias's last value means, if that's gone.
fn Model.lost_uart(self, alias: Alias) -> List<Int> {
  (uart, spelling, _) = @aliases[alias]
  deletions = if spelling is :label | :phandle { @deleted_labels } else { @deleted_nodes }
  [deletions.get(uart) else return []]
}

// Returns the lines that each error has to give.
fn Model.errors(self) -> List<List<Int>> {
  var errors = List<List<Int>>()
  for alias, (_, _, line) in @aliases {
    if not @deleted_aliases.has(alias) and not @lost_uart(alias).is_empty() {
      errors.push([line] + @lost_uart(alias))
    }
  }

  for _, (alias, line) in @consoles {
    deletion = @deleted_aliases.get(alias) else continue
    errors.push([line, deletion] + @lost_uart(alias))
  }

  errors
}

test "after any layers, a console is refused just if its alias is gone" (steps: List<Step>) {
  board: List<Step> = [
    :define_uart(:a, true),
    :define_uart(:b, true),
    :set_alias(:s0, :a, :label),
    :set_console(:output, :s0, :options),
  ]

  var model = Model {}, lines = List<Text>()
  for step in board + steps {
    lines.push("/ \{ {step.text()} };")
    model.apply(step, lines.size)

    merger = merged(lines.join("\n"))
    expected = model.errors().map(error => error.map(line => "test.dts:{line}").join(" "))
    expect places_in(merger, references.check(merger.tree)) == expected.sorted()
  }
}
