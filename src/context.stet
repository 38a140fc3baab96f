// What lasts from one file of a run to the next, other than the tree.
import ./macro { Macro }
import ./source { Note, Problem, Sources }

pub data Context {
  sources: Sources = Sources.new(),
  warnings: List<Problem> = [],
  macros: Map<Text, Frozen<Macro>> = Map(),
  has_directives: Bool = false,
}

pub fn Context.define(edit self, take macro: Macro) {
  if @macros.get(macro.name) is some(earlier) and not earlier.means_same_as(macro) {
    @warnings.push(Problem {
      at: macro.at,
      message: "'{macro.name}' is redefined",
      notes: [Note { at: earlier.at, message: "it was defined differently here" }],
    })
  }

  name = copy macro.name
  @macros[name] = Frozen.of(macro)
}

pub fn Context.undefine(edit self, name: Str) { _ = @macros.swap_remove(name) }
