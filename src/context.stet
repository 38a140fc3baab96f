// What lasts from one file of a run to the next, other than the tree.
import ./files { Identity }
import ./macro { Macro }
import ./source { Note, Problem, Sources }

pub data Context {
  sources: Sources = Sources.new(),
  warnings: List<Problem> = [],
  macros: Map<Text, Frozen<Macro>> = Map(),
  read_once: Set<Identity> = Set(),  // the files that have said #pragma once
  changes: Int = 0,                  // to those two, which decide how a file is read
  has_directives: Bool = false,      // a plain #include isn't one
}

pub fn Context.define(edit self, take defined: Macro) {
  match @macros.get(defined.name) {
    none => @changes += 1
    some(earlier) => if not earlier.means_same_as(defined) {
      @changes += 1
      @warnings.push(Problem {
        at: defined.at,
        message: "'{defined.name}' is redefined",
        notes: [Note { at: earlier.at, message: "it was defined differently here" }],
      })
    }
  }

  name = copy defined.name
  @macros[name] = Frozen.of(defined)
}

// Obeys a -D.
pub fn Context.define_option(edit self, text: Str) {
  at = @sources.add_option("-D {text}")
  @define(macro.parse_option(text, at))
}

pub fn Context.undefine(edit self, name: Str) {
  if @macros.swap_remove(name) is not none { @changes += 1 }
}

pub fn Context.mark_once(edit self, file: Identity) {
  if not @read_once.has(file) { @changes += 1 }
  @read_once.add(file)
}
