// The command: reads the arguments and files, prints the results and chooses the exit code.
import cli
import io
import ./files
import ./findings { Findings }
import ./merge { Merger }
import ./omit
import ./print_tree
import ./references
import ./report
import ./source { Problem, Sources }
import ./string_path

const exit_overlap: u8 = 1
const exit_trouble: u8 = 2

// Merges devicetree source files, and prints the final tree, an address map and any overlaps
// between enabled devices. Exits with 1 if there's an overlap, and with 2 after an error.
data Options {
  files: Files,             // a product's source, and any more layers to apply on top of it
  include: List<cli.File>,  // also look for included files in this folder
  define: List<Text>,       // define a macro before the first file, as 1 if it has no value
  only: Section?,           // print just this part
  allow_nested: Bool,       // let a device lie inside the reg of a node above it
  omit_disabled: Bool,      // leave disabled nodes, and all below them, out of the tree and the map
}

type Section = tree | map | overlaps

type Files = List<cli.File> where it.size > 0

Options is cli.Cli {
  files as "FILE",
  include as "-I --include DIR",
  define as "-D --define NAME[=VALUE]",
  only as "--only"
}

fn print_problems(sources: Sources, warnings: [Problem], errors: [Problem]) {
  for warning in warnings { io.print_error(sources.describe(:warning, warning)) }
  for error in errors { io.print_error(sources.describe(:error, error)) }
}

// Returns the errors in the source, if there are any.
fn merge_files(edit merger: Merger, definitions: [Text], paths: Files) -> List<Problem> {
  proved require not merger.has_opened_node
  claim if succeeds and result.is_empty() { references.is_sound(merger.tree) }

  // A source only passes if some node's braces were really applied to the tree.
  claim if succeeds and result.is_empty() { Merger.apply_block returned _ }

  // All of the bad references are returned, and only a mistake in a -D or a file, or a source with
  // nothing in it, comes before them.
  claim if succeeds {
    (last references.check returned errors and result == errors)
      or Merger.apply_file failed _
      or Merger.apply_block never returned _
  }

  for text in definitions {
    merger.context.define_option(text) catch Problem(problem) { return [problem] }
  }

  for path in paths {
    invariant merger.has_opened_node == (Merger.apply_block returned _)

    merger.apply_file(files.read(path.path())) catch Problem(problem) { return [problem] }
  }

  if not merger.has_opened_node {
    message = "there's nothing to check, since no file of this run opens a node"
    return [Problem { at: merger.context.sources.start(), message }]
  }

  references.check(merger.tree)
}

spec fn exit_code_for(found: Findings) -> Int {
  if not found.map.errors.is_empty() { 2 } else if found.overlaps.is_empty() { 0 } else { 1 }
}

fn run(options: Options) -> u8 {
  // A bad reference stops the run before it looks at any address.
  claim findings.of.calls.size <= 1
  claim before findings.of(board, allows_nested) {
    references.is_sound(board) and allows_nested == options.allow_nested
  }

  // Every error in the source is passed on, and a source with none has its addresses checked.
  claim after merge_files returned errors { print_problems(errors: errors) called }
  claim after merge_files returned errors { not errors.is_empty() or findings.of called }

  // Nothing is printed after an error, and the report is written from all of the findings.
  claim never uses Stdout except [io.with_stdout]
  claim before io.with_stdout(_) {
    last findings.of returned found and found.map.errors.is_empty()
  }

  claim before print_tree.source_text(printed) {
    references.is_sound(printed)
      and last findings.of(board, _) returned _
      and if options.omit_disabled {
        omit.is_enabled_part(printed, board)
      } else {
        identical(printed, board)
      }
  }

  claim before report.address_map(_, _, regions) {
    last findings.of returned found
      and regions
        == if options.omit_disabled {
          found.map.regions.filter(region => region.is_enabled)
        } else {
          found.map.regions
        }
  }

  claim before report.overlaps(_, _, regions, overlaps) {
    last findings.of returned found and regions == found.map.regions and overlaps == found.overlaps
  }

  claim if succeeds and result != 2 { io.with_stdout returned _ }
  claim if succeeds {
    if omit.checked_tree failed _ or findings.of never called {
      result == 2
    } else {
      last findings.of returned found and result == exit_code_for(found)
    }
  }

  // Only a tree that's to be printed without its disabled nodes can be refused for that, and then
  // nothing is printed, and any overlaps are still reported.
  claim before omit.checked_tree(_) {
    options.omit_disabled and (options.only is none or options.only == :tree)
  }

  claim omit.checked_tree never failed _ or io.with_stdout never called
  claim omit.checked_tree never failed _
    or report.overlaps called
    or (last findings.of returned found and found.overlaps.is_empty())

  var merger = Merger { include_folders: options.include.map(folder => folder.path().display()) }
  errors = merge_files(edit merger, options.define, options.files)
  (board, sources) = (merger.tree, merger.context.sources)
  print_problems(sources, merger.context.warnings, errors)
  if not errors.is_empty() { return exit_trouble }

  Findings { map, overlaps } = findings.of(board, options.allow_nested)
  print_problems(sources, string_path.missing_aliases(board) + map.warnings, map.errors)
  if not map.errors.is_empty() { return exit_trouble }

  shown = Section.all.filter(section => options.only is none or options.only == section)
  texts = shown.map(section => match section {
    :tree if options.omit_disabled => print_tree.source_text(omit.checked_tree(board))
    :tree => print_tree.source_text(board)
    :map if options.omit_disabled => {
      report.address_map(board, sources, map.regions.filter(region => region.is_enabled))
    }
    :map => report.address_map(board, sources, map.regions)
    :overlaps => report.overlaps(board, sources, map.regions, overlaps)
  }) catch omit.BrokenReferences { errors: broken } {
    print_problems(sources, [], broken)

    // Refusing the tree mustn't hide an overlap.
    if not overlaps.is_empty() {
      io.print_error(report.overlaps(board, sources, map.regions, overlaps).trim_end())
    }

    return exit_trouble
  }

  io.with_stdout(add => add(texts.join("\n")))
  if overlaps.is_empty() { 0 } else { exit_overlap }
}

fn main() -> u8 {
  claim after cli.read<Options> returned options { run(options) called }
  claim every run(_) returned code { result == code }
  claim if run failed _ { result == 2 }

  options = cli.read<Options>("dtcombine") catch e { return cli.report(e) }
  run(options) catch e { io.report(exit_trouble, "dtcombine: {e}") }
}
