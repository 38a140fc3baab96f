// The command: reads the arguments, takes each step in turn, and chooses the exit code.
import cli
import io
import ./findings { Findings }
import ./omit
import ./output { Request, Section }
import ./print_tree
import ./product
import ./references
import ./report

const exit_overlap: u8 = 1
const exit_trouble: u8 = 2

// Merges devicetree source files, and prints the final tree, an address map and any overlaps
// between enabled devices. Exits with 1 if there's an overlap, and with 2 after an error.
data Options {
  files: Files,             // a product's source, and any more layers to apply on top of it
  include: List<cli.File>,  // also look for included files in this folder
  define: List<Text>,       // define a macro before the first file, as 1 if it has no value
  only: Section?,           // print just this part
  allow_nested: Bool,       // let a device lie inside the reg of a node above it
  omit_disabled: Bool,      // leave disabled nodes, and all below them, out of the tree and the map
}

type Files = List<cli.File> where it.size > 0

Options is cli.Cli {
  files as "FILE",
  include as "-I --include DIR",
  define as "-D --define NAME[=VALUE]",
  only as "--only"
}

// There's one way to write the report, so the claims on that cover the whole program.
claim never uses print_tree.source_text except [output.print_report]
claim never uses report.address_map except [output.print_report]
claim never uses report.overlaps except [output.print_report]
claim never uses omit.checked_tree except [output.print_report]

spec fn exit_code_for(found: Findings) -> Int {
  if not found.map.errors.is_empty() { 2 } else if found.overlaps.is_empty() { 0 } else { 1 }
}

fn run(options: Options) -> u8 {
  // A bad reference stops the run before it looks at any address, and nothing else does.
  claim findings.of.calls.size <= 1
  claim before findings.of(board, allows_nested) {
    references.is_sound(board) and allows_nested == options.allow_nested
  }

  claim after product.merge_files returned errors { not errors.is_empty() or findings.of called }

  // The report is on those findings, and is only printed if they have no error.
  claim never uses Stdout except [output.print_report]
  claim before output.print_report(board, _, found, request) {
    last findings.of(checked, _) returned latest
      and identical(board, checked)
      and identical(found, latest)
      and found.map.errors.is_empty()
      and request == Request { only: options.only, omits_disabled: options.omit_disabled }
  }

  claim if succeeds and result != 2 { io.with_stdout returned _ }
  claim if succeeds {
    if omit.checked_tree failed _ or findings.of never called {
      result == 2
    } else {
      last findings.of returned found and result == exit_code_for(found)
    }
  }

  (board, sources) =
    product.read(options.files, options.include, options.define) else return exit_trouble
  found = product.check(board, sources, options.allow_nested) else return exit_trouble
  request = Request { only: options.only, omits_disabled: options.omit_disabled }
  if not output.print_report(board, sources, found, request) { return exit_trouble }

  if found.overlaps.is_empty() { 0 } else { exit_overlap }
}

fn main() -> u8 {
  claim after cli.read<Options> returned options { run(options) called }
  claim every run(_) returned code { result == code }
  claim if run failed _ { result == 2 }

  options = cli.read<Options>("dtcombine") catch e { return cli.report(e) }
  run(options) catch e { io.report(exit_trouble, "dtcombine: {e}") }
}
