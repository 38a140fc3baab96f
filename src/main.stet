// The command: reads the arguments and files, prints the results and chooses the exit code.
import cli
import io
import ./files
import ./merge { Merger }
import ./print_tree
import ./references
import ./source { Problem, Severity, Sources }

const exit_trouble: u8 = 2

// Merges devicetree source files, and prints the final tree.
data Options {
  files: Files,             // a product's source, and any more layers to apply on top of it
  include: List<cli.File>,  // also look for included files in this folder
}

type Files = List<cli.File> where it.size > 0

Options is cli.Cli { files as "FILE", include as "-I --include DIR" }

fn print_problems(sources: Sources, severity: Severity, problems: [Problem]) {
  for problem in problems { io.print_error(sources.describe(severity, problem)) }
}

// Returns the errors in the source, if there are any.
fn merge_files(edit merger: Merger, paths: [cli.File]) -> List<Problem> {
  for path in paths {
    merger.apply_file(files.read(path.path())) catch Problem(problem) { return [problem] }
  }

  references.check(merger.tree)
}

fn run(options: Options) -> u8 {
  var merger = Merger { include_folders: options.include.map(folder => folder.path().display()) }
  errors = merge_files(edit merger, options.files)
  print_problems(merger.sources, :warning, merger.warnings)
  print_problems(merger.sources, :error, errors)
  if not errors.is_empty() { return exit_trouble }

  io.write_stdout(print_tree.source_text(merger.tree))
  0
}

fn main() -> u8 {
  options = cli.read<Options>("dtcombine") catch e { return cli.report(e) }
  run(options) catch e { io.report(exit_trouble, "dtcombine: {e}") }
}
