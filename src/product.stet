// The two steps that can find an error in a product: merging its files, and reading its addresses.
import cli
import ./console
import ./files
import ./findings { Findings }
import ./merge { Merger }
import ./output { print_problems }
import ./references
import ./source { Problem, Sources }
import ./tree { Tree }

// Returns the merged tree, or none after an error. It prints the warnings and errors.
pub fn read(paths: [cli.File], folders: [cli.File], definitions: [Text]) -> (Tree, Sources)? {
  claim after merge_files returned errors { print_problems(errors: errors) called }
  claim if succeeds {
    last merge_files returned errors and errors.is_empty() == (result is not none)
  }

  claim if succeeds and result is some((board, _)) { references.is_sound(board) }

  var merger = Merger { include_folders: folders.map(folder => folder.path().display()) }
  errors = merge_files(edit merger, definitions, paths)
  print_problems(merger.context.sources, merger.context.warnings, errors)
  if not errors.is_empty() { return none }

  (take merger.tree, take merger.context.sources)
}

// Returns the errors in the source, if there are any.
fn merge_files(edit merger: Merger, definitions: [Text], paths: [cli.File]) -> List<Problem> {
  proved require not merger.has_opened_node
  claim if succeeds and result.is_empty() { references.is_sound(merger.tree) }

  // A source only passes if some node's braces were really applied to the tree.
  claim if succeeds and result.is_empty() { Merger.apply_block returned _ }

  // All of the bad references are returned, and only a mistake in a -D or a file, or a source with
  // nothing in it, comes before them.
  claim if succeeds {
    (last references.check returned errors and result == errors)
      or Merger.apply_file failed _
      or Merger.apply_block never returned _
  }

  for text in definitions {
    merger.context.define_option(text) catch Problem(problem) { return [problem] }
  }

  for path in paths {
    invariant merger.has_opened_node == (Merger.apply_block returned _)

    merger.apply_file(files.read(path.path())) catch Problem(problem) { return [problem] }
  }

  if not merger.has_opened_node {
    message = "there's nothing to check, since no file of this run opens a node"
    return [Problem { at: merger.context.sources.start(), message }]
  }

  references.check(merger.tree)
}

// Returns the map and the overlaps, or none after an error. It prints the warnings and errors.
pub fn check(board: Tree, sources: Sources, allows_nested: Bool) -> Findings? {
  found = findings.of(board, allows_nested)
  print_problems(sources, console.missing_aliases(board) + found.map.warnings, found.map.errors)
  if found.map.errors.is_empty() { found } else { none }
}
