// Chooses the parts of the report, and prints them and the messages.
import io
import ./address_map { Region }
import ./findings { Findings }
import ./omit
import ./print_tree
import ./references
import ./report
import ./source { Problem, Sources }
import ./tree { Tree }

pub type Section = tree | map | overlaps

// What the command line asks to be shown.
pub data Request { only: Section?, omits_disabled: Bool }

// What's to be shown. A tree or rows that are kept stand in for the whole ones.
data View {
  sections: List<Section>,
  kept_tree: Tree? = none,
  kept_rows: List<Region>? = none,
  refusals: List<Problem> = [],  // why the tree can't be shown without its disabled nodes
}

pub fn print_problems(sources: Sources, warnings: [Problem], errors: [Problem]) {
  for warning in warnings { io.print_error(sources.describe(:warning, warning)) }
  for error in errors { io.print_error(sources.describe(:error, error)) }
}

// Returns false if the tree is refused. What's left of the report then follows the errors.
pub fn print_report(board: Tree, sources: Sources, found: Findings, request: Request) -> Bool {
  proved require references.is_sound(board)
  claim never uses Stdout except [io.with_stdout]

  // The report is written from the whole tree and all of the findings, less just what's omitted.
  claim before print_tree.source_text(printed) {
    references.is_sound(printed)
      and if request.omits_disabled {
        omit.is_enabled_part(printed, board)
      } else {
        identical(printed, board)
      }
  }

  claim before report.address_map(_, _, rows) {
    rows
      == if request.omits_disabled {
        found.map.regions.filter(row => row.is_enabled)
      } else {
        found.map.regions
      }
  }

  claim before report.overlaps(_, _, regions, overlaps) {
    regions == found.map.regions and overlaps == found.overlaps
  }

  // Only a tree that's to be printed without its disabled nodes can be refused for that. Then
  // nothing goes to standard output, and any overlaps are still reported.
  claim before omit.checked_tree(_) {
    request.omits_disabled and (request.only is none or request.only == :tree)
  }

  claim if succeeds { result == (omit.checked_tree never failed _) }
  claim if succeeds and result { io.with_stdout returned _ }
  claim omit.checked_tree never failed _ or io.with_stdout never called
  claim omit.checked_tree never failed _ or report.overlaps called or found.overlaps.is_empty()

  view = choose(board, found, request)
  text = view.text(board, sources, found)
  if view.refusals.is_empty() {
    io.with_stdout(add => add(text))
  } else {
    print_problems(sources, [], view.refusals)
    if not text.is_empty() { io.print_error(text.trim_end()) }
  }

  view.refusals.is_empty()
}

fn choose(board: Tree, found: Findings, request: Request) -> View {
  var view = View {
    sections: if request.only is some(only) { [only] } else { [:tree, :map, :overlaps] },
  }

  if not request.omits_disabled { return view }

  if view.sections.has(:tree) {
    view.kept_tree = omit.checked_tree(board) catch omit.BrokenReferences { errors } {
      // Refusing the tree mustn't hide an overlap.
      return View {
        sections: if found.overlaps.is_empty() { [] } else { [:overlaps] },
        refusals: errors,
      }
    }
  }

  if view.sections.has(:map) {
    view.kept_rows = found.map.regions.filter(row => row.is_enabled)
  }

  view
}

fn View.text(self, board: Tree, sources: Sources, found: Findings) -> Text {
  texts = @sections.map(section => match section {
    :tree => print_tree.source_text(@kept_tree else board)
    :map => report.address_map(board, sources, @kept_rows else found.map.regions)
    :overlaps => report.overlaps(board, sources, found.map.regions, found.overlaps)
  })

  texts.join("\n")
}
