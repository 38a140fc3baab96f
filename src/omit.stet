// Leaves out what's disabled, for --omit-disabled.
import ./addressing
import ./references
import ./source { Problem }
import ./tree { Tree }

pub data BrokenReferences { errors: List<Problem> }

// Returns the tree without its disabled nodes. Fails if what stays refers to one of them, since
// that tree wouldn't read back, or would have a path or a console that leads nowhere.
pub fn checked_tree(board: Tree) -> Tree {
  kept = without_disabled(board)
  errors = references.check(kept).map(error => Problem {
    ..error,
    message: "--omit-disabled deletes the disabled nodes, so {error.message}",
  })

  if not errors.is_empty() { fail BrokenReferences { errors } }
  kept
}

// Returns the tree with every disabled node but the root deleted, at the `status` that disables it.
fn without_disabled(board: Tree) -> Tree {
  var kept = copy board
  for id in board.live_nodes() {
    parent = board.node(id).parent else continue
    if kept.node(id).deleted_at is not none { continue }  // It went with a node above it.

    // The root is the only parent that can be disabled and still be here.
    status = addressing.disabling_status(board.node(parent))
      else addressing.disabling_status(board.node(id))
      else continue
    kept.delete(id, status.at) catch _ { panic("a node with a parent isn't the root") }
  }

  kept
}
