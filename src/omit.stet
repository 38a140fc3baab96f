// Leaves out what's disabled, for --omit-disabled.
import ./addressing
import ./tree { Tree }

// Returns the tree with every disabled node but the root deleted, at the `status` that disables it.
pub fn disabled_nodes(board: Tree) -> Tree {
  var kept = copy board
  for id in board.live_nodes() {
    parent = board.node(id).parent else continue
    if kept.node(id).deleted_at is not none { continue }  // It went with a node above it.

    // The root is the only parent that can be disabled and still be here.
    status = addressing.disabling_status(board.node(parent))
      else addressing.disabling_status(board.node(id))
      else continue
    kept.delete(id, status.at) catch _ { panic("a node with a parent isn't the root") }
  }

  kept
}
