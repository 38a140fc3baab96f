// Leaves out what's disabled, for --omit-disabled.
import ./address_rules { Place, comes_to, is_enabled, is_okay, occupies }
import ./addressing
import ./references
import ./source { Problem }
import ./span { Address }
import ./tree { NodeId, Tree }

pub data BrokenReferences { errors: List<Problem> }

// Whether `kept` has just the root and the enabled nodes of `board`, each as it was.
pub spec fn is_enabled_part(kept: Tree, board: Tree) -> Bool {
  kept.reservations == board.reservations and every id: NodeId {
    kept.is_live(id) == (id == board.root() or is_enabled(board, id))
      and (not kept.is_live(id) or identical(kept.node(id), board.node(id)))
  }
}

// Returns the tree without its disabled nodes. Fails if what stays refers to one of them, since
// that tree wouldn't read back, or would have a path or a console that leads nowhere.
pub fn checked_tree(board: Tree) -> Tree {
  claim succeeds == references.is_sound(without_disabled(board))
  claim if succeeds {
    is_enabled_part(result, board) and references.is_sound(result)
  }

  kept = without_disabled(board)
  errors = references.check(kept).map(error => Problem {
    ..error,
    message: "--omit-disabled deletes the disabled nodes, so {error.message}",
  })

  if not errors.is_empty() { fail BrokenReferences { errors } }
  kept
}

// Returns the tree with every disabled node but the root deleted, at the `status` that disables it.
fn without_disabled(board: Tree) -> Tree {
  claim is_enabled_part(result, board)

  var kept = copy board
  ids = board.live_nodes()
  for done, id in ids {
    invariant kept.reservations == board.reservations
    invariant every each: NodeId {
      kept.has(each) == board.has(each)
        and (not board.has(each) or kept.node(each).parent == board.node(each).parent)
        and (not kept.is_live(each) or identical(kept.node(each), board.node(each)))
    }

    invariant every each: NodeId {
      if is_enabled(board, each) { kept.is_live(each) }
    }

    invariant every each in ids[..done] {
      if kept.is_live(each) { each == board.root() or is_enabled(board, each) }
    }

    parent = board.node(id).parent else continue
    if kept.node(id).deleted_at is not none { continue }  // It went with a node above it.

    // The root is the only parent that can be disabled and still be here.
    status = addressing.disabling_status(board.node(parent))
      else addressing.disabling_status(board.node(id))
      else continue
    kept.delete(id, status.at) catch _ { panic("a node with a parent isn't the root") }
  }

  kept
}

// Nothing below the root of what's kept is disabled, and no enabled device has moved.
pub proof fn does_no_harm(kept: Tree, board: Tree, id: NodeId, place: Place) {
  require is_enabled_part(kept, board)
  claim if kept.is_live(id) and id != kept.root() {
    is_okay(kept.node(id)) and is_okay(kept.node(kept.root()))
  }

  claim if is_enabled(board, id) { occupies(kept, id, place) == occupies(board, id, place) }

  if kept.is_live(id) and kept.node(id).parent is some(parent) {
    tree.is_within_root(board, id)
    prove every address: Address {
      comes_to(kept, parent, address, place) == comes_to(board, parent, address, place)
    } by {
      carries_alike(kept, board, parent, address, place)
    }
  }
}

proof fn carries_alike(kept: Tree, board: Tree, bus: NodeId, address: Address, place: Place) {
  require is_enabled_part(kept, board), kept.is_live(bus)
  decreases Int(bus)
  claim comes_to(kept, bus, address, place) == comes_to(board, bus, address, place)

  parent = kept.node(bus).parent else return
  prove every above: Address {
    comes_to(kept, parent, above, place) == comes_to(board, parent, above, place)
  } by {
    carries_alike(kept, board, parent, above, place)
  }
}
