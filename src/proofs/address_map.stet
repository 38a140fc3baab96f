// The terms and lemmas that the proofs of address_map.stet use along the way.
part of address_map

// Whether `bus` is what the node's properties say.
spec fn is_bus_of(tree: Tree, id: NodeId, bus: Bus) -> Bool {
  if not tree.is_live(id) { return false }
  node = tree.node(id)
  bus.is_enabled == address_rules.is_enabled(tree, id)
    and bus.counts.address == address_rules.address_cells(node)
    and bus.counts.size == address_rules.size_cells(node)
    and match bus.ranges {
      :closed => node.parent is none or not node.properties.has("ranges")
      :identity => node.parent is not none and address_rules.cells_in(node, "ranges") is some([])
      :windows(windows) => are_windows_of(tree, id, windows)
    }
}

spec fn are_windows_of(tree: Tree, id: NodeId, windows: [Window]) -> Bool {
  tree.has(id)
    and tree.node(id).parent is some(parent)
    and address_rules.cells_in(tree.node(id), "ranges") is not some([])
    and addressing.are_mappings(windows, address_rules.mappings(tree.node(id), tree.node(parent)))
}

spec fn Mapper.can_visit(self, id: NodeId) -> Bool {
  @tree.has(id) and if @tree.node(id).parent is some(parent) { @buses.has(parent) } else { true }
}

spec fn Mapper.is_ready_for(self, id: NodeId, parent: NodeId, is_enabled: Bool) -> Bool {
  @tree.is_live(id)
    and @tree.node(id).parent == parent
    and @buses.has(parent)
    and is_enabled == address_rules.is_enabled(@tree, id)
}

spec fn Mapper.has_mapped(self, id: NodeId) -> Bool {
  @buses.has(id) and has_all_of(@map.regions, @tree, id)
}

spec fn any_has(regions: [Region], place: Place) -> Bool {
  any region in regions { region.has(place) }
}

spec fn any_comes_to(tree: Tree, bus: NodeId, spans: [Span], place: Place) -> Bool {
  any address: Address {
    covers(spans, address) and comes_to(tree, bus, address, place)
  }
}

// What comes to a place from a bus is either left behind there, or comes to it from the parent.
proof fn crosses_windows(
  tree: Tree,
  bus: NodeId,
  windows: [Window],
  spans: [Span],
  left_behind: [Span],
  shown: [Span],
) {
  require are_windows_of(tree, bus, windows)
  require every address: Address {
    covers(left_behind, address)
      == (covers(spans, address) and every each in windows { not each.child.has(address) })
  }

  require every address: Address {
    covers(shown, address) == any each in windows { each.shows(spans, address) }
  }

  claim tree.node(bus).parent is some(parent) and every place: Place {
    any_comes_to(tree, bus, spans, place)
      == ((place.bus == bus and covers(left_behind, place.address))
        or any_comes_to(tree, parent, shown, place))
  }

  parent = tree.node(bus).parent else return
  prove every address: Address, place: Place {
    comes_to(tree, bus, address, place)
      == ((place.bus == bus
          and place.address == address
          and every each in windows { not each.child.has(address) })
        or any each in windows {
          each.child.has(address) and comes_to(tree, parent, each.image_of(address), place)
        })
  }

  prove every each in windows {
    every address: Address {
      if covers(spans, address) and each.child.has(address) {
        covers(shown, each.image_of(address))
      }
    }
  }

  prove every each in windows {
    every address: Address, place: Place {
      if each.shows(spans, address) and comes_to(tree, parent, address, place) {
        comes_to(tree, bus, each.origin_of(address), place)
      }
    }
  }
}

proof fn entries_are_reg(
  tree: Tree,
  device: NodeId,
  parent: NodeId,
  entries: [Span?],
  place: Place,
) {
  require tree.has(device), tree.node(device).parent == parent
  require every address: Address {
    address_rules.reg_has(tree.node(device), tree.node(parent), address)
      == any entry in entries { entry is some(span) and span.has(address) }
  }

  claim occupies(tree, device, place) == any entry in entries {
    entry is some(span) and any_comes_to(tree, parent, [span], place)
  }
}
