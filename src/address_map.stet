// Works out where every device is, by following its `reg` up through the buses above it.
part proofs/address_map

import ./address_rules { Place, comes_to, is_well_formed, occupies }
import ./addressing { CellCounts, DisablingStatus, Ranges }
import ./source { Location, Problem }
import ./span { Address, Span, covers }
import ./tree { NodeId, Property, Tree }
import ./value
import ./window { Window }

// Addresses that a device occupies. `space` is the highest bus that they reach, which is the root
// for those that the processor sees. `at` is where the device's `reg` was last set.
pub data Region { device: NodeId, space: NodeId, span: Span, is_enabled: Bool, at: Location }

pub data AddressMap {
  regions: List<Region> = [],
  errors: List<Problem> = [],
  warnings: List<Problem> = [],
}

// A node, as its children see it. It's only enabled if every node above it is too.
data Bus { counts: CellCounts, ranges: Ranges, is_enabled: Bool }

// The properties that are read with cell counts.
type Counted = reg | ranges

type Mapper { tree: read Tree, buses: Map<NodeId, Bus> = Map(), map: AddressMap = AddressMap {} }
  claim every id, bus in @buses { is_bus_of(@tree, id, bus) }
  claim every id, _ in @buses {
    if @tree.node(id).parent is some(parent) { @buses.has(parent) }
  }
  claim every region in @map.regions { is_marked(@tree, region) and is_placed(@tree, region) }

pub spec fn Region.has(self, place: Place) -> Bool {
  @space == place.bus and @span.has(place.address)
}

// Whether the region's device really is at all of its addresses.
pub spec fn is_placed(tree: Tree, region: Region) -> Bool {
  every place: Place {
    if region.has(place) { occupies(tree, region.device, place) }
  }
}

// Whether the region is of a device in the tree, and rightly says whether that's enabled.
pub spec fn is_marked(tree: Tree, region: Region) -> Bool {
  tree.is_live(region.device) and region.is_enabled == address_rules.is_enabled(tree, region.device)
}

// Whether the regions have every place that the device occupies.
pub spec fn has_all_of(regions: [Region], tree: Tree, device: NodeId) -> Bool {
  every place: Place {
    if occupies(tree, device, place) {
      any region in regions { region.device == device and region.has(place) }
    }
  }
}

// Whether the regions are in order of their space, and then of their first address.
pub spec fn is_in_order(regions: [Region]) -> Bool {
  every later in 0..regions.size {
    every earlier in 0..later { not is_before(regions[later], regions[earlier]) }
  }
}

pub fn build(tree: Tree) -> AddressMap {
  claim is_in_order(result.regions)
  claim every region in result.regions { is_marked(tree, region) and is_placed(tree, region) }

  // No part of an enabled device goes missing, unless there's an error for a malformed one.
  claim result.errors.is_empty() == every id: NodeId {
    if address_rules.is_enabled(tree, id) { is_well_formed(tree, id) }
  }

  claim if result.errors.is_empty() {
    every id: NodeId {
      if address_rules.is_enabled(tree, id) { has_all_of(result.regions, tree, id) }
    }
  }

  var mapper = Mapper { tree }
  ids = tree.live_nodes()
  for done, id in ids {
    invariant mapper.map.errors.is_empty() == every each in ids[..done] {
      if address_rules.is_enabled(tree, each) { is_well_formed(tree, each) }
    }

    invariant if mapper.map.errors.is_empty() {
      every each in ids[..done] {
        if address_rules.is_enabled(tree, each) { mapper.has_mapped(each) }
      }
    }

    prove if address_rules.is_enabled(tree, id) and tree.node(id).parent is some(parent) {
      address_rules.is_enabled(tree, parent)
    }

    mapper.visit(id)
  }

  var map = take mapper.map
  spec unsorted = map.regions
  prove if map.errors.is_empty() {
    every id: NodeId {
      if address_rules.is_enabled(tree, id) { has_all_of(unsorted, tree, id) }
    }
  }

  put_in_order(edit map.regions)
  map
}

fn put_in_order(edit regions: List<Region>) {
  claim is_in_order(regions)
  claim every region in regions { (old regions).has(region) }
  claim every region in old regions { regions.has(region) }

  regions.sort_with(is_before)
}

fn is_before(a: Region, b: Region) -> Bool {
  a.space < b.space or (a.space == b.space and a.span.start.compare(b.span.start) < 0)
}

fn Mapper.visit(edit self, id: NodeId) {
  proved require @tree.is_live(id)
  claim every each: NodeId {
    if (old self).has_mapped(each) { @has_mapped(each) }
  }

  claim if not (old @map.errors).is_empty() { not @map.errors.is_empty() }
  claim if not address_rules.is_enabled(@tree, id) {
    @map.errors.is_empty() == (old @map.errors).is_empty()
  } else if (old self).can_visit(id) and (old @map.errors).is_empty() {
    @map.errors.is_empty() == is_well_formed(@tree, id)
      and (@has_mapped(id) or not @map.errors.is_empty())
  }

  parent = @tree.node(id).parent else return @visit_root(id)
  above = @buses.get(parent) else return  // It couldn't be read, which has been reported.
  status = addressing.disabling_status(@tree.node(id))
  if above.is_enabled { @warn_if_unknown(id, status) }
  is_enabled = above.is_enabled and status is none
  prove is_enabled == address_rules.is_enabled(@tree, id)
  @add_device(id, parent, is_enabled) catch problem { @reject(id, problem, is_enabled) }
  @add_bus(id, parent, is_enabled) catch problem { @reject(id, problem, is_enabled) }
}

fn Mapper.add_device(edit self, id: NodeId, parent: NodeId, is_enabled: Bool) {
  proved require @is_ready_for(id, parent, is_enabled)
  claim succeeds == address_rules.has_valid_reg(@tree.node(id), @tree.node(parent))
  claim (old @map.regions).is_prefix_of(@map.regions)
  claim if succeeds { has_all_of(@map.regions, @tree, id) }

  reg = @tree.node(id).properties.get("reg") else return
  regions = @regions_of(id, parent, reg, is_enabled)
  @map.regions.append(regions)
}

fn Mapper.add_bus(edit self, id: NodeId, parent: NodeId, is_enabled: Bool) {
  proved require @is_ready_for(id, parent, is_enabled)
  claim succeeds == address_rules.is_valid_bus(@tree.node(id), @tree.node(parent))
  claim every each: NodeId {
    @buses.has(each) == ((old @buses).has(each) or (succeeds and each == id))
  }

  node = @tree.node(id)
  counts = addressing.cell_counts(node)
  if node.properties.get("ranges") is some(property)
      and value.to_cells(property.parts) is some([_, ..]) {
    used = [(id, "#address-cells"), (id, "#size-cells"), (parent, "#address-cells")]
    @warn_of_defaults(id, :ranges, property.at, used)
  }

  ranges = addressing.ranges(node, counts, @buses[parent].counts)
  @buses[id] = Bus { counts, ranges, is_enabled }
}

fn Mapper.visit_root(edit self, root: NodeId) {
  proved require root == @tree.root()

  node = @tree.node(root)
  status = addressing.disabling_status(node)
  @warn_if_unknown(root, status)
  is_enabled = status is none
  counts = addressing.cell_counts(node) catch problem { return @reject(root, problem, is_enabled) }
  @buses[root] = Bus { counts, ranges: :closed, is_enabled }
}

fn Mapper.warn_if_unknown(edit self, id: NodeId, status: DisablingStatus?) {
  if status is some(DisablingStatus { at, is_known: false }) {
    @warn(id, at, "its status isn't a known one, so it counts as disabled")
  }
}

fn Mapper.regions_of(
  edit self,
  device: NodeId,
  parent: NodeId,
  reg: Property,
  is_enabled: Bool,
) -> List<Region> {
  proved require @tree.has(device) and @tree.node(device).parent == parent and @buses.has(parent)
  proved require @tree.node(device).properties.get("reg") == reg
  claim succeeds == address_rules.has_valid_reg(@tree.node(device), @tree.node(parent))
  claim if succeeds {
    (every region in result { region.device == device and region.is_enabled == is_enabled })
      and every place: Place { any_has(result, place) == occupies(@tree, device, place) }
  }

  @warn_of_defaults(device, :reg, reg.at, [(parent, "#address-cells"), (parent, "#size-cells")])
  var regions = List<Region>()
  entries = addressing.reg(reg, @buses[parent].counts)
  for done, entry in entries {
    invariant every region in regions {
      region.device == device and region.is_enabled == is_enabled
    }

    invariant every place: Place {
      any_has(regions, place) == any each in entries[..done] {
        each is some(span) and any_comes_to(@tree, parent, [span], place)
      }
    }

    if entry is some(span) {
      regions.append(@place(Region { device, space: parent, span, is_enabled, at: reg.at }))
    } else {
      @warn(device, reg.at, "an entry of size 0 is left out of the map")
    }
  }

  prove every place: Place { any_has(regions, place) == occupies(@tree, device, place) } by {
    entries_are_reg(@tree, device, parent, entries, place)
  }

  regions
}

// Carries a region up from its own bus. Each part of it stays on the last bus that it can reach.
fn Mapper.place(edit self, region: Region) -> List<Region> {
  proved require @buses.has(region.space)
  claim every part in result {
    part.device == region.device and part.is_enabled == region.is_enabled
  }

  claim every place: Place {
    any_has(result, place) == any_comes_to(@tree, region.space, [region.span], place)
  }

  var bus = region.space, spans: List<Span> = [region.span], parts = List<Region>()
  loop {
    invariant @buses.has(bus)
    invariant every part in parts {
      part.device == region.device and part.is_enabled == region.is_enabled
    }

    invariant every place: Place {
      any_comes_to(@tree, region.space, [region.span], place)
        == (any_has(parts, place) or any_comes_to(@tree, bus, spans, place))
    }

    @warn_if_too_high(region, bus, spans)
    match @buses[bus].ranges {
      :closed => break
      :identity => {}
      :windows(windows) => {
        left_behind = window.unreachable(spans, windows)
        shown = window.translate(spans, windows)
        proof crosses_windows(@tree, bus, windows, spans, left_behind, shown)
        spans = shown
        for span in left_behind {
          @warn(
            region.device,
            region.at,
            "{span.label()} is outside the ranges of {@tree.path(bus)}",
          )
        }

        parts.append(region.parts_on(bus, left_behind))
      }
    }

    bus = @tree.node(bus).parent else panic("the root is closed")
  }

  parts.append(region.parts_on(bus, spans))
  parts
}

fn Region.parts_on(self, space: NodeId, spans: [Span]) -> List<Region> {
  claim every part in result { part.device == @device and part.is_enabled == @is_enabled }
  claim every place: Place {
    any_has(result, place) == (place.bus == space and covers(spans, place.address))
  }

  spans.map(span => Region { ..self, space, span })
}

// Warns of each missing cell count that a property is read with. Each is given with its node.
fn Mapper.warn_of_defaults(
  edit self,
  id: NodeId,
  property: Counted,
  at: Location,
  counts: [(NodeId, Str)],
) {
  for (owner, name) in counts {
    if @tree.node(owner).properties.has(name) { continue }

    message = match property {
      :reg => "its parent has no '{name}', so the default is used"
      :ranges => "{@tree.path(owner)} has no '{name}', so 'ranges' is read with the default"
    }

    @warn(id, at, message)
  }
}

fn Mapper.warn_if_too_high(edit self, region: Region, bus: NodeId, spans: [Span]) {
  bits = 32 * Int(@buses[bus].counts.address)
  for span in spans {
    if span.last().bit_length() > bits {
      message = "{span.label()} goes past the {bits}-bit addresses of {@tree.path(bus)}"
      @warn(region.device, region.at, message)
    }
  }
}

// A mistake in a disabled node can't hide an overlap, so it needn't stop the run.
fn Mapper.reject(edit self, id: NodeId, problem: Problem, is_enabled: Bool) {
  edit problems = if is_enabled { @map.errors } else { @map.warnings }
  problems.push(Problem { ..problem, message: "{@tree.path(id)}: {problem.message}" })
}

fn Mapper.warn(edit self, id: NodeId, at: Location, message: Str) {
  @map.warnings.push(Problem { at, message: "{@tree.path(id)}: {message}" })
}
