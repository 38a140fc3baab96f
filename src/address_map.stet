// Works out where every device is, by following its `reg` up through the buses above it.
import ./address_rules
import ./addressing { CellCounts, Ranges }
import ./source { Location, Problem }
import ./span { Span }
import ./tree { NodeId, Property, Tree }
import ./window

// Addresses that a device occupies. `space` is the highest bus that they reach, which is the root
// for those that the processor sees. `at` is where the device's `reg` was last set.
pub data Region { device: NodeId, space: NodeId, span: Span, is_enabled: Bool, at: Location }

pub data AddressMap {
  regions: List<Region> = [],
  errors: List<Problem> = [],
  warnings: List<Problem> = [],
}

// A node, as its children see it. It's only enabled if every node above it is too.
data Bus { counts: CellCounts, ranges: Ranges, is_enabled: Bool }

type Mapper { tree: read Tree, buses: Map<NodeId, Bus> = Map(), map: AddressMap = AddressMap {} }
  claim every id, bus in @buses {
    @tree.is_live(id) and bus.is_enabled == address_rules.is_enabled(@tree, id)
  }
  claim every region in @map.regions { is_marked(@tree, region) }

// Whether the region is of a device in the tree, and rightly says whether that's enabled.
pub spec fn is_marked(tree: Tree, region: Region) -> Bool {
  tree.is_live(region.device) and region.is_enabled == address_rules.is_enabled(tree, region.device)
}

// Whether the regions are in order of their space, and then of their first address.
pub spec fn is_in_order(regions: [Region]) -> Bool {
  every later in 0..regions.size {
    every earlier in 0..later { not is_before(regions[later], regions[earlier]) }
  }
}

pub fn build(tree: Tree) -> AddressMap {
  claim is_in_order(result.regions)
  claim every region in result.regions { is_marked(tree, region) }

  var mapper = Mapper { tree }
  for id in tree.live_nodes() { mapper.visit(id) }
  mapper.map.regions.sort_with(is_before)
  mapper.map
}

fn is_before(a: Region, b: Region) -> Bool {
  a.space < b.space or (a.space == b.space and a.span.start.compare(b.span.start) < 0)
}

fn Mapper.visit(edit self, id: NodeId) {
  proved require @tree.is_live(id)

  node = @tree.node(id)
  parent = node.parent else return @visit_root(id)
  above = @buses.get(parent) else return  // It couldn't be read, which has been reported.
  is_enabled = above.is_enabled and @has_okay_status(id)
  if node.properties.get("reg") is some(reg) {
    @add_device(id, parent, reg, is_enabled) catch problem { @reject(id, problem, is_enabled) }
  }

  {
    counts = addressing.cell_counts(node)
    ranges = addressing.ranges(node, counts, above.counts)
    @buses[id] = Bus { counts, ranges, is_enabled }
  } catch problem {
    @reject(id, problem, is_enabled)
  }
}

fn Mapper.visit_root(edit self, root: NodeId) {
  proved require root == @tree.root()

  is_enabled = @has_okay_status(root)
  node = @tree.node(root)
  counts = addressing.cell_counts(node) catch problem { return @reject(root, problem, is_enabled) }
  @buses[root] = Bus { counts, ranges: :closed, is_enabled }
}

fn Mapper.has_okay_status(edit self, id: NodeId) -> Bool {
  claim result == address_rules.is_okay(@tree.node(id))

  status = @tree.node(id).properties.get("status") else return true
  if status.parts is [:string(word)] {
    if word == "okay".bytes or word == "ok".bytes { return true }
    if word == "disabled".bytes or word == "reserved".bytes { return false }
    if word == "fail".bytes or word.starts_with("fail-") { return false }
  }

  @warn(id, status.at, "its status isn't a known one, so it counts as disabled")
  false
}

fn Mapper.add_device(edit self, device: NodeId, parent: NodeId, reg: Property, is_enabled: Bool) {
  proved require @tree.is_live(device) and is_enabled == address_rules.is_enabled(@tree, device)

  for name in ["#address-cells", "#size-cells"] {
    if not @tree.node(parent).properties.has(name) {
      @warn(device, reg.at, "its parent has no '{name}', so the default is used")
    }
  }

  for entry in addressing.reg(reg, @buses[parent].counts) {
    if entry is some(span) {
      @place(Region { device, space: parent, span, is_enabled, at: reg.at })
    } else {
      @warn(device, reg.at, "an entry of size 0 is left out of the map")
    }
  }
}

// Carries a region up from its own bus. Each part of it stays on the last bus that it can reach.
fn Mapper.place(edit self, region: Region) {
  proved require is_marked(@tree, region)

  var bus = region.space, spans: List<Span> = [region.span]
  loop {
    @warn_if_too_high(region, bus, spans)
    match @buses[bus].ranges {
      :closed => break
      :identity => {}
      :windows(windows) => {
        left_behind = window.unreachable(spans, windows)
        spans = window.translate(spans, windows)
        for span in left_behind {
          @warn(
            region.device,
            region.at,
            "{span.label()} is outside the ranges of {@tree.path(bus)}",
          )
          @map.regions.push(Region { ..region, space: bus, span })
        }
      }
    }

    bus = @tree.node(bus).parent else panic("the root is closed")
  }

  for span in spans { @map.regions.push(Region { ..region, space: bus, span }) }
}

fn Mapper.warn_if_too_high(edit self, region: Region, bus: NodeId, spans: [Span]) {
  bits = 32 * Int(@buses[bus].counts.address)
  for span in spans {
    if span.last().bit_length() > bits {
      message = "{span.label()} goes past the {bits}-bit addresses of {@tree.path(bus)}"
      @warn(region.device, region.at, message)
    }
  }
}

// A mistake in a disabled node can't hide an overlap, so it needn't stop the run.
fn Mapper.reject(edit self, id: NodeId, problem: Problem, is_enabled: Bool) {
  edit problems = if is_enabled { @map.errors } else { @map.warnings }
  problems.push(Problem { ..problem, message: "{@tree.path(id)}: {problem.message}" })
}

fn Mapper.warn(edit self, id: NodeId, at: Location, message: Str) {
  @map.warnings.push(Problem { at, message: "{@tree.path(id)}: {message}" })
}
