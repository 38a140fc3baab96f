// Writes the address map and the overlaps for people to read.
import unicode
import ./address_map { Region }
import ./overlap { Overlap }
import ./source { Sources }
import ./tree { NodeId, Tree }

pub fn address_map(tree: Tree, sources: Sources, regions: [Region]) -> Text {
  if regions.is_empty() { return "Address map: empty\n" }

  regions
    .chunks_by(region => region.space)
    .map(group => {
      rows = group.map(region => row(tree, sources, region))
      "Address map of {space_name(tree, group[0].space)}\n{indented_table(rows)}"
    })
    .join("\n")
}

pub fn overlaps(tree: Tree, sources: Sources, regions: [Region], found: [Overlap]) -> Text {
  if found.is_empty() { return "Overlaps: none\n" }

  var text = "Overlaps: {found.size}\n"
  for overlap in found {
    (first, second) = (regions[overlap.first], regions[overlap.second])
    text.add("\nOverlap at {overlap.common.label()} of {space_name(tree, first.space)}\n")
    text.add(indented_table([row(tree, sources, first), row(tree, sources, second)]))
  }

  text
}

fn space_name(tree: Tree, space: NodeId) -> Text {
  if space == tree.root() { "the processor" } else { "bus {tree.path(space)}" }
}

fn row(tree: Tree, sources: Sources, region: Region) -> List<Text> {
  var cells: List<Text> = [
    region.span.label(),
    tree.path(region.device),
    sources.file_and_line(region.at),
  ]
  if not region.is_enabled { cells.push("disabled") }
  cells
}

fn indented_table(rows: [List<Text>]) -> Text {
  unicode.format_table(rows, []).lines().map(line => "  {line}\n").join("")
}
