// Writes a tree as devicetree source.
import ./tree { Node, NodeId, Tree }
import ./value

// Reopening labels can build a tree of any depth, so this keeps its own stack.
type Step = enter(NodeId) | leave

pub fn source_text(tree: Tree) -> Text {
  var text = "/dts-v1/;\n"
  for reserved in tree.reservations {
    text.add("/memreserve/ 0x{reserved.address.hex(1)} 0x{reserved.size.hex(1)};\n")
  }

  var pending: List<Step> = [:enter(tree.root())], depth = 0
  while pending.pop() is some(step) {
    match step {
      :enter(id) => {
        if not text.ends_with("\{\n") { text.push('\n') }
        text.add(opening(tree.node(id), "\t".repeat(depth)))
        depth += 1
        pending.push(:leave)
        for child in reverse tree.children(id) { pending.push(:enter(child)) }
      }
      :leave => {
        depth -= 1
        text.add("{"\t".repeat(depth)}};\n")
      }
    }
  }

  text
}

// Returns a node's first line and its properties.
fn opening(node: Node, indent: Str) -> Text {
  labels = node.labels.map(label => "{label.text}: ").join("")
  var text = "{indent}{labels}{node.name} \{\n"
  for name, property in node.properties {
    assignment: Text = if property.parts.is_empty() {
      ""
    } else {
      " = {value.source_text(property.parts)}"
    }

    text.add("{indent}\t{name}{assignment};\n")
  }

  text
}
