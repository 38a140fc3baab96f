// Writes a tree as devicetree source.
import ./tree { Node, NodeId, Tree }
import ./value

// Reopening labels can build a tree of any depth, but the parser only reads braces this deep.
const max_braces = 500

type Step = enter(NodeId) | leave

pub fn source_text(tree: Tree) -> Text {
  var text = "/dts-v1/;\n"
  for reserved in tree.reservations {
    text.add("/memreserve/ 0x{reserved.address.hex(1)} 0x{reserved.size.hex(1)};\n")
  }

  text.add("\n{opening(tree.node(tree.root()), "")}")
  var unfinished = finish_block(edit text, tree, tree.root())
  while unfinished.pop() is some(id) {
    text.add("\n&\{{tree.path(id)}} \{\n")
    unfinished.append(finish_block(edit text, tree, id))
  }

  text
}

// Adds what's below `top`, and its closing brace. Returns the nodes whose children would be too
// deep, which have to be reopened.
fn finish_block(edit text: Text, tree: Tree, top: NodeId) -> List<NodeId> {
  var pending = steps_inside(tree, top), depth = 1, unfinished = List<NodeId>()
  while pending.pop() is some(step) {
    match step {
      :enter(id) => {
        if not text.ends_with("\{\n") { text.push('\n') }
        text.add(opening(tree.node(id), "\t".repeat(depth)))
        depth += 1
        if depth == max_braces and not tree.children(id).is_empty() {
          unfinished.push(id)
          pending.push(:leave)
        } else {
          pending.append(steps_inside(tree, id))
        }
      }
      :leave => {
        depth -= 1
        text.add("{"\t".repeat(depth)}};\n")
      }
    }
  }

  unfinished
}

// The last step is the first to be taken.
fn steps_inside(tree: Tree, id: NodeId) -> List<Step> {
  var steps: List<Step> = [:leave]
  for child in reverse tree.children(id) { steps.push(:enter(child)) }
  steps
}

// Returns a node's first line and its properties.
fn opening(node: Node, indent: Str) -> Text {
  labels = node.labels.map(label => "{label.text}: ").join("")
  var text = "{indent}{labels}{node.name} \{\n"
  for name, property in node.properties {
    assignment: Text = if property.parts.is_empty() {
      ""
    } else {
      " = {value.source_text(property.parts)}"
    }

    text.add("{indent}\t{name}{assignment};\n")
  }

  text
}
