import ./helpers { place }
import ./lookup
import ./source { Note }
import ./value { Reference, Target }

fn Tree.find(self, target: Target) -> NodeId {
  lookup.resolve(self, Reference { target, at: place(0) })
}

fn Tree.paths(self) -> List<Text> { @subtree(@root()).map(id => @path(id)) }

// Has /bus, /bus/uart with the label "uart", and /led.
fn sample() -> Tree {
  var tree = Tree.new()
  bus = tree.open_child(tree.root(), "bus")
  _ = tree.open_child(tree.root(), "led")
  uart = tree.open_child(bus, "uart")
  tree.add_label(uart, Name { text: "uart", at: place(1) })
  tree.set_property(uart, Name { text: "ready", at: place(2) }, [])
  tree
}

test "nodes are listed with parents first, and found by label or path" {
  tree = sample()
  expect tree.paths() == ["/", "/bus", "/bus/uart", "/led"]
  expect tree.find(:label("uart")) == tree.find(:path("/bus/uart"))
  expect tree.find(each(:label("led"), :path("/uart"))) fails Problem { notes: [], .. }
}

test "a deletion takes the descendants, and reviving a node doesn't bring them back" {
  var tree = sample()
  tree.delete(tree.find(:path("/bus")), place(7))
  expect tree.paths() == ["/", "/led"]

  bus = tree.open_child(tree.root(), "bus")
  expect tree.paths() == ["/", "/bus", "/led"]
  expect tree.find(each(:label("uart"), :path("/bus/uart"))) fails Problem {
    notes: [Note { at: Location { offset: 7, .. }, .. }],
    ..,
  }

  uart = tree.open_child(bus, "uart")
  expect tree.node(uart).properties.is_empty() and tree.node(uart).labels.is_empty()
  expect tree.find(:path("/bus/uart")) == uart
  expect tree.find(:label("uart")) fails Problem { message: "&uart refers to a deleted node", .. }
}

test "a label on two nodes names neither, until one is deleted" {
  var tree = sample()
  led = tree.find(:path("/led"))
  tree.add_label(led, Name { text: "uart", at: place(3) })
  expect tree.find(:label("uart")) fails Problem { notes: [_, _], .. }

  tree.delete(tree.find(:path("/bus")), place(4))
  expect tree.find(:label("uart")) == led
}

test "the root can't be deleted" {
  var tree = sample()
  expect tree.delete(tree.root(), place(0)) fails Problem { .. }
}
