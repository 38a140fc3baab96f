import ./helpers { merged, on_one_line }
import ./print_tree

fn flat(text: Str) -> Text { on_one_line(print_tree.source_text(merged(text).tree)) }

test "the tree is printed as indented source" {
  merger = merged(`/memreserve/ 16 32; / { a { x: y: b { p = <1>, "s"; }; c {}; }; flag; };`)
  expect print_tree.source_text(merger.tree) == """
    /dts-v1/;
    /memreserve/ 0x10 0x20;

    / \{
    \tflag;

    \ta \{
    \t\tx: y: b \{
    \t\t\tp = <1>, "s";
    \t\t};

    \t\tc \{
    \t\t};
    \t};
    };

    """
}

test "reservations are kept in order, and a repeated one is kept once" {
  expect flat(`/memreserve/ 9 1; /memreserve/ (~0) 0; /memreserve/ 9 1; /memreserve/ 9 2;`)
    == `/memreserve/ 0x9 0x1; /memreserve/ 0xffffffffffffffff 0x0; /memreserve/ 0x9 0x2; / { };`
}

test "a node is reopened by label, by path or by nesting, and the last value wins" {
  layer = each(`&x { p = <3>; r; };`, `&{/a} { p = <3>; r; };`, `/ { a { p = <3>; r; }; };`)
  expect flat(`/ { x: a { p = <1>; q = <2>; }; b { p; }; };` + layer)
    == `/ { x: a { p = <3>; q = <2>; r; }; b { p; }; };`
}

test "a layer can add a label, and use it" {
  expect flat(`/ { x: a {}; }; y: x: &x {}; &y { p; };`) == `/ { x: y: a { p; }; };`
}

test "nodes and properties are deleted" {
  base = `/ { p; q; x: a { c {}; }; b {}; };`
  layer = each(`/delete-node/ &x;`, `/delete-node/ &{/a};`, `/ { /delete-node/ a; };`)
  expect flat(base + layer + `/ { /delete-property/ p; };`) == `/ { q; b { }; };`
}

test "a node that's deleted and defined again starts empty" {
  expect flat(`/ { x: a { p; c {}; }; }; / { /delete-node/ a; a { q; }; };`) == `/ { a { q; }; };`
}

test "deleting a name that isn't there is only a warning" {
  merger = merged(`/ { a@1 {}; /delete-node/ a; /delete-property/ p; };`)
  expect merger.context.warnings.map(warning => warning.message)
    == ["/ has no child 'a' to delete", "/ has no property 'p' to delete"]
}

test "a node can't be reopened before it's defined, or after it's deleted" {
  expect merged(`&x {}; / { x: a {}; };`) fails Problem {
    message: "&x doesn't refer to any node",
    ..,
  }

  expect merged(
    `/ { x: a {}; }; /delete-node/ &x;` + each(`&x {};`, `/delete-node/ &x;`)
  ) fails Problem { message: "&x refers to a deleted node", notes: [_], .. }
}

test "a tree that's deeper than braces may nest still reads back" {
  depth = each(499, 500, 501, 1100)
  var text = `n0: / {};`
  for at in 0..depth {
    text.add("&n{at} \{ p = <{at}>; n{at + 1}: a \{}; b \{}; };")
  }

  printed = print_tree.source_text(merged(text).tree)
  again = merged(printed).tree
  expect again.subtree(again.root()).size == 2 * depth + 1
  expect print_tree.source_text(again) == printed
}

test "a very deep tree reads back, even if its paths look like comments" {
  var text = `/ { n0: *a {}; };`
  for at in 0..500 { text.add("&n{at} \{ n{at + 1}: a \{}; };") }

  printed = print_tree.source_text(merged(text).tree)
  expect print_tree.source_text(merged(printed).tree) == printed
}
