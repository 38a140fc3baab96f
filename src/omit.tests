import ./helpers { merged }

fn paths_kept(text: Str) -> List<Text> {
  kept = without_disabled(merged(text).tree)
  kept.live_nodes().map(id => kept.path(id))
}

test "a disabled node takes all that's below it, and the rest keep their order" {
  expect paths_kept(
    `/ { z {}; a { status = "disabled"; b { status = "okay"; c {}; }; }; d { status = "ok"; }; };`
  ) == ["/", "/z", "/d"]
}

test "any status but okay or ok disables" {
  status = each(`= "reserved"`, `= "fail-1"`, `= "okey"`, `= "okay", "ok"`, `= <1>`, `= ""`, "")
  expect paths_kept("/ \{ a \{ b \{ status {status}; }; }; };") == ["/", "/a"]
}

test "a disabled root stays, and its children go" {
  expect paths_kept(`/ { status = "disabled"; a { status = "okay"; b {}; }; c {}; };`) == ["/"]
}
