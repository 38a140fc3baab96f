// Helpers that several modules' tests share.
import big { Nat }
import ./files { File, Identity }
import ./input { Input }
import ./merge { Merger }
import ./source { Location, Sources }
import ./span { Span }

pub const one_cell = "#address-cells = <1>; #size-cells = <1>;"

pub fn input_of(text: Str) -> Input {
  var sources = Sources.new()
  Input.new(sources.add("test.dts", text), text)
}

pub fn place(offset: Size) -> Location {
  var sources = Sources.new()
  Location { file: sources.add("test.dts", ""), offset }
}

pub fn merged(text: Str) -> Merger {
  var merger = Merger {}
  merger.apply_file(File { name: "test.dts", text, identity: Identity { device: 0, inode: 0 } })
  merger
}

pub fn span_of(start: u64, end: u64) -> Span {
  Span { start: Nat.from_u64(start), end: Nat.from_u64(end) }
}
