// Helpers that several modules' tests share.
import ./files { File, Identity }
import ./input { Input }
import ./merge { Merger }
import ./source { Location, Sources }

pub fn input_of(text: Str) -> Input {
  var sources = Sources.new()
  Input.new(sources.add("test.dts", text), text)
}

pub fn place(offset: Size) -> Location {
  var sources = Sources.new()
  Location { file: sources.add("test.dts", ""), offset }
}

pub fn merged(text: Str) -> Merger {
  var merger = Merger {}
  merger.apply_file(File { name: "test.dts", text, identity: Identity { device: 0, inode: 0 } })
  merger
}
