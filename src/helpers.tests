// Helpers that several modules' tests share.
import ./input { Input }
import ./merge { Merger }
import ./source { Location, Sources }

pub fn input_of(text: Str) -> Input {
  var sources = Sources.new()
  Input.new(sources.add("test.dts", text), text)
}

pub fn place(offset: Size) -> Location {
  var sources = Sources.new()
  Location { file: sources.add("test.dts", ""), offset }
}

pub fn merged(text: Str) -> Merger {
  var merger = Merger {}
  file = merger.sources.add("test.dts", text)
  merger.apply_file(file)
  merger
}
