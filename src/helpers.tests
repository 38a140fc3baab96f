// Helpers that several modules' tests share.
import ./input { Input }
import ./source { Sources }

pub fn input_of(text: Str) -> Input {
  var sources = Sources.new()
  Input.new(sources.add("test.dts", text), text)
}
