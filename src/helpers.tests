// Helpers that several modules' tests share.
import big { Nat }
import ./files { File, Identity }
import ./input { Input }
import ./merge { Merger }
import ./references
import ./source { Location, Problem, Sources }
import ./span { Span }

pub const one_cell = "#address-cells = <1>; #size-cells = <1>;"

// Its one device, /a, is at 0 to 3, and is on line 4.
pub const one_device_board =
  "/ \{\n\t#address-cells = <1>;\n\t#size-cells = <1>;\n\ta \{ reg = <0 4>; };\n};\n"

pub fn input_of(text: Str) -> Input {
  var sources = Sources.new()
  Input.new(sources.add("test.dts", text), text)
}

pub fn place(offset: Size) -> Location {
  var sources = Sources.new()
  Location { file: sources.add("test.dts", ""), offset }
}

pub fn merged(text: Str) -> Merger {
  var merger = Merger {}
  merger.apply_file(File { name: "test.dts", text, identity: Identity { device: 0, inode: 0 } })
  merger
}

// Returns a printed tree on one line, without its header.
pub fn on_one_line(printed: Str) -> Text { printed.words().list()[1..].join(" ") }

// Returns the files and lines that each error gives, in sorted order.
pub fn places_in(merger: Merger, errors: [Problem]) -> List<Text> {
  errors
    .map(error => {
      places = [error.at] + error.notes.map(note => note.at)
      places.map(at => merger.context.sources.file_and_line(at)).join(" ")
    })
    .sorted()
}

// Returns the errors about references, after these layers. Each is on a line of its own, and the
// first line has a small board.
pub fn reference_errors(layers: [Str]) -> List<Text> {
  board = `/ { bus: bus { gpio: gpio {}; }; led: led {}; };`
  merger = merged(board + "\n" + layers.join("\n"))
  references.check(merger.tree).map(error => merger.context.sources.describe(:error, error))
}

pub fn span_of(start: u64, end: u64) -> Span {
  Span { start: Nat.from_u64(start), end: Nat.from_u64(end) }
}
