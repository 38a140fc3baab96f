// The source files of one run, places in them, and messages about those places.
import scan { Scanner }

pub type FileId = index of Sources.files
pub data Location { file: FileId, offset: Size }

// A mistake in the source, or something doubtful. A note points at another place that's involved.
pub data Problem { at: Location, message: Text, notes: List<Note> = [] }
pub data Note { at: Location, message: Text }

pub type Severity = error | warning

type SourceFile { name: Text, text: Text, line_starts: List<Size>, is_option: Bool = false }
pub type Sources { files: List<SourceFile>, uses: Map<Location, Use> = Map() }

// A use of a macro that has a #define. It's kept by the place of its name, which all that it
// produces has too.
type Use { name: Text, defined_at: Location }

pub fn Sources.new() -> Sources { Sources { files: [] } }

// Returns the text to read. It has no byte order mark, and a Location is an offset into it.
pub fn without_mark(text: Str) -> Str { text.trim_prefix("\u{feff}") }

// A line ends at LF, CRLF or a lone CR.
pub const line_ends = ascii_set("\r\n")

pub fn eat_line_end(edit scanner: Scanner) -> Bool {
  scanner.eat("\r\n") or scanner.eat("\n") or scanner.eat("\r")
}

pub fn Sources.add(edit self, name: Str, text: Str) -> FileId {
  body = without_mark(text)
  var scanner = scan.new(body), line_starts = List<Size>()
  loop {
    line_starts.push(scanner.offset())
    _ = scanner.eat_until_one_of(line_ends)
    if not eat_line_end(edit scanner) { break }
  }

  @files.push(SourceFile { name, text: body, line_starts })
  FileId.at(@files, @files.size - 1)
}

// Returns a place that stands for an option on the command line. It has no line or column.
pub fn Sources.add_option(edit self, option: Str) -> Location {
  file = @add(option, "")
  @files[file].is_option = true
  Location { file, offset: 0 }
}

pub fn Sources.mark_use(edit self, at: Location, name: Str, defined_at: Location) {
  if not @files[defined_at.file].is_option { @uses[at] = Use { name, defined_at } }
}

pub fn Sources.name(self, file: FileId) -> Str { @files[file].name }

// Returns the start of the first file.
pub fn Sources.start(self) -> Location {
  first = @files.find_where(file => not file.is_option) else panic("a run has a file")
  Location { file: FileId.at(@files, first), offset: 0 }
}

fn Sources.line(self, at: Location) -> Int {
  @files[at.file].line_starts.partition_point(start => start <= at.offset)
}

// Returns a place such as "board.dtsi:12".
pub fn Sources.file_and_line(self, at: Location) -> Text { "{@name(at.file)}:{@line(at)}" }

// Returns a place such as "board.dtsi:12:5". The column counts characters from 1.
fn Sources.position(self, at: Location) -> Text {
  file = @files[at.file]
  if file.is_option { return file.name }

  before = file.text[file.line_starts[@line(at) - 1]..at.offset]
  "{@file_and_line(at)}:{before.char_count() + 1}"
}

// Returns a line for the problem and one for each note, in the form that editors can jump from.
pub fn Sources.describe(self, severity: Severity, problem: Problem) -> Text {
  var lines = List<Text>()
  for index, each in [Note { at: problem.at, message: problem.message }] + problem.notes {
    kind: Str = if index == 0 { severity.name } else { "note" }
    lines.push("{@position(each.at)}: {kind}: {each.message}")
    if severity == :error and @uses.get(each.at) is some(macro) {
      lines.push("{@position(macro.defined_at)}: note: the macro '{macro.name}' is defined here")
    }
  }

  lines.join("\n")
}

test "a problem and its notes name their files, lines and columns" {
  var sources = Sources.new()
  board = sources.add("board.dtsi", "\u{feff}one\r\né two\n")
  product = sources.add("product.dts", "")
  problem = Problem {
    at: Location { file: board, offset: 8 },
    message: "wrong",
    notes: [Note { at: Location { file: product, offset: 0 }, message: "see here" }],
  }

  expect sources.describe(:error, problem)
    == "board.dtsi:2:3: error: wrong\nproduct.dts:1:1: note: see here"
}
