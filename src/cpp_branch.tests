// Spells the line that begins a branch in the ways that cpp reads as one, and in some that it
// doesn't. slow/compare_with_cpp.py asks cpp itself about such lines.
import server/scenarios
import ./runs { error_in, run_on, with_tool }

test "a skipped line that only cpp takes for #elif or #else is an error" with scenarios {
  (line, word) = each(("#else, then", "#else"), ("#elif-1", "#elif"), ("#elifdef.A", "#elifdef"))
  error =
    "p.dts:4:1: error: cpp takes this for {word}, so write that plainly, with a blank after it"
  with_tool(() => {
    expect error_in("/ \{\n#ifdef A\n\tfirst;\n{line}\n\tsecond;\n#endif\n};\n") == error
    expect error_in("#if 1\n/ \{};\n#elif 1\n{line}\n#endif") == error
    expect error_in("/ \{};\n#if 0\n#if 0\n{line}\n#endif\n#endif") == error
  })
}

// What may stand before or after the '#'. A plain one is sure to be read here too.
table Gap       | text: Str       | is_plain: Bool {
  space         | " \t"           | true
  form_feed     | "\u{c}"         | true
  comment       | "/* c */"       | true
  long_comment  | "/*\n*/"        | true
  continued     | "\\\n"          | true
  nul           | "\0"            | false
  split_opening | "/\\\n* c */"   | false
  split_closing | "/* c *\\\r\n/" | false
}

// What may stand within the word.
table Join     | text: Str {
  nothing      | ""
  continued    | "\\\n"
  twice        | "\\ \r\\\r\n"
  vertical_tab | "\\\u{b}\n"
  nul          | "\\\0\n"
}

// The skipped line that comes before it.
table Previous | text: Str     | is_plain: Bool {
  property     | "first;"      | true
  quote        | "it's"        | true
  path         | "&\{"         | false
  include      | "/include/ <" | true
}

// Each condition holds. What follows an #else is left over.
table Keyword  | text: Str  | rest: Str {
  else_if      | "elif"     | " 1"
  if_defined   | "elifdef"  | " B"
  if_undefined | "elifndef" | " A"
  otherwise    | "else"     | ""
}

type Gaps = List<Gap> where it.size <= 2

data Line { previous: Previous, before: Gaps, after: Gaps, keyword: Keyword, join: Join, cut: u8 }

fn Line.is_plain(self) -> Bool {
  @previous.is_plain and (@before + @after).all(gap => gap.is_plain)
}

fn Line.up_to_hash(self) -> Text {
  "/ \{\n#ifdef A\n{@previous.text}\n{@before.map(gap => gap.text).join("")}"
}

fn Line.source(self, suffix: Str) -> Text {
  (word, gaps) = (@keyword.text, @after.map(gap => gap.text).join(""))
  cut = Int(@cut) % word.size
  spelled = "#{gaps}{word[..cut]}{@join.text}{word[cut..]}{suffix}{@keyword.rest}"
  "{@up_to_hash()}{spelled}\nsecond; /* c */\n#endif\n};\n"
}

fn line_count(text: Str) -> Int {
  text.replace("\r\n", "\n").replace("\r", "\n").count("\n") + 1
}

test "a branch is taken, or its line is an error, however that's spelled" (line: Line)
    with scenarios {
  // Continued lines and comments may spread it from its '#' over several lines.
  (first, last) = (line_count(line.up_to_hash()), line_count(line.source("")) - 4)
  lines = List.filled_by(last - first + 1, index => first + index)
  with_tool(() => {
    // Each suffix leaves an #elif's condition true, or else makes it a mistake.
    for suffix in ["", ",", ".", "-2 +", "+2 +", "*", "#", "?", "@"] {
      outcome = run_on(line.source(suffix), "-D B")
      if outcome.exit_code == 0 {
        expect outcome.stdout.contains("second;")
      } else {
        expect outcome.exit_code == 2 and (suffix != "" or not line.is_plain())
        expect lines.any(number => outcome.stderr.starts_with("p.dts:{number}:"))
      }
    }
  })
}

test "a skipped line with a longer word does nothing" (line: Line) with scenarios {
  with_tool(() => {
    for suffix in ["x", "_", "1", "\\\nx"] {
      outcome = run_on(line.source(suffix), "-D B")
      expect outcome.exit_code == 0 and outcome.stdout == "/dts-v1/;\n\n/ \{\n};\n"
    }
  })
}
