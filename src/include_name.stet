// Says where an include's <name> ends: at the first '>', or else with its line, which is an error.
//
// The parser reads a name as text. Before that it has to be several tokens, since a macro's
// arguments may make up parts of it.
import scan { Scanner }
import ./source { line_ends }

const ends = ascii_set_where(c => c == '>' or line_ends.has(c))

// Reads what follows the '<', up to the name's end.
pub fn eat(edit scanner: Scanner) -> Str { scanner.eat_until_one_of(ends) }

// Returns true if this is the name's last token. A line may end anywhere in a run of blanks.
pub fn is_ended_by(token: Str) -> Bool {
  ends.has(token[0]) or token.find_in(line_ends) is not none
}
