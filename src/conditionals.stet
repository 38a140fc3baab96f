// Keeps track of one file's open conditionals, to say whether its lines are read or skipped.
import ./directive { Directive }
import ./source { Location, Note, Problem }

// A conditional waits for a branch whose condition holds, takes that one, and is then done. One
// that begins in skipped lines is done from the start.
type State = waiting | taking | done

type Open { at: Location, state: State, else_at: Location? = none }

pub type Conditionals { open: List<Open> = [] }
  claim every inner in 0..@open.size {
    every outer in 0..inner { @open[outer].state == :taking or @open[inner].state == :done }
  }

pub fn Conditionals.new() -> Conditionals { Conditionals {} }

pub fn Conditionals.is_skipping(self) -> Bool {
  // A line is read just if every conditional around it is in the branch that it took.
  claim result == any each in @open { each.state != :taking }

  @open.last() is some(innermost) and innermost.state != :taking
}

// Returns true if the branch that has just begun needs its condition worked out.
pub fn Conditionals.is_waiting(self) -> Bool { @open.last()?.state == :waiting }

pub fn Conditionals.begin(edit self, at: Location) {
  @open.push(Open { at, state: if @is_skipping() { :done } else { :waiting } })
}

// Ends a branch at an #elif or an #else.
pub fn Conditionals.next_branch(edit self, found: Directive) {
  // No branch is read before it's taken, and none can be taken once another has been.
  claim if succeeds { @is_skipping() and @is_waiting() == (old self).is_waiting() }

  edit innermost = @open.last() else fail stray(found)
  if innermost.else_at is some(at) {
    fail Problem {
      at: found.at,
      message: "this {found.word.text} comes after an #else",
      notes: [Note { at, message: "the #else is here" }],
    }
  }

  if found.word == :otherwise { innermost.else_at = found.at }
  if innermost.state == :taking { innermost.state = :done }
}

pub fn Conditionals.take_branch(edit self) {
  proved require @is_waiting()

  @open[@open.size - 1].state = :taking
}

pub fn Conditionals.end(edit self, found: Directive) { _ = @open.pop() else fail stray(found) }

pub fn Conditionals.end_file(self) {
  if @open.last() is some(innermost) {
    fail Problem { at: innermost.at, message: "this conditional has no #endif in its file" }
  }
}

fn stray(found: Directive) -> Problem {
  Problem { at: found.at, message: "this {found.word.text} has no #if in its file" }
}
