# Notes

## Open questions
These three look like bugs. They were found while tidying, which was to change no answer, so the
program still does each of them.
- **Should an unclosed comment in an included file's directive always be an error?** If that's the
  run's first directive, as in `#define A /* x`, and there's no `-D` or later include, the whole
  file is dropped with no message. The run can then exit with 0, which breaks rules 2 and 7.
- **Should a missing header be the error in an included file too?** In a layer, `#include <mem.h>`
  wins over a later `#error` that only its absence caused. In an included file, the `#error` wins.
- **Should a vertical tab after the backslash continue an `#include`?** It continues any other
  directive, but here it's a syntax error.

## Rules that must always hold
1. A device's address is read with its parent's cell counts and translated through every bus above
   it, exactly. Nothing wraps, and no part of a device goes missing on the way.
2. If two enabled devices share an address, of the processor or of one bus, I'm told. If I'm told
   so, they really do.
3. A disabled device, or anything below one, never causes an overlap.
4. A reference to a deleted node never gets through, and nor does a console whose alias was deleted.
   The error shows me both the reference and the deletion.
5. The last layer to set or delete something wins, and it changes nothing that it doesn't name.
6. The printed tree is the merged tree, and reading it back gives the same tree. `--omit-disabled`
   leaves out every disabled node below the root. It never drops an enabled device from a tree or
   map that's printed, moves its address, or hides an overlap.
7. Exit code 0 means that a tree was really read and checked.
8. An include never hides a name that I wrote twice in one block.
9. Macros and conditionals give just the tree, addresses and overlaps that I'd get by writing the
   source out in full. Every place that I'm shown is the true one in my own files, whatever macros,
   skipped lines or continued lines come before it.
10. No line of mine is dropped, and no branch passed over, without an error, because of how a line
    ends or how its `#elif` or `#else` is spelled.
11. Two ways of writing the same bytes give the same map and overlaps.
12. Whenever a default cell count places a device, I'm warned.

## Other rules
These add to what SPEC.md and README.md say.

Source:
- Files must be UTF-8, and may begin with a byte order mark. `/dts-v1/;` is optional.
- A line ends at LF, CRLF or a lone CR, for line numbers too. A string keeps its bytes.
- It's an error, at the start of the first file, if no file of the run opens a node, nor any that
  they include. Comments and `/memreserve/` don't count, but `/ { };` does.
- Includes, expressions and braces each nest up to about 500 deep. Braces are counted across
  includes.
- Expressions give dtc's answers, but a step whose answer doesn't fit in 64 bits, signed or
  unsigned, is an error. That doesn't count in a part that `?:`, `&&` or `||` leaves unused, though
  a division by 0 does.
- A cell of n bits takes any number from -2^n to 2^n - 1, so that `(~0x80000000)` fits in 32.
- Writing a name twice in one pair of braces, or at the top of a file that's included inside a node,
  is an error with both places, unless a deletion of it comes between. That must be of the node's
  own child or property, whichever the name is, and may be in an include at any depth. A name that's
  once in a block and once in a file that it includes merges, as a layer does.

Includes:
- An `#include` may stand wherever `/include/` may, and what follows either is source. A `//`
  comment after an `#include` ends with its line even if it ends in a backslash, as `// C:\` does.
- A quoted include is looked for beside its includer and then in the `-I` folders, and a `<name>`
  only in those folders. It may name any regular file, which holds whole statements.
- In both kinds of include, a `<name>` is all that stands before the first `>` on its line, less any
  blanks at its ends. Nothing in it is a comment. An empty name, or no `>`, is an error.
- A file that's included twice is applied twice, unless its guard or `#pragma once` stops that. A
  cycle is an error unless they end it. A file is the same one through any link, and `#pragma once`
  also stops one that's given again as a layer.
- If an include can't be read and its includer has a syntax error after it, the include is the error
  if the run has a directive or `-D`, or if the syntax error is at or just after a word, which may
  be a macro that the include would have defined. Otherwise the syntax error is.

Directives:
- Each comes first on its line, even within a value or a macro's arguments, but not within a string
  or comment. Blanks may follow the `#`, and a backslash at the line's end continues it, even in a
  `//` comment. Text that's left over after it is ignored with a warning.
- A directive's word can't name a property or node, but a name may begin with one. So `#if-1` needs
  a blank.
- `#if` has `defined`, and an unknown name is 0. It uses signed 64 bits unless a number is unsigned,
  by its `u` or its size. A character is a signed byte. Signed overflow or division by 0 is only an
  error in a part that's used.
- `#elifdef NAME` and `#elifndef NAME` mean `#elif defined NAME` and `#elif !defined NAME`. As with
  `#ifdef`, what follows the name is left over.
- Skipped lines needn't be valid source. They define, include, delete and open nothing. A string in
  them ends with its line, so that a stray quote can't hide an `#endif`.
- A skipped line that cpp takes for `#elif`, `#elifdef`, `#elifndef` or `#else`, but that isn't a
  directive here, is an error at any depth. A skipped `#if-1` or `#endif, x` is passed over.
- A conditional must end in the file where it began, or it's an error at its start. A stray `#elif`,
  `#else` or `#endif` is an error too. `#error` is an error that shows its text.
- A mistake in a directive or a macro's use is found before any other in that layer.

Macros:
- A macro expands anywhere but in strings, characters, comments and an include's name, and never
  inside itself. A wrong number of arguments is an error. The other rules apply to what it gives.
- What it gives may be part of a name, as in `gpio@BASE`, but only `##` joins two words, numbers or
  operators into one.
- It lasts from its definition onward, into and out of both kinds of include, and through later
  layers.
- `-D NAME=VALUE`, or `-D NAME` for 1, defines a plain macro before the first file. A bad name is an
  error.
- Redefining a macro differently is a warning with both places, or with `-D` as one. The new
  definition wins.
- A use that nests over 500 deep, or produces over a million tokens, is an error there. That counts
  those that are expanded again, and a long token counts once more for each 1,000 bytes.
- All that a use produces, arguments included, has the place of the outermost macro's name. In an
  error, but not in a warning, each such place is followed by a note at that macro's `#define`,
  unless it came from `-D`.

Merging:
- A node must exist when it's reopened or deleted by reference. Deleting a missing child or property
  by name is only a warning.
- A deleted node that's defined again starts empty and unlabeled, in its old position.
- A label may move to another node. It's an error if it's on two at the end, or when it's used to
  reopen or delete.

References:
- References in values are checked after the last layer, even in disabled nodes, and all the bad
  ones are listed. They're printed as written, and no phandle numbers are assigned.
- A string in `/aliases`, or in `/chosen` but for `bootargs`, counts as a reference if it's a node's
  path, up to any `:`. If it's no node's full path, it may leave out unit addresses, and is an error
  when all the nodes that match have been deleted.
- The consoles are `stdout-path`, `stdin-path` and `linux,stdout-path` in `/chosen`, and any of
  their strings may begin with an alias. It's an error, listed with the other bad references, if
  that alias was once defined and is gone after the last layer, by itself or along with `/aliases`.
  One that was never defined is a warning, but only if the console is a single string. No other
  property is checked for a deleted alias, and nor is an alias that names another.
- That error gives the console's property and the alias's last deletion. If the alias's last value
  would now be refused for meaning a deleted node, it gives that node's deletion too.

Addresses:
- A `status`, `device_type`, `reg`, `ranges` or cell count is judged by its bytes, and printed as
  it's written. A string's bytes end with a NUL, so `[6f 6b 00]` is `"ok"` and `[6f 6b]` is unknown,
  as is a `status` of several strings. A reference has no bytes, so one with a reference is unknown
  or malformed.
- A `status` such as `"reserved"` disables quietly. An unknown one, such as `"okey"`, disables with
  a warning, though there's none below a node that's disabled.
- Cell counts aren't inherited, and a missing one is 2 for addresses and 1 for sizes. A `reg` gets a
  warning for each that its parent lacks. A `ranges` with cells gets one for each missing count that
  it's read with, naming the node that lacks it: its own node's two, and its parent's
  `#address-cells`. Both kinds of warning are given in disabled nodes too.
- The root's own `reg` and `ranges` are ignored.
- With `#size-cells = <0>`, an entry is one address. Otherwise one of size 0 is left out of the map,
  with a warning.
- A device that's in two windows appears at both. A part that's in none is listed on that bus, with
  a warning, and can overlap other such parts there.
- An address that's too high for its bus's cells is kept as it is, with a warning.
- A malformed `reg`, `ranges` or cell count is an error in an enabled node. In a disabled one it's a
  warning, and the addresses that depend on it are left out of the map.
- A device that lies inside its own parent's `reg` overlaps it. `--allow-nested` excuses each row of
  the map that lies wholly inside a device above it, however many entries of that device's `reg` it
  takes. The inner device's other rows may be elsewhere.
- A device doesn't overlap itself. A memory node is one whose `device_type` is `"memory"`.
- Disabled devices are in the map, and marked. `/memreserve/` entries aren't in it.

Output:
- Reopening labels can build a tree that's deeper than braces may nest. The rest of it is printed
  in blocks that begin with `&{/path}`.
- After an error in the source, nothing goes to standard output. Warnings don't change the exit
  code. Nor does `--only`, except that `--omit-disabled` can only refuse a tree that it would print.

With `--omit-disabled`:
- The root's properties stay, as does an enabled node whose children all go. What stays keeps its
  order, and the tree and the map are laid out as if the rest had never been written. A bus with no
  rows has no heading, and a map with none is `Address map: empty`.
- An error in the source comes before a refusal, even if it's in a node that would be left out.
- A refusal covers paths in strings and consoles too. A node that's left out counts as deleted at
  the highest `status` that disables it. The overlaps that follow go to standard error.
