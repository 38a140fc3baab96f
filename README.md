# dtcombine

Merges a product's devicetree source with the board files that it includes. It then prints the
final tree, a map of every device's translated addresses, and any overlaps between enabled devices.

## Running it

Build it with `stet build`, which writes tmp/main.

    tmp/main [-I DIR]... [-D NAME[=VALUE]]... [--only tree|map|overlaps] [--allow-nested]
             [--omit-disabled] FILE...

One run is one product. Any files after the first are more layers on top of it. `-I` adds a folder
to search for includes, `-D` defines a macro, and `--allow-nested` lets a device lie inside the
`reg` of a node above it. The exit code is 0 for no overlaps, 1 for overlaps, and 2 for an error.

examples/ has a board and four products. `tmp/main examples/thermostat.dts` prints a clean one.
Two others have mistakes:

    $ tmp/main --only overlaps examples/lamp.dts
    Overlaps: 1

    Overlap at 0x40080800-0x40080fff of the processor
      0x40080000-0x40080fff  /soc/pwm@80000            examples/board.dtsi:30
      0x40080800-0x400817ff  /soc/expansion/radio@1,0  examples/board.dtsi:40

    $ tmp/main examples/doorbell.dts
    examples/board.dtsi:41:20: error: &gpio refers to a deleted node, in 'reset-gpios' of /soc/expansion/radio@1,0
    examples/doorbell.dts:4:1: note: /soc/gpio@1000 was deleted here

A row gives the first and last address, the device, and the line that last set its `reg`.

The fourth has a variant, which `-D` chooses. What a macro gives has the line of its use:

    &{/soc} {
    	RELAY(0, 1100)
    #if GANGS == 2
    	RELAY(1, 2000)
    #endif
    };

    $ tmp/main --only overlaps examples/switch.dts
    Overlaps: none

    $ tmp/main --only overlaps -D GANGS=2 examples/switch.dts
    Overlaps: 1

    Overlap at 0x40002000-0x400020ff of the processor
      0x40002000-0x400020ff  /soc/i2c@2000    examples/board.dtsi:26
      0x40002000-0x400020ff  /soc/relay@2000  examples/switch.dts:8

### Leaving out disabled nodes

`--omit-disabled` leaves each disabled node, and all that's below it, out of the tree and the map.
Any `status` but the bytes of `"okay"` or `"ok"` disables, judged after the last layer. The root
always stays. The overlaps, warnings and errors are still those of the whole source. Here the radio
is left out:

    $ tmp/main --omit-disabled --only map examples/switch.dts
    Address map of the processor
      0x20000000-0x2003ffff  /memory@20000000  examples/board.dtsi:11
      0x40001000-0x400010ff  /soc/gpio@1000    examples/board.dtsi:20
      0x40001100-0x400011ff  /soc/relay@1100   examples/switch.dts:6
      0x40002000-0x400020ff  /soc/i2c@2000     examples/board.dtsi:26
      0x40080000-0x40080fff  /soc/pwm@80000    examples/board.dtsi:30

A tree isn't printed if what stays refers to a node that's left out, even from `/aliases` or
`/chosen`. The error shows the reference and the `status`, and any overlaps follow it:

    p.dts:3:14: error: --omit-disabled deletes the disabled nodes, so &uart refers to a deleted node, in 'serial0' of /aliases
    board.dtsi:9:3: note: /serial@1000 was deleted here

To mend that, enable the node, or delete the property in your product. `--only map` and
`--only overlaps` print no tree, so they aren't refused.

## What it reads

- Nodes, labels, and reopening by `&label`, `&{/path}` or nesting.
- `/delete-node/`, `/delete-property/`, `/memreserve/`, `/include/` and `#include`.
- Strings, bytes, references, and cells with `/bits/` and C's integer expressions.
- `#define`, `#undef`, `#if`, `#ifdef`, `#ifndef`, `#elif`, `#elifdef`, `#elifndef`, `#else`,
  `#endif`, `#error` and `#pragma once`, as `cpp -undef -x assembler-with-cpp` reads them. A macro
  may have parameters, `...`, `#` and `##`.

It refuses overlays (`/plugin/`), `/incbin/`, `/omit-if-no-ref/`, and labels on anything but nodes.
NOTES.md has the finer rules.

### What's left out of cpp

- Predefined macros, even `__FILE__`, `__LINE__` and `__ASSEMBLER__`, and `-U`.
- Other directives, such as `#warning`, `#line`, `#include_next` and a lone `#`. Those are names, so
  they're usually errors, but in skipped lines they do nothing. Other pragmas are errors.
- `__VA_OPT__`, `_Pragma`, `__has_include`, and a macro as an include's name.
- An include in the middle of a statement, and a backslash that continues anything but a directive.
- In `#if`, binary numbers, and characters that are wide or have several bytes.

Unlike with cpp, a signed overflow in `#if` is an error, `#error-cells` is a name, the `N` of
`0xe+N` or `1.N` is expanded, and a number from a macro may begin a name, as in `N-pins`. A skipped
line such as `#elif-1` or `#else, then` is an error.

## Limits

A run can exit with 0 despite any of these:
- **Negative cells.** A cell keeps a negative number's low bits, as with dtc. So
  `(0x1000 - 0xc0000000)` is the address 0x40001000, and there's no message.
- **Bare phandle numbers** aren't references, so `clocks = <5>` outlives a node with `phandle = <5>`,
  whether that's deleted or left out by `--omit-disabled`.
- **Paths in strings** are only checked in `/aliases` and `/chosen`, and only if they're written in
  quotes. Any other outlives its node.
- **A string in `reg`, `ranges` or a cell count** is read as its bytes, if those make whole entries.
  So the typo `reg = "0x10000"` can place a device at 0x30783130, with no message.
- **PCI's flag bits** aren't understood. A device whose flags differ from its window's stays on its
  bus with a warning, and isn't compared with the processor's devices.
- **A bus whose `ranges` was forgotten** is a space of its own, as I2C is. Its devices aren't
  compared with the processor's, and only the map's heading shows that.
- **`/memreserve/`** entries aren't compared with the processor's devices either.
- **Reopening a deleted node by nesting** makes an empty one, with no `reg`. A path that meant the
  deleted node then means that.
- **`--omit-disabled`** drops all of `/aliases` if an alias is called `status`, and only warns
  of an unknown status. It can also change which node a short path such as `"/serial"` means, by
  leaving out one of those that match.

A file that's linked into two folders can be refused as an include cycle when there's none. Use a
copy in the link's place.

## What's proved and what's tested

Most of the proofs begin at the merged tree, and end at the addresses and overlaps that are found in
it, and at the exit code. Reading the source and printing the answers are only tested. The proofs
hold for any tree and for addresses of any width, in runs that don't crash or run out of memory.
src/address_rules.stet has the rules for addresses that they're checked against.

Proved:
- **Addresses.** Each `reg` is read with its parent's cell counts, and carried exactly through the
  `ranges` of the buses above it, as far as they reach. The map puts no device where it isn't. It's
  an error just when an enabled node's `reg`, `ranges` or cell count is malformed. With no such
  error, the map has every address of every enabled device.
- **Disabled devices.** A device is marked as enabled just when it and every node above it are. No
  other is ever part of an overlap.
- **Overlaps.** Each is of two different enabled devices, at just the addresses that their two rows
  share. Any two whose rows share an address, of the processor or of one bus, are listed, but for
  two kinds that never are:
  - a child of `/reserved-memory` and a memory node, unless that's another of its children
  - with `--allow-nested`, a row that lies wholly inside a device above it.
- **Bytes.** Those three rules go by the bytes of a `reg`, `ranges`, cell count, `status` or
  `device_type`, whether they're written as strings, cells or bytes.
- **References.** Nothing is printed unless every label, and every `&label` or `&{/path}` in a value,
  means exactly one node that hasn't been deleted. Each of these gets an error that shows both it
  and the deletion:
  - a reference in a value to a deleted node
  - a path in a string in `/aliases` or `/chosen` that means only deleted nodes
  - a console whose alias was deleted, and not defined again. If the alias's node was deleted too,
    the error shows that as well.

  A tree with none of those faults passes this check.
- **Changes to the tree.** Setting or deleting a property, adding a label and opening a child each
  change only what they name. Deleting a node takes just it and what's below it, and records where.
  A deleted property's last value and its deletion are recorded too, even if it went with its node.
- **`--omit-disabled`.** The tree to be printed has just the root, the enabled nodes and the
  `/memreserve/` entries. Each node is unchanged, and at the same addresses. That tree is refused
  just if it fails the check of references above. The map is written from just the enabled rows,
  and no overlap is left out.
- **The exit code.** 0 means that the merged tree's references and addresses were checked, with no
  error and no overlap. 1 means the same, but with an overlap. Any other run whose arguments are
  accepted gives 2. That a mistake in reading or merging the files stops the run with 2, as a source
  that opens no node does, is only tested.
- **Three parts of reading macros.** The code that uses them is only tested.
  - Once a piece of text has been given its place in your file, it keeps that place.
  - A line is skipped just if some conditional around it isn't in the branch that it took.
  - In `#if`, `+`, `-`, `*`, `/` and `<` on signed numbers give the exact answer. They're refused
    just if it doesn't fit or divides by 0.

Only tested, against plain models on generated sources:
- That macros and conditionals give the tree, map and overlaps of the source written out in full,
  and that rows and errors have their true places after macros, skipped lines and continued lines.
- That a branch is taken, or its line is an error, however its `#elif` or `#else` is spelled.
- That LF, CRLF and a lone CR, in any mix, give the same answers and places.
- That two ways of writing a board's bytes print the same map and warnings.
- That there's a warning for each missing cell count that could change the map, and just which ones
  a `ranges` gets.
- That an include's name works in `<…>` as in quotes, with any blanks, quotes or comments in it.
- That each statement makes the right change to the tree, in the right order, with the right line.
- That a name that's written twice is refused just if no deletion of it comes between, across
  includes.
- That the printed tree and its values read back the same.
- That an expression has the answer that unsigned 64-bit arithmetic gives, and is accepted if no
  step of it wraps or divides by 0.
- The text of the map and the overlaps, including where a device is cut into rows, and the rows of
  disabled devices.
- That `--omit-disabled` prints the text that the source would without its disabled nodes, with the
  same warnings, and that a refusal shows each lost `&label` or `&{/path}` and the `status`.

Only tested, by examples:
- Parsing, the precedence of operators, refusing an overflow, includes and the limits on nesting.
- The finer points of macros and `#if`, guards, `#pragma once`, `-D` and the limits on a macro's
  use. Outside the gate, slow/compare_with_cpp.py compares random macros, conditions and skipped
  lines with cpp.
- Which strings count as paths, which are a console's and what alias they begin with, and following
  a console's path through its alias.
- The places in `--omit-disabled`'s refusal of a path in a string or a console, and printing the
  overlaps after a refusal.
- Other warnings, the wording and columns of errors, and printing them.
- Which parts are printed, with or without `--only`.
- That a damaged source is explained, and doesn't crash the program.

Indexes, and a few assumptions that are written as `panic`, are checked as it runs. A failure there
stops it with exit code 101. Nothing here has been compared with dtc's output.
