# dtcombine

dtcombine checks the description of a circuit board for devices that have been given the same
address. It's for a maker whose products share one board, and each change it a little.

The descriptions are in *devicetree source*, a notation of nested *nodes* that have *properties*. A
common file describes the board. Each product includes that file, and then adds, changes or deletes
nodes. Each such set of changes is a *layer*, and a later layer wins over an earlier one. dtcombine
merges the layers and prints the final tree, a map of every device's addresses, and any overlaps
between enabled devices.

A few properties say where a device is:
- `reg` gives a device's address and size, on the bus that its parent node stands for.
- `#address-cells` and `#size-cells` are the parent's *cell counts*. They say how many 32-bit
  numbers, or *cells*, its children write for an address and for a size.
- `ranges` says where a bus's addresses appear on the bus above it, and so in the end to the
  processor. Each entry is a *window*: an address on the bus, the address above, and a size. A bus
  with no `ranges`, such as I2C, keeps its addresses to itself, so its devices can only overlap each
  other.
- `status` disables a node, and all that's below it, unless it's `"okay"` or `"ok"`. A node with no
  `status` is enabled.

## A first run

Build the program with `stet build`, which writes tmp/main. Every example here runs as shown from
the project's top folder.

This board has a relay and a buzzer on one bus. `relay:` is a *label*, by which a later layer can
refer to the node as `&relay`.

    $ cat examples/mini.dtsi
    / {
    	#address-cells = <1>;
    	#size-cells = <1>;

    	soc {
    		#address-cells = <1>;
    		#size-cells = <1>;
    		ranges = <0 0x40000000 0x10000>;

    		relay: relay@1000 { reg = <0x1000 0x100>; status = "disabled"; };
    		buzzer: buzzer@2000 { reg = <0x2000 0x100>; };
    	};
    };

A smart plug turns the relay on, and has no buzzer:

    $ cat examples/plug.dts
    /include/ "mini.dtsi"

    &relay { status = "okay"; };
    /delete-node/ &buzzer;

    $ tmp/main examples/plug.dts
    /dts-v1/;

    / {
    	#address-cells = <1>;
    	#size-cells = <1>;

    	soc {
    		#address-cells = <1>;
    		#size-cells = <1>;
    		ranges = <0 0x40000000 0x10000>;

    		relay: relay@1000 {
    			reg = <0x1000 0x100>;
    			status = "okay";
    		};
    	};
    };

    Address map of the processor
      0x40001000-0x400010ff  /soc/relay@1000  examples/mini.dtsi:10

    Overlaps: none

The relay is at 0x1000 on its bus, which `ranges` puts at 0x40001000 for the processor. A row of the
map gives the first and last address, the device, and the line that last set its `reg`.

## Running it

    tmp/main [-I DIR]... [-D NAME[=VALUE]]... [--only tree|map|overlaps] [--allow-nested]
             [--omit-disabled] FILE...

One run is one product, and any files after the first are more layers on top of it. The exit code is
0 for no overlaps, 1 for overlaps, and 2 for an error.

- `-I` adds a folder to search for included files.
- `-D` defines a macro.
- `--only` prints just one of the three parts.
- `--allow-nested` lets a device lie inside the `reg` of a node above it.
- `--omit-disabled` leaves disabled nodes out of the tree and the map.

### Finding mistakes

The other products in examples/ share a larger board, examples/board.dtsi. The thermostat has no
mistake. The lamp enables a radio that shares addresses with its dimmer:

    $ tmp/main --only overlaps examples/lamp.dts
    Overlaps: 1

    Overlap at 0x40080800-0x40080fff of the processor
      0x40080000-0x40080fff  /soc/pwm@80000            examples/board.dtsi:30
      0x40080800-0x400817ff  /soc/expansion/radio@1,0  examples/board.dtsi:40

The doorbell deletes a node that another still refers to. The error shows both places:

    $ tmp/main examples/doorbell.dts
    examples/board.dtsi:41:20: error: &gpio refers to a deleted node, in 'reset-gpios' of /soc/expansion/radio@1,0
    examples/doorbell.dts:4:1: note: /soc/gpio@1000 was deleted here

### Choosing a variant

Source may use C's macros and conditionals. examples/switch.dts has a second relay if `GANGS` is 2,
and that one is at a bad address. What a macro gives is shown at the line that uses the macro.

    $ tmp/main --only overlaps examples/switch.dts
    Overlaps: none

    $ tmp/main --only overlaps -D GANGS=2 examples/switch.dts
    Overlaps: 1

    Overlap at 0x40002000-0x400020ff of the processor
      0x40002000-0x400020ff  /soc/i2c@2000    examples/board.dtsi:26
      0x40002000-0x400020ff  /soc/relay@2000  examples/switch.dts:8

### Leaving out disabled nodes

`--omit-disabled` leaves out each node that's disabled after the last layer, and all that's below
it. The root and the `/memreserve/` entries always stay. The overlaps, warnings and errors are still
those of the whole source. Here the radio is left out:

    $ tmp/main --omit-disabled --only map examples/switch.dts
    Address map of the processor
      0x20000000-0x2003ffff  /memory@20000000  examples/board.dtsi:11
      0x40001000-0x400010ff  /soc/gpio@1000    examples/board.dtsi:20
      0x40001100-0x400011ff  /soc/relay@1100   examples/switch.dts:6
      0x40002000-0x400020ff  /soc/i2c@2000     examples/board.dtsi:26
      0x40080000-0x40080fff  /soc/pwm@80000    examples/board.dtsi:30

A tree isn't printed if what stays refers to a node that's left out, even from `/aliases`, which
gives nodes short names, or from `/chosen`, which names the console. The error shows the reference
and the `status`, and any overlaps follow it:

    $ tmp/main --omit-disabled examples/siren.dts
    examples/siren.dts:4:24: error: --omit-disabled deletes the disabled nodes, so &radio refers to a deleted node, in 'radio0' of /aliases
    examples/board.dtsi:42:5: note: /soc/expansion/radio@1,0 was deleted here

To mend that, enable the node, or delete the property in your product. `--only map` and
`--only overlaps` print no tree, so they aren't refused.

## What it reads

It reads these parts of devicetree source, and of the C preprocessor, cpp:
- Nodes, labels, and reopening by `&label`, `&{/path}` or nesting.
- `/delete-node/`, `/delete-property/`, `/memreserve/`, `/include/` and `#include`.
- Strings, bytes, references, and cells with `/bits/` and C's integer expressions.
- `#define`, `#undef`, `#if`, `#ifdef`, `#ifndef`, `#elif`, `#elifdef`, `#elifndef`, `#else`,
  `#endif`, `#error` and `#pragma once`, as `cpp -undef -x assembler-with-cpp` reads them. A macro
  may have parameters, `...`, `#` and `##`.

It refuses overlays (`/plugin/`), `/incbin/`, `/omit-if-no-ref/`, and labels on anything but nodes.
NOTES.md has the finer rules.

### What's left out of cpp

It doesn't have any of these:
- Predefined macros, even `__FILE__`, `__LINE__` and `__ASSEMBLER__`, and `-U`.
- Other directives, such as `#warning`, `#line`, `#include_next` and a lone `#`. Those are names, so
  they're usually errors, but in skipped lines they do nothing. Other pragmas are errors.
- `__VA_OPT__`, `_Pragma`, `__has_include`, and a macro as an include's name.
- An include in the middle of a statement, and a backslash that continues anything but a directive.
- In `#if`, binary numbers, and characters that are wide or have several bytes.

Unlike with cpp, a signed overflow in `#if` is an error, `#error-cells` is a name, the `N` of
`0xe+N` or `1.N` is expanded, and a number from a macro may begin a name, as in `N-pins`. A skipped
line such as `#elif-1` or `#else, then` is an error.

## Limits

A run can exit with 0 despite any of these:
- **Negative cells.** A cell keeps a negative number's low bits, as with dtc, the usual
  compiler. So `(0x1000 - 0xc0000000)` is the address 0x40001000, and there's no message.
- **Bare phandle numbers** aren't references, so `clocks = <5>` outlives a node with
  `phandle = <5>`, whether that's deleted or left out by `--omit-disabled`.
- **Paths in strings** are only checked in `/aliases` and `/chosen`, and only if they're written in
  quotes. Any other outlives its node.
- **A string in `reg`, `ranges` or a cell count** is read as its bytes, if those make whole entries.
  So the typo `reg = "0x10000"` can place a device at 0x30783130, with no message.
- **PCI's flag bits** aren't understood. A device whose flags differ from its window's stays on its
  bus with a warning, and isn't compared with the processor's devices.
- **A bus whose `ranges` was forgotten** is a space of its own, as I2C is, even if it's a
  `simple-bus`. Its devices aren't compared with the processor's, and only the map's heading shows
  that.
- **`/memreserve/`** entries aren't compared with the processor's devices either.
- **Reopening a deleted node by nesting** makes an empty one, with no `reg`. A path that meant the
  deleted node then means that.
- **`--omit-disabled`** drops all of `/aliases` if an alias is called `status`, and only warns
  of an unknown status. It can also change which node a short path such as `"/serial"` means, by
  leaving out one of those that match.

A file that's linked into two folders can be refused as an include cycle when there's none. Use a
copy in the link's place. NOTES.md begins with three suspected bugs, one of which can drop an
included file with no message.

## What's proved and what's tested

Most of the proofs begin at the merged tree, and end at the addresses and overlaps that are found in
it, and at the exit code. Reading the source and printing the answers are only tested. The proofs
hold for any tree and for addresses of any width, in runs that don't crash or run out of memory.
Below, a *model* is a plain second version of a rule, which the program is compared with on
generated sources.

Indexes, and a few assumptions that are written as `panic`, are checked as the program runs. A
failure there stops it with exit code 101.

### Addresses

It's proved that each `reg` is read with its parent's cell counts, and carried exactly through the
`ranges` of the buses above it, as far as they reach. The map puts no device where it isn't. It's an
error just when an enabled node's `reg`, `ranges` or cell count is malformed, and with no such error
the map has every address of every enabled device. src/address_rules.stet states those rules.

The map's text is only tested, against a model. That includes where a device is cut into rows, and
the rows of disabled devices. Generated boards also test that there's a warning for each missing
cell count that could change the map, and just which ones a `ranges` gets.

### Overlaps

It's proved that a device is marked as enabled just when it and every node above it are, and that no
other is ever part of an overlap. Each overlap is of two different enabled devices, at just the
addresses that their two rows share. Any two whose rows share an address, of the processor or of one
bus, are listed, but for two kinds that never are:
- a child of `/reserved-memory` and a memory node, unless that's another of its children
- with `--allow-nested`, a row that lies wholly inside a device above it.

The proofs about addresses and overlaps go by the bytes of a `reg`, `ranges`, cell count, `status`
or `device_type`, whether they're written as strings, cells or bytes. It's only tested, on generated
boards, that two ways of writing those bytes print the same map and warnings, and that the overlaps'
text is the model's.

### References

It's proved that nothing is printed unless every label, and every `&label` or `&{/path}` in a value,
means exactly one node that hasn't been deleted. Each of these gets an error that shows both it and
the deletion, and a tree with none of these faults passes the check:
- a reference in a value to a deleted node
- a path in a string in `/aliases` or `/chosen` that means only deleted nodes
- a console whose alias was deleted, and not defined again. If the alias's node was deleted too, the
  error shows that as well.

Only examples test which strings count as paths, which are a console's and what alias they begin
with, and how a console's path is followed through its alias.

### Merging layers

It's proved that setting or deleting a property, adding a label and opening a child each change only
what they name. Deleting a node takes just it and what's below it, and records where. A deleted
property's last value and its deletion are recorded too, even if it went with its node.

It's only tested, against models, that each statement makes the right change, in the right order and
with the right line, and that the printed tree and its values read back the same. So is the rule
that a name that's written twice is refused just if no deletion of it comes between, across
includes.

### The option `--omit-disabled`

It's proved that the tree to be printed has just the root, the enabled nodes and the `/memreserve/`
entries. Each node is unchanged, and at the same addresses. That tree is refused just if it fails
the check of references above. The map is written from just the enabled rows, and no overlap is left
out.

It's only tested, against models, that the text is what the source would print without its disabled
nodes, with the same warnings, and that a refusal shows each lost `&label` or `&{/path}` and the
`status`. Examples test the places in a refusal of a path in a string or a console, and the printing
of the overlaps after a refusal.

### The exit code and the messages

It's proved that 0 means that the merged tree's references and addresses were checked, with no error
and no overlap. 1 means the same, but with an overlap. Any other run whose arguments are accepted
gives 2.

It's only tested that a mistake in reading or merging the files stops the run with 2, as a source
that opens no node does. Examples test which parts are printed, with or without `--only`, the other
warnings, the wording, columns and printing of errors, and that a damaged source is explained
without a crash.

### Reading the source

Three parts of reading macros are proved, though the code that uses them is only tested:
- Once a piece of text has been given its place in your file, it keeps that place.
- A line is skipped just if some conditional around it isn't in the branch that it took.
- In `#if`, `+`, `-`, `*`, `/` and `<` on signed numbers give the exact answer. They're refused just
  if it doesn't fit or divides by 0.

These are only tested, on generated sources:
- Macros and conditionals give the tree, map and overlaps of the source written out in full. Rows
  and errors have their true places after macros, skipped lines and continued lines.
- LF, CRLF and a lone CR, in any mix, give the same answers and places. A branch is taken, or its
  line is an error, however its `#elif` or `#else` is spelled. An include's name works in `<…>` as
  in quotes, with any blanks, quotes or comments in it.
- An expression has the answer that unsigned 64-bit arithmetic gives, and is accepted if no step of
  it wraps or divides by 0.

Examples test the rest: parsing, the precedence of operators, refusing an overflow, includes,
guards, `#pragma once`, `-D`, the finer points of macros and `#if`, and the limits on nesting and on
a macro's use. Nothing here has been compared with dtc's output.

## Working on it

`stet prove` checks the proofs, and `stet test --scripts` runs the tests. One of those, test/run.sh,
tries the built program on real links and large boards. `slow/compare_with_cpp.py tmp/main` compares
random macros, conditions and skipped lines with cpp, and has to be run by hand.

src/main.stet takes a run through these steps, each of which begins in the modules that are named:

| Step | Modules in src/ |
|-|-|
| Read the files, follow includes and expand macros | product, preprocess, reader, expansion |
| Parse the source, and apply it to the tree | syntax, merge, tree |
| Check the references | references, lookup, string_path, console |
| Work out the addresses and overlaps | findings, address_map, overlap, intended |
| Choose what to show, and print it | output, omit, print_tree, report |

A test file in src/ is named for the module or the rule that it checks, as console.tests and
line_ends.tests are. One whose name ends in `_model` compares the program with a model. The helpers
that they share are in helpers.tests, and those that run the whole command are in runs.tests.
