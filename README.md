# dtcombine

Merges a product's devicetree source with the board files that it includes. It then prints the
final tree, a map of every device's translated addresses, and any overlaps between enabled devices.

## Running it

Build it with `stet build`, which writes tmp/main.

    tmp/main [-I DIR]... [--only tree|map|overlaps] [--allow-nested] FILE...

One run is one product. Any files after the first are more layers on top of it. `-I` adds a folder
to search for includes, and `--allow-nested` lets a device lie inside the `reg` of a node above it.
The exit code is 0 for no overlaps, 1 for overlaps, and 2 for an error.

examples/ has a board and three products. `tmp/main examples/thermostat.dts` prints a clean one.
The other two have mistakes:

    $ tmp/main --only overlaps examples/lamp.dts
    Overlaps: 1

    Overlap at 0x40080800-0x40080fff of the processor
      0x40080000-0x40080fff  /soc/pwm@80000            examples/board.dtsi:30
      0x40080800-0x400817ff  /soc/expansion/radio@1,0  examples/board.dtsi:40

    $ tmp/main examples/doorbell.dts
    examples/board.dtsi:41:20: error: &gpio refers to a deleted node, in 'reset-gpios' of /soc/expansion/radio@1,0
    examples/doorbell.dts:4:1: note: /soc/gpio@1000 was deleted here

A row gives the first and last address, the device, and the line that last set its `reg`.

## What it reads

- Nodes, labels, and reopening by `&label`, `&{/path}` or nesting.
- `/delete-node/`, `/delete-property/`, `/memreserve/`, `/include/` and `#include`.
- Strings, bytes, references, and cells with `/bits/` and C's integer expressions.

It refuses overlays (`/plugin/`), `/incbin/`, `/omit-if-no-ref/`, labels on anything but nodes, and
macros. For macros, first run the source through `cpp -P -undef -x assembler-with-cpp`.
NOTES.md has the finer rules.

## What's proved and what's tested

Proved, for addresses of any width:
- A run of cells is read as exactly the number that it spells.
- One bus's `ranges` puts each address at the same offset in every window that holds it, and
  nowhere else. Exactly the addresses that are in no window are left on the bus.
- Among the regions in the map, the search finds every pair of different enabled devices that share
  an address, with just the addresses that they share. It finds no other pair, so it never names a
  region that's marked as disabled.

Only tested, against plain models on generated boards:
- Splitting `reg` and `ranges` by the right cell counts, going up from bus to bus, and marking the
  children of a disabled node as disabled.
- Merging and deleting, naming both places for a reference to a deleted node, and reading the
  printed tree back.

Only tested, by examples: parsing, includes, the two kinds of overlap that are excused after the
search (reserved memory and `--allow-nested`), the printed report and the exit codes.
