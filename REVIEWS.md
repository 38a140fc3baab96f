# Reviews

## 2027-01-07, of 0c4a614

One small bug, a missing warning. I found no wrong address, missed overlap or panic.

### What I tried
- 3,000 generated products with layers, deletions, includes, macros, skipped lines and CRLF, with
  and without `--omit-disabled`, against a model of my own. The addresses, lines, overlaps, exit
  codes and kept nodes all agreed.
- 60,000 damaged or cut-short copies of the examples. None crashed, and every printed tree read back
  the same.
- 117 odd uses of directives and macros, against cpp 12. There's no dtc here.
- Links, a folder in an include's place, a layer given twice, a full disk, and the program piped
  into itself.
- About 35 large or deep sources. The slowest took 4 s, to include a guarded header of 10,000 lines
  500 times.

### Bug: a console with several strings gets no warning for an alias that was never defined

    / {
    	chosen { stdout-path = "serial0", "serail1"; };
    	aliases { serial0 = &uart; };
    	uart: serial {};
    };

- **Right answer:** the warning `there's no alias 'serail1', for 'stdout-path' of /chosen`, as there
  is when that's the only string. NOTES.md says, "One that was never defined is a warning. That goes
  for any of a console's strings."
- **What it did:** `tmp/main --only overlaps p.dts` prints `Overlaps: none`, with nothing on standard
  error. A deleted alias in the same place is refused, as it should be.

### For the owner to decide
I saw each of these. They follow README.md or NOTES.md, but could hurt. All but the first exit
with 0.

With `--omit-disabled`:
1. **An alias for a disabled node refuses the tree.** `aliases { serial0 = &u; };` with `u` disabled
   exits with 2. A board that names every UART can't use the option until each product deletes those
   aliases. This is NOTES.md's open question.
2. **The option can break a link with no message.** `clocks = <5>` stays when the disabled node with
   `phandle = <5>` goes. So does a path in a string outside `/aliases` and `/chosen`, as in
   `__symbols__ { u = "/u"; };`. You accepted those limits for deletions that you write yourself.
3. **A short path can come to mean another device.** With `serial0 = "/serial"`, a disabled
   `serial@1000` and an enabled `serial@2000`, the printed alias matches only the second. There's no
   message.
4. **An alias called `status` drops all of `/aliases`.** `aliases { status = &led; serial0 = &u; };`
   counts as a misspelled status, and gets only that warning.

With or without it:

5. **A directive that isn't known is ignored in skipped lines, so the wrong variant is built.**
   `#ifdef A` … `#elifdef B` … `#else` with `-D B` takes the `#else`, where cpp takes the `#elifdef`.
   `#elif-1` and `#else, then` are passed over too. There's no message.
6. **Only a console is checked for a deleted alias, and only for its own.** Delete a node and its
   alias `timer0`, and `chosen { tick-timer = "timer0"; };` stays with no message. So does a console
   whose alias is `console = "serial0"`, once `serial0` and its node are deleted.
7. **Two devices of one name become one** if one is in a block and the other in a file that it
   includes. Two `uart@0` with different `compatible` and `reg` give one row, and no message.
8. **A negative address wraps.** `reg = <(0x1000 - 0xc0000000) 4>` is at 0x40001000, with no message.
9. **A PCI device can hide an overlap.** One with the flags 0x82000000, in a 0x02000000 window that
   lies over RAM, gives a warning and `Overlaps: none`.
10. **A macro after a number and a dot expands,** which README.md doesn't list among the differences
    from cpp. With `REV` defined as 2, `1.REV` made into a string is `"1.2"`, and cpp's is `"1.REV"`.

### What's called proved
README.md said too much about the exit code. No claim says that an error in the source stops the
run, unless it leaves a bad reference in the tree. In a scratch copy I made `run` stop only for
those, and print only its first section. All 13 of its claims were still proved, and an empty file
exited with 0. The committed program gets both right, and has tests for them.

## 2027-01-07, of 8c10265

A second review of the same code, which looked where the first didn't. Four bugs, all on unusual
input. The first can hide an overlap. I found no panic. The first review's bug is still open.

### What I tried
- 20,000 random cell expressions with as few parentheses as C needs, against a model of unsigned
  64-bit arithmetic. All 17,616 that were accepted agreed, and the rest were refused as too large.
- 16,000 damaged sources with macros, against cpp 12 and the build from before `--omit-disabled`.
  Where cpp's output and the source both gave a tree, it was the same. The old build always agreed.
- 16,000 damaged sources without macros, against the build from before those were read (rule 12).
  Only errors differed, and `# include` is now accepted.
- 12,000 runs of stray quotes, comments and directives in skipped lines, against cpp. Those that I
  looked at differed only at a `/*` in a path or touching a keyword, as in `&{/*` or `/bits/*`.
- Macros in the style of Linux's and Zephyr's headers, 20 odd uses of `-D`, odd folder names, linked
  folders, other encodings and line endings, and a full standard error.
- 26 more large shapes, such as 5,000 windows, 20,000 reservations or aliases, and `--allow-nested`
  on 10,000 entries. The slowest took 3.6 s.

### Bug 1: a layer whose lines end in a lone CR can be dropped with no message

    echo '/ { #address-cells = <1>; #size-cells = <1>; a { reg = <0 4>; }; };' > board.dts
    printf '#define AT 0\r/ { b { reg = <AT 4>; }; };\r' > lamp.dts
    tmp/main --only overlaps board.dts lamp.dts

- **Right answer:** the overlap of `/a` and `/b` and exit code 1, as with LF or CRLF, or else an
  error. cpp ends a line at a lone CR, and README.md doesn't list that among the differences.
- **What it did:** printed `Overlaps: none`, with no warning, and exited with 0. It does the same if
  the layer begins with a `//` comment.

### Bug 2: a file that's linked into two folders is refused as a cycle when there's none

    p.dts             #include "lamp/base.dtsi"
    lamp/base.dtsi    #include "parts.dtsi"
    lamp/parts.dtsi   #include "../radio/base.dtsi"
                      / { lamp; };
    radio/base.dtsi   (a symbolic link to ../lamp/base.dtsi)
    radio/parts.dtsi  / { radio; };

- **Right answer:** a root with `radio` and `lamp`, as cpp gives, and as the program does with a copy
  in the link's place. Through the link, `parts.dtsi` is radio's, so the includes end. NOTES.md says,
  "A file that's included twice is applied twice."
- **What it did:** `lamp/parts.dtsi:1:1: error: "lamp/../radio/base.dtsi" ends up including itself`,
  and exit code 2.

### Bug 3: an include's `<name>` can't have a space or a letter outside ASCII
With a file inc/küche.dtsi, run `tmp/main -I inc p.dts` on `#include <küche.dtsi>`.

- **Right answer:** the file is included, as it is by cpp, and by `#include "küche.dtsi"`. NOTES.md
  says that an include "may name any regular file".
- **What it did:** `p.dts:1:12: error: expected '>', but found U+00FC`, and exit code 2.
  `#include <my board.dtsi>` is refused too.

### Bug 4: a misspelled status gets no warning below a disabled node

    / { bus { status = "disabled"; dev { status = "okey"; }; }; };

- **Right answer:** the warning `/bus/dev: its status isn't a known one, so it counts as disabled`,
  as there is when the bus is enabled. NOTES.md says that an unknown status "disables with a
  warning", and makes no exception. The map and the overlaps are right either way.
- **What it did:** printed nothing on standard error.

### For the owner to decide
I saw each of these, and the first review doesn't list them. They follow README.md or NOTES.md, but
could hurt. All exit with 0, with no message.

1. **A bus whose `ranges` was forgotten hides its overlaps.** A `simple-bus` with no `ranges` counts
   as I2C does, so a device on it at 0 isn't compared with the processor's device at 0. Only the
   map's heading shows that, and `--only overlaps` doesn't print it.
2. **A `ranges` that relies on a default cell count gets no warning,** though a `reg` does. Under a
   root with 2 address cells, take `soc { ranges; }` with no counts, where 1 was meant. A bus in it
   with four windows of three cells, the first `<0 0x40000000 0x1000>`, is read as having three of
   four. Its device at 0 is put at 0x4000000000001000, and misses the RAM at 0x40000000.
3. **Reopening a deleted node by nesting makes an empty one.** After `/delete-node/ &u;`, a later
   `/ { uart@0 { status = "okay"; }; };` gives a UART with no `reg`. An alias `"/uart@0"` and a
   `&{/uart@0}` that meant the deleted one then pass.
4. **`/memreserve/` is never compared with a device.** `/memreserve/ 0 0x1000;` over a UART at 0
   gives `Overlaps: none`.
5. **Two of the differences from cpp change the tree.** `#ifndef __ASSEMBLER__` takes the branch that
   cpp skips. And after a comment that ends in a backslash, as `// C:\boards\` does, cpp drops the
   next line and this keeps it, even if it's `status = "disabled";`.
