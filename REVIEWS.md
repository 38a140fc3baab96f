# Reviews

## 2027-01-07, of 0c4a614

One small bug, a missing warning. I found no wrong address, missed overlap or panic.

### What I tried
- 3,000 generated products with layers, deletions, includes, macros, skipped lines and CRLF, with
  and without `--omit-disabled`, against a model of my own. The addresses, lines, overlaps, exit
  codes and kept nodes all agreed.
- 60,000 damaged or cut-short copies of the examples. None crashed, and every printed tree read back
  the same.
- 117 odd uses of directives and macros, against cpp 12. There's no dtc here.
- Links, a folder in an include's place, a layer given twice, a full disk, and the program piped
  into itself.
- About 35 large or deep sources. The slowest took 4 s, to include a guarded header of 10,000 lines
  500 times.

### Bug: a console with several strings gets no warning for an alias that was never defined

    / {
    	chosen { stdout-path = "serial0", "serail1"; };
    	aliases { serial0 = &uart; };
    	uart: serial {};
    };

- **Right answer:** the warning `there's no alias 'serail1', for 'stdout-path' of /chosen`, as there
  is when that's the only string. NOTES.md says, "One that was never defined is a warning. That goes
  for any of a console's strings."
- **What it did:** `tmp/main --only overlaps p.dts` prints `Overlaps: none`, with nothing on standard
  error. A deleted alias in the same place is refused, as it should be.

### For the owner to decide
I saw each of these. They follow README.md or NOTES.md, but could hurt. All but the first exit
with 0.

With `--omit-disabled`:
1. **An alias for a disabled node refuses the tree.** `aliases { serial0 = &u; };` with `u` disabled
   exits with 2. A board that names every UART can't use the option until each product deletes those
   aliases. This is NOTES.md's open question.
2. **The option can break a link with no message.** `clocks = <5>` stays when the disabled node with
   `phandle = <5>` goes. So does a path in a string outside `/aliases` and `/chosen`, as in
   `__symbols__ { u = "/u"; };`. You accepted those limits for deletions that you write yourself.
3. **A short path can come to mean another device.** With `serial0 = "/serial"`, a disabled
   `serial@1000` and an enabled `serial@2000`, the printed alias matches only the second. There's no
   message.
4. **An alias called `status` drops all of `/aliases`.** `aliases { status = &led; serial0 = &u; };`
   counts as a misspelled status, and gets only that warning.

With or without it:

5. **A directive that isn't known is ignored in skipped lines, so the wrong variant is built.**
   `#ifdef A` … `#elifdef B` … `#else` with `-D B` takes the `#else`, where cpp takes the `#elifdef`.
   `#elif-1` and `#else, then` are passed over too. There's no message.
6. **Only a console is checked for a deleted alias, and only for its own.** Delete a node and its
   alias `timer0`, and `chosen { tick-timer = "timer0"; };` stays with no message. So does a console
   whose alias is `console = "serial0"`, once `serial0` and its node are deleted.
7. **Two devices of one name become one** if one is in a block and the other in a file that it
   includes. Two `uart@0` with different `compatible` and `reg` give one row, and no message.
8. **A negative address wraps.** `reg = <(0x1000 - 0xc0000000) 4>` is at 0x40001000, with no message.
9. **A PCI device can hide an overlap.** One with the flags 0x82000000, in a 0x02000000 window that
   lies over RAM, gives a warning and `Overlaps: none`.
10. **A macro after a number and a dot expands,** which README.md doesn't list among the differences
    from cpp. With `REV` defined as 2, `1.REV` made into a string is `"1.2"`, and cpp's is `"1.REV"`.

### What's called proved
README.md said too much about the exit code. No claim says that an error in the source stops the
run, unless it leaves a bad reference in the tree. In a scratch copy I made `run` stop only for
those, and print only its first section. All 13 of its claims were still proved, and an empty file
exited with 0. The committed program gets both right, and has tests for them.
