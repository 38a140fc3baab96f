# Notes

## Open questions
- **If a console's property has several strings, does a deleted alias in a later one count?** Taken
  as yes, as a deleted node's path there already does.

## Rules that must always hold
1. A device's address is read with its parent's cell counts and translated through every bus above
   it, exactly. Nothing wraps, and no part of a device goes missing on the way.
2. If two enabled devices share an address, I'm told. If I'm told so, they really do.
3. A disabled device, or anything below one, never causes an overlap.
4. A reference to a deleted node never gets through, and the error shows me both the reference and
   the deletion.
5. The last layer to set or delete something wins, and it changes nothing that it doesn't name.
6. The printed tree is the merged tree: reading it back gives the same tree.
7. A console never outlives its deleted alias, and the error shows me the reference and the
   deletion.
8. Exit code 0 means that a tree was really read and checked.
9. An include never hides a name that I wrote twice.

## Other rules
Source:
- Files must be UTF-8, and may begin with a byte order mark. `/dts-v1/;` is optional.
- It's an error, at the start of the first file, if no file of the run opens a node, nor any that
  they include. Comments and `/memreserve/` don't count, but `/ { };` does.
- Includes, expressions and braces each nest up to about 500 deep. Braces are counted across
  includes.
- A quoted include is looked for beside its includer and then in the `-I` folders, and a `<name>`
  only in those folders. It may name any regular file, which holds whole statements. A file that's
  included twice is applied twice, and a cycle is an error.
- Expressions give dtc's answers, but a step whose answer doesn't fit in 64 bits, signed or
  unsigned, is an error. That doesn't count in a part that `?:`, `&&` or `||` leaves unused, though
  a division by 0 does.
- A cell of n bits takes any number from -2^n to 2^n - 1, so that `(~0x80000000)` fits in 32. It
  keeps the low bits of a negative one with no message, even in `reg` or `ranges`.
- Writing a name twice in one pair of braces, or at the top of a file that's included inside a node,
  is an error with both places, unless a deletion of it comes between. That must be of the node's
  own child or property, whichever the name is, and may be in an include at any depth.
- A name that's once in a block and once in a file that it includes merges, as a layer does.

Merging:
- A node must exist when it's reopened or deleted by reference. Deleting a missing child or property
  by name is only a warning.
- References in values are checked after the last layer, even in disabled nodes, and all the bad
  ones are listed. They're printed as written, and no phandle numbers are assigned.
- A string in `/aliases`, or in `/chosen` but for `bootargs`, counts as a reference if it's a node's
  path, up to any `:`. If it's no node's full path, it may leave out unit addresses, and is an error
  when all the nodes that match have been deleted. Other strings, and bare phandle numbers, aren't
  references, so they outlive their nodes with no message.
- `stdout-path`, `stdin-path` and `linux,stdout-path` in `/chosen` may begin with an alias. It's an
  error, listed with the other bad references, if that alias was once defined and is gone after the
  last layer, by itself or along with `/aliases`. One that was never defined is a warning.
- That error gives the console's property and the alias's last deletion. If the alias's last value
  would now be refused for meaning a deleted node, it gives that node's deletion too.
- A deleted node that's defined again starts empty and unlabeled, in its old position.
- A label may move to another node. It's an error if it's on two at the end, or when it's used to
  reopen or delete.

Addresses:
- Cell counts aren't inherited. A missing one is 2 for addresses and 1 for sizes, with a warning at
  each `reg` that relies on it. The root's own `reg` and `ranges` are ignored.
- With `#size-cells = <0>`, an entry is one address. Otherwise one of size 0 is left out of the map,
  with a warning.
- An address is one plain number. PCI's flag bits get no special meaning, so a device whose flags
  differ from its window's is outside that window.
- Devices on a bus with no `ranges`, such as I2C, can overlap, but only with others on that bus.
- A device that's in two windows appears at both. A part that's in none is listed on that bus, with
  a warning, and can overlap other such parts there.
- An address that's too high for its bus's cells is kept as it is, with a warning.
- A malformed `reg`, `ranges` or cell count is an error in an enabled node. In a disabled one it's a
  warning, and the addresses that depend on it are left out of the map.
- Only `"okay"`, `"ok"` or no `status` at all is enabled, so `"reserved"` isn't. An unknown one,
  such as `"okey"`, disables with a warning. Disabled devices are in the map, and marked.
- A device that lies inside its own parent's `reg` overlaps it, unless `--allow-nested` is given.
- `--allow-nested` excuses each row of the map that lies wholly inside a device above it, however
  many entries of that device's `reg` it takes. The inner device's other rows may be elsewhere.
- A device doesn't overlap itself, a child of `/reserved-memory` doesn't overlap a node whose
  `device_type` is `"memory"` unless that's another of its children, and `/memreserve/` entries
  aren't in the map.

Output:
- Reopening labels can build a tree that's deeper than braces may nest. The rest of it is printed
  in blocks that begin with `&{/path}`.
- After an error in the source, nothing goes to standard output. Neither warnings nor `--only`
  change the exit code.
