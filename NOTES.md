# Notes

## Open questions
- **Is a device that lies inside its own parent's `reg` an overlap?** SPEC.md excuses only disabled
  devices, so it's reported. Some boards describe the parts of a register block that way on
  purpose, and `--allow-nested` is for them.
- **Is a device with `status = "reserved"` enabled?** Taken as no. Only `"okay"`, `"ok"` or no
  status at all is enabled.
- **Do devices on a bus with no `ranges`, such as I2C, overlap?** Taken as yes, but only with
  others on that same bus.

## Rules that must always hold
1. A device's address is read with its parent's cell counts and translated through every bus above
   it, exactly. Nothing wraps, and no part of a device goes missing on the way.
2. If two enabled devices share an address, I'm told. If I'm told so, they really do.
3. A disabled device, or anything below one, never causes an overlap.
4. A reference to a deleted node never gets through, and the error shows me both the reference and
   the deletion.
5. The last layer to set or delete something wins, and it changes nothing that it doesn't name.
6. The printed tree is the merged tree: reading it back gives the same tree.
