# phandles

Moves every handle in a hardware description overlay above the highest handle of its base tree, so that the two can be merged. It has two routines for that, and a benchmark that compares them.

- The **plain walk** visits every number in the overlay, and shifts each handle and local fixup as it meets it.
- The **table-driven remap** goes straight to them, by a relocation table that's filled in when the overlay is read.

Both commands run both routines, and refuse the table-driven one if they disagree.

## Running it

    stet build
    tmp/main renumber samples/base.tree samples/overlay.tree
    tmp/main bench
    tmp/main bench --nodes 2000 --nodes 50000 --seed 7

`renumber` prints the overlay with the base's highest handle added to each handle and local fixup. The rest of the text, comments included, stays as it was.

`bench` generates 8 bases and overlays of each size, and times a call of each routine:

    5,000 nodes: the routines agree on 8 overlays
            a call     best  spread  rounds           rate  against walk
    walk    153 us   137 us    6.7%     100  32.7 Mnodes/s
    table  10.6 us  8.51 us   18.1%     100   470 Mnodes/s  14.46x faster

Only the renumbering is timed. Reading the listings, which includes filling in the table, takes far longer than either routine. Most of the gap comes from the walk's branch on each number: compiled to vector instructions, it was only about twice as slow as the remap.

| Exit code | Meaning |
|-|-|
| 0 | Success. |
| 1 | The overlay is rejected, since a handle would exceed 0xfffffffe. None of it is printed. |
| 2 | The command line is wrong, or a listing is unreadable or malformed. |
| 3 | The output couldn't be written. |
| 4 | The routines disagree. `renumber` goes by the plain walk, and `bench` stops. |

## The listing format

    /soc/oscillator            // a node, by its full path
      phandle = 1              // its handle, from 1 to 0xfffffffe
    /soc/uart@a000
      compatible = "ns16550a"  // a string, in which \" is a quote and \\ a backslash
      clocks = &1 0x20         // a local fixup that points at handle 1, and a number
      reset-gpios = 7 2 0      // numbers, of which 7 is a handle in the base
      dma-coherent             // a property with no value

A listing is UTF-8 text, with one node or property on each line. Numbers have 32 bits, and are decimal or start with `0x`. Write `&` before each reference to a handle in the same listing, since a plain number is never changed.

## What's proved

For any two trees, once they've been read:

- The remap gives the same overlay as the walk, and rejects the same ones. Neither crashes or hangs.
- Every renumbered handle is above all of the base's, is at most 0xfffffffe, and belongs to one node.
- An overlay is rejected exactly when shifting it would take a handle past 0xfffffffe.
- Every local fixup points at the same node as before, and no other number changes.

It's also proved that a tree is accepted exactly when its handles are valid and distinct, and each fixup points at one of them. The compiler checks that the program writes to no file but its output, so the base isn't changed.

Reading a listing's text, writing the new numbers back into it, the command line and the benchmark are only tested. So is refusing the table-driven routine, by putting faulty ones in its place.
