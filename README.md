# phandles

`phandles` is for engineers who bring up boards. A board's hardware is described by a tree of nodes, as in a devicetree, and this tool renumbers an addition to that tree so that the two can be merged. It can merge them too.

- A **handle** is a number that identifies a node, so that other nodes can refer to it.
- An **overlay** is a set of nodes and properties to add to a **base** tree, such as those of an add-on board. It numbers its handles by itself, so they may clash with the base's.
- A **fixup** is a reference to a handle in the same file, and is written with `&`. When the handle moves, the fixup has to move with it.

## Renumbering an overlay

The base and the overlay are text files, called **listings**. This base, samples/base.tree, has the handles 1 and 7:

    // A small board.
    /
      model = "Example board"

    /soc/interrupt-controller@8000
      interrupt-controller
      phandle = 1

    /soc/gpio@9000
      interrupt-parent = &1
      phandle = 7

This overlay, samples/overlay.tree, has the handles 1 and 2:

    /soc/oscillator
      clock-frequency = 48000000
      phandle = 1

    /soc/uart@a000
      compatible = "ns16550a"
      clocks = &1          // the oscillator
      reset-gpios = 7 2 0  // 7 is a handle in the base
      phandle = 0x02

Build the tool, and run `renumber`:

    $ stet build
    $ tmp/main renumber samples/base.tree samples/overlay.tree
    /soc/oscillator
      clock-frequency = 48000000
      phandle = 8

    /soc/uart@a000
      compatible = "ns16550a"
      clocks = &8          // the oscillator
      reset-gpios = 7 2 0  // 7 is a handle in the base
      phandle = 0x09

It has added the base's highest handle, 7, to each handle and fixup, and left the rest of the text as it was. If that would take a handle past 0xfffffffe, the overlay is rejected, since gaps among its handles are never closed.

Send the output to a new file. The tool refuses to print to one of its listings, but it can't save a listing from `>`, since the shell empties the file first. Messages go to standard error, even if you've sent that to a listing.

`renumber` says nothing about two things that can spoil a merge:

- **A node may have a handle in both listings.** Paths aren't compared, so the overlay's handle moves like any other. Whatever merges them has to keep the base's handle, as `apply` does.
- **A plain number is never checked against the base.** If the overlay above had 8 in place of 7, that would point at its own oscillator after the merge. With `apply`, you can name the base's nodes by their paths instead.

## The listing format

A listing is UTF-8 text with one node or property on each line, and it needs at least one node, even if that's just `/`.

- A node's line has its full path, and its properties follow it.
- A property is a name, alone or with `=` and some values. `phandle` gives its node's handle, from 1 to 0xfffffffe.
- A value is a number, a fixup or a string. Numbers have 32 bits, and are decimal or start with `0x`. In a string, `\"` is a quote and `\\` is a backslash.
- A plain number is never changed, so write `&` before each reference to a handle in the same listing.
- Lines end in LF or CR LF. A comment starts with `//`, and may have only blanks after a CR, since it would otherwise hide any lines that end in CR alone.

## Applying overlays

`apply BASE OVERLAY...` merges each overlay in turn into the **tree**, which starts as the base, and prints the result. In its overlays, a value may also be `&` and a full path, which names a node in the tree or anywhere in that overlay. samples/modem.tree has two of those:

    /soc/uart@a000
      reset-gpios = &/soc/gpio@9000 2 0

    /soc/uart@a000/modem
      vcc-supply = &/regulator

    /regulator
      microvolts = 3300000

The result starts with the base's 11 lines, and `tail` shows the rest:

    $ tmp/main apply samples/base.tree samples/overlay.tree samples/modem.tree | tail -n +12
    /soc/oscillator
      clock-frequency = 48000000
      phandle = 8
    /soc/uart@a000
      compatible = "ns16550a"
      clocks = &8          // the oscillator
      reset-gpios = &7 2 0
      phandle = 0x09
    /soc/uart@a000/modem
      vcc-supply = &10
    /regulator
      microvolts = 3300000
      phandle = 10

- The base's lines stay as they are unless they're replaced. An overlay's node and property lines are copied whole, and its other lines are dropped. Every line keeps its ending, and one with none gets LF.
- Nodes are matched by their exact paths, and a new one goes at the end of the tree.
- A property replaces its node's first line of that name, and any others of that name go. A new one goes after the node's last property, or after its path if it has none.
- Handles and fixups move up by the tree's highest handle at that point. But a node that has a handle in the tree keeps it, so the overlay's handle lines for it are dropped, and its fixups take the tree's number.
- A path is printed as its node's handle, in decimal. Once the overlay is merged, the named nodes that have no handle get the next ones, in the order in which they were first named.
- If a listing fails, the first that does is named, and nothing is printed.

### Leaving out disabled nodes

`apply --omit-disabled BASE OVERLAY...` merges as usual, and fails wherever that would. It then leaves out each disabled node, with the nodes below it. If you apply overlays in several runs, give the option only to the last.

- A node is disabled if, after the last overlay, the whole value of its last `status` line is exactly `"disabled"`.
- A node is below another if its path starts with the other's and then `/`, wherever it's listed and whatever its own status. Every other node is below `/`.
- The lines from a node's path to its last property go, with any comments and blank lines among them. All other lines stay, and so do gaps among the handles.
- A node is still printed, unchanged, if a printed node has an `&` reference to it. So are the nodes above it, and whatever those refer to in turn, but not the rest of those below it.

A plain number or a string keeps no node, since it may not be a reference. If it might point at a node that's left out, you get a warning on standard error, and the output and the exit code stay the same:

    phandles: left out /gpio, but a printed node has the number 7
    phandles: left out /uart, but a printed node has its path

A printed node's number counts if it equals the node's handle in the merged tree. A string counts if it's the node's path, alone or before a `:`, as in `"/uart:115200n8"`. Comments never count. Each node gets each warning once at most, in the tree's order, with the number's first. A warning can be a false alarm, as when the number is really a pin's.

## The two routines and the benchmark

The tool has two routines for moving handles. The **plain walk** visits each of the overlay's numbers, and shifts each handle and fixup as it meets it. The **table-driven remap** shifts them in bulk, in a relocation table that holds them end to end. Every run of every command checks that the two agree, and refuses the remap if they don't.

`bench` generates 8 bases and overlays of each size, and times a call of each routine. You can repeat `--nodes`, and choose other trees with `--seed`. Your times will differ from these:

    $ tmp/main bench --nodes 5000
    5,000 nodes: the routines agree on 8 overlays
           a call    best  spread  rounds           rate  against walk
    walk   116 us  101 us   11.0%     100  43.2 Mnodes/s
    table  822 ns  743 ns    9.9%     100  6.08 Gnodes/s  140.88x faster

Only the renumbering is timed. Reading the listings and filling in the table take far longer than either routine.

## Exit codes

| Code | Meaning |
|-|-|
| 0 | The command succeeded. |
| 1 | An overlay is rejected, since a handle would exceed 0xfffffffe. Nothing is printed. |
| 2 | The command line is wrong, or a listing is unreadable, malformed or was emptied by `>`. Or a path names no node, `--omit-disabled` leaves no nodes, or a large overlay changed while `renumber` was at work. |
| 3 | The output couldn't be written. Or it's going to a listing's file, or the tool can't tell whether it is, so nothing is printed. That check needs the system to have a /dev/stdout. |
| 4 | The routines disagree. `renumber` and `apply` go by the plain walk, and `bench` stops. |
| 102 | The run was refused memory. |
| 141 | The output's reader went away, as after `\| head`. |

## Large listings

These figures are for listings of 2 million nodes and 290 MB, on 4 cores with AVX-512.

`renumber` takes about 0.2 s and 50 MB. It doesn't hold a file of over 1 MiB in memory, so it reads such an overlay again to print it, a piece at a time. It checks each piece's CRC-64 before it prints that piece, which catches an accidental change, but not a crafted one. A listing that's piped or malformed is held in memory, and a mistake takes a second or two to find.

`apply` holds everything in memory, and takes about 3.6 s and 1.3 GB. `--omit-disabled` adds 10% to 30% to the time, or can double it if the paths are in random order and have hardly any properties.

## What's proved

`stet prove` proves these for every input.

**The two routines**
- The remap gives the same numbers as the walk, and rejects the same overlays. Neither crashes or hangs.
- Whatever a faulty remap answered, the difference would be noticed, and the walk's numbers would be chosen.

**`renumber`**

These take for granted that a listing was cut into pieces at the starts of lines, and that each place where a handle or a fixup was found has a well-formed 32-bit number of its own.
- A listing is only accepted if a node's line was read from it.
- Each handle and fixup is read as the number that's written at its place.
- They pass their check exactly when each handle is valid and belongs to one node, and each fixup points at one of them. The same holds of the check that `apply` and `bench` use.
- The overlay is rejected exactly when a handle would go past 0xfffffffe. Otherwise every handle and fixup goes up by the base's highest handle.
- Every renumbered handle is above all of the base's, is at most 0xfffffffe, and belongs to one node. Every fixup points at the same node as before.
- Once both listings have been read, printing starts exactly when the overlay fits, unless the output may be going to a listing. The command only succeeds if the printing finishes.
- Each piece's new text is its old text with the new numbers, and no other byte changed. A new number reads back as itself, and one in hex stays in hex and is no narrower.

**`apply`**

These are about its record of each node's handle, and not about the printed text.
- No two nodes share a handle, none is above 0xfffffffe, and an overlay never changes a handle that a node already has.
- A node that gets its handle from an overlay gets that number plus the tree's highest. Those handles are found to fit exactly when none would go past 0xfffffffe.
- Each named node that has no handle gets one of the next numbers, with none skipped, unless the last valid one is taken.
- The number that's chosen for each fixup and each path is its node's handle. No plain number is chosen to be replaced.

**`--omit-disabled`**

These are about which nodes are chosen, given the statuses and values that were read from them.
- A node is only left out if it's disabled, or below one that is.
- No node is left out if a printed one has an `&` reference to it.
- A node that's left out is chosen for a warning whenever a printed one has its handle as a plain number, or its path as a string.

**Files**
- The program writes to nothing but its output and its messages.
- Nothing is printed until the tool has asked, of each file that it has read, whether the output is going to it, and the answer was no. A failure to find out never counts as a no.

## What's only tested

`stet test --scripts` runs the tests. Many of them compare the code with a plain reader or a slow model, on generated and damaged listings.

- Reading a listing is only tested. That means cutting it into pieces, checking its syntax, noticing a repeated node, and finding each handle and fixup, so it includes what `renumber`'s proofs take for granted. It's also only tested that a valid listing is accepted, and that the pieces are printed in order, each from its own part of the text.
- For `apply`, it's only tested that each listing's numbers are read correctly and matched with their nodes, that every overlay that fits is merged in order, and that the text is right. Tests also check that every printed reference points at the node that it meant, and that applying overlays at once is the same as applying them one at a time.
- For `--omit-disabled`, reading the statuses and values is only tested, and so is writing the text and the warnings. It's also only tested that the other disabled nodes really are left out, that a printed node keeps those above it, and that there are no other warnings.
- Telling whether the output is a listing's file is only tested. So are the messages, the exit codes, the report of a disagreement and the benchmark. Exit code 102 comes from Stet's runtime, and has no test here.
- Apart from the two routines, no code is proved never to crash or hang.
