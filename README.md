# phandles

Moves every handle in a hardware description overlay above the highest handle of its base tree, so that the two can be merged, and can merge them too. It has two routines for moving the handles, and a benchmark that compares them.

- The **plain walk** visits each of the overlay's numbers in turn, and shifts each handle and local fixup as it meets it.
- The **table-driven remap** shifts them in bulk. As the overlay is read, its handles and fixups are put end to end in a relocation table, so the remap tests the highest and adds to them all.

All three commands run both routines, and refuse the table-driven one if they disagree.

## Running it

    stet build
    tmp/main renumber samples/base.tree samples/overlay.tree
    tmp/main apply samples/base.tree samples/overlay.tree samples/modem.tree
    tmp/main bench
    tmp/main bench --nodes 2000 --nodes 50000 --seed 7

`renumber` prints the overlay with the base's highest handle added to each handle and local fixup. The rest of the text, comments included, stays as it was. It refuses to print to either listing's file, however that's opened or linked. That can't save a listing from `>`, since the shell empties the file before the tool starts.

It reads the listings in pieces, on all cores, and runs the routines on each piece's handles and fixups, without its plain numbers. On 4 cores with AVX-512, two listings of 2 million nodes and 290 MB each take about 0.15 s and 50 MB, or 0.2 s if the output goes to a file. A listing that comes through a pipe is held in memory. A malformed one is too, and takes a second or two at that size, since a slower reader finds the mistake.

`apply` merges overlays into the base, and prints the result. See [Applying overlays](#applying-overlays), and for `--omit-disabled`, [Leaving out disabled nodes](#leaving-out-disabled-nodes).

`bench` generates 8 bases and overlays of each size, and times a call of each routine:

    5,000 nodes: the routines agree on 8 overlays
           a call    best  spread  rounds           rate  against walk
    walk   123 us  103 us   19.1%     100  40.6 Mnodes/s
    table  822 ns  718 ns   16.9%     100  6.09 Gnodes/s  147.09x faster

Only the renumbering is timed. Reading the listings, which includes filling in the table, takes far longer than either routine. The walk takes a branch on each of a node's 10 or so numbers, while the remap sees only the 1.5 that move, and adds to a vector of them at a time.

| Exit code | Meaning |
|-|-|
| 0 | Success. |
| 1 | An overlay is rejected, since a handle would exceed 0xfffffffe. Nothing is printed. |
| 2 | The command line is wrong, or a listing is unreadable, malformed or was emptied by `>`. Or a path names no node, or `--omit-disabled` leaves no nodes. Or an overlay of over 1 MiB changed before `renumber` had printed all of it. |
| 3 | The output couldn't be written. Or it's going to one of the listings' files, or the tool can't tell whether it is, so nothing is printed. |
| 4 | The routines disagree. `renumber` and `apply` go by the plain walk, and `bench` stops. |
| 141 | The output's reader went away, as after `\| head`. |

## The listing format

    /soc/oscillator            // a node, by its full path
      phandle = 1              // its handle, from 1 to 0xfffffffe
    /soc/uart@a000
      compatible = "ns16550a"  // a string, in which \" is a quote and \\ a backslash
      clocks = &1 0x20         // a local fixup that points at handle 1, and a number
      reset-gpios = 7 2 0      // numbers, of which 7 is a handle in the base
      dma-coherent             // a property with no value

A listing is UTF-8 text, with one node or property on each line. It needs at least one node, even if that's just `/`, so an empty file is malformed. Lines end in LF or CR LF. A comment is malformed if it has a CR with anything but blanks after it, since it would hide any lines that end in CR alone. Numbers have 32 bits, and are decimal or start with `0x`. Write `&` before each reference to a handle in the same listing, since a plain number is never changed.

## Applying overlays

`apply BASE OVERLAY...` merges each overlay in turn into the *tree*, which starts as the base. In its overlays, a value may be `&` and a full path, which names a node in the tree or anywhere in that overlay. samples/modem.tree has two:

    /soc/uart@a000
      reset-gpios = &/soc/gpio@9000 2 0

    /soc/uart@a000/modem
      vcc-supply = &/regulator

    /regulator
      microvolts = 3300000

The command above prints the base, and then the nodes that the two overlays added:

    ...
    /soc/gpio@9000
      interrupt-parent = &1
      phandle = 7
    /soc/oscillator
      clock-frequency = 48000000
      phandle = 8
    /soc/uart@a000
      compatible = "ns16550a"
      clocks = &8          // the oscillator
      reset-gpios = &7 2 0
      phandle = 0x09
    /soc/uart@a000/modem
      vcc-supply = &10
    /regulator
      microvolts = 3300000
      phandle = 10

- **Lines.** The base's lines stay as they are unless they're replaced, so the result can be diffed against it. An overlay's nodes and properties are copied whole, and its other lines are left out. Every line keeps its ending, and one with none gets LF.
- **Nodes** are matched by their exact paths. A new one goes at the end of the tree.
- **A property** replaces its node's first line of that name, and any others of that name go. A new one goes just after the node's last property, or after its path if it has none.
- **Handles and local fixups** move up by the tree's highest handle at that point. But a node that has a handle in the tree keeps it. The overlay's `phandle` and `linux,phandle` lines for that node are left out, and its fixups to it take the tree's handle.
- **A path** is printed as its node's handle, in decimal. Once the overlay is merged, the nodes that it names and that have no handle get the next ones, in the order in which it first names them.
- **If a listing fails,** the first that does is named, and nothing is printed. The output can't go to any of the listings' own files.

Everything is held in memory. Fifty overlays of 1,000 nodes on a base of 200,000 take about 0.3 s and 90 MB, and a base of 2 million nodes and 290 MB takes 3.6 s and 1.3 GB.

## Leaving out disabled nodes

`apply --omit-disabled BASE OVERLAY...` merges as usual, and then leaves each disabled node out of what it prints, with the nodes below it.

- **A node is disabled** if the whole value of its last `status` line is the one string `"disabled"`, spelled exactly so. That's decided after the last overlay, so an overlay can turn a node on or off. If you apply overlays in several runs, give the option only to the last.
- **A node is below another** if its path starts with the other's and then `/`, wherever it's listed and whatever its own status. So `/soc/uart2` isn't below `/soc/uart`. Every other node is below `/`.
- **A node's lines** go from its path to its last property, with any comments and blank lines between those. All other lines stay, and so do gaps among the handles.
- **A node is still printed if a printed node has an `&` reference to it,** since that would otherwise point at nothing. So are the nodes above it, which keeps it disabled, and whatever those refer to in turn. To be rid of it, disable the node that refers to it, or replace that property.
- **A plain number or a string keeps no node,** since it may not be a reference. It only gets a [warning](#warnings). So in an overlay, name the base's nodes by `&` and their paths.
- **Whatever fails without the option** fails in the same way, first. If no node would be left, nothing is printed, and the exit code is 2.

With this as the merged tree, only `/spi` and `/spi/flash` are left out:

    /uart
      clocks = &1
    /pll
      status = "disabled"
      phandle = 1
    /spi
      status = "disabled"
    /spi/flash
      status = "okay"

On 4 cores, the option adds 10% to 30% to the time for a base of 2 million nodes, and no memory to speak of. It sorts the paths, so it can double the time if they come in random order and have hardly any properties.

### Warnings

If a printed node may point at one that's left out, standard error says so. The output and the exit code stay the same.

    phandles: left out /gpio, but a printed node has the number 7
    phandles: left out /uart, but a printed node has its path

- **A plain number counts** if it equals the node's handle in the merged tree, however it's spelled. The message gives it in decimal.
- **A string counts** if it's exactly the node's path, or that path, `:` and anything, as in `"/uart:115200n8"`.
- Only the printed nodes' values count, and never their comments.
- Each node gets each warning once at most, in the tree's order, with the number's first.

**A warning can be a false alarm,** since the tool doesn't know what a property means. If handle 2 is left out, `reset-gpios = &7 2 0` gets one, though that 2 is a pin.

## Before you merge

`renumber` accepts both of these without a word, and each can spoil a merge. `apply` takes care of the first, and of the second if you name the base's nodes by their paths.

- **A node that has a handle in both listings.** Their paths aren't compared, so the overlay's handle moves like any other. Whatever merges them has to keep the base's handle. If it lets the overlay's replace it, the base's references to that node point at nothing.
- **A wrong reference to the base.** A plain number is never checked against the base. If you write 8 where the base's handles end at 7, it can point at one of the overlay's own nodes after the merge.

## What's proved

`renumber` cuts each listing into *pieces* of whole nodes, and finds the *place* in the text of each handle and fixup. Its proofs take for granted that each piece starts on a new line, and that each place has a well-formed 32-bit number of its own. Cutting the pieces and finding the places are only tested.

**Reading `renumber`'s listings**
- `renumber` never succeeds unless it has read a node from each listing, which is a line that starts with a single `/`, after any blanks. It's only tested that one node is enough.
- Each handle and fixup has the value of the number that's written at its place, in decimal or hex.
- The handles and fixups pass `renumber`'s check exactly when each handle is valid and belongs to one node, and each fixup points at one of them. The same is proved of the check that `apply` and `bench` use.
- The number that the overlay is moved by is the highest of the base's handles, or 0 if it has none.

**The two routines**
- The remap gives the same numbers as the walk, and rejects the same overlays. Neither crashes or hangs.
- The table that `bench` gives them has every handle and fixup that was read, in order, and no plain number.

**Moving the handles, in `renumber`**
- The routines are found to agree exactly when they gave the same answer for every piece. Whatever a faulty one answers for a piece, the walk's numbers are used.
- The whole overlay is rejected exactly when a handle would go past 0xfffffffe. Otherwise every handle and fixup, in every piece, goes up by the same amount.
- Every renumbered handle is above all of the base's, is at most 0xfffffffe, and belongs to one node. Every local fixup points at the same node as before, whichever piece that's in.
- Once both listings have been read, `renumber` starts printing the overlay exactly when it fits, unless it finds that the output may be going to a listing's file. It only succeeds if it finishes. What it prints from is the overlay that it read, moved above the base that it read.

**Writing `renumber`'s output**
- A piece's new text is its old text with the new number at each place, and no other byte changed.
- A new number reads back as itself, and one in hex stays in hex and is no narrower.

**Applying**

`apply` keeps a record of each node's handle. These rules are proved of that record, and not of the printed text.
- No two nodes share a handle, none is above 0xfffffffe, and an overlay never changes a handle that a node already has.
- A node that gets its handle from an overlay gets that number plus the tree's highest. An overlay's own handles are found to fit exactly when none of those would go past 0xfffffffe.
- Each named node has a handle afterward, unless the last valid one is taken. Those that need one get the next numbers, with none skipped.
- The number that's chosen for each fixup, and for each path, is the handle that its node has once that overlay is merged. No plain number is chosen to be replaced.

The rest of merging is only tested. That includes reading each listing's numbers, finding which node has which handle, and writing the text, since `apply` doesn't use `renumber`'s code for those. It's also only tested that `apply` merges every overlay that fits, in order, and that it reports a disagreement between the routines.

**Leaving out disabled nodes**

These are about which nodes are chosen to be printed, and which to be warned of. Reading a node's status and its values is only tested, and so is writing the text and the warnings.
- A node is only left out if it's disabled, or below one that is.
- No node is left out if a printed one has an `&` reference to it. A node that's only referred to by a plain number can be left out.
- A node that's left out is chosen for the warning whenever a printed one has its handle as a plain number, or its path as a string, alone or before a `:`.

It's only tested that the other disabled nodes, and those below them, really are left out, that a printed node keeps the ones above it, and that there are no other warnings.

**Files**

- The compiler checks that the program writes to no file but its output and its messages. Those go to standard error, even if you've sent that to a listing.
- `renumber` and `apply` print nothing until they've asked, of each file that they've read, whether the output is going to it, and the answer was no. A failure to find out never counts as a no. It's only tested that the answer is right, and that needs the system to have a /dev/stdout.

### Checked on every run

- The two routines give the same answer.
- In `renumber`, each piece of a large overlay has the same CRC-64 when it's read again as it had at first, before any of that piece is printed. That catches an accidental change, but not one that's crafted to keep the checksum.

### Only tested

These are compared with a plain version, on generated and damaged listings:

- Cutting a listing into pieces, checking its syntax, which includes the CRs in its comments, and noticing a node that's listed twice.
- Finding the place of every handle and fixup and of nothing else, and telling when a node repeats its own handle. That includes what the proofs above take for granted.
- Keeping each piece with its own part of the text.

`apply`'s whole output is compared with a slow model's, on generated stacks of overlays. That covers where each line goes, how numbers are spelled, and the order in which named nodes get their handles. Tests on those stacks also check that every printed reference points at the node that it meant, and that applying them at once prints the same as applying them one at a time. The output with `--omit-disabled` is compared with the model's too, and is checked to be the usual result less some whole lines, and to be valid as a base. Its warnings are compared with the model's as well.

Opening the files, printing the pieces in order, the messages, the exit codes and the benchmark are only tested too. Apart from the two routines, no code is proved never to crash or hang.
