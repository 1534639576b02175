# Reviews

## 2027-01-07, at d6a1797

**No bug was found.**

### What was tried
- About 168,000 runs of `renumber`, `apply` and `apply --omit-disabled` on generated and damaged listings, against a separate model in Python. They had odd spellings, CRs, handles near the limit, and strings and comments that look like references. Another 163 had up to 25,000 nodes, which take several pieces. Every output and exit code matched.
- Large and lopsided input: a million nodes, sorted and shuffled; 10,000 overlays; 3 million fixups on a line; a chain of 300,000 disabled nodes; deep paths; a 4.5 GB file; and `bench` with 1 to a million nodes. All took seconds, and `bench`'s largest took 33 s. Only a contrived base made `--omit-disabled` much slower than a plain `apply`: `/a`, `/aa` and so on up to 6,000 letters took 2.7 s, against 0.1 s.
- An overlay that's cut short, added to, edited, replaced or removed while it's printed. Either the output was right, or the exit code was 2 and the part that had been printed was right.
- Links, pipes that stall for 75 s, piping the tool into itself, output to a listing's own file, and a full or closed output.

### For the owner to decide
README.md or NOTES.md allows each of these, but each could hurt a user. All exit with 0 and give no warning.

1. **`--omit-disabled` leaves out a node that a plain number refers to,** though that's how the samples refer to the base. Let off.tree be `/soc/gpio@9000` with `status = "disabled"`. Then `apply --omit-disabled samples/base.tree samples/overlay.tree off.tree` prints `reset-gpios = 7 2 0`, and no node has handle 7. If the node that's left out had the highest handle, a later `apply` on the result can give its number to another node. Should the tool name the handles that it leaves out?
2. **`--omit-disabled` prints a disabled node that a printed one has an `&` reference to,** where the ticket says to leave out each one. This is the open question in NOTES.md. With `/uart` holding `clocks = &1`, and a disabled `/clk` with handle 1, `/clk` is printed but its child `/clk/table` isn't. Nothing says which nodes were kept, or for which reference.
3. **`renumber` will print over its base.** After `renumber b.tree samples/overlay.tree 1<> b.tree`, where b.tree is a copy of samples/base.tree, b.tree holds only the overlay, and the base is lost. `apply` refuses the same thing with exit code 3. Should `renumber`?
4. **An overlay whose lines end in CR alone can be accepted and ignored.** If it starts with a path and a comment, the rest of the file is part of that comment. So `/uart // on\r  status = "okay"\r` doesn't turn on a disabled `/uart`, and `--omit-disabled` leaves it out. Without the comment, such a file is refused.

Three gaps that the owner has already settled behave as NOTES.md says: a node with a handle in both of `renumber`'s listings, a plain number that isn't in the base, and a crafted edit that keeps a piece's CRC-64.

## 2027-01-07, a second review, at 2d76a70

**No bug was found.** This one looked where the first didn't.

### What was tried
- The fast reader's edges. `renumber` read every run of up to 4 out of 16 tokens, at 6 places in a line, each laid at the end of a 64-byte block. Those 419,424 runs were compared with a new model in Python, and so was **the file, line and column of each mistake**. All matched.
- About 8,500 runs of `renumber`, `apply` and `apply --omit-disabled` against that model, with blanks, strings, comments and leading zeros of up to 270 KB. About 340 ran without AVX-512, under valgrind, and about 600 on one core.
- 11,200 runs of `renumber` on up to 130,000 nodes and 1 to 4 cores. Most had one flaw beside a cut between pieces: a repeated path or handle, a fixup that points at nothing, bad UTF-8, or a handle that's invalid or doesn't fit. Each was caught, and each mistake was reported at the right line.
- The command line: odd file names, misplaced and repeated options, and the limits of `--nodes` and `--seed`.
- Output to sockets, terminals and non-blocking pipes; input from named pipes and deleted files; signals; and low limits on open files, the stack and a file's size. A socket as `/dev/stdin` is refused with exit code 2.
- 22 shapes that might take quadratic time, such as a 50 MB line, evenly spaced handles, and 1,000 overlays that each add to one large node. No run took 2 s. README.md's times and memory for 2 million nodes are about right, even with 80% of them disabled.

### For the owner to decide
README.md or NOTES.md allows each of these, but each could hurt a user. The first review's four still stand.

5. **A failed write by `1<>` leaves the overlay half renumbered, and it can still be valid.** Let o.tree have `/n1000` to `/n2999`, each with its own number as its handle, and let b.tree's highest be 5000. Under bash's `ulimit -f 20`, `renumber b.tree o.tree 1<> o.tree` exits with 3, and says that the output is incomplete, but not that the overlay is spoiled. The first handle is now 6000, and the last is still 2999. Another `renumber` accepts that file, and moves the first part a second time. Should `renumber` refuse its overlay's own file, as `apply` does?
6. **`--omit-disabled` leaves out a node that a string names,** which is how a devicetree's `/aliases` and `/chosen` refer to nodes. With `serial0 = "/soc/uart@a000"` in `/aliases`, and that UART disabled, the alias is printed and the UART isn't. The exit code is 0, with no warning. README.md warns of this only for plain numbers.
7. **`apply`'s refusal can itself spoil the listing.** `apply b.tree samples/overlay.tree &>> b.tree` exits with 3, and adds "b.tree is unchanged…" to the end of b.tree, which is then malformed. And `renumber samples/base.tree o.tree >> o.tree` exits with 0, but leaves every node listed twice.
