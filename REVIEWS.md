# Reviews

## 2027-01-07, at d6a1797

**No bug was found.**

### What was tried
- About 168,000 runs of `renumber`, `apply` and `apply --omit-disabled` on generated and damaged listings, against a separate model in Python. They had odd spellings, CRs, handles near the limit, and strings and comments that look like references. Another 163 had up to 25,000 nodes, which take several pieces. Every output and exit code matched.
- Large and lopsided input: a million nodes, sorted and shuffled; 10,000 overlays; 3 million fixups on a line; a chain of 300,000 disabled nodes; deep paths; a 4.5 GB file; and `bench` with 1 to a million nodes. All took seconds, and `bench`'s largest took 33 s. Only a contrived base made `--omit-disabled` much slower than a plain `apply`: `/a`, `/aa` and so on up to 6,000 letters took 2.7 s, against 0.1 s.
- An overlay that's cut short, added to, edited, replaced or removed while it's printed. Either the output was right, or the exit code was 2 and the part that had been printed was right.
- Links, pipes that stall for 75 s, piping the tool into itself, output to a listing's own file, and a full or closed output.

### For the owner to decide
README.md or NOTES.md allows each of these, but each could hurt a user. All exit with 0 and give no warning.

1. **`--omit-disabled` leaves out a node that a plain number refers to,** though that's how the samples refer to the base. Let off.tree be `/soc/gpio@9000` with `status = "disabled"`. Then `apply --omit-disabled samples/base.tree samples/overlay.tree off.tree` prints `reset-gpios = 7 2 0`, and no node has handle 7. If the node that's left out had the highest handle, a later `apply` on the result can give its number to another node. Should the tool name the handles that it leaves out?
2. **`--omit-disabled` prints a disabled node that a printed one has an `&` reference to,** where the ticket says to leave out each one. This is the open question in NOTES.md. With `/uart` holding `clocks = &1`, and a disabled `/clk` with handle 1, `/clk` is printed but its child `/clk/table` isn't. Nothing says which nodes were kept, or for which reference.
3. **`renumber` will print over its base.** After `renumber b.tree samples/overlay.tree 1<> b.tree`, where b.tree is a copy of samples/base.tree, b.tree holds only the overlay, and the base is lost. `apply` refuses the same thing with exit code 3. Should `renumber`?
4. **An overlay whose lines end in CR alone can be accepted and ignored.** If it starts with a path and a comment, the rest of the file is part of that comment. So `/uart // on\r  status = "okay"\r` doesn't turn on a disabled `/uart`, and `--omit-disabled` leaves it out. Without the comment, such a file is refused.

Three gaps that the owner has already settled behave as NOTES.md says: a node with a handle in both of `renumber`'s listings, a plain number that isn't in the base, and a crafted edit that keeps a piece's CRC-64.
