# Notes

## Open questions about the spec
None.

## Rules that must always hold
1. Both routines give the same renumbered overlay, and reject the same overlays. If they ever don't, the table-driven one isn't used.
2. A handle never changes once it's in the base, or in `apply`'s tree. Every renumbered handle is above all of those, and no two nodes end up with the same one.
3. No handle ever exceeds the largest valid handle. An overlay is rejected if one would, and only then.
4. Every `&` reference that's printed points at the node that it meant in the listing that it came from, with or without `--omit-disabled`.
5. `renumber` changes nothing in the overlay but its handles and local fixups.
6. Only text that has been checked is printed, even if the overlay's file changes meanwhile. The owner has settled on one exception: an edit to a large overlay that's crafted to keep the file's size, its time and a piece's CRC-64.
7. A listing is never accepted if it has no nodes, or if a comment hides text behind a CR. Nor does `apply` ever print one that has no nodes.
8. Applying several overlays at once prints the same text as applying them one at a time, each to the last result, with any `--omit-disabled` on the last of those runs alone.
9. `--omit-disabled` only takes whole lines out of `apply`'s usual result, and only those of a node that's disabled, or below one that is.
10. No node is left out without a warning while a printed one has its handle as a plain number, or its path as a string.
11. `renumber` and `apply` never send their output to a listing's file.

## Other rules

### Listings
- The base and the overlay are held to the same format. The first mistake that's found is reported as `FILE:LINE:COLUMN`, and the base is checked first.
- A listing that's empty, or has only blanks and comments, is reported as `no nodes`, at line 1 and column 1, unless it has some other mistake.
- But an empty listing that's also the output's file gets a message of its own, since that's what `> FILE` leaves. An empty base that's added to by `>>` gets that message too.
- A listing is malformed if it lists a node twice, gives two nodes one handle, or has a fixup that points at none of its own handles.
- `linux,phandle` means the same as `phandle`. A node may give its handle more than once, but only with the same number.
- Indentation means nothing, and a node's parent needn't be listed. Outside strings and comments, a CR counts as a blank. A byte-order mark is refused.
- A comment that follows a path or a number needs a blank before its `//`.
- A path after `&` is spelled like a node's, so `&/soc/` is malformed, and isn't reported as `no such node`.

### Numbers
- A decimal number with leading zeros is still decimal. When it's renumbered it loses them, while one in hex keeps its width and is written in lower case.
- A number whose value doesn't change keeps its spelling. So in `apply`, `&007` stays as it is if its node's handle in the tree is 7.
- A base with nodes but no handles counts as having a highest handle of 0, so the overlay comes out unchanged.

### Which failure is reported
- `renumber` asks last whether the output is going to a listing's file, and names the base if it's both. So a mistake in either listing, or a rejection, comes before exit code 3.
- `apply` finishes with each listing before it reads the next, and asks last whether the output is going to that listing's file. So a listing's own mistake or rejection comes before exit code 3, and that comes before anything in a later listing.
- If the routines disagree on any overlay, exit code 4 takes the place of 0 or 1. An exit code of 2 or 3 stands, unless it's only that `--omit-disabled` leaves no nodes.
- An output whose path is over 4,096 bytes can't be looked up, so it may be a listing's file, and is refused with exit code 3.
- For `renumber`, an overlay file of over 1 MiB counts as changed if its size, its time or any text that's still to be printed changes after it has been checked. The output may then be incomplete, but what has been printed is right.

### Merging
- A path counts as named even if a later line of the overlay replaces the one that names it. Its node has to exist, and gets a handle.
- Only an `&` reference in the merged tree keeps a node from being left out. One on a line that an overlay has replaced doesn't.
- `--omit-disabled`'s warnings are written before its output, so they're given even if that then fails, or its reader stops early. A warning that can't be written changes neither the output nor the exit code.

### The benchmark
- Before `bench` times anything, it also compares the routines with a base that leaves just enough room for each overlay, and with one that leaves too little.
- `bench --nodes` goes up to 2,147,483,647, so that the generated handles always fit. Memory runs out well before that, at about 650 MB for each million nodes.
