# Notes

## Open questions about the spec
- **What is the largest valid handle?** The spec gives no number. It's taken to be 0xfffffffe, as in a devicetree, where 0 and 0xffffffff mean "no handle".
- **Should gaps be closed to make an overlay fit?** The spec says that the walk shifts each handle, so every handle moves up by exactly the base's highest. An overlay with few but large handles can be rejected even though packing them would have made it fit.
- **What is the table?** It's taken to be a relocation table, which holds every handle and fixup end to end. A table from old numbers to new ones would only be a slower way to add.
- **What follows a disagreement?** That run refuses the table-driven routine, and says so. Nothing is remembered, since every run compares the two again.
- **Should a listing with no nodes be refused?** It's accepted. So if the base comes from a command that failed and printed nothing, the overlay keeps its old handles, with exit code 0. The same goes for a file whose lines end in CR alone and that starts with a comment, since all of it is then that comment. Refusing would catch both, but an empty base would have to be written as `/`.
- **May the overlay give a handle to a node that has one in the base?** It may, since the two listings' paths are never compared. If the merge then lets the overlay's `phandle` replace the base's, that node's handle changes, and the base's references to it dangle. The tool could refuse such an overlay, or give that node the base's number.
- **Should a plain number be checked against the base?** It isn't, since the format doesn't say which numbers are references. So a mistyped reference, such as 8 where the base ends at 7, can point at one of the overlay's nodes after the merge. Checking would need a mark for such references.
- **Does a large overlay need guarding against a deliberate edit during the run?** It isn't guarded. An edit that keeps the file's size, its time and a piece's CRC-64 is printed unchecked, with exit code 0. Whoever can make one could as well have replaced the overlay before the run. A keyed hash would stop it, but with SipHash `renumber` takes about half as long again.

## Rules that must always hold
1. Both routines give the same renumbered overlay, and reject the same overlays. If they ever don't, the table-driven one isn't used.
2. Every renumbered handle is above the base's highest handle, and no two nodes end up with the same one.
3. No handle ever exceeds the largest valid handle. An overlay is rejected if one would, and only then.
4. Every local fixup points at the same node afterward as it did before.
5. Nothing in the overlay changes but its handles and local fixups.
6. Handles inside the base are never changed.
7. Only text that has been checked is printed, even if the overlay's file changes meanwhile. A crafted edit is the exception, as the last question above says.

## Other rules
- The base and the overlay are held to the same format. The first mistake that's found is reported as `FILE:LINE:COLUMN`.
- A listing is malformed if it lists a node twice, gives two nodes one handle, or has a fixup that points at none of its own handles.
- `linux,phandle` means the same as `phandle`. A node may give its handle more than once, but only with the same number.
- Indentation means nothing, and a node's parent needn't be listed. Lines end in LF or CR LF, and any other CR counts as a blank. A byte-order mark is refused.
- A comment that follows a path or a number needs a blank before its `//`.
- A decimal number with leading zeros is still decimal. When it's renumbered it loses them, while one in hex keeps its width and is written in lower case.
- A base with no handles counts as having a highest handle of 0, so the overlay comes out unchanged.
- An overlay file of over 1 MiB is read once to check it, and again as it's printed. If its size, its time or any text that's still to be printed changes in between, or during the printing, `renumber` stops with exit code 2. Its output may then be incomplete, but what it has printed is right.
- The output may go to the overlay's own file by `1<>`, and that's then read whole first. If the new text is shorter than the old, it would leave the old one's end behind, so nothing is written and the exit code is 3.
- A listing that's empty, and is the file that the output goes to, gives exit code 2. That's what `> FILE` leaves, and the listing is lost by then. So a base that's added to by `>>` has to start out with a line, such as `/`.
- Before `bench` times anything, it also compares the routines with a base that leaves just enough room for each overlay, and with one that leaves too little.
- `bench --nodes` goes up to 2,147,483,647, so that the generated handles always fit. Memory runs out well before that, at about 650 MB for each million nodes.
