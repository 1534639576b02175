# Notes

## Open questions about the spec
None.

## Rules that must always hold
1. Both routines give the same renumbered overlay, and reject the same overlays. If they ever don't, the table-driven one isn't used.
2. Every renumbered handle is above the base's highest handle, and no two nodes end up with the same one.
3. No handle ever exceeds the largest valid handle. An overlay is rejected if one would, and only then.
4. Every local fixup points at the same node afterward as it did before.
5. `renumber` changes nothing in the overlay but its handles and local fixups.
6. Handles inside the base are never changed.
7. Only text that has been checked is printed, even if the overlay's file changes meanwhile. A crafted edit is the exception, as the owner has settled below.
8. `renumber` and `apply` never succeed when a listing has no nodes, and `apply` never prints one that has none.
9. Every `&` reference in `apply`'s result points at the node that it meant in the listing that it came from, with or without `--omit-disabled`.
10. A node's handle never changes once it's in `apply`'s tree, and no two nodes share one.
11. Applying several overlays at once prints the same text as applying them one at a time, each to the last result. `--omit-disabled` acts after the last overlay, so it belongs on the last of those runs alone.
12. With `--omit-disabled`, `apply` prints its usual result with only whole lines taken out.
13. A node that isn't disabled, or below a disabled one, is never left out, and keeps all of its lines.
14. A listing is never accepted if a comment hides text behind a CR.
15. `renumber` and `apply` never send their output to a listing's file.
16. No node is left out without a warning while a printed one has its handle as a plain number, or its path as a string.

## Other rules
The owner has settled these:
- A listing that's empty, or has only blanks and comments, is malformed. That's reported as `no nodes`, at line 1 and column 1, unless it has some other mistake or was emptied by `>`.
- The largest valid handle is 0xfffffffe, as in a devicetree, where 0 and 0xffffffff mean "no handle".
- Gaps aren't closed to make an overlay fit. Every handle moves up by exactly the base's highest, so an overlay with few but large handles can be rejected.
- The table is a relocation table, which holds every handle and fixup end to end.
- A disagreement isn't remembered between runs. Each run compares the two routines again.
- `renumber` doesn't compare the two listings' paths. If the overlay gives a handle to a node that has one in the base, that handle moves like any other, and keeping the base's is the job of whatever merges them. `apply` does keep it.
- A plain number is never checked against the base.
- A crafted edit needn't be caught if it keeps a piece's CRC-64. One that's made to a large overlay during the run, and also keeps the file's size and time, is printed unchecked.
- With `--omit-disabled`, a node stays if a printed one has an `&` reference to it. It's printed whole and with its status as it was. So are the listed nodes above it, and whatever those nodes refer to in turn. Nothing else below them is.
- Messages go to standard error, even if that's been sent to a listing. So `&>> BASE` adds the refusal's message to the base.

The rest are the program's own choices:
- The base and the overlay are held to the same format. The first mistake that's found is reported as `FILE:LINE:COLUMN`. The base is checked first, so one with no nodes is named whatever is wrong with the overlay.
- A listing is malformed if it lists a node twice, gives two nodes one handle, or has a fixup that points at none of its own handles.
- `linux,phandle` means the same as `phandle`. A node may give its handle more than once, but only with the same number.
- Indentation means nothing, and a node's parent needn't be listed. Outside strings and comments, a CR counts as a blank. A byte-order mark is refused.
- A comment that follows a path or a number needs a blank before its `//`.
- A decimal number with leading zeros is still decimal. When it's renumbered it loses them, while one in hex keeps its width and is written in lower case.
- A base with nodes but no handles counts as having a highest handle of 0, so the overlay comes out unchanged.
- For `renumber`, an overlay file of over 1 MiB is read once to check it, and again as it's printed. If its size, its time or any text that's still to be printed changes in between, or during the printing, `renumber` stops with exit code 2. Its output may then be incomplete, but what it has printed is right.
- `renumber` asks last whether the output is going to a listing's file, and names the base if it's both. So a mistake in either listing, or a rejection, comes before exit code 3, and that comes before exit code 4.
- If the output can't be looked up, as when its path is over 4,096 bytes, it may be a listing's file. So both commands refuse it, with exit code 3, to keep rule 15.
- A listing that's empty, and is the file that the output goes to, gives exit code 2 and a message of its own. That's what `> FILE` leaves, and the listing is lost by then. An empty base that's added to by `>>` gets that message too.
- In `apply`, a number whose value doesn't change keeps its spelling. So `&007` stays as it is if its node's handle in the tree is 7.
- A path counts as named even if a later line of the overlay replaces the one that names it. Its node has to exist, and gets a handle.
- A path after `&` is spelled like a node's, so `&/soc/` is malformed, and isn't reported as `no such node`.
- `apply` finishes with each listing before it reads the next, and asks last whether the output is going to that listing's file. So a listing's own mistake or rejection comes before exit code 3, and that comes before anything in a later listing.
- If the routines disagree on any overlay, `apply` goes on with the walk's numbers, and exit code 4 takes the place of 0 or 1. A later exit code of 2 or 3 stands, unless it's only that `--omit-disabled` leaves no nodes.
- Only an `&` reference in the merged tree keeps a node from being left out. One on a line that an overlay has replaced doesn't.
- `--omit-disabled`'s warnings are written before its output, so they're given even if that then fails, or its reader stops early. A warning that can't be written changes neither the output nor the exit code.
- Before `bench` times anything, it also compares the routines with a base that leaves just enough room for each overlay, and with one that leaves too little.
- `bench --nodes` goes up to 2,147,483,647, so that the generated handles always fit. Memory runs out well before that, at about 650 MB for each million nodes.
