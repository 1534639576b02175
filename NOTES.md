# Notes

## Open questions about the spec
- **What is the largest valid handle?** The spec gives no number. It's taken to be 0xfffffffe, as in a devicetree, where 0 and 0xffffffff mean "no handle".
- **Should gaps be closed to make an overlay fit?** The spec says that the walk shifts each handle, so every handle moves up by exactly the base's highest. An overlay with few but large handles can be rejected even though packing them would have made it fit.
- **What is the table?** It's taken to be a relocation table, which lists the cells that hold a handle or a fixup. A table from old numbers to new ones would only be a slower way to add.
- **What follows a disagreement?** That run refuses the table-driven routine, and says so. Nothing is remembered, since every run compares the two again.

## Rules that must always hold
1. Both routines give the same renumbered overlay, and reject the same overlays. If they ever don't, the table-driven one isn't used.
2. Every renumbered handle is above the base's highest handle, and no two nodes end up with the same one.
3. No handle ever exceeds the largest valid handle. An overlay is rejected if one would, and only then.
4. Every local fixup points at the same node afterward as it did before.
5. Nothing in the overlay changes but its handles and local fixups.
6. Handles inside the base are never changed.
