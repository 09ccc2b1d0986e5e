# Notes

## Open questions about the spec
- **Which prices does a breakdown that waits for approval use?** Those from when it was submitted,
  so the manager approves the figures that they saw. The spec only freezes closed ones.
- **Which prices does a corrected breakdown use?** Those from when the correction is submitted, so
  that a mistyped price can be put right too. The voided one keeps its own figures.
- **Is the accepted share of waste for the shop or for a carcass?** For a carcass, since beef and
  lamb differ. So a manager who enters a carcass and then cuts it has chosen their own limit.
- **What if a whole carcass is waste?** Nothing could carry its cost, so the breakdown is refused. A
  manager voids the carcass with the reason, and no second manager is asked.
- **Who adds staff?** Only the owner, since a manager who could add accounts could approve their own
  work. "Another manager" means another account, so the owner is trusted not to use a second one.

## What must always hold
1. Cuts, trim and waste add up to the carcass's weight, to the gram.
2. The pieces' costs add up to what we paid, to the cent, and each is less than a cent from its
   exact share by weight times selling price.
3. A breakdown with too much waste stays open until a manager other than its author approves it.
4. A price change never alters a breakdown that's in the book.
5. No carcass's cost is counted twice: it has at most one breakdown that isn't void.
6. Nothing is erased from the book. A mistake is voided, with who did it, when and why.
7. Only staff see the book, and only managers set weights bought, costs, prices and waste limits.
