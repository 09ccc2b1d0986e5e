# Notes

## Open questions about the spec
- **Should a manager be able to get round the waste limit alone?** Today they can. The limit is set
  for each carcass, since beef and lamb differ, and any manager may void an uncut carcass, enter it
  again with a limit of 100% and cut it. The book keeps both, but nobody is asked to look. The other
  way is a limit for the shop, or a second manager whenever the author chose the limit.
- **What if a whole carcass is waste?** Nothing could carry its cost, so the breakdown is refused. A
  manager voids the carcass with the reason. So the largest loss needs no second manager, and only
  its reason tells it from a typo. The other way is a write-off that waits for approval.
- **Which prices does a breakdown that waits for approval use?** Those from when it was submitted,
  so the manager approves the figures that they saw. The spec only freezes closed ones.
- **Which prices does a corrected breakdown use?** Those from when the correction is submitted, so
  that a mistyped price can be put right too. The voided one keeps its own figures, but correcting
  an old weight moves every piece's cost to today's prices. The other way is to keep the old ones.
- **Can an author withdraw an open breakdown?** No, even for a typo, or they could hide the loss by
  sending other weights. In a shop with one manager, that manager's own open breakdown has to wait
  until there's a second.
- **Who adds staff?** Only the owner, since a manager who could add accounts could approve their own
  work. "Another manager" means another account, so the owner is trusted not to use a second one,
  or to sign in as a manager whose password they set. The other way is for staff to choose their own
  passwords, by a code that works once.
- **Are two owners equals?** No. The later one can disable, demote or reset the earlier, so that a
  thief can be shut out. Partners who want to be equals would have to give that up.

## What must always hold
1. Cuts, trim and waste add up to the carcass's weight, to the gram.
2. The pieces' costs add up to what we paid, to the cent, and each is less than a cent from its
   exact share by weight times selling price. Leftover cents go where README.md says.
3. Every breakdown names its author. One with too much waste stays open until a manager other than
   its author approves it, or turns it down by voiding it.
4. A price change never alters a breakdown that's in the book.
5. No carcass's cost is counted twice: it has at most one breakdown that isn't void.
6. Nothing is erased from the book. A mistake is voided, with who did it, when and why.
7. Only staff see the book, and only managers enter carcasses and set prices.
8. Only an owner adds staff, changes a role, disables or enables someone, or resets a password. No
   request makes another owner.
9. What's shown is what's in the book, and the yield is the cuts' and trim's share of the carcass.
10. Whoever starts the server can take back the shop: an owner can be shut out by a later owner, and
    by nobody else.

## Other rules
- One server keeps one shop's book, in one currency.
- Trim is salable: it has a price, counts toward the yield and carries its share of the cost.
- Waste exactly at the limit is accepted. The exact weights decide, and not the rounded percentage.
- Yield, sale value and cost per kg are shown rounded half up. The waste shown is 100% less the yield.
- The most waste that's accepted is shown rounded down to a gram.
- Every piece needs a listed price of at least 0.01 per kg. What's given away is entered as waste.
- A product may be on several lines of a breakdown, and each line is costed by itself.
- A product's code is 1 to 64 lower-case letters, digits or hyphens. Carcass labels may repeat.
- A corrected breakdown with too much waste needs its own approval.
- An approval or a void mark stands after its manager is demoted or disabled.
- Staff are disabled and never removed. An owner can't disable or demote themselves.
- Carcasses and breakdowns are listed newest first, and prices by code.
- Limits: 10,000 kg and a cost of 0 to 1,000,000,000 for a carcass, 1,000,000 for a price per kg,
  1,000 pieces in a breakdown, 200 characters in a label and 1,000 in a reason.
