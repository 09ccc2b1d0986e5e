# Notes

## Open questions about the spec
None.

## What must always hold
1. **Weights.** Cuts, trim and waste add up to the carcass's weight, to the gram.
2. **Costs.** The pieces' costs plus what's written off add up to what we paid, to the cent, and
   nothing is written off where there's a piece to carry the cost. Each piece's cost is less than a
   cent from its exact share by weight times selling price. Leftover cents go where README.md says.
3. **Approval.** Every breakdown names its author. One that's over its carcass's waste limit or the
   shop's, or has no piece, is a *big loss*. It stays open until a manager other than its author
   approves it, or turns it down by voiding it.
4. **After a big loss.** Once a carcass has had a big loss, only an owner voids that carcass or
   changes its weight or cost. No later limit, approval, voiding or correction lifts that.
5. **Later prices and limits.** No change to a price or a waste limit alters a breakdown that's in
   the book, or a report.
6. **Counting once.** A carcass has at most one breakdown that isn't void, and counts exactly once
   in a report that covers it. A void carcass counts nowhere, and no void or open breakdown adds to
   a yield, a margin or a product.
7. **Nothing is erased.** A mistake is voided, or in a carcass corrected, with who did it, when and
   why. Every correction stays for good, with what it replaced.
8. **Roles.** Only staff see the book. Only managers enter or correct carcasses, set prices and read
   reports, and only an owner changes the shop's waste limit.
9. **Accounts.** Only an owner adds staff, changes a role, disables or enables someone, or resets a
   password, and no request makes another owner. Whoever starts the server can take back the shop:
   an owner can be disabled, demoted or reset by a later owner, and by nobody else, themselves
   included.
10. **What's shown** is what's in the book, and the yield is the cuts' and trim's share of the
    carcass.
11. **Reports** add up, to the gram and the cent. Uncut, open and closed make bought, and the groups
    make the total. Cuts, trim and waste make the closed weight, and the products' costs plus what's
    written off make the closed cost.
12. **Queries.** No list ignores a query name that it's sent.

## Other rules
- One server keeps one shop's book, in one currency.
- A carcass may be entered with a higher waste limit than the shop's, and shows its own.
- Waste exactly at the limit is accepted. The exact weights decide, and not the rounded percentage.
- The most waste that's accepted is shown rounded down to a gram.
- Yield, sale value and cost per kg are shown rounded half up. The waste shown is 100% less the
  yield.
- An open breakdown keeps the prices from when it was submitted. Its author can't withdraw it, even
  a shop's only manager.
- An approval doesn't carry over from a void breakdown to the one that replaces it.
- An approval or a void mark stands after its manager is demoted or disabled. Staff are never
  removed.
- Every piece needs a listed price of at least 0.01 per kg. What's given away is entered as waste.
- A product's code is 1 to 64 lower-case letters, digits or hyphens. There's no list of suppliers or
  species, and carcass labels may repeat.
- At entry, sending null for a supplier, a species or a purchase date is the same as leaving it out.
- A correction is compared with what the carcass shows. So sending the weight or cost that it
  already has is no change, even if it's cut, and nor is sending the UTC date of entry if it has no
  purchase date.
- A correction of a void carcass gets 409 even if it changes nothing, but a bad value gets 400
  first.
- Rule 4 covers the big losses in a book from an older build, but what was done to their carcasses
  then stands.
- In a query, `first` and `last` may be any dates. A malformed value is reported ahead of an unknown
  name, and either ahead of 404 for a carcass that isn't in the book. Routes other than lists and
  reports ignore their query.
- A report is never paged or cut short. Its products and groups are in the order of their bytes, so
  `a-10` comes before `a-2`.
- Carcasses and breakdowns are listed newest first by entry, and prices by code.
- Limits: 10,000 kg and a cost of 0 to 1,000,000,000 for a carcass, 1,000,000 for a price per kg,
  1,000 pieces in a breakdown, 200 characters in a label and 1,000 in a reason.
