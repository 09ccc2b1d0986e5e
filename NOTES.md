# Notes

## Open questions about the spec
None.

## What must always hold
1. Cuts, trim and waste add up to the carcass's weight, to the gram.
2. The pieces' costs plus what's written off add up to what we paid, to the cent, and nothing is
   written off where there's a piece to carry the cost. Each piece's cost is less than a cent from
   its exact share by weight times selling price. Leftover cents go where README.md says.
3. Every breakdown names its author. One that's over its carcass's waste limit or the shop's, or has
   no piece, stays open until a manager other than its author approves it, or turns it down by
   voiding it.
4. A price change never alters a breakdown that's in the book.
5. No carcass's cost is counted twice: it has at most one breakdown that isn't void.
6. Nothing is erased from the book. A mistake is voided, or in a carcass corrected, with who did it,
   when and why. Every correction stays for good, with what it replaced.
7. Only staff see the book, and only managers enter or correct carcasses, set prices and read
   reports.
8. Only an owner adds staff, changes a role, disables or enables someone, or resets a password. No
   request makes another owner.
9. What's shown is what's in the book, and the yield is the cuts' and trim's share of the carcass.
10. Whoever starts the server can take back the shop: an owner can be shut out by a later owner, and
    by nobody else.
11. Only an owner changes the shop's waste limit, and no change to it alters a breakdown that's in
    the book.
12. A report adds up, to the gram and the cent. Uncut, open and closed make bought, and the groups
    make the total. Cuts, trim and waste make the closed weight, and the products' costs plus what's
    written off make the closed cost.
13. Each carcass that a report covers counts exactly once. A void carcass counts nowhere, and no void
    or open breakdown adds to a yield, a margin or a product.
14. No change to a price or a waste limit alters a report.
15. Once a carcass has had a breakdown that needed approval, only an owner voids that carcass or
    changes its weight or cost.
16. No list ignores a query name that it's sent.

## Other rules
- One server keeps one shop's book, in one currency.
- Trim is salable: it has a price, counts toward the yield and carries its share of the cost.
- A breakdown is held to the lower of its carcass's limit and the shop's limit at the moment of
  submission, whoever its author is. A carcass may be entered with a higher one, and shows that.
- The shop's limit is 100% until an owner first sets it. Only its last change is kept.
- A breakdown with no piece, whose waste is the whole carcass, is a write-off of the whole cost. It
  starts open even if both limits are 100% or the carcass cost nothing, and is otherwise like any
  other breakdown.
- One manager can void an uncut carcass, for a typo or for meat that's sent back to the supplier,
  unless rule 15 applies. A carcass whose breakdowns are all void is uncut.
- A carcass's weight and cost can be corrected only while it's uncut, even by an owner or for a late
  invoice. Its void breakdowns keep the weight and cost that they were submitted with. Sending the
  weight or cost that a carcass already has is no change, and isn't refused.
- Rule 15 goes by whether a breakdown started open, so no later limit, approval, voiding or
  correction lifts it. It covers carcasses from before the rule, but what was done to them stands.
- A correction is compared with what the carcass shows. So for one with no purchase date, sending
  the UTC date of its entry is no change.
- A correction of a void carcass gets 409 even if it changes nothing, but a bad value gets 400 first.
- Waste exactly at the limit is accepted. The exact weights decide, and not the rounded percentage.
- Yield, sale value and cost per kg are shown rounded half up. The waste shown is 100% less the yield.
- The most waste that's accepted is shown rounded down to a gram.
- Every piece needs a listed price of at least 0.01 per kg. What's given away is entered as waste.
- A product may be on several lines of a breakdown, and each line is costed by itself.
- A product's code is 1 to 64 lower-case letters, digits or hyphens. Carcass labels may repeat.
- A breakdown that waits for approval keeps the prices from when it was submitted.
- A breakdown that replaces a void one takes the prices and the shop's limit from its own
  submission. If it has too much waste or no piece, it needs its own approval.
- An author can't withdraw an open breakdown, even a shop's only manager.
- An approval or a void mark stands after its manager is demoted or disabled.
- Only an owner adds staff and resets passwords, and is trusted not to use another's account.
- A later owner ranks above an earlier one, and can disable, demote or reset them.
- Staff are disabled and never removed. An owner can't disable or demote themselves.
- A supplier or a species is any text that has the form of a product's code. There's no list of them.
- A purchase date is from 2000-01-01 through the day after its entry, in UTC. A carcass that has none
  was bought on the UTC date of its entry. At entry, sending null for a supplier, a species or a
  purchase date is the same as leaving it out.
- A breakdown's sale value adds its pieces' rounded sale values, and a report adds what the
  breakdowns show. A report's ratios come from its sums, with a half going away from zero.
- In the query of a list or a report, `first` and `last` may be any dates. A malformed value is
  reported ahead of an unknown name, and either ahead of 404 for a carcass that isn't in the book.
  Routes other than lists and reports ignore their query.
- A report is never paged or cut short. Its products and groups are in the order of their bytes, so
  `a-10` comes before `a-2`.
- Carcasses and breakdowns are listed newest first by entry, and prices by code.
- Limits: 10,000 kg and a cost of 0 to 1,000,000,000 for a carcass, 1,000,000 for a price per kg,
  1,000 pieces in a breakdown, 200 characters in a label and 1,000 in a reason.
