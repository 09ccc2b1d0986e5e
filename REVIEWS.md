# Reviews

## 2027-01-06, of commit af27c69
**No bug found.**

### For the owner to decide
README.md or NOTES.md names or allows each of these, and each was seen on the built server. The
carcass is 100 kg for 500.00, the shop's limit is 40%, Mia is a manager and Bo is a butcher.

1. **One manager can close a big loss by correcting the weight.** Bo submits 30 kg of pieces and
   70 kg of waste, which is `open`. Mia voids it, corrects `kg` to 40, and submits the same pieces
   with 10 kg of waste. That's `closed` with no approval, and the report has 40 kg bought and a 75%
   yield. It works on a carcass that nobody has cut, too. The correction is on record, but no report
   or filter points to it. Should a lower weight need a second manager?
2. **One manager can close a big loss by giving waste a price.** Mia prices `bone` as trim at 0.01,
   and submits 100 kg of it with no waste. That's `closed` with no approval and a 100% yield, and
   only its margin of -499.00 gives it away. Should a loss of money need approval too?
3. **One manager can take an approved loss out of every report.** Mia writes off the carcass, and
   another manager approves. Mia alone then voids the breakdown and the carcass. `written_off` and
   the cost bought both go from 500.00 to 0.00, and only the void entries show what happened. Should
   voiding an approved breakdown, or a carcass that was once cut, need a second manager?
4. **The way round for a late invoice changes more than the cost.** This is the open question in
   NOTES.md. Bo cuts 50 kg of ribeye at 30.00 and 20 kg of trim at 5.00, and ribeye then goes to
   40.00. Correcting `cost` to 510.00 gets 409 `already_cut`, so Mia voids the breakdown, corrects
   the carcass and submits the same weights. The cost rose by 10.00, yet the margin rose from 1100.00
   to 1590.00. `by=butcher` also moves the carcass from Bo to Mia, unless Bo submits it himself.
5. **An owner can approve their own breakdown under a manager's name,** by resetting that manager's
   password and signing in. The book then names the manager as its approver.
6. **A misspelled filter lists everything.** `GET /carcasses?suplier=hill` gets 200 with every
   supplier's carcasses, though a report refuses a name that it doesn't know.

### What was tried
- **Input:** corrections with repeated, unknown, null and escaped fields, odd numbers and text, and
  dates at each edge; odd queries and paths; odd staff names, and 269 staff.
- **Callers at once, and crashes:** 20,000 random writes from 8 clients in all three roles, with five
  `kill -9`s and retries by key. Nothing was lost or doubled. Every piece's cost, every carcass's
  history, and 200 filtered reports and paged lists matched a separate calculation in fractions.
- **Access:** no token, a butcher on managers' routes, an author on their own open breakdown, and an
  earlier owner against a later one.
- **Repeats:** with a new token, from another person, with another body, and after a refusal. A
  repeat whose reply was over 1 MiB gets 409 `already_done` and saves nothing, which took 256 of the
  longest reasons on one carcass.
- **Size:** 102,000 carcasses with 6 million pieces. A report took under 1 s, twelve at once about
  3 s, and a restart under 3 s. A write among those reports wasn't held up.
- **Files:** each data file cut short, damaged or removed after a clean stop; the log replaced while
  in use; a linked folder; a second server. Each time, the server either listed every carcass or
  refused to start or to write. A book also went from the previous build to this one and back, as
  README.md describes.
- **A log cut in half after `kill -9`** is taken for an unfinished write. The server started with 55
  of 150 carcasses, and logged only that it had dropped an incomplete line. That's the server
  library's way of starting, so it isn't counted as a bug, but it's a reason to keep backups.

## 2027-01-06, a second review, of commit 6afa498
**No bug found.** The code is the same as above, so those six gaps still stand.

### For the owner to decide
Each was seen on the built server. The shop is as above, and Olga is the owner.

1. **An owner can close their own big loss by raising the shop's limit for a moment.** Olga sets it
   to 100, enters a carcass with a limit of 100, submits 70 kg of waste, and sets 40 again. That's
   `closed` with no approval. Only the limit's last change is kept, so the one sign in the book is
   that breakdown's `max_waste_kg` of 100.000. Should every change of the limit be kept?
2. **The book doesn't say who set a price.** A manager sets ribeye to 300.00, Bo submits 50 kg of it
   and 20 kg of trim, and the manager sets 30.00 again. The margin is 14600.00 in place of 1100.00,
   and the breakdown names only Bo. The server's log has the manager and the product, but not the
   price. Should prices have a history?
3. **A stranger can keep someone from signing in, from the same address.** While eight clients sent
   wrong passwords for `olga`, her right one got 429 on all three tries. Her existing token and Mia's
   sign-in still worked, and she got in 30 s after the guessing stopped. That's the server library's
   way of holding off callers. It matters if a proxy gives all callers one address.
4. **Two owners that the first build added are still equals.** With commit d46a7d1, start with the
   owner `olga` and then with `nora`. On today's build, each gets 403 `outranked` for disabling the
   other, though NOTES.md says that a later owner ranks above an earlier one. It isn't counted as a
   bug, since they were added as equals and README.md's way to take back the shop works: an owner
   who's added today can disable both. Should such a book's owners be ranked by when they joined?
5. **A product on many lines can be more than a cent from its share.** Ribeye and sirloin are both
   30.00 per kg, and a carcass that cost 500.50 gives 35 kg of each. On one line each, both cost
   250.25. On 50 equal lines each, with ribeye first, they cost 250.50 and 250.00. With 500 lines
   each and a cost of 505.00, it's 255.00 and 250.00. Should cents be shared by product first?
6. **The carcasses with no supplier can't be listed by themselves,** though a report groups them and
   the ticket wants them corrected. `supplier=` gets 400, and `supplier=null` looks for a supplier of
   that name and finds none. Nor is there a filter for the carcasses behind a butcher's group.
7. **Two more slips in a list's query pass in silence.** `GET /breakdowns?status=` lists every
   breakdown, and a `from` that isn't that list's cursor, such as `null`, gives the first page again.

### What was tried
- **Staff and sessions:** a write that's half sent when its caller is demoted, disabled or reset; an
  author who's then promoted; old tokens after a new password, being enabled again, or a logout and
  a crash; odd passwords; and a new owner with a name that's taken or a password that's too short.
- **Input:** odd weights, and missing or extra fields, in a breakdown; odd product codes in a path;
  odd changes to staff; and purchase dates with `TZ` at UTC+14 and UTC-12.
- **Lists and races:** paging through 600 entries while each was approved or corrected, with new ones
  and a crash between pages. Each came once. In 300 races of three approvals and a voiding, at most
  one approval was accepted, and never the author's.
- **Older books:** those of d46a7d1, ec0fa0b and b62a596, each left by `kill -9`, opened with the same
  figures, tokens and retry keys. Going back to each, after each kind of newer entry, went as
  README.md says, and coming forward again lost nothing.
- **No room:** at a limit on file size, and with `STET_MEMORY=128M` filled, a write got 507 and
  nothing was lost. With memory full, signing in, approving, reporting, restarting and shutting out
  an owner all still worked.
- **Size:** 50,000 carcasses of 1,000 pieces each, from 50,000 suppliers, took 3.7 GB. A report with
  all 50,000 groups took about 4 s, and a restart 7 s.
