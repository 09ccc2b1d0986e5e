# Reviews

## 2027-01-06, of commit af27c69
**No bug found.**

### For the owner to decide
README.md or NOTES.md names or allows each of these, and each was seen on the built server. The
carcass is 100 kg for 500.00, the shop's limit is 40%, Mia is a manager and Bo is a butcher.

1. **One manager can close a big loss by correcting the weight.** Bo submits 30 kg of pieces and
   70 kg of waste, which is `open`. Mia voids it, corrects `kg` to 40, and submits the same pieces
   with 10 kg of waste. That's `closed` with no approval, and the report has 40 kg bought and a 75%
   yield. It works on a carcass that nobody has cut, too. The correction is on record, but no report
   or filter points to it. Should a lower weight need a second manager?
2. **One manager can close a big loss by giving waste a price.** Mia prices `bone` as trim at 0.01,
   and submits 100 kg of it with no waste. That's `closed` with no approval and a 100% yield, and
   only its margin of -499.00 gives it away. Should a loss of money need approval too?
3. **One manager can take an approved loss out of every report.** Mia writes off the carcass, and
   another manager approves. Mia alone then voids the breakdown and the carcass. `written_off` and
   the cost bought both go from 500.00 to 0.00, and only the void entries show what happened. Should
   voiding an approved breakdown, or a carcass that was once cut, need a second manager?
4. **The way round for a late invoice changes more than the cost.** This is the open question in
   NOTES.md. Bo cuts 50 kg of ribeye at 30.00 and 20 kg of trim at 5.00, and ribeye then goes to
   40.00. Correcting `cost` to 510.00 gets 409 `already_cut`, so Mia voids the breakdown, corrects
   the carcass and submits the same weights. The cost rose by 10.00, yet the margin rose from 1100.00
   to 1590.00. `by=butcher` also moves the carcass from Bo to Mia, unless Bo submits it himself.
5. **An owner can approve their own breakdown under a manager's name,** by resetting that manager's
   password and signing in. The book then names the manager as its approver.
6. **A misspelled filter lists everything.** `GET /carcasses?suplier=hill` gets 200 with every
   supplier's carcasses, though a report refuses a name that it doesn't know.

### What was tried
- **Input:** corrections with repeated, unknown, null and escaped fields, odd numbers and text, and
  dates at each edge; odd queries and paths; odd staff names, and 269 staff.
- **Callers at once, and crashes:** 20,000 random writes from 8 clients in all three roles, with five
  `kill -9`s and retries by key. Nothing was lost or doubled. Every piece's cost, every carcass's
  history, and 200 filtered reports and paged lists matched a separate calculation in fractions.
- **Access:** no token, a butcher on managers' routes, an author on their own open breakdown, and an
  earlier owner against a later one.
- **Repeats:** with a new token, from another person, with another body, and after a refusal. A
  repeat whose reply was over 1 MiB gets 409 `already_done` and saves nothing, which took 256 of the
  longest reasons on one carcass.
- **Size:** 102,000 carcasses with 6 million pieces. A report took under 1 s, twelve at once about
  3 s, and a restart under 3 s. A write among those reports wasn't held up.
- **Files:** each data file cut short, damaged or removed after a clean stop; the log replaced while
  in use; a linked folder; a second server. Each time, the server either listed every carcass or
  refused to start or to write. A book also went from the previous build to this one and back, as
  README.md describes.
- **A log cut in half after `kill -9`** is taken for an unfinished write. The server started with 55
  of 150 carcasses, and logged only that it had dropped an incomplete line. That's the server
  library's way of starting, so it isn't counted as a bug, but it's a reason to keep backups.
