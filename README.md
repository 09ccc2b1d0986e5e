# Carcass Yield and Cost Book

An HTTP service where butchers record how carcasses become cuts, managers approve excess loss, and
each carcass's cost is shared out by sale value to the exact cent.

## Running it
    stet build
    OWNER_NAME=olga OWNER_PASSWORD='a long password' tmp/main

It listens on 127.0.0.1:8080 and saves its data in data/. `HOST`, `PORT` and `DATA` change those. The
owner's name and password are only needed on the first start.

Sign in, and put the reply's `token` in `TOKEN`:

    curl 127.0.0.1:8080/login --json '{"name": "olga", "password": "a long password"}'

Set the shop's waste limit, which is 100% until you do. Then set prices and enter a carcass, and put
its `id` in `CARCASS`:

    api() { route=$1; shift; curl "127.0.0.1:8080$route" -H "Authorization: Bearer $TOKEN" "$@"; }
    api /waste-limit -X PUT --json '{"max_waste_percent": 40}'
    api /prices/ribeye -X PUT --json '{"kind": "cut", "price_per_kg": 30}'
    api /prices/beef-trim -X PUT --json '{"kind": "trim", "price_per_kg": 5}'
    api /carcasses --json '{"label": "Beef side", "kg": 100, "cost": 500, "max_waste_percent": 30,
      "supplier": "hill", "species": "beef", "bought_on": "2026-03-01"}'

Submit its breakdown. This one is `closed` with a 70% yield. The ribeye cost 468.75 and the trim 31.25.

    api /carcasses/$CARCASS/breakdowns --json '{"waste_kg": 30,
      "pieces": [{"product": "ribeye", "kg": 50}, {"product": "beef-trim", "kg": 20}]}'

Ask for that month's report by supplier:

    api '/report?first=2026-03-01&last=2026-03-31&by=supplier'

    {"total": {
       "bought": {"carcasses": 1, "kg": 100.000, "cost": 500.00},
       "uncut": {"carcasses": 0, "kg": 0.000, "cost": 0.00},
       "open": {"carcasses": 0, "kg": 0.000, "cost": 0.00},
       "closed": {"carcasses": 1, "kg": 100.000, "cost": 500.00,
         "cuts_kg": 50.000, "trim_kg": 20.000, "waste_kg": 30.000, "written_off": 0.00,
         "sale_value": 1600.00, "margin": 1100.00,
         "yield_percent": 70.00, "margin_percent": 68.75, "cost_per_salable_kg": 7.14}},
     "products": [
       {"product": "beef-trim", "kg": 20.000, "cost": 31.25, "sale_value": 100.00,
        "cost_per_kg": 1.56, "yield_percent": 20.00},
       {"product": "ribeye", "kg": 50.000, "cost": 468.75, "sale_value": 1500.00,
        "cost_per_kg": 9.38, "yield_percent": 50.00}],
     "groups": [{"key": "hill", "bought": {…}, "uncut": {…}, "open": {…}, "closed": {…}}]}

And list the carcasses behind one of its figures:

    api '/carcasses?first=2026-03-01&last=2026-03-31&supplier=hill&status=closed'

If the invoice says otherwise, correct the carcass:

    api /carcasses/$CARCASS -X PATCH --json '{"supplier": "dale", "bought_on": "2026-02-28",
      "reason": "as on the invoice"}'

    {"id": "…", "label": "Beef side", "supplier": "dale", "bought_on": "2026-02-28", …,
     "corrections": [{"by": "…", "at": "…", "reason": "as on the invoice",
       "was": {"supplier": "hill", "bought_on": "2026-03-01"}}]}

## Routes
The owner is also a manager, and a manager can do all that a butcher can.

| Route | Who | Body or query |
|-|-|-|
| `POST /login` | anyone | `name`, `password` |
| `GET /healthz` | anyone | |
| `POST /logout` | staff | |
| `PUT /me/password` | staff | `password`, `new_password`. The reply has a new token |
| `GET /staff` | staff | It gives the name for each `by` in the book |
| `POST /staff` | owner | `name`, `password`, `role` (`butcher` or `manager`) |
| `PATCH /staff/:id` | owner | `role`, `disabled`, or both |
| `PUT /staff/:id/password` | owner | `password` |
| `GET /waste-limit` | staff | It gives `max_waste_percent`, and in `set` who last changed it and when |
| `PUT /waste-limit` | owner | `max_waste_percent` |
| `GET /prices` | staff | |
| `PUT /prices/:product` | manager | `kind` (`cut` or `trim`), `price_per_kg` |
| `DELETE /prices/:product` | manager | |
| `GET /carcasses`, `/carcasses/:id` | staff | The list takes `first`, `last`, `supplier`, `species`, `status` with `uncut`, `open`, `closed` or `void`, and `without` with `supplier` or `species` |
| `POST /carcasses` | manager | `label`, `kg`, `cost`, `max_waste_percent`, and optionally `supplier`, `species`, `bought_on` |
| `PATCH /carcasses/:id` | manager, and an owner for `kg` or `cost` after a big loss | `reason`, and any of `label`, `supplier`, `species`, `bought_on`, `kg`, `cost` |
| `POST /carcasses/:id/void` | manager, and an owner after a big loss | `reason` |
| `POST /carcasses/:id/breakdowns` | staff | `pieces` (each a `product` and `kg`), `waste_kg` |
| `GET /carcasses/:id/breakdowns` | staff | It includes those that are void |
| `GET /breakdowns`, `/breakdowns/:id` | staff | The list takes `?status=` with `open`, `closed` or `void` |
| `POST /breakdowns/:id/approve` | another manager | |
| `POST /breakdowns/:id/void` | manager, and another one if it's open | `reason` |
| `GET /report` | manager | Optionally `first`, `last`, `supplier`, `species`, and `by` with `supplier`, `species`, `month` or `butcher` |

Weights are in kg with up to three decimal places, and money and percentages have up to two. Errors
look like `{"error": "weights_differ", "message": "…"}`. To retry a write safely, send it with the
same `Idempotency-Key` header, and use a new key for each new write. A repeat of adding staff or
resetting a password gets 409 `already_done` in place of the first reply.

**Lists.** Every list but `GET /staff` takes `?limit=` (up to 200) and `?from=`, which is the last
page's `next`. A `from` that's empty or isn't that list's cursor gives the first page. A name that
the list doesn't take gets 400 with that name in `field`, and so does a bad value, such as an empty
`status=`.

**Purchases.** `supplier` and `species` have the form of a product's code, and are null if they're
left out. `bought_on` is from 2000-01-01 through tomorrow in UTC, and is the UTC date of entry if
it's left out. `first` and `last` in a query are purchase dates, and both are included. To list the
carcasses whose supplier or species is null, void ones included, use `without=supplier` or
`without=species`. It combines with the other filters, but the list takes only one `without`, and a
report takes none.

**Reports.** A report covers every carcass that matches and isn't void, as the book stands at one
moment. Each is in `bought`, and in `uncut`, `open` or `closed` by its breakdown that isn't void. Only
closed breakdowns count as results, approved write-offs included.
- Sums add the figures that the breakdowns show. A breakdown's `sale_value` is the sum of its
  pieces', and its `margin` is that less its cost.
- `yield_percent` is the cuts and trim, or a product's kg, over the closed carcasses' kg.
  `margin_percent` is the margin over the sale value, and `cost_per_salable_kg` is the whole closed
  cost over the cuts and trim. Ratios are rounded to two places, with a half going away from zero,
  and are null where the divisor is 0.
- `products` is in order of code. `groups` is empty without `by`, and otherwise in order of `key`,
  with null last for the carcasses that have no such value. A month's key is like `2026-03`, and a
  butcher's is the staff id of the author of the breakdown that isn't void.
- A bad value, an unknown name, or `first` after `last` gets 400.

**Waste limits.** A breakdown is held to the lower of its carcass's limit and the shop's, as they
are when it's submitted, and `max_waste_kg` shows that limit. With more waste than that, it stays
`open` until a manager other than its author approves or voids it.

**Write-offs.** If a whole carcass is lost, submit `"pieces": []` with its weight as `waste_kg`. That
always starts `open`, whatever the limits, and its `written_off` is the whole cost. A breakdown that
has a piece shows a `written_off` of 0.00.

**Leftover cents.** Each piece's share is rounded down to a cent. The cents that are left go one each
to the pieces that lost the most by that, and to the earlier in the list if two lost the same.

**Mistakes.** Breakdowns aren't edited. A manager voids a wrong one with a reason, and it's then
submitted again, at that day's prices. A carcass is corrected, or voided if it's uncut and shouldn't
count at all.

**Corrections.** A field that's left out stays as it is, and null clears a supplier or a species.
Values are as at entry, and `bought_on` may be through the day after the carcass was entered, in UTC.
- A carcass shows its `corrections`, oldest first. Each one's `was` has just the fields that changed,
  as they showed before. A request that changes no value gets 200 and adds none.
- Lists, filters, reports and later breakdowns use the corrected values.
- A new `kg` or `cost` gets 409 `already_cut` while the carcass has a breakdown that isn't void, since
  its pieces have to add up to both. That goes for an owner too. Void the breakdown, correct the
  carcass and submit it again, at that day's prices.
- A void carcass gets 409 `void`. A waste limit can't be corrected.

**After a big loss.** Once a carcass has had a breakdown that started `open`, whatever became of it,
only an owner may void the carcass or change its `kg` or `cost`. Any other manager gets 403
`owner_only`, and nothing is saved. Other refusals, such as 409 `already_cut` and `void`, come first.
Managers still correct its other fields, void its breakdowns and submit new ones.

**If an owner's password is lost or stolen,** start the server with an `OWNER_NAME` that nobody has,
and its `OWNER_PASSWORD`. That adds an owner who can disable, demote or reset any earlier one. After
a theft, check `GET /staff` too, since the thief may have added people or reset their passwords.

**Going back.** Don't run a build from before the shop's limit on a book where it has been set, or
that has a write-off. That build usually refuses to start, but it would show the write-off of a
carcass that cost nothing as closed. A build from before reports refuses to start once a carcass has
been given a supplier, a species or a purchase date, and one from before corrections refuses once a
carcass has been corrected. One from before `owner_only` doesn't keep that rule.

## What's proved
**Of the book,** for every input and every route, including any that's added later:
- A breakdown's pieces and waste add up to its weight. If it has a piece, the pieces' costs add up
  to its cost. No piece's cost is negative.
- A breakdown that isn't void has its carcass's weight and cost. A void one keeps those that it was
  submitted with, even if the carcass is then corrected.
- No change gives a carcass a second breakdown that isn't void.
- Each piece's cost is less than a cent from its exact share by weight times price, at the prices
  listed when it was submitted, and the leftover cents go exactly where the rule above says.
- A breakdown's limit is the lower of its carcass's and the shop's when it was submitted. One that's
  over that limit, or has no piece, is open until it's approved or voided. No other is ever open.
- Every breakdown names its author. Only a manager other than its author can approve or void an
  open one.
- No carcass or breakdown is ever removed, and a later price or limit changes none. They change only
  by an approval, a voiding or a carcass's correction. Each of those stays for good, with who made
  it and when.
- A correction's `was` has just the fields that changed, as they showed before. A void carcass is
  never corrected, and nor is any carcass's `entered` or waste limit.
- Only a manager changes prices, or enters, corrects or voids a carcass.
- Once a carcass has had a breakdown that started open, only an owner voids it or changes its weight
  or cost.
- Only an owner changes the shop's limit, and it names who last changed it and when.
- A purchase date that's entered or corrected is always checked before it's saved. That the check
  allows just the dates given above is only tested.

**Of staff,** for every route too:
- Only an owner adds staff, changes a role, disables or enables someone, or resets a password, and
  no route gives anyone the owner's role. The compiler refuses the sign-in library's other ways to
  add, edit or remove an account, apart from changing your own password.
- Every route but `POST /login` and `GET /healthz` needs a signed-in caller.
- `GET /report` is marked as a route for managers. That the mark shuts out butchers is only tested.

**Of lists and reports,** including any that's added later with `router.read`: none is sent until
every name in its query has been found among the names that its route allows. That those are just
the names that it reads is only tested.

**Of submitting a breakdown,** if the request is well formed: it's accepted exactly when the carcass
is `uncut`, every product has a price and the weights add up. It then has the products and weights
that were sent, in order.

**Of correcting a carcass,** if a manager's request is well formed: it's accepted exactly when the
carcass is in the book and isn't void, the date passes the check, and any new weight or cost is
allowed. That takes an `uncut` carcass, and an owner if it has had a breakdown that started open.
The carcass then has the values that were sent, and its others as before. If a value changed, it
gains one correction, with the reason that was sent. Otherwise it's left as it was.

**Of how a breakdown or a carcass is shown:**
- The yield is the cuts' and trim's share of the carcass, rounded half up, and the waste percentage
  is 100 less that. Sale values and costs per kg are rounded half up too.
- The cut and trim totals are exact, and with the waste they make up the breakdown's weight.
  `max_waste_kg` is the most whole grams that are within the limit.
- The pieces' costs plus `written_off` make the breakdown's cost, and `written_off` is 0 if there's
  a piece.
- A breakdown's `sale_value` is the sum of its pieces' as shown, and `margin` is that less its cost.
- A breakdown shows what's in the book: its status, weights and costs, each piece's product, kind
  and price, who submitted, approved or voided it and when, and why it was voided.
- A carcass shows its saved fields and its corrections. If it has no purchase date, it shows the UTC
  date of its entry. Its `status` and `breakdown_id` are only tested.

**Of a report,** for every book and every filter:
- The total counts each carcass that matches and isn't void exactly once, and no other. A group's
  figures are those of the carcasses in it. Which group a carcass goes in is only tested.
- The results and each product's row are sums of what those carcasses' closed breakdowns show. No
  void or open breakdown adds to them.
- In the total and in each group, `uncut`, `open` and `closed` add up to `bought`. Cuts, trim and
  waste add up to the closed weight, and the margin is the sale value less the cost.
- The groups add up to the total, and the products' costs plus `written_off` to the closed cost.
- Each ratio is worked out from those sums, and is rounded or null as described above.
- Changing a price or the shop's limit changes no report.

**Where the proofs stop.**
- They trust the server library's storage, sign-in and JSON.
- The proofs on submitting, correcting, showing and reports cover working out the answer. It's only
  tested that each route passes in what was asked for, and saves or sends that answer.
- They don't rule out that a request fails with an internal error. That's proved only of working
  out how a breakdown is shown.
- They go by the figures that staff enter, so **one manager can still keep a big loss from needing
  approval.** They can:
  - enter a carcass with a lower weight or cost. Before it has had a breakdown that started open,
    they can also lower either, or void the carcass, which takes it out of reports.
  - list waste as a product at 0.01 per kg.
  - enter a carcass with a high limit, until an owner lowers the shop's from 100%.
  - void a breakdown that needed approval, unless it's their own and still open, and then submit
    one with less waste or leave the carcass `uncut`. Its weight and cost stay in `bought`.
  - correct any carcass's purchase date, supplier or species, which moves it to another report or
    group. It stays in the report on the whole book.
- They can't tell that two accounts are two people. An owner can add a manager's account or reset
  its password, and approve their own breakdown from it. Whoever starts the server can add an owner.

**Also checked as the server runs.** Before each change is saved, it's checked against the rules on
who may change the book and how, and against its carcass, the shop's limit and the price list. A
breakdown's totals are checked when it's read from the disk, and a report checks that each breakdown
has its carcass's weight and cost, which its proofs rely on. Which piece gets which cents, and the
rules on staff, have no such second check.

**Only tested,** besides what's named above:
- that prices, new carcasses, reasons for voiding and the shop's limit are saved as sent, and that
  prices and the limit are shown as saved
- that a manager's valid approval or voiding is saved, and that routes refuse with the right error
- how a correction's nulls and missing fields are read and written in JSON
- lists, with their filters and pages
- that a report has one row for each product and group, in order, and how its ratios are written
- that staff get the role that the owner chose, that a new role, a new password or being disabled
  applies at once, and that only a later owner can shut out an owner
- simultaneous requests, retries and surviving crashes

src/model.tests compares the server with a plain model, and the scripts in test/ send it the largest
breakdowns and corrections, and open books that were saved before the shop had a limit and before
`owner_only`. test/large_report.py reports on 50,000 carcasses.
