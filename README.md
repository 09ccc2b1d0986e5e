# Carcass Yield and Cost Book

A butcher shop buys a carcass at one price, and sells it as dozens of pieces at many. This HTTP
service keeps the book on that, so the shop knows what each piece cost it, to the cent, and how much
of each carcass was lost.

- A **breakdown** is a butcher's record of how one carcass was cut up. Its cuts, trim and waste have
  to add up to the carcass's weight.
- **Trim** is scraps that are kept for grinding. It's sold as cuts are, so it has a price and
  carries a share of the cost. **Waste**, such as bone, does neither.
- The **yield** is the share of the carcass's weight that can be sold, as cuts or trim.
- A **big loss** is a breakdown with more waste than is allowed, or with nothing to sell. It stays
  `open` until a manager other than its author approves or voids it. Any other is `closed` at once.

## Try it
These commands need curl 7.82 or later, and jq. Run them in one shell, starting with no data/
folder. Start the server, and sign in as its owner:

```sh
stet build
OWNER_NAME=olga OWNER_PASSWORD='a long password' tmp/main > server.log 2>&1 &
url=http://127.0.0.1:8080
curl -s -o /dev/null --retry 5 --retry-connrefused $url/healthz
token=$(curl -s $url/login --json '{"name": "olga", "password": "a long password"}' | jq -r .token)
api() { route=$1; shift; curl -s -w '\n' "$url$route" -H "Authorization: Bearer $token" "$@"; }
```

Set the shop's waste limit and two prices, enter a carcass, and submit its breakdown:

```sh
api /waste-limit -X PUT --json '{"max_waste_percent": 40}'
api /prices/ribeye -X PUT --json '{"kind": "cut", "price_per_kg": 30}'
api /prices/beef-trim -X PUT --json '{"kind": "trim", "price_per_kg": 5}'
carcass=$(api /carcasses --json '{"label": "Beef side", "kg": 100, "cost": 500,
  "max_waste_percent": 30, "supplier": "hill", "bought_on": "2026-03-01"}' | jq -r .id)
api /carcasses/$carcass/breakdowns --json '{"waste_kg": 30,
  "pieces": [{"product": "ribeye", "kg": 50}, {"product": "beef-trim", "kg": 20}]}'
```

It's `closed`, with a yield of 70%. The ribeye sells for 1,500.00 and the trim for 100.00, so the
500.00 is shared in that proportion, as 468.75 and 31.25. Ask for the month's report, and then stop
the server:

```sh
api '/report?first=2026-03-01&last=2026-03-31'
kill $!
```

```json
{"total": {
   "bought": {"carcasses": 1, "kg": 100.000, "cost": 500.00},
   "uncut": {"carcasses": 0, "kg": 0.000, "cost": 0.00},
   "open": {"carcasses": 0, "kg": 0.000, "cost": 0.00},
   "closed": {"carcasses": 1, "kg": 100.000, "cost": 500.00,
     "cuts_kg": 50.000, "trim_kg": 20.000, "waste_kg": 30.000, "written_off": 0.00,
     "sale_value": 1600.00, "margin": 1100.00,
     "yield_percent": 70.00, "margin_percent": 68.75, "cost_per_salable_kg": 7.14}},
 "products": [
   {"product": "beef-trim", "kg": 20.000, "cost": 31.25, "sale_value": 100.00,
    "cost_per_kg": 1.56, "yield_percent": 20.00},
   {"product": "ribeye", "kg": 50.000, "cost": 468.75, "sale_value": 1500.00,
    "cost_per_kg": 9.38, "yield_percent": 50.00}],
 "groups": []}
```

## Routes
An owner is also a manager, and a manager can do all that a butcher can.

| Route | Who | Body or query |
|-|-|-|
| `POST /login` | anyone | `name`, `password` |
| `GET /healthz` | anyone | |
| `POST /logout` | staff | |
| `PUT /me/password` | staff | `password`, `new_password`. The reply has a new token |
| `GET /staff` | staff | It gives the name for each `by` in the book |
| `POST /staff` | owner | `name`, `password`, `role` (`butcher` or `manager`) |
| `PATCH /staff/:id` | owner | `role`, `disabled`, or both |
| `PUT /staff/:id/password` | owner | `password` |
| `GET /waste-limit` | staff | Its `set` says who last changed it and when |
| `PUT /waste-limit` | owner | `max_waste_percent` |
| `GET /prices` | staff | |
| `PUT /prices/:product` | manager | `kind` (`cut` or `trim`), `price_per_kg` |
| `DELETE /prices/:product` | manager | |
| `GET /carcasses`, `/carcasses/:id` | staff | The list takes `first`, `last`, `supplier`, `species`, `status` (`uncut`, `open`, `closed` or `void`) and `without` (`supplier` or `species`) |
| `POST /carcasses` | manager | `label`, `kg`, `cost`, `max_waste_percent`, and optionally `supplier`, `species`, `bought_on` |
| `PATCH /carcasses/:id` | manager | `reason`, and any of `label`, `supplier`, `species`, `bought_on`, `kg`, `cost` |
| `POST /carcasses/:id/void` | manager | `reason` |
| `POST /carcasses/:id/breakdowns` | staff | `pieces` (each a `product` and `kg`), `waste_kg` |
| `GET /carcasses/:id/breakdowns` | staff | It includes those that are void |
| `GET /breakdowns`, `/breakdowns/:id` | staff | The list takes `status` (`open`, `closed` or `void`) |
| `POST /breakdowns/:id/approve` | another manager | |
| `POST /breakdowns/:id/void` | manager, and another one if it's open | `reason` |
| `GET /report` | manager | Optionally `first`, `last`, `supplier`, `species` and `by` (`supplier`, `species`, `month` or `butcher`) |

Weights are in kg with up to three decimal places, and money and percentages have up to two. Errors
look like `{"error": "weights_differ", "message": "…"}`. To retry a write safely, send the same
`Idempotency-Key` header, and use a new key for each new write. A repeat of adding staff or
resetting a password gets 409 `already_done` in place of the first reply.

## How the book works
**Purchases.** A supplier or a species is spelled as a product's code is, and is null if it's left
out. `bought_on` is from 2000-01-01 through the day after entry, in UTC, and defaults to the day of
entry.

**Waste.** A breakdown is held to the lower of its carcass's limit and the shop's, as they are when
it's submitted, and shows that as `max_waste_kg`. The shop's limit is 100% until an owner sets it.
If a whole carcass is lost, submit `"pieces": []` with its weight as `waste_kg`. That's always a big
loss, and its `written_off` is the whole cost.

**Cents.** Each piece's share is rounded down to a cent. The cents that are left go one each to the
pieces that lost the most by that, and to the earlier in the list if two lost the same. Cents are
shared by line, so a product on many lines can be more than a cent from its share.

**Mistakes.** A breakdown is never edited. A manager voids it, which leaves its carcass `uncut`, and
it's submitted again at that day's prices. An uncut carcass that shouldn't count is voided, and any
other mistake in a carcass is *corrected* with `PATCH`.
- A field that's left out stays as it is, and null clears a supplier or a species. The carcass's
  `corrections` show what each changed field `was`, oldest first. A request that changes nothing
  adds none.
- Lists, reports and later breakdowns use the new values. A void breakdown keeps the old ones.
- A new `kg` or `cost` gets 409 `already_cut`, even from an owner, until the breakdown is voided.
- A void carcass gets 409 `void`, and a waste limit can't be corrected.
- Once a carcass has had a big loss, only an owner may void it or change its `kg` or `cost`. Another
  manager gets 403 `owner_only`, if nothing else is wrong with the request.

**Lists.** Every list but `GET /staff` comes in pages. A page has 50 entries unless `limit` (up to
200) says otherwise, and can be shorter, so only a null `next` ends a list. Pass `next` as `from`
for the following page. Any other `from` gives the first page. `first` and `last` are purchase
dates, and both are included. `without` can be given once, and finds the carcasses that lack that
field, void ones included. In a list or a report, an unknown name, a bad or empty filter, or `first`
after `last` gets 400, with that name in `field`.

**Reports.** A report covers every carcass that matches and isn't void, as the book stands at one
moment. Each is in `bought`, and in one of `uncut`, `open` and `closed`.
- Only closed breakdowns count as results, approved write-offs included, and sums add the figures
  that those show. A breakdown's `sale_value` adds its pieces', and its `margin` is that less its
  cost.
- `yield_percent` is over the closed weight, and `margin_percent` is over the sale value.
  `cost_per_salable_kg` is the whole closed cost over the cuts and trim. Ratios are rounded to two
  places, with a half going away from zero, and are null where the divisor is 0.
- `products` is in order of code. With `by`, `groups` has the same totals for each `key`, in order
  and with null last. A month's key is like `2026-03`, and a butcher's is the staff id of whoever
  wrote the breakdown that isn't void.

## Running it for a shop
The server listens on 127.0.0.1:8080 and saves its data in data/. `HOST`, `PORT` and `DATA` change
those. The owner's name and password are only needed on the first start.

- **Keep backups.** A log that's cut short after a crash is read as far as it goes.
- **Wrong passwords** can hold off that person's sign-in from the same address. That matters behind
  a proxy, where everyone may have one address.
- **If an owner's password is lost or stolen,** start the server with an `OWNER_NAME` that nobody
  has, and its `OWNER_PASSWORD`. The new owner can disable, demote or reset any earlier one. After a
  theft, check `GET /staff` too, since the thief may have added people or reset their passwords.
  Owners whom the first build added are equals, so it takes a new owner to shut one of them out.
- **Don't go back to an older build.** It usually refuses to start on a book that has a shop's
  limit, a write-off, a supplier, a species, a purchase date or a correction that it doesn't know
  of. But one from before the shop's limit shows the write-off of a carcass that cost nothing as
  closed, and one from before `owner_only` doesn't keep that rule.

## What's proved
The compiler proves these for every input. The rules on changing the book, and on who may, also
cover any route that's added later.

- **The figures add up.** Unless a breakdown is void, its pieces and waste make its carcass's
  weight, and if it has pieces, their costs make what was paid. Each piece is less than a cent from
  its exact share at the prices listed when it was submitted, and leftover cents go as described
  above. No change gives a carcass a second breakdown that isn't void.
- **A big loss takes a second person.** It's open until a manager other than its author approves or
  voids it, and no other breakdown is ever open. Only an owner can then void its carcass or change
  its weight or cost.
- **Nothing is erased.** A carcass or a breakdown changes only by an approval, a voiding or a
  correction. Each stays for good with who made it and when, and a correction keeps just what it
  replaced. No later price or limit alters a breakdown or a report.
- **People keep to their roles.** Everything but `/login` and `/healthz` takes a signed-in caller.
  Only a manager changes prices or carcasses, or voids a breakdown. Only an owner sets the shop's
  limit or changes accounts, apart from one's own password, and no route makes an owner.
- **Good requests are accepted.** A well-formed breakdown is taken, as sent, exactly when its
  carcass is uncut, its products have prices and its weights add up. A manager's well-formed
  correction is taken, as sent, exactly when the rules above allow it.
- **What's shown is what's saved,** for a breakdown and for a carcass's own fields. A breakdown's
  yield, totals, sale values and margin are worked out correctly from that.
- **A report adds up,** to the gram and the cent. It counts each carcass that it covers once, takes
  results from closed breakdowns alone, and gets its ratios from its sums.
- **No list or report is sent** until each name in its query is found among those that it allows.

The server also checks most of the rules on the book again before it saves a change. Which piece
gets which cents, and the rules on accounts, have no such second check. A report checks as it runs
that each breakdown has its carcass's weight and cost, and its proofs rely on that.

## What's only tested
- Each route passes on what was asked for, saves or sends the answer, and refuses with the right
  error. That includes saving prices, carcasses, limits, approvals and voidings as they were sent,
  showing prices and the limit, and reading a correction's nulls.
- A purchase date is proved to be checked, and `/report` to be marked for managers. Which dates pass
  that check, and that the mark shuts out butchers, are only tested.
- Lists filter and page correctly, and read each name that they allow. A carcass shows the right
  `status` and `breakdown_id`.
- A report puts each carcass in the right group, has one row for each product and group, in order,
  and writes its ratios correctly.
- Staff get the role that was chosen, a change to an account applies at once, and only a later owner
  can shut out an owner.
- Simultaneous requests, retries and crashes lose nothing that was acknowledged, and book nothing
  twice.

The tests compare the server with a plain model, send it the largest entries, report on 50,000
carcasses, open books from two older builds and run the example above. To run it all, use
`stet prove --thorough` and then `stet test --thorough --scripts`.

## What the proofs can't rule out
They trust the server library's storage, sign-in and JSON, and a request could still fail with an
internal error. They also go by the figures that staff enter, so **one manager can still hide a
loss.** They can:
- enter a carcass with a lower weight or cost. Until it has had a big loss, they can also lower
  either, or void the carcass, which takes it out of reports.
- list waste as a product at 0.01 per kg.
- enter a carcass with a high limit, until an owner lowers the shop's from 100%.
- void a big loss, unless it's their own and still open, and then submit less waste or leave the
  carcass `uncut`. Its weight and cost stay in `bought`.
- correct any carcass's purchase date, supplier or species, which moves it to another report or
  group. It stays in the report on the whole book.

**Owners are trusted.** The book keeps no history of prices or of the shop's limit, so an owner can
raise that limit for a moment. Nor can it tell that two accounts are two people, so an owner can add
a manager or reset one's password, and approve their own breakdown from that account. Whoever starts
the server can add an owner.
