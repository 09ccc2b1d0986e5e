# Carcass Yield and Cost Book

An HTTP service where butchers record how carcasses become cuts, managers approve excess loss, and
each carcass's cost is shared out by sale value to the exact cent.

## Running it
    stet build
    OWNER_NAME=olga OWNER_PASSWORD='a long password' tmp/main

It listens on 127.0.0.1:8080 and saves its data in data/. `HOST`, `PORT` and `DATA` change those. The
owner's name and password are only needed on the first start.

Sign in, and put the reply's `token` in `TOKEN`:

    curl 127.0.0.1:8080/login --json '{"name": "olga", "password": "a long password"}'

Set prices and enter a carcass, and put its `id` in `CARCASS`:

    api() { route=$1; shift; curl "127.0.0.1:8080$route" -H "Authorization: Bearer $TOKEN" "$@"; }
    api /prices/ribeye -X PUT --json '{"kind": "cut", "price_per_kg": 30}'
    api /prices/beef-trim -X PUT --json '{"kind": "trim", "price_per_kg": 5}'
    api /carcasses --json '{"label": "Beef side", "kg": 100, "cost": 500, "max_waste_percent": 30}'

Submit its breakdown. This one is `closed` with a 70% yield. The ribeye cost 468.75 and the trim 31.25.

    api /carcasses/$CARCASS/breakdowns --json '{"waste_kg": 30,
      "pieces": [{"product": "ribeye", "kg": 50}, {"product": "beef-trim", "kg": 20}]}'

## Routes
The owner is also a manager, and a manager can do all that a butcher can.

| Route | Who | Body or query |
|-|-|-|
| `POST /login` | anyone | `name`, `password` |
| `GET /healthz` | anyone | |
| `POST /logout` | staff | |
| `PUT /me/password` | staff | `password`, `new_password`. The reply has a new token |
| `GET /staff` | staff | It gives the name for each `by` in the book |
| `POST /staff` | owner | `name`, `password`, `role` (`butcher` or `manager`) |
| `PATCH /staff/:id` | owner | `role`, `disabled`, or both |
| `PUT /staff/:id/password` | owner | `password` |
| `GET /prices` | staff | |
| `PUT /prices/:product` | manager | `kind` (`cut` or `trim`), `price_per_kg` |
| `DELETE /prices/:product` | manager | |
| `GET /carcasses`, `/carcasses/:id` | staff | |
| `POST /carcasses` | manager | `label`, `kg`, `cost`, `max_waste_percent` |
| `POST /carcasses/:id/void` | manager | `reason` |
| `POST /carcasses/:id/breakdowns` | staff | `pieces` (each a `product` and `kg`), `waste_kg` |
| `GET /carcasses/:id/breakdowns` | staff | It includes those that are void |
| `GET /breakdowns`, `/breakdowns/:id` | staff | The list takes `?status=` with `open`, `closed` or `void` |
| `POST /breakdowns/:id/approve` | another manager | |
| `POST /breakdowns/:id/void` | manager, and another one if it's open | `reason` |

Weights are in kg with up to three decimal places, and money and percentages have up to two. Lists
other than staff take `?limit=` (up to 200) and `?from=`, which is the last page's `next`. Errors look
like `{"error": "weights_differ", "message": "…"}`. To retry a write safely, send it with the same
`Idempotency-Key` header.

**Leftover cents.** Each piece's share is rounded down to a cent. The cents that are left go one each
to the pieces that lost the most by that, and to the earlier in the list if two lost the same.

**Mistakes.** Entries aren't edited. A manager voids a wrong breakdown with a reason, and it's then
submitted again. For a wrong carcass, void its breakdown and then the carcass, and enter it again.

## What's proved
For every input, and for every route:
- A breakdown's pieces and waste add up to its carcass's weight, and the pieces' costs to its cost.
- Each piece's cost is less than a cent from its exact share by weight times price, at the prices
  listed when it was submitted. The division refuses only weights that don't add up, or no pieces.
- A breakdown is open exactly when its waste is over the limit and it's neither approved nor void.
  Only a manager other than its author can approve or void an open one.
- Carcasses and breakdowns are never removed or changed, by a later price or anything else, except
  to add an approval or a void mark, which names who gave it and can't be taken off.
- No change gives a carcass a second breakdown that isn't void.
- Only a manager changes prices or carcasses.

The proofs trust the server library's storage and sign-in. The rules on who may change what are also
checked before each change is saved.

**Only tested:** which piece gets a leftover cent; the yield, the cut and trim totals, and the rounded
figures for display; that routes save what was sent and refuse with the right error; lists; that only
staff read the book and only the owner manages staff; simultaneous requests; and surviving crashes.
