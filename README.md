# Superseded Spare Parts

An HTTP order service for a machine builder's spare parts, on Postgres. When a part is replaced by a
newer part or a kit, it rewrites the waiting lines and keeps the original order beside them. It uses
old stock first, holds any higher price for a sales engineer, and writes packing lists that trace each
piece back to what was ordered. A piece that comes back is credited, and owed again. NOTES.md has the
rules, and the choices made where SPEC.md is silent.

## Running it
Postgres 14 or later has to be installed. This builds the service, and serves it on a development
database at http://127.0.0.1:8080:

    export ADMIN_TOKEN=$(openssl rand -hex 16)
    stet run

In production, set `DATABASE_URL`, and `HOST`, `PORT` and `HOSTS` as needed. Copies can share a database.
A release that changes the planning rules plans every open line again when it first starts, before it
serves. Stop the older copies first, or they may go on storing plans by their own rules. A release from
before `units` could be canceled can't plan a line that has used it.

Changing `ADMIN_TOKEN` ends no token that has been handed out, even one for the built-in admin, which is
account 1. To end an account's token, have an admin call `POST /accounts/:id/token` for it, and throw the
new one away. If `ADMIN_TOKEN` has leaked, change it, and then do that for every account, including any
that was added meanwhile.

In another shell, with the same `ADMIN_TOKEN` and a new database:

```sh
api() { curl -s "127.0.0.1:8080$2" -H "Authorization: Bearer $1" ${3:+--json "$3"}; echo; }
account() {
  id=$(api "$ADMIN_TOKEN" /accounts "{\"name\":\"$1\",\"role\":\"$1\"}" | tr -dc 0-9)
  api "$ADMIN_TOKEN" "/accounts/$id/token" '{}' | cut -d'"' -f4
}
customer=$(account customer) engineer=$(account engineer)
sales=$(account sales) warehouse=$(account warehouse)

api $sales /machines '{"serial":4711,"customer_id":2}'
api $engineer /parts '{"number":"PUMP","name":"Pump","price":100}'
api $engineer /parts '{"number":"PUMP-2","name":"Pump, mark 2","price":110}'
api $engineer /parts '{"number":"SEAL","name":"Seal","price":5}'
api $warehouse /parts/PUMP-2/stock '{"change":10}'
api $warehouse /parts/SEAL/stock '{"change":10}'
api $customer /orders '{"serial":4711,"reference":"PO 7","lines":[{"part":"PUMP","quantity":1}]}'

# The pump becomes a kit, which costs 120.
api $engineer /replacements '{"serials":[{"from":4000,"to":4999}],"swaps":[
  {"part":"PUMP","becomes":[{"part":"PUMP-2"},{"part":"SEAL","quantity":2,"is_common":true}]}]}'
api $sales /approvals
api $sales /orders/1/lines/1/decision '{"verdict":"approve","unit_price":120}'

# The first packing list says "filled":0, and the second "filled":1.
api $warehouse /orders/1/shipments '{"pieces":[{"line":1,"part":"PUMP-2","quantity":1}]}'
api $warehouse /orders/1/shipments '{"pieces":[{"line":1,"part":"SEAL","quantity":2}]}'

# A seal arrives broken. The note says "credit":5.00 and "filled":0, and the order has a seal ready again.
api $warehouse /orders/1/returns '{"restock":false,"pieces":[{"line":1,"part":"SEAL","quantity":1}]}'
api $customer /orders/1

# The customer adds five seals, and then wants only three. That line says "canceled":2.
api $customer /orders/1/lines '{"lines":[{"part":"SEAL","quantity":5}]}'
api $customer /orders/1/lines/2/cancel '{"units":2}'
```

## Routes
Every route below takes a bearer token. A write may have an `Idempotency-Key`, and a list takes `after`
and `limit`. A write's fields go in its body, and one with a query in its address gets 400 and changes
nothing. A customer reaches only their own machines, orders, packing lists and return notes.
`GET /healthz` needs no token, and doesn't ask the database.

| Route | Role | A write's body, or a read's query |
|-|-|-|
| `POST /accounts`, `POST /accounts/:id/token` | admin | `name`, `role` for an account |
| `POST /parts` | engineer | `number`, `name`, `price` |
| `PUT /parts/:number/price` | sales | `price` |
| `POST /parts/:number/stock` | warehouse | `change`, which may be negative |
| `POST /machines` | sales | `serial`, `customer_id` |
| `POST /replacements` | engineer | `swaps`, and optionally `serials` and `corrects` |
| `POST /replacements/:id/withdraw` | engineer | |
| `POST /orders` | customer, sales | `serial`, `lines`, and optionally `reference` |
| `POST /orders/:id/lines` | customer, sales | `lines` |
| `POST /orders/:id/lines/:number/cancel` | customer, sales | optionally `units` |
| `GET /approvals` | sales | |
| `POST /orders/:id/lines/:number/decision` | sales | `verdict` (`approve` or `decline`), `unit_price` |
| `POST /orders/:id/shipments` | warehouse | `pieces`: any of the order's `ready` list |
| `POST /orders/:id/returns` | warehouse | `pieces`, in a shipment's form, and `restock` |
| `GET /parts`, `/parts/:number`, `/machines` | any | |
| `GET /replacements` | any | `part` |
| `GET /orders` | any | `having` (`open_lines` or `ready_pieces`) |
| `GET /orders/:id` | any | `after` |
| `GET /orders/:id/shipments`, `/shipments/:id` | any | |
| `GET /orders/:id/returns`, `/returns/:id` | any | |

A replacement with several `swaps` says that those parts must be changed together. Mark a successor
`is_common` if it goes with old and new parts alike, as a standard bolt does. Without `serials`, a
replacement fits every machine. `corrects` withdraws an earlier replacement in the same step. A kit that
has partly shipped goes on if its machine has a *stand-in* for the withdrawn replacement: one that
replaces just the same parts, and gives the kit the same pieces.

A partly shipped kit is committed only to the replacements by which it keeps a piece. The rest of it gets old
stock first, and then the successors in force. An owed piece that stays the same part keeps its price, and
one that changes costs its present list price.

Quantities don't count in a set. So take care when two parts merge into one: if A and B both become AB,
ordering both brings two.

Each line of an order shows what was `ordered`, how many units are `filled` or `canceled`, and its `supply`:
groups of like units, with each unit's `shipped`, `ready` and `waiting` pieces. A piece's `via` lists the
replacements that lead to it. `order_with` names parts that have to be ordered too before the line can
change over. A group that can't ship has a `hold`:

| Hold | Why | What to do |
|-|-|-|
| `approval` | It costs more than was ordered or approved | Sales decides. A partly shipped kit stays held after a decline if it has no cheaper way to finish, until a price falls or the `declined_price` is approved after all |
| `partner_approval` | A part that it's changed with waits for approval | Sales decides on that line, once it's asked |
| `would_mix` | It would make a mix of old and new | Ship or cancel the old parts that the machine's other order still owes. Otherwise approve a declined price, return the parts that it would mix with, or cancel and order again |
| `withdrawn` | It keeps a piece by a withdrawn replacement that has no stand-in, and is owed more by it | An engineer records a stand-in. Otherwise return all that the unit has shipped, so that it starts afresh, or cancel and order again |

A held unit keeps no stock, so other lines may have its pieces ready until the hold ends. A line's
`asked_price` is what its dearest unit would cost once it's approved. It's asked again if that cost
rises, as when another line's hold begins or ends and less stock is left for this one. Rarely, the
approval itself does that, if two sets on one order both wait for approval and need the same scarce part.

A reply shows as many of an order's lines as have 16 MB of stored plan between them, and at least one. That's
about 100,000 entries of pieces, where 200 lines of a kit of 99 have 20,000. If the order goes on, the reply has
a `next`, which is its last line's number, and `GET /orders/:id?after=NEXT` shows the following lines. Each
reply's `ready` covers just its own lines. A write's reply is the first of these parts, and a page of
`GET /approvals` ends early at the same size.

A line may return anything that it has shipped and not yet returned, and more gets 409 `not_shipped`. With
`restock`, the pieces go back into stock. The return note has each piece at the price and `via` that it
shipped with, their `credit`, and each line's `filled` count afterward. A unit that keeps some pieces owes
the others again at those prices, and one that keeps none starts afresh. So a filled line opens again. A
customer who wants only the credit then cancels that many `units`, and keeps the rest of the line, but see the
warning below. NOTES.md says which units a return comes off.

A cancel with `units` gives up that many of a line's unfilled units, the last listed first, and their stock
goes to whoever is next. The others keep their prices and their place in the queue, and sets and the asked
price go by them alone. The line is `filled` once they all are, or `canceled` if no unit is left. More units
than it's still owed gets 409 `too_many_units`, and a line that isn't open gets 409 `closed`. Without `units`,
or without a body, the whole line is canceled, and all of its unfilled units count as `canceled`. Either way,
a unit that's given up leaves the `supply`, unless its kit has partly shipped. Then it's listed with just
its `shipped` pieces, which may still be returned, and is owed nothing.

Three things to take care over:
- Withdrawing a set, with none in its place, frees its old parts even after a new one has shipped. To put a
  set right, record the new one with `corrects`.
- Shipping only a common piece commits a unit to its kit. So its new part may go alone, if its partner in the
  set is declined or canceled.
- Canceling `units` gives up unshipped kits before a partly returned one, whose pieces are then still sent again.

Stock goes to the oldest order first, but an order that's partway through an old set has *first call* on
the rest of that set's old parts. Rarely, what it needs turns on what it has denied an earlier order, or
on a chain of four or more such orders. The others may then be planned with new parts, though old stock is
left. That stock still goes to any unit that waits for it and isn't held. NOTES.md has an example.

"Never a mix" has a limit, since the service can't know what's installed. It covers one order's
shipments. It holds a machine's new parts while one of its orders has shipped an old part of the set and
still owes one, and bars the old parts once the machine has been sent a new one. But old parts from an
order that owes no more of them, even because a line was canceled, don't stop a later change-over. A
returned piece counts as never sent. A part that shipped as a set's new part stays new if that set is
corrected, by whatever number it was ordered.

An order may have 200 lines of 10,000 units, and a customer 5,000 open lines. One part may have 100
entries in its tree of successors, and become 100,000 pieces. Each change plans all the open lines of
related parts again: for 5,000 lines that took about a second with a kit of three parts, four with 100
sets on each order, and up to ten with a kit of 99. A common part relates every kit that has it. An order
that has shipped an old part of a set takes twice as long, and if earlier orders change what it needs, all
the lines are planned again. A change that plans for over 30 s, or outruns a request's memory, fails and
saves nothing. Neither limit applies to a cancel. The total backlog has no limit, and recording a kit of 99
parts for a part with 30,000 open lines ran out of time. Returning 200 lines of that kit took about five
seconds. Shipping or returning a different number of units' worth of each of its parts, on 20 lines at once,
ran out of memory.

Changes to prices, stock, replacements and orders take turns, across all copies of the service. So while a
large one runs, other writes wait for it, and a client's timeout should allow for that. A request gives up
after ten minutes in all. Reads don't wait, unless `SQL_POOL` is set below its usual 16.

## What's proved, and what isn't
No proof sees what a SQL statement does. So each takes the rows that were loaded as given, and reading
and writing the right ones is only tested. So is reading a request, and showing a line's `supply` and an
order's `ready` list in a reply.

The proofs about sets, first call and stand-ins suppose that no part has two replacements on one machine.
Recording a replacement is proved to keep that so, unless it names the same old part twice. That the route
refuses such a one is only tested.

**Proved of each plan that's made for an order.** The first three are checked on every call, by a last
step that holds back any unit that would break one.
- Every replacement that it offers lists the machine's serial number and hasn't been withdrawn. Only
  a unit that's held as `withdrawn` may still show another, and none of that unit is ready.
- In each of the order's sets, old and new are never ready together. No old part is ready once the machine
  has been sent a new one, and no new part once the order has shipped an old one. Nor is a new part ready
  while one of the machine's orders is known to be partway through the old set, unless the machine has
  already been sent one. That a part still counts as new after its replacement is withdrawn, however it
  was ordered, is only tested.
- No unit has a piece ready if it costs more than the line's approved price.
- It promises no more than is free, and leaves just the rest. Passing that on from one order to the
  next is only tested.
- A held unit has nothing ready. Any other waits for a part only if none of it is left. That a unit is
  held only with reason, that old stock goes before a successor, and that a successor is offered at all,
  are only tested. So is that a set changes over only if the order brings all of it.
- It changes neither what was ordered nor the approved price, nor a line's count of units, of filled
  units or of shipped pieces.

**Proved of first call.** Once an order has shipped an old part of a set, its units wait for that set's old
parts only if they're held, or if first calls have taken all the stock. Any old stock that's left over after
planning goes only to units that wait for it and aren't held, and changes no piece or price. That other
orders leave the first calls' stock alone, that the oldest goes first, and that planning always comes to an
end, are only tested.

**Proved of stand-ins.** In an owed piece's `via`, each withdrawn replacement that has a stand-in is changed
to that stand-in, and no other is changed. Prices, quantities and shipped pieces stay as they were. That this
is done before each plan, which replacements a unit is committed to, and that only those hold it as
`withdrawn`, are only tested. So are the prices of the pieces that it isn't committed to.

**Proved of a line.**
- It starts with the ordered number of units. Planning and shipping keep that number, and so does giving
  up units, if those are counted.
- Planning and shipping lose no piece and add none, counting each part as equal to its kit in the
  catalog of that moment. If a unit owes a piece that came by several steps, the kits in those steps count
  too, even withdrawn ones. A unit's shipped and owed pieces make one ordered part, so one that counts as
  `filled` has shipped all of it.
- Canceling the whole line fills nothing, and leaves nothing ready or waiting. That the line is then closed,
  and is never planned or given stock again, is only tested.
- Only what's ready can ship, all of that can, and it's then no longer ready.
- What it shows as shipped rises by just the pieces that shipping hands to the packing list, and falls by
  just those that a return hands to its note, each at its price and `via`. Planning and canceling, in whole or
  in part, leave it alone.
- Its status is `filled` just when it isn't canceled and no unit that's left is owed anything.
- A decision has to name the price that's asked, or the line's `declined_price`. It moves the approved
  price only if it's an approval, and to the price that it names. Which price is asked, and what a decline
  does, are only tested.

**Proved of a cancel with `units`.** It's refused just when the line is owed fewer, and the line is then
unchanged. Otherwise just that many are no longer owed, and count as canceled. No filled unit is among them,
the ordered, approved and declined prices stay, and the line is canceled just when no unit is left. Planning
and shipping never touch a unit that was given up this way, and a return can only take pieces off it. That
the last listed go first, that their stock goes to the next in the queue, and the effect on sets and on the
asked price, are only tested.

**Proved of a return,** on each line. It's refused just when it asks for more of a part than the line shows
as shipped, and the line is then unchanged. Otherwise it takes back just the quantities that were asked. A
unit that counts as filled afterward was filled before, and has lost no piece. The ordered, approved and
declined prices stay, and so does being canceled. A canceled line has nothing ready or waiting. Any other
keeps its number of units, and the shipped and owed pieces of each that's left still make one ordered part.
Adding up repeated entries, which units give pieces back, the prices at which they're owed again, the
credit, the restocking, and that returned pieces count as never sent in a set, are only tested.

**Proved of finding sets.**
- Planning finds every set in which an owed part, or anything that may replace it, is old or new. It finds
  all of the set's old parts, and just its new ones. That a plan never brings in a part of some other set is
  only tested.
- An order counts as partway if it has shipped an old part of a set, and one is among its owed parts.
  Gathering the owed parts of all of a machine's orders is only tested.

**Checked on every shipment.** A last check refuses a line with a ready piece that doesn't fit, costs more
than was approved, or makes any of the mixes above, whatever plan was stored. It's proved that the check
catches all of those, and that no line ships without passing it in the same request. That it never refuses
an up-to-date plan is only tested.

**Proved of the routes.** Each that changes a price, the stock, a replacement or a line asks for those parts
to be planned again, after its last write. It asks for its turn before it reads or plans anything. Only the
functions that src/main.stet lists can write. That every affected line then gets a new plan, and that an
upgrade does the same, are only tested.

**Checked at run time.** A line's filled, canceled and still owed units add up to the number that was ordered.
That's checked whenever a line is saved, unless its status is `canceled`, where `canceled` is simply all that
isn't filled. It's also checked that a unit given up by `units` isn't filled, and has no piece ready or
waiting. The database refuses negative stock, an approved price with no recorded approval, changing or
deleting an original line or a shipped piece, and changing a packing list's filled count. It refuses a return
note that takes back more of a piece than its line shipped at that price and `via`, and changing or deleting
a note's rows.

**Only tested,** besides the above: that one approval is enough for a line; that a held unit's stock is
shared as if it weren't there; each piece's `via` and price; packing lists and return notes; roles, and
keeping customers apart; refusing a write's query; reading an order in parts; that waiting for a turn keeps
changes apart; races and retries. A customer can still tell that there are other orders, from the
gaps in ids and from stock that has gone to them.

Random histories are checked after each step by a separate audit of the rules. Thousands run on the planner
alone, some with random catalogs, returns or given-up units. Fewer run on the server, whose stored plans
have to match fresh ones. The audit doesn't ask for old stock first on a line that has a held unit or a
declined price. Nor does it ask for a successor for a held unit, or on an order that has a declined price or
has shipped an old part of a set. Only examples test those. In the histories that aim at first call going in
a circle, it doesn't ask for old stock first at all, and elsewhere it allows a change-over that such a
circle explains. The scripts in test/ run the largest inputs, and race two copies of the built program.
Those in slow/ take minutes, so the gate leaves them out. To run one after `stet build`:

    DATA=$(mktemp -d) PROGRAM=tmp/main PORT=9000 PYTHONPATH=test kit/bin/with-database slow/growing_orders.py
