# Superseded Spare Parts

This is an order service for a machine builder's spare parts. It speaks JSON over HTTP, and keeps its
data in Postgres.

Customers order spares for old machines, and a part may be replaced while an order waits. The service
then rewrites the waiting line, and keeps the original order beside it. It uses old stock first, and
offers a replacement only if it fits the customer's machine. It asks a sales engineer to approve any
higher price, and its packing lists trace each piece back to what was ordered.

This page uses four words in a particular sense:

- A **kit** is the group of parts that takes the place of one old part. For example, an old pump may be
  replaced by a new pump and two seals.
- A **set** is a group of parts that must be changed together, such as a shaft and its bearing. They
  mustn't ship as a mix of old and new.
- A **unit** is one of the things that a line of an order asks for. A line for three pumps has three
  units.
- A **piece** is a part that is sent for a unit. That pump's unit has three pieces, and it counts as
  *filled* only when all three have shipped.

NOTES.md has the rules that must always hold, and the finer ones that this page leaves out.

## Running it
You need Stet, curl, and Postgres 14 or later. This command builds the service, starts a development
database for it, and serves it at http://127.0.0.1:8080:

```sh
ADMIN_TOKEN=only-for-this-example stet run
```

While it runs, paste the following into another shell. It needs a new database, since it relies on the
first ids.

```sh
ADMIN_TOKEN=only-for-this-example
api() { curl -s "127.0.0.1:8080$2" -H "Authorization: Bearer $1" ${3:+--json} ${3:+"$3"}; echo; }
account() {
  id=$(api $ADMIN_TOKEN /accounts "{\"name\":\"$1\",\"role\":\"$1\"}" | tr -dc 0-9)
  api $ADMIN_TOKEN "/accounts/$id/token" '{}' | cut -d'"' -f4
}
customer=$(account customer) engineer=$(account engineer)
sales=$(account sales) warehouse=$(account warehouse)

# The customer orders a pump at 100, which is out of stock.
api $sales /machines '{"serial":4711,"customer_id":2}'
api $engineer /parts '{"number":"PUMP","name":"Pump","price":100}'
api $customer /orders '{"serial":4711,"reference":"PO 7","lines":[{"part":"PUMP","quantity":1}]}'

# An engineer replaces it with a kit, which is in stock.
api $engineer /parts '{"number":"PUMP-2","name":"Pump, mark 2","price":110}'
api $engineer /parts '{"number":"SEAL","name":"Seal","price":5}'
api $warehouse /parts/PUMP-2/stock '{"change":10}'
api $warehouse /parts/SEAL/stock '{"change":10}'
api $engineer /replacements '{"serials":[{"from":4000,"to":4999}],"swaps":[
  {"part":"PUMP","becomes":[{"part":"PUMP-2"},{"part":"SEAL","quantity":2,"is_common":true}]}]}'

# The kit costs more, so the line says "asked_price":120.00 until sales approves that.
api $sales /approvals
api $sales /orders/1/lines/1/decision '{"verdict":"approve","unit_price":120}'

# The first packing list says "filled":0, and the second says "filled":1.
api $warehouse /orders/1/shipments '{"pieces":[{"line":1,"part":"PUMP-2","quantity":1}]}'
api $warehouse /orders/1/shipments '{"pieces":[{"line":1,"part":"SEAL","quantity":2}]}'

# A seal arrives broken. The return note says "credit":5.00, and the order has a seal ready again.
api $warehouse /orders/1/returns '{"restock":false,"pieces":[{"line":1,"part":"SEAL","quantity":1}]}'
api $customer /orders/1
```

In production, use a secret `ADMIN_TOKEN` of at least 16 bytes, and set `DATABASE_URL`. Set `HOST`,
`PORT` and `HOSTS` as needed. Several copies of the service can share one database.

## Routes
Every route in this table takes a bearer token. A customer reaches only their own machines, orders,
packing lists and return notes. A write may have an `Idempotency-Key`, and a list takes `after` and
`limit`. A write's fields go in its body, and a write with a query in its address gets 400 and changes
nothing. There is also `GET /healthz`, which needs no token and doesn't ask the database.

| Route | Role | A write's body, or a read's query |
|-|-|-|
| `POST /accounts`, `POST /accounts/:id/token` | admin | `name`, `role` for an account |
| `POST /parts` | engineer | `number`, `name`, `price` |
| `PUT /parts/:number/price` | sales | `price` |
| `POST /parts/:number/stock` | warehouse | `change`, which may be negative |
| `POST /machines` | sales | `serial`, `customer_id` |
| `POST /replacements` | engineer | `swaps`, and optionally `serials` and `corrects` |
| `POST /replacements/:id/withdraw` | engineer | |
| `POST /orders` | customer, sales | `serial`, `lines`, and optionally `reference` |
| `POST /orders/:id/lines` | customer, sales | `lines` |
| `POST /orders/:id/lines/:number/cancel` | customer, sales | optionally `units` |
| `GET /approvals` | sales | |
| `POST /orders/:id/lines/:number/decision` | sales | `verdict` (`approve` or `decline`), `unit_price` |
| `POST /orders/:id/shipments` | warehouse | `pieces`: any of the order's `ready` list |
| `POST /orders/:id/returns` | warehouse | `pieces`, in a shipment's form, and `restock` |
| `GET /parts`, `/parts/:number`, `/machines` | any | |
| `GET /replacements` | any | `part` |
| `GET /orders` | any | `having` (`open_lines` or `ready_pieces`) |
| `GET /orders/:id` | any | `after` |
| `GET /orders/:id/shipments`, `/shipments/:id` | any | |
| `GET /orders/:id/returns`, `/returns/:id` | any | |

### Recording a replacement
Each of a replacement's `swaps` says what one part becomes, and a replacement with several swaps makes a
set. Mark a successor `is_common` if it goes with old and new parts alike, as a standard bolt does.
Without `serials`, a replacement fits every machine. `corrects` withdraws an earlier replacement in the
same step.

### Reading an order
Each line shows what was `ordered`, and how many units are `filled` or `canceled`. Its `supply` is its
plan. That groups like units, and lists each unit's `shipped`, `ready` and `waiting` pieces. A piece's
`via` lists the replacements that lead to it. `order_with` names the rest of a set, if that has to be
ordered too before the line can change over to new parts.

A plan can change until it ships. Stock goes to the oldest order first, with one exception. An order
that has shipped an old part of a set and still owes one is *partway* through it, and has *first call*
on that set's old parts.

### Returning pieces
A line may return anything that it has shipped and not yet returned, and more gets 409 `not_shipped`.
With `restock`, the pieces go back into stock. The return note has each piece at the price and `via`
that it shipped with, their `credit`, and each line's `filled` count afterward. What comes back is owed
again, so a filled line opens again. A customer who wants only the credit then cancels that many
`units`, but see the warnings.

### Canceling
A cancel with `units` gives up that many of a line's unfilled units, the last listed first, and their
stock goes to whoever is next. Without `units`, or without a body, it cancels the whole line. More units
than the line is still owed gets 409 `too_many_units`, and a line that isn't open gets 409 `closed`.

## Holds
A group of units that can't ship has a `hold`. It keeps no stock, so other lines may have its pieces
ready until the hold ends.

| Hold | Why | What to do |
|-|-|-|
| `approval` | It costs more than was ordered or approved. | Any sales engineer may decide on the line's `asked_price`. |
| `partner_approval` | Another part of its set waits for approval. | Sales decides on that line, once it's asked. |
| `would_mix` | It would make a mix of old and new. | Ship or cancel the old parts that the machine's other order still owes. Otherwise approve a declined price, return the parts that it would mix with, or cancel and order again. |
| `withdrawn` | It keeps a piece by a withdrawn replacement, and is owed more by it. | An engineer records a *stand-in*, which replaces just the same parts and gives the kit the same pieces. Otherwise return all that the unit has shipped, or cancel and order again. |

## Warnings
- **The service can't know what's installed.** So "never a mix" doesn't span finished orders. Old parts
  from an order that owes no more of them, even because a line was canceled, don't stop a later
  change-over.
- **Withdrawing a set frees its old parts,** even after a new one has shipped, if no set takes its
  place. To put a set right, record the new one with `corrects`.
- **Shipping only a common piece commits a unit to its kit.** So its new part may go alone, if its
  partner in the set is declined or canceled.
- **Quantities don't count in a set.** If A and B both become AB, ordering both brings two.
- **Canceling `units` gives up unshipped kits before a partly returned one,** whose pieces are then
  still sent again.
- **A large change makes other writes wait,** so a client's timeout should allow for that. Changes to
  prices, stock, replacements and orders take turns across all copies. Reads don't wait, unless
  `SQL_POOL` is set below its usual 16.
- **Stop the older copies before an upgrade,** or they may go on storing plans by their own rules. A
  release that changes those rules plans every open line again before it serves. A release from before
  `units` could be canceled can't plan a line that has used it.
- **Changing `ADMIN_TOKEN` ends no token that has been handed out,** even one for the built-in admin,
  which is account 1. To end a token, call `POST /accounts/:id/token` and throw the new one away. If
  `ADMIN_TOKEN` has leaked, change it, and then do that for every account, including any that was added
  meanwhile.

## Limits
- An order may have 200 lines of 10,000 units, and a customer may have 5,000 open lines. Nothing limits
  all customers' lines together.
- One part may have 100 entries in its tree of successors, and may become 100,000 pieces.
- A reply shows as many of an order's lines as have 16 MB of stored plan between them, and at least one.
  That's about five times the size of 200 lines of a 99-part kit. If the order goes on, the reply has a
  `next`, and `GET /orders/:id?after=NEXT` shows the following lines. Each reply's `ready` covers just
  its own lines.
- A change that plans for over 30 seconds, or outruns a request's memory, fails and saves nothing.
  Neither limit applies to a cancel. Any request gives up after ten minutes in all.
- Each change plans all the open lines of related parts again, and a common part relates every kit that
  has it. For 5,000 lines, that took about a second with a three-part kit, four with 100 sets on each
  order, and up to ten with a 99-part kit. An order that has shipped an old part of a set takes twice as
  long, and can have all the lines planned again. Recording a 99-part kit for 30,000 open lines ran out
  of time. Returning 200 lines of it took about five seconds.
- Uneven shipments of a 99-part kit can run out of memory, even one line at a time. On an order of 200
  lines of 100 kits, each shipment sent one line 1 of the first part, 2 of the second and so on, and the
  26th got 500. The order could still be read and canceled. Shipping or returning 20 such lines at once
  ran out of memory too.

## What's proved, and what's only tested
No proof sees what a SQL statement does. Each takes the rows that were loaded as given, so reading and
writing the right rows is only tested. So is reading a request, and showing `supply` and `ready` in a
reply.

The proofs about sets, first call and stand-ins suppose that no part has two replacements on one
machine. Recording a replacement is proved to keep that so, unless it names the same old part twice.
Refusing that one is only tested.

The first three rules below are checked on every call, by a step of planning that holds back any unit
that would break one. They're checked again before every shipment, whatever plan was stored. It's proved
that this last check catches any ready piece that breaks them, and that no line ships without passing
it. That it never refuses an up-to-date plan is only tested.

### A replacement fits the machine
It's proved that each replacement in a plan lists the machine's serial number and hasn't been withdrawn.
Only a unit that's held as `withdrawn` may still show another, and none of that unit is ready.

### A set never ships as a mix
It's proved that an order never has a set's old and new parts ready together. No old part is ready once
the machine has been sent a new one, and no new part once the order has shipped an old one. Nor is a
machine's first new part ready while one of its orders is known to be partway. Planning is proved to
find every set in which an owed part, or anything that may replace it, is old or new. It finds all of
the set's old parts and just its new ones, and counts an order as partway if it has shipped an old part
and one is among its owed parts.

It's only tested that the owed parts of all of a machine's orders are gathered, that a plan brings in no
part of some other set, and that a set changes over only if the order brings all of it. So is that a
part stays new after its replacement is withdrawn, however it was ordered, and that a returned piece
counts as never sent.

### A higher price needs approval
It's proved that no unit has a piece ready if it costs more than the line's approved price. Planning,
returns and giving up units leave that price alone. A decision has to name the asked price or the
`declined_price`, and only an approval moves the approved price, to the one that it names. The database
also refuses an approved price with no recorded approval.

Each piece's price, which price is asked, what a decline does, and that one approval is enough, are only
tested.

### A unit is filled only when all of it has shipped
It's proved that a line starts with the ordered number of units, and that planning, shipping and giving
up units keep that number, if the given-up ones are counted. Planning doesn't change how many are
filled. Planning and shipping lose no piece and add none, counting each part as equal to its kit in the
catalog of that moment. If a unit owes a piece that came by several steps, the kits in those steps count
too, even withdrawn ones. So a filled unit has shipped all of one ordered part. A line's status is
`filled` just when it isn't canceled and no unit that's left is owed anything.

### The order shows what was ordered and what has shipped
It's proved that planning doesn't change what was ordered. What a line shows as shipped rises by just
the pieces that are handed to a packing list, and falls by just those that are handed to a return note,
each at its price and `via`. Planning and canceling leave it alone. The database refuses to change or
delete an original line or a shipped piece, and to change a packing list's filled count.

Each piece's `via`, the packing lists and return notes themselves, and reading an order in parts, are
only tested.

### Stock is promised once, and in turn
It's proved that a plan promises no more than is free, and leaves just the rest. A held unit has nothing
ready, and any other waits for a part only if none is left. Only what's ready can ship, all of that can,
and it's then no longer ready. Once an order has shipped an old part of a set, its units wait for that
set's old parts only if they're held or first calls have taken all the stock. Old stock that's left
after planning goes only to units that wait for it and aren't held, and changes no piece or price. The
database also refuses negative stock.

It's only tested that the rest of the stock passes from one order to the next, that the oldest goes
first, and that other orders leave a first call's stock alone. So is that old stock goes before a
successor, that a successor is offered at all, that a unit is held only with reason, that its stock is
shared as if it weren't there, and that planning comes to an end.

### A partly shipped kit goes on by a stand-in
It's proved that each withdrawn replacement in an owed piece's `via` is changed to its stand-in if it
has one, and that no other is changed. Prices, quantities and shipped pieces stay as they were.

It's only tested that this is done before each plan, which replacements a unit is committed to, that
only those hold it as `withdrawn`, and what its other pieces cost.

### A return takes back only what has shipped
It's proved that a line refuses a return just when it asks for more of a part than the line shows as
shipped, and is then unchanged. Otherwise it takes back just the quantities that were asked. A unit
that's filled afterward was filled before, and has lost no piece. The line's prices stay. A canceled
line stays canceled, with nothing ready or waiting. Any other keeps its number of units, and each that's
left still makes one ordered part. The database also refuses a note that takes back more of a piece than
its line shipped at that price and `via`, and refuses to change a note or delete its pieces.

Adding up repeated entries, which units give pieces back, the prices at which they're owed again, the
credit and the restocking are only tested.

### Nothing ships for a canceled unit
It's proved that canceling a whole line fills nothing, and leaves nothing ready or waiting. A line
refuses a cancel with `units` just when it's owed fewer, and is then unchanged. Otherwise just that many
count as canceled and are no longer owed. None of them is filled, the line's prices stay, and the line
is canceled just when no unit is left. Planning and shipping never touch such a unit, and a return can
only take pieces off it.

Two things are checked at run time. A unit that was given up by `units` isn't filled, and has nothing
ready or waiting. And whenever a line that isn't canceled is saved, its filled, canceled and owed units
add up to the number that was ordered.

It's only tested that a canceled line is closed and never planned or given stock again. So is that the
last listed units go first, that their stock goes to the next in the queue, and the effect on sets and
on the asked price.

### Plans stay up to date, and changes take turns
It's proved that each route that changes a price, the stock, a replacement or a line asks for its turn
before it reads or plans anything. After its last write, it asks for those parts to be planned again.
Only the functions that src/main.stet lists can write.

It's only tested that every affected line then gets a new plan, that an upgrade does the same, and that
taking turns keeps changes apart. Races, retries and refusing a write's query are only tested too.

### Customers are kept apart
This is only tested, and so are the roles. A customer can still tell that there are other orders, from
the gaps in ids and from stock that has gone to them.

### How it's tested
The tests in src/scenes/ run the whole server, and have a file for each subject. A separate audit checks
the rules after each step of random histories. Thousands of those run on the planner alone, and fewer on
the server, whose stored plans have to match fresh ones.

The audit has gaps, which only examples cover. It doesn't ask for old stock first on a line that has a
held unit or a declined price. Nor does it ask for a successor for a held unit, or on an order that has
a declined price or has shipped an old part of a set. In the histories that aim at first call going in a
circle, it doesn't ask for old stock first at all, and elsewhere it allows a change-over that such a
circle explains.

The scripts in test/ run the largest inputs, and race two copies of the built program. Those in slow/
take minutes, so `stet test --scripts` leaves them out. To run one after `stet build`:

```sh
DATA=$(mktemp -d) PROGRAM=tmp/main PORT=9000 PYTHONPATH=test kit/bin/with-database slow/growing_orders.py
```
