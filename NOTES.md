# Notes

## Rules that must always hold
1. I'm only offered a replacement that fits my machine.
2. Parts that must be changed together never reach me as a mix of old and new, whether I ordered them by
   their own numbers or older ones. One order never sends me both. Once my machine has been sent a new
   part of a set, it gets no old one. And while one of its orders is partway through the old set, none
   of them sends it its first new one. Only the pieces that I keep count, and README.md warns of what
   this doesn't cover.
3. A unit that I ordered counts as filled only when every piece of its replacement has shipped, and only
   while I keep every piece of it.
4. Nothing ships at a higher price than I ordered it for, unless a sales engineer approved that price.
5. My order always shows what I ordered, and each piece on a packing list says which line it answers.
6. No piece is promised or shipped twice.
7. Other customers can't see or change my machines, orders, packing lists or return notes.
8. A unit that isn't held never waits for a part that's in stock, unless all of that stock is ready for
   my order, an earlier one, or one with first call on it. Once my order is partway through an old set,
   it has that first call, so an order that isn't can't take the old parts that mine needs to finish it.
9. My partly shipped kit is tied only to the replacements by which I keep a piece, or to their
   stand-ins. It's held as `withdrawn` just when it still needs one of those that's withdrawn and has no
   stand-in.
10. No piece is credited or restocked more often than it shipped. What my line shows as shipped is just
    its packing lists less its return notes.
11. Nothing more is ever shipped for a unit that I gave up, and no stock is kept for it. My line's
    filled, canceled and still owed units always add up to the number that I ordered.
12. A change that would succeed on a quiet service also succeeds while others are ordering. Their orders
    may wait for it, but don't fail because of it.
13. An order that was accepted can always be read, and its open lines canceled.

## Other rules that a user would notice

### The catalog
- A part has at most one replacement for any one machine, and replacements can't go in a circle, even on
  different machines. So a kit can't contain the part that it replaces.
- A part that's ordered by its own number isn't checked for fit.
- Serial numbers are whole numbers, unique across all models. Part numbers are compared exactly, so `a1`
  isn't `A1`. Prices are in one currency, with no tax.
- Every customer can see the whole catalog, with its prices, stock and replacements.

### Stock
- After the old stock goes each newer generation's, and what's still short waits for the newest.
- Lines can be added while an order has an open line, and take that order's place in the queue.
- When a unit's hold ends, it takes its place again, by order and then by line, for whatever hasn't
  shipped. Meanwhile another unit of its line passes over its stock, if taking that would get it held
  too.
- First call lasts for as long as an order is partway, and the oldest such order goes first. It covers
  an old part that was ordered by an older number, or is needed as a common piece of a kit. The order's
  other parts keep their usual place. If a part is old in two sets, an order that's partway through
  either has first call on it.
- Rarely, what a partway order needs turns on what it has denied an earlier order, or on a chain of four
  or more such orders. The others may then be planned with new parts though old stock is left, and that
  stock goes only to a unit that would otherwise wait for it and isn't held. Say that my kit needs the
  last B and the last BOLT, and is held for approval without that BOLT. An earlier order takes the BOLT
  only if it's denied the B. Then my unit is held, and the earlier order is planned without the B.

### Prices
- An ordered part keeps the price of the day that it was ordered. A successor costs its present list
  price, so a cheaper replacement lowers the unit's price.
- A line's `asked_price` is what its dearest unit would cost once it's approved. An approval covers that
  unit price and any lower one, on that line. Sales is asked only through `GET /approvals`, and nothing
  is mailed.
- A line is asked about again if that cost rises, as when another line's hold begins or ends and less
  stock is left for it. Rarely, the approval itself does that, if two sets on one order both wait for
  approval and need the same scarce part.
- After a decline the line waits for old stock, and only a lower price is asked again. If every way to
  finish a partly shipped kit is declined, it stays held for `approval` without being asked about, until
  a price falls or the `declined_price` is approved after all.

### Sets
- A set stays old only if old stock covers all of the order's need for it, or if it can't change over. A
  held unit's need counts, unless it's held as `withdrawn`. So if a kit that waits for approval and
  another line each need the last old A, the order changes over.
- Ordering a set's new part by its own number changes the rest of that order over. So does a kit that
  has one, but only if its line then gets the kit, which it doesn't after a decline. Sets that can only
  change over together do so.
- If an order has only part of a set, nothing is added unasked. The line gets old stock, or waits and
  names the other parts to order. A member counts as ordered if the order brings each part of its kit,
  apart from common ones.
- An order is partway only while it owes an old part on an open line, even as a piece of a kit that's
  only planned. The machine's other orders, earlier or later, then hold each unit with a new part of
  that set as `would_mix`. Any higher price is asked when that ends.
- A part's predecessors count as old and its later successors as new, apart from common parts.
- A part that shipped as a successor of a set's new part stays new after its own replacement is
  withdrawn. So does one that shipped as a member's new part in a set that has since been corrected.
  Both go by the machine's replacements when it shipped, and last until its line keeps none of that
  piece. So a part that shipped before its set was recorded counts as new only until that set is
  corrected to leave it out.
- A returned piece counts as never sent, whether it's restocked or not. So a return can let a machine
  have old parts again, and can begin or end an order's being partway. If an old part comes back after
  the machine has been sent a new one, it's held as `would_mix` for as long as its order keeps another
  old part of that set, and the machine a new one.

### Partly shipped kits
- A kit may ship in parts, and a piece goes to the first listed unit that has it ready. That commits the
  unit to each replacement in the piece's `via`, for all of its pieces. So with two of A in its kit, one
  A2 commits it to the other A2, and one member's new part commits it to the whole set. The pieces that
  it's committed to can still be replaced in their turn, and the rest is chosen like any other need.
- A unit's owed pieces are those that were planned when it last shipped one, and any that have come
  back. Each keeps its price whenever it's planned again as the same part, even after a spell as
  another. Any other piece costs its present list price, even if it's old stock.
- A stand-in is in force for the machine, and gives the unit's part the same successors, quantities and
  common marks, in any order. It may have come by `corrects`, or later. Each withdrawn step that the
  unit is committed to needs one, and until then the unit shows its owed pieces as they were.
- With a stand-in, the owed pieces keep their prices, and their `via` names it. The unit counts in its
  order's sets again.

### Shipments and returns
- Packing lists and return notes never change.
- A shipment from a line whose stored plan breaks rule 1, 2 or 4 fails with 500, and ships nothing. Only
  a bug or an older copy of the service can store such a plan. A stock change of 0 renews it.
- A piece may come back however long ago it shipped, even if its line is filled or canceled. The limit
  on a customer's open lines never refuses a return.
- A return goes through a line's units, unfilled before filled, and among each the last listed first.
  First, each unit gives back all of its shipped pieces, if they're all among those still to be placed.
  Then the remaining pieces come off units in that same order. If one unit has shipped a part at two
  prices or with different `via`s, the piece that it lists first comes back first.
- Unless it was given up, a unit that keeps some of its pieces stays committed to its kit, and owes the
  returned ones again at the prices that they shipped at. One that keeps nothing starts afresh, and owes
  the part that was ordered. A line that opens again has its order's place in the queue, and its
  ordered, approved and declined prices.

### Giving up units
- A cancel gives up a unit even if its kit has partly shipped. Such a unit stays in the `supply` with
  just its `shipped` pieces, until it keeps none. Those count as sent until they come back, and are
  never owed again. It's listed last, so it's the first that a return comes off. Any other unit that's
  given up leaves the `supply`.
- The units that are left keep their place in the queue and the line's prices. Only they count in a set,
  in being partway, and in the price that's asked.
- A line is `filled` once the units that are left all are, and `canceled` if none is left. A line that
  was canceled as a whole stays canceled, and every unit of it that isn't filled counts as `canceled`,
  so a return can raise that count.

### Requests and replies
- A cancel's body is checked before its line. A `units` of null gets 400, and so does an unknown field.
- A write's query is refused before its caller is checked, even if it's just a `?`.
- An order's `next` is the number of the last line in that reply. A write's reply is the order's first
  part, and a page of `GET /approvals` ends early at the same size.
- An order's return notes are listed whole, oldest first. A page ends early, with a `next`, once its
  notes have 20,000 entries in their `pieces`.
