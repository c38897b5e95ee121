# Notes

## Rules that must always hold
1. I'm only offered a replacement that fits my machine.
2. Parts that must be changed together never reach me as a mix of old and new. I'm never sent a part that
   makes such a mix with those that I keep, within the limits of "never a mix" below.
3. A unit that I ordered counts as filled only when every piece of its replacement has shipped, and only
   while I keep every piece of it.
4. Nothing ships at a higher price than I ordered it for, unless a sales engineer approved that price.
5. My order always shows what I ordered, and each piece on a packing list says which line it answers.
6. No piece is promised or shipped twice.
7. Other customers can't see or change my machines, orders, packing lists or return notes.
8. While one of my orders is partway through an old set, none of my orders starts that machine on the
   new one.
9. A unit that isn't held never waits for a part that's in stock, unless all of that stock is ready for
   my order, an earlier one, or one with first call on it.
10. Once my order is partway through an old set, an order that isn't can't take the old parts that mine
    needs to finish it.
11. My partly shipped kit is tied only to the replacements by which I keep a piece, or to their stand-ins.
    It's held as `withdrawn` just when it still needs one of those that's withdrawn and has no stand-in.
12. No piece is credited or restocked more often than it shipped. What my line shows as shipped is just
    its packing lists less its return notes.
13. My line's filled, canceled and still owed units always add up to the number that I ordered.
14. Nothing more is ever shipped for a unit that I gave up, and no stock is kept for it.
15. A change that would succeed on a quiet service also succeeds while others are ordering. Their orders may
    wait for it, but don't fail because of it.
16. Whether I ordered a shipped part by its own number or an older one never decides whether I'm sent a mix.
17. An order that was accepted can always be read, and its open lines canceled.

## Other rules that a user would notice
- A part has at most one replacement for any one machine, and replacements can't go in a circle, even
  on different machines. So a kit can't contain the part that it replaces.
- Old stock goes first, then each newer generation's, and what's still short waits for the newest.
- Stock goes to orders with first call on it, and then to the others, oldest first among each. A plan can
  change until it ships.
- An order has first call on the old parts of each set that it's partway through, for as long as it is.
  That covers one that it ordered by an older number, or needs as a common piece of a kit. Its other
  parts keep their usual place. If a part is old in two sets, an order that's partway through either has
  first call on it.
- First call can go in a circle. Say that my partway order's kit needs the last B and the last BOLT, and
  is held for approval without that BOLT. An earlier order takes the BOLT only if it's denied the B. If
  it had the B, my unit wouldn't be held, and would have first call on it. Then my unit is held, the
  earlier order is planned without the B, and the B goes only to a unit that would otherwise wait for it.
- An ordered part keeps the price of the day that it was ordered. A successor costs its present list
  price, so a cheaper replacement lowers the unit's price.
- A held unit, whatever its hold, keeps no stock from its own order or any other. When the hold ends, it
  takes its place again, by order and then by line, for whatever hasn't shipped. Another unit of its line
  passes over that stock if taking it would get that unit held too.
- The price that's asked covers all of the line's units, as they'd be supplied once it's approved. An
  approval covers that unit price and any lower one, on that line. After a decline the line waits for
  old stock, and only a lower price is asked again.
- A set is a replacement with several swaps. It stays old only if old stock covers all of the order's
  need for it, or if it can't change over. A part's predecessors count as old and its later
  successors as new, apart from those that the engineer marks as common.
- A held unit's need counts when a set is kept old or changed over, unless it's held as `withdrawn`. So if
  a kit that waits for approval and another line each need the last old A, the order changes over.
- Quantities don't count in a set. Two of A and one of B are a whole set.
- A kit that has a set's new part changes that set over, but only if its line then gets the kit, which
  it doesn't after a decline. Sets that can only change over together do so.
- If an order has only part of a set, nothing is added unasked. The line gets old stock, or waits and
  names the other parts to order. A member counts as ordered if the order brings each part of its kit,
  apart from common ones.
- "Never a mix" covers all the shipments of one order, and a machine's other orders while that one is
  partway through an old set. Once a machine has been sent a new part of a set, it gets new parts and
  no old ones. It doesn't span finished orders: old parts from an order that owes no more of them don't
  stop a later change-over.
- An order is partway through an old set when it has shipped an old part of it, and still owes one on
  an open line, even as a piece of a kit that's only planned. The machine's other orders, earlier or
  later, then hold each unit with a new part of that set as `would_mix`. That ends when the old parts
  have shipped or their units are canceled, and any higher price is asked then.
- Ordering a set's new part by its own number changes the rest of that order over. A part that's
  ordered by its own number isn't checked for fit.
- A kit may ship in parts, and a piece goes to the first listed unit that has it ready. That commits the unit
  to each replacement on the piece's `via`, for all of its pieces. So with two of A in its kit, one A2 commits
  it to the other A2, and one member's new part commits it to the whole set. The pieces that it's committed
  to can still be replaced in their turn, and the rest is chosen like any other need.
- A unit's owed pieces are those that were planned when it last shipped one, and any that have come back. Each
  keeps its price whenever it's planned again as the same part, even after a spell as another. Any other
  piece costs its present list price, even if it's old stock.
- If every way to finish a partly shipped kit is declined, it's held for `approval`, but isn't asked about.
- Lines can be added while an order has an open line, and take that order's place in the queue.
- Canceling a line gives up all of its unfilled units, even one whose kit has partly shipped. With `units`,
  it gives up that many of them, the last listed first. The others keep their place in the queue and the
  line's prices, and only they count in a set, in being partway, and in the price that's asked.
- A line whose remaining units are all filled is `filled`, and one with no unit left is `canceled`. On a
  line that was canceled as a whole, every unit that isn't filled counts as `canceled`, so a return can
  raise that count.
- A partly shipped kit that's given up by `units` is listed last, so it's the first that a return comes off.
  Its pieces count as sent until they come back, and are never owed again. It's listed until it keeps none.
- A cancel's body is checked before its line. A `units` of null gets 400, and so does an unknown field.
- A write's query is refused before its caller is checked, even if it's just a `?`.
- A withdrawn replacement no longer binds its parts into a set. A unit that's committed to it and still
  owes pieces of it is held as `withdrawn`, unless or until it has a stand-in. Meanwhile it shows its owed
  pieces as they were.
- A stand-in is a replacement in force for the machine that replaces just the same parts as the withdrawn
  one, and gives the unit's part the same successors, quantities and common marks, in any order. It may
  have come by `corrects`, or later. Each withdrawn step that the unit is committed to needs one.
- With a stand-in, the owed pieces keep their prices, and their `via` names it. Shipped pieces and packing
  lists don't change. The unit counts in its order's sets again, and the other holds apply as usual.
- A part that shipped as a successor of a set's new part still counts as new after its own replacement is
  withdrawn. So does one that shipped as a member's new part in a set that has since been corrected. Both go
  by the machine's replacements when it shipped, and last until its line keeps none of that piece.
  A part that shipped before its set was recorded counts as new only until that set is corrected to leave it out.
- Anything that a line has shipped and not yet returned may come back, however long ago, even if the
  line is filled or canceled. It's credited at the price that it shipped at. The limit on a customer's
  open lines never refuses a return. Return notes and packing lists never change.
- An order's return notes are listed whole, oldest first. A page ends early, with a `next`, once its notes
  have 20,000 entries in their `pieces`.
- A return goes through a line's units, unfilled before filled, and among each the last listed first.
  First, each unit gives back all of its shipped pieces, if they're all among those still to be placed.
  Then the remaining pieces come off units in that same order. If one unit has shipped a part at two
  prices or by two ways, the piece that it lists first comes back first.
- Unless it was given up, a unit that keeps some of its pieces stays committed to its kit. It owes the
  returned ones again at the prices that they shipped at, like any other owed piece. One that keeps nothing
  starts afresh, and owes the part that was ordered. The line keeps its ordered, approved and declined prices.
- A return that comes off a filled unit opens a filled line again, in its order's place in the queue. A
  canceled line stays canceled, is owed nothing, and no longer lists a unit that keeps nothing.
- A returned piece counts as never sent, whether it's restocked or not. So a return can end a machine's
  start on a new set, and can begin or end an order's being partway, with its first call. If an old part
  comes back after the machine has been sent a new one, it's held as `would_mix` for as long as its order
  keeps another old part of that set, and the machine a new one.
- A shipment from a line whose stored plan breaks rule 1, 2, 4 or 8 fails with 500, and ships nothing.
  Only a bug or an older copy of the service can store such a plan. A stock change of 0 renews it.
- A sales engineer is asked through `GET /approvals`, and any of them may decide. Nothing is mailed.
- Nothing limits all customers' open lines together.
- Serial numbers are whole numbers, unique across all models.
- Part numbers are compared exactly, so `a1` isn't `A1`. Prices are in one currency, with no tax.
- Every customer can see the whole catalog, with its prices, stock and replacements.
