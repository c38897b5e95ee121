# Notes

## Open questions
- **What if an order has only some of the parts that must be changed together?** The service adds
  nothing that wasn't ordered. The line gets old stock, or waits and names the other parts to order.
  The owner may prefer to have those added, at a price for the sales engineer to approve.
- **How far does "never a mix" reach?** It covers all the shipments of one order. And once a machine
  has been sent a new part of a set, no later order gets it an old one. Old parts from an earlier
  order don't stop a later one from changing over, since the service can't know what's installed.
- **Are serial numbers whole numbers, unique across all models?** They're taken to be.

## Rules that must always hold
1. I'm only offered a replacement that fits my machine.
2. Parts that must be changed together never reach me as a mix of old and new.
3. A unit that I ordered counts as filled only when every piece of its replacement has shipped.
4. Nothing ships at a higher price than I ordered it for, unless a sales engineer approved that price.
5. My order always shows what I ordered, and each piece on a packing list says which line it answers.
6. No piece is promised or shipped twice.
7. Other customers can't see or change my machines, orders or packing lists.

## Other rules that a user would notice
- A part has at most one replacement for any one machine, and replacements can't go in a circle, even
  on different machines. So a kit can't contain the part that it replaces.
- Old stock goes first, then each newer generation's, and what's still short waits for the newest.
- Stock goes to the oldest order first, and a plan can change until it ships.
- An ordered part keeps the price of the day that it was ordered. A successor costs its present list
  price, so a cheaper replacement lowers the unit's price.
- A unit that waits for approval holds no stock. An approval covers that unit price and any lower one,
  on that line. After a decline the line waits for old stock, and only a lower price is asked again.
- A set is a replacement with several swaps. It stays old only if old stock covers all of the order's
  need for it, or if it can't change over. A part's predecessors count as old and its later
  successors as new, apart from those that the engineer marks as common.
- Ordering a set's new part by its own number changes the rest of that order over. A part that's
  ordered by its own number isn't checked for fit.
- A kit may ship in parts. Its first piece commits that unit to the kit, and the pieces that are still
  owed can be replaced in their turn. A piece goes to the first listed unit that has it ready.
- Lines can be added while an order has an open line, and take that order's place in the queue.
  Canceling a line gives up all of its unfilled units, even one whose kit has partly shipped.
- A withdrawn replacement no longer binds its parts into a set. A unit that still owes pieces of it is
  held for good, even if a correction took its place, so its line has to be canceled and ordered again.
- A sales engineer is asked through `GET /approvals`, and any of them may decide. Nothing is mailed.
- Part numbers are compared exactly, so `a1` isn't `A1`. Prices are in one currency, with no tax.
- Every customer can see the whole catalog, with its prices, stock and replacements.
