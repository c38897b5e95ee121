# Reviews

## 2027-01-08, after "Cancel just some of a line's units"
I ran the built program on Postgres, and tried:
- About 1,500 random histories over HTTP, with kits, sets, serial ranges, withdrawals, declines, returns and
  given-up units. A separate check after each step found nothing wrong in the counts, stock, fit, prices or mixes.
- Odd bodies for a cancel, odd text and prices, other customers and roles, repeated keys, a restart, and
  cancels, shipments and returns at once. All were answered rightly.
- Kits of 99 parts, 1,500 kits that share a bolt, and a backlog of 20,000 lines.

### Bug: an order within the limits can become impossible to read or cancel
It takes a very large order, but every step that leads there succeeds.

**Input.** F costs 10, and five are in stock. K0 to K89 cost 10,000, and none is in stock. A customer orders five
F, and 100 of each K: 91 lines. Then, for each K in turn, an engineer adds 99 parts of its own at 100 each, the
warehouse receives 1 of the first, 2 of the second and so on up to 99, and the engineer records that the K
becomes one of each. Every request gets 200 or 201.

**Right answer.** `GET /orders/:id` shows the order, by rule 5 in NOTES.md, and a cancel of 1 unit of F gets 200
and frees one F. README.md allows 200 lines of 10,000 units, and 100 entries in a part's tree. It warns that a
change may fail and save nothing, but not that one which succeeds can leave an order out of reach.

**What it did.** After 80 kits the order was about 100 MB, and took 10 s to read. After 85, `GET /orders/:id` got
507, "this needs more than a request's memory limit", and so it stayed, for the warehouse too and after a restart.
Each cancel that I tried got 500, with or without `units`, even on the plain F line. So the customer can't
shrink the order, and it keeps its stock: another customer's order for one F waited. The warehouse could still
ship F from the line that the customer had tried to cancel.

### For the owner to decide
I saw each of these. They follow the ticket or the notes, but could hurt a user.
1. **`units` in the query cancels the whole line.** `POST …/cancel?units=1` on a line of five gets 200, and
   `canceled` is 5, for good. A slip in the body gets 400. README.md lists `units` under "Body or query".
2. **Canceling after a return for credit can give up the wrong kit.** Order three PUMPs that each become a pump
   and two seals. Ship one kit, and return its two seals. README.md says to cancel "that many `units`". But
   canceling 2 gives up the two kits that haven't shipped, and the two seals are still ready to be sent again.
3. **A cancel can end "never a mix".** A machine was sent old A, and its order still owes old B, so B2 is held on
   its next order. Cancel the B, and B2 ships at once, to go with the old A. Nobody is warned.
4. **A part that's ordered by its own number isn't checked for fit.** A2 was ready for a machine that its
   replacement's serial numbers leave out.
5. **Any open line keeps a place in the queue for other parts.** A customer with an old order that waits for X
   added three F to it, and took the three that were ready for another customer.
6. **A partly shipped kit that's given up looks like a filled one.** Its group in `supply` has only `shipped`
   pieces, and no mark. A line with `filled` 1 and `canceled` 1 lists two such units.
7. **Two parts that merge into one bring two.** An order for A and B, which both become AB, has two AB ready,
   and pays for both.
8. **A large backlog slows every change to its parts.** With 20,000 open lines of a kit of 99, from four
   customers, canceling one unit took 18 s. And shipping a different number of each of that kit's parts runs out
   of memory even one line at a time: on an order of 200 lines, the 26th such shipment got 500.
