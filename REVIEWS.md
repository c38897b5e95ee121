# Reviews

## 2027-01-08, after "Cancel just some of a line's units"
I ran the built program on Postgres, and tried:
- About 1,500 random histories over HTTP, with kits, sets, serial ranges, withdrawals, declines, returns and
  given-up units. A separate check after each step found nothing wrong in the counts, stock, fit, prices or mixes.
- Odd bodies for a cancel, odd text and prices, other customers and roles, repeated keys, a restart, and
  cancels, shipments and returns at once. All were answered rightly.
- Kits of 99 parts, 1,500 kits that share a bolt, and a backlog of 20,000 lines.

### Bug: an order within the limits can become impossible to read or cancel
It takes a very large order, but every step that leads there succeeds.

**Input.** F costs 10, and five are in stock. K0 to K89 cost 10,000, and none is in stock. A customer orders five
F, and 100 of each K: 91 lines. Then, for each K in turn, an engineer adds 99 parts of its own at 100 each, the
warehouse receives 1 of the first, 2 of the second and so on up to 99, and the engineer records that the K
becomes one of each. Every request gets 200 or 201.

**Right answer.** `GET /orders/:id` shows the order, by rule 5 in NOTES.md, and a cancel of 1 unit of F gets 200
and frees one F. README.md allows 200 lines of 10,000 units, and 100 entries in a part's tree. It warns that a
change may fail and save nothing, but not that one which succeeds can leave an order out of reach.

**What it did.** After 80 kits the order was about 100 MB, and took 10 s to read. After 85, `GET /orders/:id` got
507, "this needs more than a request's memory limit", and so it stayed, for the warehouse too and after a restart.
Each cancel that I tried got 500, with or without `units`, even on the plain F line. So the customer can't
shrink the order, and it keeps its stock: another customer's order for one F waited. The warehouse could still
ship F from the line that the customer had tried to cancel.

### For the owner to decide
I saw each of these. They follow the ticket or the notes, but could hurt a user.
1. **`units` in the query cancels the whole line.** `POST …/cancel?units=1` on a line of five gets 200, and
   `canceled` is 5, for good. A slip in the body gets 400. README.md lists `units` under "Body or query".
2. **Canceling after a return for credit can give up the wrong kit.** Order three PUMPs that each become a pump
   and two seals. Ship one kit, and return its two seals. README.md says to cancel "that many `units`". But
   canceling 2 gives up the two kits that haven't shipped, and the two seals are still ready to be sent again.
3. **A cancel can end "never a mix".** A machine was sent old A, and its order still owes old B, so B2 is held on
   its next order. Cancel the B, and B2 ships at once, to go with the old A. Nobody is warned.
4. **A part that's ordered by its own number isn't checked for fit.** A2 was ready for a machine that its
   replacement's serial numbers leave out.
5. **Any open line keeps a place in the queue for other parts.** A customer with an old order that waits for X
   added three F to it, and took the three that were ready for another customer.
6. **A partly shipped kit that's given up looks like a filled one.** Its group in `supply` has only `shipped`
   pieces, and no mark. A line with `filled` 1 and `canceled` 1 lists two such units.
7. **Two parts that merge into one bring two.** An order for A and B, which both become AB, has two AB ready,
   and pays for both.
8. **A large backlog slows every change to its parts.** With 20,000 open lines of a kit of 99, from four
   customers, canceling one unit took 18 s. And shipping a different number of each of that kit's parts runs out
   of memory even one line at a time: on an order of 200 lines, the 26th such shipment got 500.

## 2027-01-08, a second look
I ran the program on Postgres, left the first review's findings alone, and tried:
- About 1,700 random histories over HTTP that follow the service's own advice: ship what's `ready`, decide on
  what's asked, and add what `order_with` names. No such shipment or decision was refused, no approval was asked
  again, and planning again changed nothing. Point 5 below came of these.
- An upgrade, with 421 orders, from the release before stand-ins, returns and `units`. Packing lists, prices and
  counts were kept, and all that had shipped could be returned at its price.
- `kill -9` while eight callers shipped, returned and canceled, and then each request again under its key. Each
  counted once, and the stock was right.
- Part numbers such as `NULL`, odd text in swaps and returns, bad paging, 100 sets that all need approval, 200
  half sets, 99 generations of a set, and 1,000 kits whose shared bolt isn't marked common. The 99 generations
  took 0.4 s for each open order, and nothing else stood out.
- Changes to a large backlog while other customers order, which found the bug.

### Bug: a replacement for a large backlog is refused for as long as anyone else is ordering
**Input.** K costs 1,000, and none is in stock. P0 to P49 cost 5, and there's plenty of each. One customer has 25
orders, each with 200 lines of one K, which is the 5,000 open lines that README.md allows. Another customer orders
one F every second. F is in stock, and has nothing to do with K. Meanwhile an engineer records that K becomes one
of each P.

**Right answer.** 201 within seconds, with K's lines rewritten. That's the job that SPEC.md gives the service.
README.md says that 5,000 lines take "up to ten" seconds, even with a kit of 99. It warns only of a change that
outruns the limits on time or memory, and this one takes 3 s when nobody else is ordering.

**What it did.** With `stet run --release`, three tries in a row each got 503, "it can't be done now", after 12 to
19 s. K's lines still waited for K, and every order for F got 201. Once those orders stopped, the same request got
201 in 3 s. A change to P0's price then failed in the same way, twice, and took 3 s by itself.

It was the same for a kit of just three parts with 15,000 lines from three customers, and for a kit of 99 with
5,000 lines and an order every two seconds. In both of those, withdrawing the replacement got 503 too, so an
engineer can't stop a wrong kit while the shop is busy. Nothing was half saved. A kit of 30 with 5,000 lines got
through, in 5 to 9 s, though it failed on the slower development build.

### For the owner to decide
I saw each of these. They follow the notes, but could hurt a user.
1. **A kit is tied to a replacement that none of it has shipped by.** K becomes M and A, and A becomes A2. There's
   no A or A2, and M ships. Five A then arrive, but the unit still waits for A2. Correct the second replacement to
   A3, which is in stock, and the unit is held as `withdrawn`, though A or A3 would finish it.
2. **An order that has shipped a new part can go on with an old one.** A and B change together, and an order for
   both ships A2. Withdraw the set, and the old B is ready at once, with no warning. It's the same if A2 was
   ordered by its own number and the set is corrected to A3 and B2, although B still has to change.
3. **A common bolt can commit an order to half a set.** A becomes A2 and a common BOLT, together with B to B2. Only
   the BOLT ships. B2's price then rises, and is declined. A2 is ready by itself, and B is held as `would_mix`. So
   the customer is sent A2 with nothing that goes with it.
4. **A set that's recorded after half an order has shipped leaves it waiting with no sign.** An order for A and B
   ships B, and there's no A. The set is then recorded. The A line just says `waiting`, with no hold and no
   `order_with`, for a part that may never come. The machine's next order, for A2 and B2, is held as `would_mix`.
5. **`order_with` can name a part that's no help.** One set changes B and D to J, and G to H. Another changes A
   to G, C to H and E to I. An order has shipped E, and its B waits and names G. Add G, and that line is held as
   `would_mix`, while B still waits and still names G.
