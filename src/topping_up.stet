// Gives stock that's left over after planning to the units that wait for it.
part of line

// Gives this stock of a part to the units that wait for it and aren't held, in their order.
pub fn Line.top_up(edit self, part: Str, edit stock: Size) {
  claim every other: Text {
    total_ready(@batches, other)
      == total_ready(old @batches, other) + if other == part { old stock - stock } else { 0 }
  }

  claim stock == 0
    or every batch in @batches { batch.hold is not none or amount(batch.waiting, part) == 0 }

  claim every batch in @batches {
    any before in old @batches { has_same_plan(batch, before) }
  }

  claim has_same_terms(self, old self)
  claim every weights: Weights {
    if is_whole(old self, weights) { is_whole(self, weights) }
  }

  while stock > 0 {
    at = @batches.find_where(batch => batch.hold is none and count_of(batch.waiting, part) > 0)
      else break
    share = min(count_of(@batches[at].waiting, part), stock)
    units = min(@batches[at].units, stock / share)
    split_batch(edit @batches, at, units)
    @batches[at].make_ready(part, share)
    stock -= units * share
  }

  if @batches.all(batch => batch.waiting.is_empty()) { @order_with = [] }
}

fn Batch.make_ready(edit self, part: Str, quantity: Count) {
  proved require @hold is none and quantity <= amount(@waiting, part)
  claim has_same_plan(self, old self) and @units == old @units and @owed == old @owed
  claim every other: Text {
    amount(@ready, other) == amount(old @ready, other) + if other == part { quantity } else { 0 }
  }

  claim every weights: Weights {
    weight(@ready + @waiting, weights) == weight(old @ready + old @waiting, weights)
  }

  (given, still_waiting) = split_off(@waiting, part, quantity)
  @ready = joined(@ready + given)
  @waiting = still_waiting
}

// The unit has the same hold, pieces and price. Unless it's held, more of them may be ready.
spec fn has_same_plan(now: Batch, before: Batch) -> Bool {
  now.hold == before.hold
    and now.shipped == before.shipped
    and (now.hold is none or now.ready == before.ready)
    and come_from(now.ready + now.waiting, before.ready + before.waiting)
    and cost_in_cents(now.ready + now.waiting) == cost_in_cents(before.ready + before.waiting)
}
