// The price that a line asks to have approved, and the decision on it.
part of line

// The unit price that a sales engineer is being asked to approve.
pub fn Line.asked_price(self) -> Money? {
  highest = try @highest_unapproved_price()
  @quoted_price else highest
}

// A partly shipped kit stays held if every way to finish it has been declined, but isn't asked
// about.
pub fn Line.highest_unapproved_price(self) -> Money? {
  @batches
    .filter(batch => batch.hold is some(:approval))
    .map(batch => batch.unit_price())
    .filter(price => not @has_declined(price))
    .max()
}

pub fn Line.has_declined(self, price: Money) -> Bool {
  @declined_price is some(declined) and price >= declined
}

// The pieces that one of the line's units can't have. At a declined price, that's all of them.
pub fn Line.lacking(self, unit: Batch) -> List<Piece> {
  if @declined_price is not none and @has_declined(unit.unit_price()) {
    unit.planned()
  } else {
    unit.waiting
  }
}

pub type Verdict = approve | decline
pub Verdict is Json
pub Verdict is Row

// Returns false unless this price is being asked, or is the declined one and is approved after all.
pub fn Line.decide(edit self, verdict: Verdict, price: Money) -> Bool {
  // Only an approval moves the limit, and only to the price that it names.
  claim @approved_price == if result and verdict is :approve { price } else { old @approved_price }
  claim if result {
    (old self).asked_price() == price or old @declined_price == price
  }

  claim if (old self).is_open() and (old self).asked_price() == price { result }
  claim @ordered == old @ordered and @batches == old @batches

  is_reversal = verdict is :approve and @declined_price == price
  if not @is_open() or not (@asked_price() == price or is_reversal) { return false }

  match verdict {
    :approve => @approved_price = price
    :decline => @declined_price = price
  }

  if is_reversal { @declined_price = none }
  true
}
