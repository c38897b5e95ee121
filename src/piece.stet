// The pieces that answer an ordered unit, and how lists of them are counted, split and joined.
import json { Json }
import ./catalog { Catalog, ListPrice }
import ./weights { Weights, weight, weight_of }

pub type Count = Int where it >= 1

// In this replacement, each of the part `replaces` became `quantity` of the next part.
pub data Step { replacement: Int, replaces: Text, quantity: Count }

// A quantity of one part. `via` has the steps that lead from the ordered part to this one, and is
// empty for the ordered part itself.
pub data Piece { part: Text, quantity: Count, price: ListPrice, via: List<Step> }
pub Piece is Json

pub fn Piece.fits(self, catalog: Catalog, serial: Int) -> Bool {
  claim result == every step in @via { catalog.lists_machine(step.replacement, serial) }

  @via.all(step => catalog.fits(step.replacement, serial))
}

pub fn count_of(pieces: [Piece], part: Str) -> Int {
  claim result == amount(pieces, part)

  pieces.sum(piece => if piece.part == part { piece.quantity } else { 0 })
}

pub fn multiplied(pieces: [Piece], times: Count) -> List<Piece> {
  claim every part: Text { amount(result, part) == amount(pieces, part) * times }
  claim every like: Piece {
    amount_like(result, like) == amount_like(pieces, like) * times
  }

  var scaled = List<Piece>()
  for at, piece in pieces {
    invariant every part: Text { amount(scaled, part) == amount(pieces[..at], part) * times }
    invariant every like: Piece {
      amount_like(scaled, like) == amount_like(pieces[..at], like) * times
    }

    scaled.push(Piece { ..piece, quantity: piece.quantity * times })
  }

  scaled
}

// Returns up to `quantity` of the part, and all the other pieces.
pub fn split_off(pieces: [Piece], part: Str, quantity: Count) -> (List<Piece>, List<Piece>) {
  claim every other: Text {
    amount(result.0, other) + amount(result.1, other) == amount(pieces, other)
      and amount(result.0, other)
        == if other == part { min(quantity, amount(pieces, part)) } else { 0 }
  }

  claim every weights: Weights {
    weight(result.0, weights) + weight(result.1, weights) == weight(pieces, weights)
  }

  claim come_from(result.0, pieces) and come_from(result.1, pieces)
  claim cost_in_cents(result.0) + cost_in_cents(result.1) == cost_in_cents(pieces)

  var taken = List<Piece>(), kept = List<Piece>(), left = Int(quantity)
  for at, piece in pieces {
    invariant cost_in_cents(taken) + cost_in_cents(kept) == cost_in_cents(pieces[..at])
    invariant every other: Text {
      amount(taken, other) + amount(kept, other) == amount(pieces[..at], other)
    }

    invariant left == quantity - min(quantity, amount(pieces[..at], part))
    invariant every weights: Weights {
      weight(taken, weights) + weight(kept, weights) == weight(pieces[..at], weights)
    }

    count = if piece.part == part { min(piece.quantity, left) } else { 0 }
    if count > 0 { taken.push(Piece { ..piece, quantity: count }) }
    if count < piece.quantity {
      kept.push(Piece { ..piece, quantity: piece.quantity - count })
    }

    left -= count
  }

  (taken, kept)
}

// Joins the pieces that differ only in their quantity.
pub fn joined(pieces: [Piece]) -> List<Piece> {
  claim come_from(result, pieces) and cost_in_cents(result) == cost_in_cents(pieces)
  claim every part: Text { amount(result, part) == amount(pieces, part) }
  claim every like: Piece { amount_like(result, like) == amount_like(pieces, like) }
  claim every weights: Weights { weight(result, weights) == weight(pieces, weights) }
  claim result.is_empty() == pieces.is_empty()

  var distinct_pieces = List<Piece>()
  for piece in pieces { add_piece(edit distinct_pieces, piece) }

  distinct_pieces
}

fn add_piece(edit pieces: List<Piece>, piece: Piece) {
  claim every part: Text {
    amount(pieces, part) == amount(old pieces, part) + amount([piece], part)
  }

  claim every weights: Weights {
    weight(pieces, weights)
      == weight(old pieces, weights) + piece.quantity * weight_of(piece.part, weights)
  }

  claim every like: Piece {
    amount_like(pieces, like) == amount_like(old pieces, like) + amount_like([piece], like)
  }

  claim cost_in_cents(pieces) == cost_in_cents(old pieces) + piece.price.units * piece.quantity
  claim every each in pieces {
    (old pieces).has(each) or (each.part == piece.part and each.via == piece.via)
  }

  claim not pieces.is_empty()

  at = pieces.find_where(
    other => other.part == piece.part and other.price == piece.price and other.via == piece.via
  ) else return pieces.push(piece)
  pieces[at].quantity += piece.quantity
}

// ## Terms for the claims

pub spec fn all_fit(pieces: [Piece], catalog: Catalog, serial: Int) -> Bool {
  every piece in pieces {
    every step in piece.via { catalog.lists_machine(step.replacement, serial) }
  }
}

pub spec fn none_of(pieces: [Piece], parts: Set<Text>) -> Bool {
  every piece in pieces { not parts.has(piece.part) }
}

pub spec fn amount(pieces: [Piece], part: Str) -> Int {
  pieces.sum(piece => if piece.part == part { piece.quantity } else { 0 })
}

// Counts only the pieces of that part that have the same price and `via`.
pub spec fn amount_like(pieces: [Piece], like: Piece) -> Int {
  pieces.sum(piece => if is_like(piece, like) { piece.quantity } else { 0 })
}

spec fn is_like(ours: Piece, theirs: Piece) -> Bool {
  ours.part == theirs.part and ours.price == theirs.price and ours.via == theirs.via
}

pub spec fn cost_in_cents(pieces: [Piece]) -> Int {
  pieces.sum(piece => piece.price.units * piece.quantity)
}

// Each of the pieces has the part and the `via` of one of the `originals`. Its quantity and its
// price may differ.
pub spec fn come_from(pieces: [Piece], originals: [Piece]) -> Bool {
  every piece in pieces {
    any original in originals { original.part == piece.part and original.via == piece.via }
  }
}
