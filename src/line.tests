import random
import ./piece { Step }
import ./samples { describe }

fn piece(part: Str, quantity: Count) -> Piece { Piece { part, quantity, price: 10, via: [] } }

// Three units of A, each with this plan.
fn line_of_kits(ready: [Piece], waiting: [Piece] = []) -> Line {
  var line = Line(1, Ordered { part: "A", quantity: 3, unit_price: 100 })
  line.batches[0].ready = copy ready
  line.batches[0].waiting = copy waiting
  line
}

test "a unit is filled by its last piece" {
  var line = line_of_kits([piece("X", 1), piece("Y", 2)])
  expect line.ship("Y", 5) == [piece("Y", 5)]
  expect describe(line) == "2x(2 Y!, X) 1x(Y!, X, Y)" and line.filled() == 0

  _ = line.ship("X", 3)
  expect line.filled() == 2 and line.status() == :ready
  _ = line.ship("Y", 1)
  expect line.filled() == 3 and line.status() == :filled
}

test "a unit isn't filled while a piece waits, and that piece can't ship" {
  var line = line_of_kits([piece("X", 1)], waiting: [piece("Y", 2)])
  expect line.ship("Y", 1) fails NotReady {}
  expect line.ship("X", 4) fails NotReady {}
  _ = line.ship("X", 3)
  expect line.filled() == 0 and line.status() == :waiting
}

test "a part that's in a kit twice completes one unit before it starts the next" {
  other = Piece { ..piece("X", 1), via: [Step { replacement: 1, replaces: "Y", quantity: 1 }] }
  var line = line_of_kits([piece("X", 1), other])
  expect line.ship("X", 2) == [piece("X", 1), other]
  expect line.filled() == 1
}

// ## Returns

// Each unit's kit is one X and two Y, and this many of those have shipped.
fn shipped_kits(x: Count, y: Count) -> Line {
  var line = line_of_kits([piece("X", 1), piece("Y", 2)])
  _ = (line.ship("X", x), line.ship("Y", y))
  line
}

fn counts(pairs: [(Str, Size)]) -> PartCounts { Map.of(pairs, pair => (copy pair.0, pair.1)) }

test "the last unit gives back first, and owes the piece again" {
  var line = shipped_kits(3, 6)
  expect line.take_back(counts([("Y", 3)])) == [piece("Y", 3)]
  expect describe(line) == "1x(X!, 2 Y!) 1x(X!, Y!, Y?) 1x(X!, 2 Y?)" and line.filled() == 1
}

test "a unit that can give back all of its pieces does so before an unfilled one gives any" {
  var line = shipped_kits(2, 5)
  expect describe(line) == "2x(X!, 2 Y!) 1x(Y!, X, Y)"
  line.batches[1] = Batch {
    units: 1,
    shipped: [piece("Y", 1), piece("Z", 1)],
    owed: [piece("X", 1)],
  }

  _ = line.take_back(counts([("X", 1), ("Y", 2)]))
  expect describe(line) == "1x(X!, 2 Y!) 1x(A?) 1x(Y!, Z!)"
}

test "nothing comes back if any part is more than the line has shipped" {
  var line = shipped_kits(1, 2)
  expect line.take_back(counts([("X", 1), each(("Y", 3), ("A", 1))])) fails NotShipped {}
  expect line == shipped_kits(1, 2)
}

test "a canceled line is owed nothing for what comes back" {
  var line = shipped_kits(2, 4)
  line.cancel()
  _ = line.take_back(counts([("X", 2), ("Y", 2)]))
  expect describe(line) == "1x(2 Y!)" and line.filled() == 0 and line.status() == :canceled
}

// NOTES.md's rule on which units a return comes off, one unit and one piece at a time. Returns what
// came back.
fn take_back_slowly(
  edit units: List<Batch>,
  ordered: Ordered,
  take left: List<Text>,
) -> List<Piece> {
  last_first = List.filled_by(units.size, at => units.size - 1 - at)
  in_turn = last_first.filter(at => not units[at].owed.is_empty())
    + last_first.filter(at => units[at].owed.is_empty())
  var returned = List<Piece>()
  for needs_all in [true, false] {
    for at in in_turn {
      var rest = copy left, kept = List<Piece>(), given = List<Piece>()
      for single in units[at].shipped {
        if rest.find(single.part) is some(found) {
          _ = rest.remove(found)
          given.push(single)
        } else {
          kept.push(single)
        }
      }

      if given.is_empty() or (needs_all and not kept.is_empty()) { continue }
      left = rest
      returned.extend(given)
      units[at].owed = if kept.is_empty() {
        [Piece { part: ordered.part, quantity: 1, price: ordered.unit_price, via: [] }]
      } else {
        units[at].owed + given
      }

      units[at].shipped = kept
    }
  }

  returned
}

fn singles(pieces: [Piece]) -> List<Piece> {
  pieces.flat_map(whole => List.filled(whole.quantity, Piece { ..whole, quantity: 1 }))
}

fn single_units(batches: [Batch]) -> List<Batch> {
  batches.flat_map(batch => List.filled(batch.units, Batch {
    units: 1,
    shipped: singles(batch.shipped),
    owed: singles(batch.owed),
  }))
}

fn in_any_order(pieces: [Piece]) -> List<(Text, Int)> {
  pieces.map(single => (copy single.part, single.price.units)).sorted()
}

fn any_pieces(edit rng: random.Rng, most: Int) -> List<Piece> {
  List.filled_by(rng.below(most + 1), _ => Piece {
    ..piece(["X", "Y", "Z"][rng.below(3)], 1 + rng.below(3)),
    price: ListPrice(rng.below(2)),
  })
}

fn any_line(edit rng: random.Rng) -> Line {
  var line = line_of_kits([])
  line.batches = List.filled_by(1 + rng.below(4), _ => Batch {
    units: 1 + rng.below(4),
    shipped: any_pieces(edit rng, most: 3),
    owed: any_pieces(edit rng, most: 1),
  })

  line
}

// Some of the parts that the units have shipped, one by one and as counts.
fn any_shipped(edit rng: random.Rng, units: [Batch]) -> (List<Text>, PartCounts) {
  var wanted = PartCounts()
  share = 1 + rng.below(4)
  parts = units
    .flat_map(unit => unit.shipped.map(single => copy single.part))
    .filter(_ => rng.below(5) < share)
  for part in parts { wanted.get_or_insert(part, 0) += 1 }
  (parts, wanted)
}

test "a return comes off the same units as it does one piece at a time" (seed: u64) {
  var rng = random.new(seed), line = any_line(edit rng)
  var units = single_units(line.batches)
  (parts, wanted) = any_shipped(edit rng, units)
  expected = take_back_slowly(edit units, line.ordered, parts)
  expect in_any_order(singles(line.take_back(wanted))) == in_any_order(expected)
  expect single_units(line.batches).map(unit => (unit.shipped, in_any_order(unit.owed)))
    == units.map(unit => (unit.shipped, in_any_order(unit.owed)))
}

// ## Giving up units

test "the last unfilled units are given up first, and one is listed only if a piece has shipped" {
  var line = shipped_kits(2, 2)
  expect describe(line) == "1x(X!, 2 Y!) 1x(X!, 2 Y) 1x(X, 2 Y)"
  line.give_up(1)
  expect describe(line) == "1x(X!, 2 Y!) 1x(X!, 2 Y)" and line.canceled() == 1
  expect line.give_up(2) fails TooManyUnits {}

  line.give_up(1)
  expect describe(line) == "1x(X!, 2 Y!) 1x(X!)" and line.ship("Y", 1) fails NotReady {}
  expect line.status() == :filled and line.filled() == 1 and line.canceled() == 2
}

test "a line with no unit left is canceled" {
  var line = shipped_kits(1, 1)
  line.give_up(3)
  expect describe(line) == "1x(X!, Y!)" and line.status() == :canceled and line.canceled() == 3
  expect line.give_up(1) fails TooManyUnits {}
}

test "a piece comes off a unit that was given up before any other, and isn't owed again" {
  var line = shipped_kits(3, 2)
  line.give_up(1)
  expect line.take_back(counts([("X", 4)])) fails NotShipped {}
  expect line.take_back(counts([("X", 1)])) == [piece("X", 1)]
  expect describe(line) == "1x(X!, 2 Y!) 1x(X!, 2 Y)" and line.canceled() == 1
}

test "a filled line stays filled if only a unit that was given up gives back" {
  var line = shipped_kits(1, 4)
  line.give_up(2)
  _ = line.take_back(counts([("Y", 1)]))
  expect describe(line) == "1x(X!, 2 Y!) 1x(Y!)" and line.status() == :filled

  _ = line.take_back(counts([("Y", 2)]))
  expect describe(line) == "1x(X!, Y!, Y?)" and line.is_open() and line.canceled() == 2
}

fn shipped_by_unit(units: [Batch]) -> List<List<(Text, Int)>> {
  units.map(unit => in_any_order(unit.shipped)).sorted()
}

test "units are given up, and then give back, as they do one at a time" (seed: u64) {
  var rng = random.new(seed), line = any_line(edit rng)
  var kept = single_units(line.batches), gone = List<Batch>()
  for _ in 0..2 {
    units = 1 + rng.below(4)
    if units > kept.count(unit => not unit.owed.is_empty()) {
      expect line.give_up(units) fails TooManyUnits {}
      continue
    }

    line.give_up(units)
    for _ in 0..units {
      gone.push(kept.remove(kept.find_last_where(unit => not unit.owed.is_empty()) else break))
    }
  }

  expect single_units(line.batches) == kept and line.is_canceled == kept.is_empty()
  expect shipped_by_unit(single_units(line.given_up)) == shipped_by_unit(gone)

  var listed = kept + single_units(line.given_up)
  (parts, wanted) = any_shipped(edit rng, listed)
  expected = take_back_slowly(edit listed, line.ordered, parts)
  expect in_any_order(singles(line.take_back(wanted))) == in_any_order(expected)
  expect single_units(line.batches).map(unit => (unit.shipped, in_any_order(unit.owed)))
    == listed[..kept.size].map(unit => (unit.shipped, in_any_order(unit.owed)))
  expect shipped_by_unit(single_units(line.given_up)) == shipped_by_unit(listed[kept.size..])
}
