import ./samples { describe }

fn piece(part: Str, quantity: Count) -> Piece { Piece { part, quantity, price: 10, via: [] } }

// Three units of A, each with this plan.
fn line_of_kits(ready: [Piece], waiting: [Piece] = []) -> Line {
  var line = Line(1, Ordered { part: "A", quantity: 3, unit_price: 100 })
  line.batches[0].ready = copy ready
  line.batches[0].waiting = copy waiting
  line
}

test "a unit is filled by its last piece" {
  var line = line_of_kits([piece("X", 1), piece("Y", 2)])
  expect line.ship("Y", 5) == [piece("Y", 5)]
  expect describe(line) == "2x(2 Y!, X) 1x(Y!, X, Y)" and line.filled() == 0

  _ = line.ship("X", 3)
  expect line.filled() == 2 and line.status() == :ready
  _ = line.ship("Y", 1)
  expect line.filled() == 3 and line.status() == :filled
}

test "a unit isn't filled while a piece waits, and that piece can't ship" {
  var line = line_of_kits([piece("X", 1)], waiting: [piece("Y", 2)])
  expect line.ship("Y", 1) fails NotReady {}
  expect line.ship("X", 4) fails NotReady {}
  _ = line.ship("X", 3)
  expect line.filled() == 0 and line.status() == :waiting
}

test "a part that's in a kit twice completes one unit before it starts the next" {
  other = Piece { ..piece("X", 1), via: [Step { replacement: 1, replaces: "Y", quantity: 1 }] }
  var line = line_of_kits([piece("X", 1), other])
  expect line.ship("X", 2) == [piece("X", 1), other]
  expect line.filled() == 1
}
