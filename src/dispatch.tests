import ./line { Ordered }
import ./piece { Piece, Step }
import ./samples { replacement }

// One unit was ordered at 100, and has this piece ready.
fn dispatch_of(piece: Piece, serial: Int = 100) -> Dispatch {
  var line = Line(1, Ordered { part: "A", quantity: 1, unit_price: 100 })
  line.batches[0].ready = [piece]
  line.batches[0].waiting = []
  catalog = Catalog([replacement(1, "A > A2; B > B2", 100, 199)])
  Dispatch {
    catalog,
    serial,
    lines: [line],
    sent_on_order: Set(),
    other_orders: [],
    sets_sent_new: Set(),
  }
}

fn successor(price: catalog.ListPrice) -> Piece {
  Piece {
    part: "A2",
    quantity: 1,
    price,
    via: [Step { replacement: 1, replaces: "A", quantity: 1 }],
  }
}

test "a piece has to fit, and cost no more than was approved" {
  expect dispatch_of(successor(100)).is_safe()
  expect not dispatch_of(successor(100.01)).is_safe()
  expect not dispatch_of(successor(100), serial: 200).is_safe()
}

test "old and new can't leave together" {
  var both = dispatch_of(successor(100))
  both.lines.append(dispatch_of(Piece { part: "B", quantity: 1, price: 1, via: [] }).lines)
  expect not both.is_safe()
}
