// How an order line is stored.
import json { Json }
import sql { Row }
import ./catalog { ListPrice, Money }
import ./line { Batch, GivenUp, Line, Ordered, Quantity, unit_count }

pub data Supply {
  batches: List<Batch>,
  order_with: List<Text>,
  quoted_price: Money? = none,
  given_up: GivenUp = [],
}

pub Supply is Json { is_saved = true }

// The last three flags follow from the rest, and are stored so that lists can use an index.
pub data LineRow {
  order_id: Int,
  number: Int,
  part: Text,
  quantity: Quantity,
  ordered_price: ListPrice,
  approved_price: Money,
  declined_price: Money?,
  supply: json.AsText<Supply>,
  is_canceled: Bool,
  is_open: Bool,
  has_ready: Bool,
  needs_approval: Bool,
}

pub LineRow is Row { keyed_by = ["order_id", "number"] }

pub fn LineRow.new(order_id: Int, line: Line) -> LineRow {
  // Every line is saved through here, so this covers any new way to change one.
  require line.is_canceled
    or unit_count(line.batches) + unit_count(line.given_up) == line.ordered.quantity
  claim result.order_id == order_id and result.line() == line

  LineRow {
    order_id,
    number: line.number,
    part: line.ordered.part,
    quantity: line.ordered.quantity,
    ordered_price: line.ordered.unit_price,
    approved_price: line.approved_price,
    declined_price: line.declined_price,
    supply: json.AsText(Supply {
      batches: line.batches,
      order_with: line.order_with,
      quoted_price: line.quoted_price,
      given_up: line.given_up,
    }),
    is_canceled: line.is_canceled,
    is_open: line.is_open(),
    has_ready: line.has_ready(),
    needs_approval: line.asked_price() is not none,
  }
}

pub fn LineRow.line(self) -> Line {
  Line {
    number: @number,
    ordered: Ordered { part: @part, quantity: @quantity, unit_price: @ordered_price },
    approved_price: @approved_price,
    declined_price: @declined_price,
    batches: @supply.value.batches,
    given_up: @supply.value.given_up,
    quoted_price: @supply.value.quoted_price,
    order_with: @supply.value.order_with,
    is_canceled: @is_canceled,
  }
}
