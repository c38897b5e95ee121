// The server starts on rows that an earlier release stored.
import json { Json }
import keys { KeyChecks }
import sql
import server/scenarios
import server/test_db
import /src/main { with_server_upgraded }
import /src/scene { open_shop }
import ./setups { ready_via, tallies }

with scenarios
with Keys, KeyChecks = scene.fake_keys()

// Each release is named for something that came after it, and had this many of the migrations.
table Release           | migration_count: Size {
  before_partway_orders | 14
  before_stand_ins      | 20
  before_returns        | 21
  before_taking_turns   | 27
}

// These are the stored forms. They aren't the program's own types, so that a change to one of those
// can't change the old rows too.
type OldPrice = Decimal(2)
data OldStep is Json { replacement: Int, replaces: Text, quantity: Int = 1 }
data OldVia is Json { steps: List<OldStep> }
data OldPiece is Json { part: Text, quantity: Int = 1, price: OldPrice, via: List<OldStep> = [] }

data OldBatch is Json {
  units: Int = 1,
  shipped: List<OldPiece> = [],
  owed: List<OldPiece> = [],
  ready: List<OldPiece> = [],
  waiting: List<OldPiece> = [],
  hold: Text? = none,
}

data OldSupply is Json { batches: List<OldBatch>, order_with: List<Text> = [] }

fn filled_by(piece: OldPiece, units: Int = 1) -> OldBatch { OldBatch { units, shipped: [piece] } }

fn ready_with(piece: OldPiece) -> OldBatch { OldBatch { owed: [piece], ready: [piece] } }

fn held_as_withdrawn(shipped: OldPiece, owed: OldPiece) -> OldBatch {
  OldBatch { shipped: [shipped], owed: [owed], waiting: [owed], hold: "withdrawn" }
}

// Orders for one machine, whose ids start at 1.
fn order_rows(count: Int) -> sql.Sql {
  """
    with added as (insert into machine values (7, 1))
    insert into spare_order (serial, customer_id, reference)
    select 7, 1, '' from generate_series(1, {count}::bigint)
    """
}

fn line_row(
  part: Str,
  quantity: Int,
  price: Int,
  batches: [OldBatch],
  order_id: Int = 1,
  number: Int = 1,
  is_canceled: Bool = false,
) -> sql.Sql {
  supply = json.encode(OldSupply { batches })
  is_open = batches.any(batch => not batch.owed.is_empty())
  has_ready = batches.any(batch => not batch.ready.is_empty())
  """
    insert into order_line values ({order_id}, {number}, {part}, {quantity}, {price}::bigint, {supply}::text::jsonb,
      {is_open}, {has_ready}, {price}::bigint, null, false, {is_canceled})
    """
}

// The first order's first line shipped this piece, which filled this many of its units.
fn shipment_rows(piece: OldPiece, filled: Int, age: Duration = 0s) -> sql.Sql {
  via = json.encode(OldVia { steps: piece.via })
  """
    with added as (insert into shipment (order_id, shipped_at) values (1, now() - {age})),
      line as (insert into shipment_line values (1, 1, 1, 0, {filled}))
    insert into shipment_piece values (1, 1, 1, 0, {piece.part}, {piece.quantity}, {piece.price}, {via}::text::jsonb)
    """
}

test "a plan that an earlier release stored is renewed before anything ships" {
  (a, b2) = (OldPiece { part: "A", price: 10 }, OldPiece { part: "B2", price: 10 })
  rows: List<sql.Sql> = [
    """
      insert into part values ('A', 'A', 10, 1), ('B', 'B', 10, 0), ('A2', 'A2', 10, 9), ('B2', 'B2', 10, 9);
      insert into replacement default values;
      insert into replacement_serials values (1, 0, 0, 999);
      insert into replacement_piece values (1, 0, 'A', 'A2', 1, false), (1, 1, 'B', 'B2', 1, false)
      """,
    order_rows(2),
    line_row("A", quantity: 2, price: 10, [filled_by(a), ready_with(a)]),
    line_row("B2", quantity: 1, price: 10, [ready_with(b2)], order_id: 2),
    shipment_rows(a, filled: 1),
  ]

  with_server_upgraded(Release.before_partway_orders.migration_count, rows, () => {
    shop = open_shop()
    expect shop.plan(1) == ["1x(A!) 1x(A)"] and shop.plan(2) == ["1x(B2?)[would_mix]"]
    expect shop.ship(2, [(1, "B2", 1)]).text_at("code") == "not_ready"
    expect test_db.rows("select part from part_to_replan").is_empty()
  })
}

test "a kit that an earlier release held goes on after the upgrade, if it has a stand-in" {
  x = OldPiece { part: "X", price: 10, via: [OldStep { replacement: 1, replaces: "A" }] }
  rows: List<sql.Sql> = [
    """
      insert into part values ('A', 'A', 100, 0), ('X', 'X', 10, 9), ('Y', 'Y', 10, 9);
      insert into replacement (withdrawn_at) values (now()), (null);
      insert into replacement_serials values (1, 0, 0, 999), (2, 0, 0, 99);
      insert into replacement_piece values
        (1, 0, 'A', 'X', 1, false), (1, 1, 'A', 'Y', 1, false),
        (2, 0, 'A', 'X', 1, false), (2, 1, 'A', 'Y', 1, false)
      """,
    order_rows(1),
    line_row("A", quantity: 1, price: 100, [held_as_withdrawn(x, OldPiece { ..x, part: "Y" })]),
    shipment_rows(x, filled: 0),
  ]

  with_server_upgraded(Release.before_stand_ins.migration_count, rows, () => {
    shop = open_shop()
    expect shop.plan(1) == ["1x(X!, Y)"] and ready_via(shop, 1) == [2]
    expect shop.ship(1, [(1, "Y", 1)]).int_at("lines.0.filled") == 1
  })
}

test "a line that an earlier release canceled counts all of its unfilled units as canceled" {
  a = OldPiece { part: "A", price: 10 }
  rows: List<sql.Sql> = [
    "insert into part values ('A', 'A', 10, 0)",
    order_rows(1),
    line_row("A", quantity: 5, price: 10, [filled_by(a, units: 3)], is_canceled: true),
    shipment_rows(OldPiece { ..a, quantity: 3 }, filled: 3),
  ]

  with_server_upgraded(Release.before_returns.migration_count, rows, () => {
    shop = open_shop()
    expect tallies(shop, 1) == (:canceled, 3, 2)
    expect shop.take_back(1, [(1, "A", 1)]).status() == 201
    expect tallies(shop, 1) == (:canceled, 2, 3)
  })
}

test "an old part that an earlier release had ready after a corrected set's new one then waits" {
  (a2, b) = (OldPiece { part: "A2", price: 10 }, OldPiece { part: "B", price: 10 })
  rows: List<sql.Sql> = [
    """
      insert into part values ('A', 'A', 10, 0), ('B', 'B', 10, 1), ('A2', 'A2', 10, 9), ('A3', 'A3', 10, 9), ('B2', 'B2', 10, 0);
      insert into replacement (recorded_at, withdrawn_at) values (now() - interval '2 days', now()), (now(), null);
      insert into replacement_serials values (1, 0, 0, 999), (2, 0, 0, 999);
      insert into replacement_piece values
        (1, 0, 'A', 'A2', 1, false), (1, 1, 'B', 'B2', 1, false),
        (2, 0, 'A', 'A3', 1, false), (2, 1, 'B', 'B2', 1, false)
      """,
    order_rows(1),
    line_row("A2", quantity: 1, price: 10, [filled_by(a2)]),
    line_row("B", quantity: 1, price: 10, [ready_with(b)], number: 2),
    shipment_rows(a2, filled: 1, age: 24h),
  ]

  with_server_upgraded(Release.before_taking_turns.migration_count, rows, () => {
    expect open_shop().plan(1) == ["1x(A2!)", "1x(B2?)"]
  })
}

test "a kit that an earlier release held by a replacement that it hadn't shipped by goes on" {
  m = OldPiece { part: "M", price: 40, via: [OldStep { replacement: 1, replaces: "K" }] }
  a2 = OldPiece { part: "A2", price: 30, via: m.via + [OldStep { replacement: 2, replaces: "A" }] }
  rows: List<sql.Sql> = [
    """
      insert into part values ('K', 'K', 100, 0), ('M', 'M', 40, 9), ('A', 'A', 30, 1), ('A2', 'A2', 30, 0);
      insert into replacement (withdrawn_at) values (null), (now());
      insert into replacement_serials values (1, 0, 0, 999), (2, 0, 0, 999);
      insert into replacement_piece values
        (1, 0, 'K', 'M', 1, false), (1, 1, 'K', 'A', 1, false), (2, 0, 'A', 'A2', 1, false)
      """,
    order_rows(1),
    line_row("K", quantity: 1, price: 100, [held_as_withdrawn(m, a2)]),
    shipment_rows(m, filled: 0),
  ]

  with_server_upgraded(Release.before_taking_turns.migration_count, rows, () => {
    shop = open_shop()
    expect shop.plan(1) == ["1x(M!, A)"]
      and shop.ship(1, [(1, "A", 1)]).int_at("lines.0.filled") == 1
  })
}
