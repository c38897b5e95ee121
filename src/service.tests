// What a random history needs of the service, and how the real server does it.
import json
import ./catalog { Money, SerialRange }
import ./line { Verdict }
import ./movements { MovedLine }
import ./order_view { OrderView, Pick }
import ./piece { Count }
import ./returns { ReturnNote }
import ./scene { Shop }
import ./shipments { PackedLine, PackingList }

// False or none means that the request was refused as a conflict.
pub trait Service {
  add_part(edit self, part: Str, price: Int)
  set_price(edit self, part: Str, price: Int)
  change_stock(edit self, part: Str, change: Int) -> Bool
  stock(self, part: Str) -> Int
  record(edit self, swaps: Str, range: SerialRange, corrects: Int?) -> Int?
  withdraw(edit self, id: Int)
  place(edit self, wanted: [(Str, Int)], serial: Int) -> Int
  add_lines(edit self, id: Int, wanted: [(Str, Int)]) -> Bool
  cancel(edit self, id: Int, number: Int)
  give_up(edit self, id: Int, number: Int, units: Count) -> Bool
  decide(edit self, id: Int, number: Int, verdict: Verdict, price: Money)
  ship(edit self, id: Int, picks: [Pick]) -> List<PackedLine>
  take_back(edit self, id: Int, picks: [Pick], restock: Bool) -> List<MovedLine>?
  view(self, id: Int) -> OrderView
}

pub data Server { shop: Shop }

fn is_accepted(status: Int, usual: Int) -> Bool {
  expect status == usual or status == 409
  status == usual
}

pub Server is Service {
  fn add_part(edit self, part: Str, price: Int) { @shop.add_part(part, price) }

  fn set_price(edit self, part: Str, price: Int) {
    expect @shop.set_price(part, price).status() == 200
  }

  fn change_stock(edit self, part: Str, change: Int) -> Bool {
    is_accepted(@shop.change_stock(part, change).status(), 200)
  }

  fn stock(self, part: Str) -> Int { @shop.stock(part) }

  fn record(edit self, swaps: Str, range: SerialRange, corrects: Int?) -> Int? {
    reply = @shop.replace(swaps, [range], corrects)
    if is_accepted(reply.status(), 201) { reply.int_at("id") } else { none }
  }

  fn withdraw(edit self, id: Int) {
    expect @shop.engineer.post("/replacements/{id}/withdraw", "").status() == 200
  }

  fn place(edit self, wanted: [(Str, Int)], serial: Int) -> Int { @shop.order(wanted, serial) }

  fn add_lines(edit self, id: Int, wanted: [(Str, Int)]) -> Bool {
    is_accepted(@shop.add_lines(id, wanted).status(), 201)
  }

  fn cancel(edit self, id: Int, number: Int) {
    expect @shop.ann.post("/orders/{id}/lines/{number}/cancel", "").status() == 200
  }

  fn give_up(edit self, id: Int, number: Int, units: Count) -> Bool {
    is_accepted(@shop.give_up(id, units, line: number).status(), 200)
  }

  fn decide(edit self, id: Int, number: Int, verdict: Verdict, price: Money) {
    body = json.object().text("verdict", verdict.name).put("unit_price", price).finish()
    expect @shop.sales.post("/orders/{id}/lines/{number}/decision", body).status() == 200
  }

  fn ship(edit self, id: Int, picks: [Pick]) -> List<PackedLine> {
    reply = @shop.ship(id, picks.map(pick => (pick.line, pick.part[..], Int(pick.quantity))))
    list = json.try_decode<PackingList>(reply.body) else panic("it was ready")
    expect list.order == @view(id).heading.value
    list.lines
  }

  fn take_back(edit self, id: Int, picks: [Pick], restock: Bool) -> List<MovedLine>? {
    reply = @shop.take_back(
      id,
      picks.map(pick => (pick.line, pick.part[..], Int(pick.quantity))),
      restock,
    )
    if not is_accepted(reply.status(), 201) { return none }
    note = json.try_decode<ReturnNote>(reply.body) else panic("it's a note")
    cost = note.lines.sum(line => line.pieces.sum(piece => Money(piece.price) * piece.quantity))
    expect note.credit.text() == cost.text() and note.restock == restock
    expect note.order == @view(id).heading.value
    note.lines
  }

  fn view(self, id: Int) -> OrderView { @shop.view(id) }
}
