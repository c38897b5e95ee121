// Who is calling, and which rows they may reach. A statement takes each table from one of these
// functions, apart from the catalog's tables, which belong to no customer.

import error
import json { Json }
import keys
import sql { Row }
import server/auth
import server/http { SignedIn, Staff }
import server/tables
import server/verbs

// ## Callers

// The library knows a role by its number. Every role from `warehouse` on is staff.
pub type Role = customer | warehouse | engineer | sales | admin
pub Role is Json
pub Role is Row

// The first migration adds this account.
const admin_id: Str = "1"

data TokenOwner is Row { id: Int, role: Role }

// The admin's token is a setting. Every other is stored, as its hash.
pub fn sign_in(request: http.SignInRequest, admin_token: keys.Key) -> auth.SignIn<Text> {
  proof = auth.verify_key("ADMIN_TOKEN", request.bearer(), admin_token) catch e {
    return auth.key_unavailable(e)
  }

  if proof is not none {
    return auth.by_proof_lookup(proof, _ => :found(copy admin_id, Int(Role.admin)))
  }

  auth.by_hash(request.bearer(), hash => {
    owner = Accounts.whole().find_by_token<TokenOwner>("token_hash", hash) else return :unknown
    :found("{owner.id}", Int(owner.role))
  })
}

// Roles are jobs and not ranks, so that even an admin can't do a sales engineer's.
fn require_role(role: Int, wanted: Role) {
  if role != Int(wanted) { fail error.forbidden("This needs the role {wanted}.") }
}

fn roles_other_than(allowed: Role) -> List<Str> {
  Role.all.filter(role => role != allowed).map(role => role.name)
}

pub check Admin { staff: Staff<Text> }

pub Admin is verbs.Caller<Text> {
  checks = roles_other_than(:admin)
  fn admit(take by: Staff<Text>, _given: (), edit _tx: verbs.NoDatabase) -> Admin {
    require_role(by.role, :admin)
    Admin { staff: by }
  }
}

pub check Engineer {}

pub Engineer is verbs.Caller<Text> {
  checks = roles_other_than(:engineer)
  fn admit(take by: SignedIn<Text>, _given: (), edit _tx: verbs.NoDatabase) -> Engineer {
    require_role(by.role, :engineer)
    Engineer {}
  }
}

pub check Sales { pub account_id: Int, staff: Staff<Text> }

pub Sales is verbs.Caller<Text> {
  checks = roles_other_than(:sales)
  fn admit(take by: Staff<Text>, _given: (), edit _tx: verbs.NoDatabase) -> Sales {
    require_role(by.role, :sales)
    Sales { account_id: account_number(by.id), staff: by }
  }
}

pub check Warehouse {}

pub Warehouse is verbs.Caller<Text> {
  checks = roles_other_than(:warehouse)
  fn admit(take by: SignedIn<Text>, _given: (), edit _tx: verbs.NoDatabase) -> Warehouse {
    require_role(by.role, :warehouse)
    Warehouse {}
  }
}

// Anyone who's signed in. `customer_id` is none for staff, who see every customer's rows.
pub check Viewer { customer_id: Int? }

pub Viewer is verbs.Caller<Text> {
  checks = []
  fn admit(take by: SignedIn<Text>, _given: (), edit _tx: verbs.NoDatabase) -> Viewer {
    viewer_of(by)
  }
}

fn viewer_of(by: SignedIn<Text>) -> Viewer {
  Viewer { customer_id: if by.role == Int(Role.customer) { account_number(by.id) } else { none } }
}

// A customer, or a sales engineer who acts for any customer.
pub check Buyer { pub viewer: Viewer }

pub Buyer is verbs.Caller<Text> {
  checks = roles_other_than(:customer).filter(name => name != Role.sales.name)
  fn admit(take by: SignedIn<Text>, _given: (), edit _tx: verbs.NoDatabase) -> Buyer {
    if by.role != Int(Role.sales) { require_role(by.role, :customer) }
    Buyer { viewer: viewer_of(by) }
  }
}

fn account_number(id: Str) -> Int { id.to_int() else panic("sign_in gives an account's number") }

// ## Tables

pub type Accounts {}

Accounts is tables.OfMember {
  name = "account"
  member_column = "id"
}

pub fn accounts_for(admin: Admin) -> sql.Writable<Accounts, sql.Everyone> {
  Accounts.whole().for_staff(admin.staff)
}

pub fn customers_for(sales: Sales) -> sql.Rows<Accounts> {
  Accounts.whole().for_staff(sales.staff).where("role = 'customer'").read_only()
}

pub type Machines {}

Machines is tables.Shared {
  name = "machine"
  fixed = ["serial", "customer_id"]
}

pub fn Viewer.machines(self) -> sql.Rows<Machines> {
  customer_id = @customer_id else return Machines.rows().read_only()
  Machines.rows().where("customer_id = {customer_id}").read_only()
}

pub fn machines_for(_: Sales) -> sql.Writable<Machines, sql.Everyone> { Machines.rows() }

pub type Orders {}

Orders is tables.Shared {
  name = "spare_order"
  fixed = ["serial", "customer_id", "reference"]
}

fn Viewer.reachable_orders(self) -> sql.Writable<Orders, sql.Everyone> {
  customer_id = @customer_id else return Orders.rows()
  Orders.rows().where("customer_id = {customer_id}")
}

pub fn Viewer.orders(self) -> sql.Rows<Orders> { @reachable_orders().read_only() }

pub fn Buyer.orders(self) -> sql.Writable<Orders, sql.Everyone> { @viewer.reachable_orders() }

// Narrows a table that has an `order_id` to the rows of the orders that the viewer may see.
fn Viewer.of_reachable_orders<T: sql.Named>(
  self,
  take rows: sql.Writable<T, sql.Everyone>,
) -> sql.Writable<T, sql.Everyone> {
  if @customer_id is none { return rows }
  rows.where("order_id in (select spare_order.id from {@orders()})")
}

pub type Lines {}

Lines is tables.Shared {
  name = "order_line"
  fixed = ["order_id", "number", "part", "quantity", "ordered_price"]
}

pub fn Viewer.lines(self) -> sql.Rows<Lines> { @of_reachable_orders(Lines.rows()).read_only() }

pub fn Buyer.lines(self) -> sql.Writable<Lines, sql.Everyone> {
  @viewer.of_reachable_orders(Lines.rows())
}

pub fn Sales.viewer(self) -> Viewer { Viewer { customer_id: none } }

pub fn Sales.lines(self) -> sql.Writable<Lines, sql.Everyone> { Lines.rows() }

pub type Decisions {}
Decisions is tables.Shared { name = "price_decision" }

pub fn Sales.decisions(self) -> sql.Writable<Decisions, sql.Everyone> { Decisions.rows() }

pub fn Warehouse.viewer(self) -> Viewer { Viewer { customer_id: none } }

pub fn Warehouse.lines(self) -> sql.Writable<Lines, sql.Everyone> { Lines.rows() }

pub type Shipments {}
Shipments is tables.Shared { name = "shipment" }

pub fn Viewer.shipments(self) -> sql.Rows<Shipments> {
  @of_reachable_orders(Shipments.rows()).read_only()
}

pub fn Warehouse.shipments(self) -> sql.Writable<Shipments, sql.Everyone> { Shipments.rows() }

pub type ShipmentLines {}
ShipmentLines is tables.Shared { name = "shipment_line" }

pub fn Viewer.shipment_lines(self) -> sql.Rows<ShipmentLines> {
  @of_reachable_orders(ShipmentLines.rows()).read_only()
}

pub fn Warehouse.shipment_lines(self) -> sql.Writable<ShipmentLines, sql.Everyone> {
  ShipmentLines.rows()
}

pub type ShipmentPieces {}
ShipmentPieces is tables.Shared { name = "shipment_piece" }

pub fn Viewer.shipment_pieces(self) -> sql.Rows<ShipmentPieces> {
  @of_reachable_orders(ShipmentPieces.rows()).read_only()
}

pub fn Warehouse.shipment_pieces(self) -> sql.Writable<ShipmentPieces, sql.Everyone> {
  ShipmentPieces.rows()
}

pub type ReturnNotes {}
ReturnNotes is tables.Shared { name = "return_note" }

pub fn Viewer.return_notes(self) -> sql.Rows<ReturnNotes> {
  @of_reachable_orders(ReturnNotes.rows()).read_only()
}

pub fn Warehouse.return_notes(self) -> sql.Writable<ReturnNotes, sql.Everyone> {
  ReturnNotes.rows()
}

pub type ReturnLines {}
ReturnLines is tables.Shared { name = "return_line" }

pub fn Viewer.return_lines(self) -> sql.Rows<ReturnLines> {
  @of_reachable_orders(ReturnLines.rows()).read_only()
}

pub fn Warehouse.return_lines(self) -> sql.Writable<ReturnLines, sql.Everyone> {
  ReturnLines.rows()
}

pub type ReturnPieces {}
ReturnPieces is tables.Shared { name = "return_piece" }

pub fn Viewer.return_pieces(self) -> sql.Rows<ReturnPieces> {
  @of_reachable_orders(ReturnPieces.rows()).read_only()
}

pub fn Warehouse.return_pieces(self) -> sql.Writable<ReturnPieces, sql.Everyone> {
  ReturnPieces.rows()
}

// Everyone's, since one customer's order changes what's left for another's. package.stet lists the
// few modules that may call these.
pub fn all_orders() -> sql.Rows<Orders> { Orders.rows().read_only() }
pub fn all_shipments() -> sql.Rows<Shipments> { Shipments.rows().read_only() }
pub fn all_return_notes() -> sql.Rows<ReturnNotes> { ReturnNotes.rows().read_only() }
pub fn all_shipment_pieces() -> sql.Rows<ShipmentPieces> { ShipmentPieces.rows().read_only() }
pub fn all_return_pieces() -> sql.Rows<ReturnPieces> { ReturnPieces.rows().read_only() }
pub fn all_lines() -> sql.Writable<Lines, sql.Everyone> { Lines.rows() }

pub fn all_open_lines(parts: [Text]) -> sql.Rows<Lines> {
  Lines.rows().where("is_open and part = any({parts})").read_only()
}

pub const catalog_tables = tables.plain([
  "part", "part_to_replan", "replacement", "replacement_piece", "replacement_serials",
])
