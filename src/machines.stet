// The routes for customers' machines.
import error
import json { Json }
import sql { Row }
import server/db { Page, Tx }
import server/http { Created }
import server/owned
import server/verbs { Verbs }
import ./access { Sales, Viewer }
import ./catalog { Serial }

pub fn add_routes(edit router: http.Router<Text>) {
  router.read("GET /machines", list_machines)
  router.change("POST /machines", add_machine)
}

data Machine is Json, Row { serial: Serial, customer_id: Int }

fn list_machines(viewer: Viewer, paging: owned.Wanted<100>) -> Page<Machine> {
  db.page<Machine>(viewer.machines(), "serial", paging.page())
}

fn add_machine(sales: Sales, edit tx: Tx, new: Machine) -> Created<Machine> {
  customer =
    tx.one<Int>("select id from {access.customers_for(sales)} where id = {new.customer_id}")
  customer_id = error.check_field("customer_id", customer, "isn't a customer's account")
  added = tx.execute_one<Machine>("""
    insert into {access.machines_for(sales)} (serial, customer_id)
    values ({new.serial}, {customer_id}) on conflict (serial) do nothing returning *
    """)

  Created(added else fail error.conflict("That serial number is taken.", code: "serial_taken"))
}
