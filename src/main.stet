// An order service for spare parts, which rewrites waiting lines when a part is replaced. Any
// number of copies can share the database. NOTES.md lists the rules that must always hold.

import cores
import error
import keys
import settings
import system
import server/config
import server/db { Db, Tx }
import server/http
import ./access { Role }
import ./accounts
import ./backlog
import ./database
import ./dispatch
import ./line
import ./parts
import ./shipments
import ./approvals
import ./orders
import ./replacements
import ./returns
import ./machines
import ./turns

// Only these write to the database. One that can change a plan claims that it renews the plans.
claim never uses Db.write except [
  accounts.add_account,
  accounts.replace_token,
  machines.add_machine,
  parts.add_part,
  parts.set_price,
  parts.change_stock,
  replacements.record,
  replacements.withdraw,
  orders.place,
  orders.append_lines,
  orders.cancel_line,
  approvals.decide,
  shipments.ship,
  returns.take_back,
  backlog.replan_outdated,
  turns.wait,
]

// A change that makes plans has waited for its turn, and read nothing before that.
claim before backlog.replan(_, _, _) inside db.change, backlog.replan_one_outdated {
  turns.wait called
}

claim before turns.wait(_) inside parts.set_price,
    parts.change_stock,
    replacements.record,
    replacements.withdraw,
    orders.place,
    orders.add_lines,
    orders.cancel_line,
    approvals.decide,
    shipments.ship,
    returns.take_back,
    backlog.replan_one_outdated {
  Tx.one never called
    and Tx.all never called
    and Tx.find never called
    and Tx.page never called
    and Tx.execute_one never called
}

// Nothing ships but from a line that passed the last check, in the same request.
claim before shipments.ship_line(_, _, _, row, _) inside shipments.ship {
  any dispatch.Dispatch.is_safe(checked) returned is_safe {
    is_safe and checked.lines.has(row.line())
  }
}

claim never uses line.Line.ship except [shipments.ship_line]

fn add_routes(edit router: http.Router<Text>) {
  accounts.add_routes(edit router)
  parts.add_routes(edit router)
  machines.add_routes(edit router)
  replacements.add_routes(edit router)
  orders.add_routes(edit router)
  approvals.add_routes(edit router)
  shipments.add_routes(edit router)
  returns.add_routes(edit router)
  router.health("/healthz", () => true)
}

const max_body = 262_144

// The steps that a request goes through before its handler.
data Reception {}

Reception is http.Order<Text> {
  fn answer(self, edit arrived: http.Arrived<Text>, steps: http.OrderSteps<Text>) -> http.Response {
    arrived.require_path()
    route = arrived.require_route()
    if not route.writes { return arrived.run(steps, route) }

    // If a query were ignored, a slip such as `?units=1` would do more than was meant.
    if arrived.request().target().has('?') {
      fail error.bad_request("A write can't have a query. Put its terms in the body.")
    }

    // A stranger or a slow sender shouldn't keep a place in the line.
    arrived.require_caller()
    arrived.read_body(steps, max_body)
    turns.line_up(() => arrived.run(steps, route))
  }
}

// HOSTS lists the names that the server answers to, and DATABASE_URL names the database.
fn main() {
  system.private_file_modes()  // so that this machine's other users can't read what it saves
  host = settings.host("HOST") else "127.0.0.1"
  port = settings.port("PORT") else 8080
  admin_token = Keys.get("ADMIN_TOKEN") else fail config.invalid("ADMIN_TOKEN", "it isn't set")
  if not keys.has_min_size(admin_token, 16) {
    fail config.invalid("ADMIN_TOKEN", "it's under 16 bytes, so it could be guessed")
  }

  // A change may plan thousands of waiting lines, which takes more than the usual CPU time.
  http_config = http.Config {
    max_body,
    cpu: 5s,
    time_limit: turns.request_limit,
    staff_role: Int(Role.warehouse),
  }

  // Check the settings first, since a migration can't be undone.
  http_config.validate(host)

  // Changes are kept apart by taking turns. At serializable, a long one would lose to every short
  // one.
  var opened = db.open_from_settings(db.all_read_committed(), db.plain_of<database.Migrations>)
  opened.acquire_timeout = turns.request_limit
  opened.idle_transaction_timeout = turns.longest_pause
  opened.migrate<database.Migrations>()
  with Db = opened { backlog.replan_outdated() }

  // Up to four cores serve requests. They share what's created above, and the database's
  // connections. Each has its own copy of anything that's created inside this call.
  cores.each(config.core_count(port), _ => {
    with Db = opened {
      http.serve(
        host,
        port,
        http_config,
        request => access.sign_in(request, admin_token),
        http.json_errors,
        add_routes,
        order: Reception {},
      )
    }
  })
}
