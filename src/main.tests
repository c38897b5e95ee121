// These tests run the real server beside an empty database, on a simulated network and clock.
import server/db { Schema }
import server/scenarios { anonymous }
import server/test_db
import ./scene { add_account, admin }

with scenarios
with Keys, KeyChecks = scene.fake_keys()

fn with_server(steps: fn()) { test_db.run(main, database.Migrations.steps, steps) }

const pump = `{"number":"P-1","name":"Pump","price":120.50}`

test "only an admin hands out tokens, and a new token ends the last one" {
  with_server(() => {
    (id, eve) = add_account("eve", :engineer)
    expect anonymous().post("/parts", pump).status() == 401
    expect eve.post("/accounts/{id}/token", "").status() == 403
    expect admin().post("/accounts/{id}/token", "").status() == 201
    expect eve.post("/parts", pump).status() == 401
  })
}

test "an engineer adds a part, once" {
  with_server(() => {
    (_, eve) = add_account("eve", :engineer)
    expect admin().post("/parts", pump).status() == 403
    expect eve.post("/parts", pump).body
      == `{"number":"P-1","name":"Pump","price":120.50,"stock":0}`
    expect eve.post("/parts", pump).text_at("code") == "number_taken"
    expect eve.post("/parts", pump.replace("P-1", "..")).status() == 400
    expect eve.post("/parts", pump.replace("120.50", "-1")).status() == 400
    expect eve.post("/parts", pump.replace("120.50", "1.005")).status() == 400
  })
}
