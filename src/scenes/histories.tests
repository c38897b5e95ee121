// Random histories, which the audit checks after each step. The bench plans every line afresh at
// each step, so a stored plan that differs from its plan wasn't renewed.
import keys { KeyChecks }
import server/scenarios
import /src/bench { Bench }
import /src/history
import /src/main { with_server }
import /src/scene { open_shop }
import /src/service { Server }

with scenarios
with Keys, KeyChecks = scene.fake_keys()

test "the rules hold after every step of a random history" (seed: u64) {
  set_time_limit(120s)
  with_server(() => {
    expect history.play(Server { shop: open_shop() }, seed, steps: 60)
      == history.play(Bench(), seed, steps: 60)
  })
}

test "the rules hold while a random backlog is worked off" (seed: u64) {
  set_time_limit(120s)
  with_server(() => {
    expect history.play_backlog(Server { shop: open_shop() }, seed, steps: 25)
      == history.play_backlog(Bench(), seed, steps: 25)
  })
}

test "the rules hold while a random backlog's replacements are corrected" (seed: u64) {
  set_time_limit(120s)
  with_server(() => {
    expect history.play_corrections(Server { shop: open_shop() }, seed, steps: 25)
      == history.play_corrections(Bench(), seed, steps: 25)
  })
}

test "the rules hold while a random set keeps changing" (seed: u64) {
  set_time_limit(120s)
  with_server(() => {
    expect history.play_changing_set(Server { shop: open_shop() }, seed, steps: 40)
      == history.play_changing_set(Bench(), seed, steps: 40)
  })
}

test "the rules hold while the pieces of random kits are replaced" (seed: u64) {
  set_time_limit(120s)
  with_server(() => {
    expect history.play_nested_kits(Server { shop: open_shop() }, seed, steps: 30)
      == history.play_nested_kits(Bench(), seed, steps: 30)
  })
}

test "the rules hold while a random backlog competes for old parts" (seed: u64) {
  set_time_limit(120s)
  with_server(() => {
    expect history.play_scarce_old_parts(Server { shop: open_shop() }, seed, steps: 25)
      == history.play_scarce_old_parts(Bench(), seed, steps: 25)
  })
}

test "the rules hold while pieces of a random backlog come back" (seed: u64) {
  set_time_limit(120s)
  with_server(() => {
    expect history.play_backlog(Server { shop: open_shop() }, seed, steps: 30, has_returns: true)
      == history.play_backlog(Bench(), seed, steps: 30, has_returns: true)
  })
}

test "the rules hold while pieces of corrected kits come back" (seed: u64) {
  set_time_limit(120s)
  with_server(() => {
    expect history.play_corrections(
      Server { shop: open_shop() },
      seed,
      steps: 30,
      has_returns: true,
    ) == history.play_corrections(Bench(), seed, steps: 30, has_returns: true)
  })
}

test "the rules hold while units of corrected kits are given up" (seed: u64) {
  set_time_limit(120s)
  with_server(() => {
    server = Server { shop: open_shop() }
    expect history.play_corrections(server, seed, steps: 30, has_returns: true, gives_up: true)
      == history.play_corrections(Bench(), seed, steps: 30, has_returns: true, gives_up: true)
  })
}
