// Changes that bear on a plan take turns, across all copies of the server. So what a handler has
// checked is still true when it commits, and a long change never has to start again for a short
// one.
import error
import server/db { Tx }
import server/slots

// How long one change may spend on planning. The wait for its turn doesn't count.
pub const planning_limit = 30s

// How long a request may take in all. It's enough to wait for several of the longest changes.
pub const request_limit = 10m

// How long a change may compute between two statements, before the database gives its turn away.
pub const longest_pause = 60s

// Waits for the changes that asked earlier, and has later ones wait until this transaction ends.
// Call it before anything is read, since each statement sees whatever has been saved by then.
pub fn wait(edit tx: Tx) {
  tx.execute("select pg_advisory_xact_lock(hashtext(current_schema() || '.plans'))")
}

// A write keeps a database connection while it waits for its turn. So only half of the usual 16 are
// let through at once, which leaves the rest for reads.
pub fn line_up<R, E>(write: fn() -> R fails E) -> R {
  slots.run_when_free("writes", () => 8, request_limit, max_per_tenant: 2, write)
    else fail error.new(503, "a write waited too long for its turn")
}
