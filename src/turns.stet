// A dialect's requests wait for each other here, before they take a connection to the database, so
// that a busy dialect leaves most of those to the others. This only queues one server's requests.
// It's the dialect's lock in the database that keeps its data right (access.begin_edit).
import error
import json
import type_parts
import server/db { Tx }
import server/http { Input, Planned, Writes }
import server/marks
import server/repeats
import server/row_ids { Id }
import server/slots
import server/verbs { Caller, Outcome }
import ./access { Dialects }
import ./limits

const previews_at_once = 2

// Like `router.change`, for a route that takes the lock of the dialect at its path's :dialect_id.
// Pass all of its limits in `options`, since those would override any from a `router.with` around
// it.
pub fn change<W: Caller<Text>, A: record of Input, O: row_ids.Searchable + Outcome of db.Recorded>(
  edit router: http.Router<Text>,
  route: Route<W, A>,
  handler: pure fn(W, edit Tx, ..A) -> O fails error.Error | json.Error allowing marks.InTx,
  options: http.Options = limits.one_edit,
) {
  from handler

  add_queued(edit router, route, options, call => {
    run_once<W, A, O>(call, (caller, edit tx) => handler(caller, edit tx, ..call.inputs<A>()))
  })
}

// Like `change`, for one that needs a long computation. In a transaction, that would hold up all
// else on its core. So `prepare` runs just before, in the same turn. If it fails, the handler is
// given none, and makes its own refusals in their usual order.
pub fn change_after<W: Caller<Text>, A: record of Input, P: Owned, O: row_ids.Searchable + Outcome of db.Recorded>(
  edit router: http.Router<Text>,
  route: Route<W, A>,
  prepare: concurrent fn(http.Request, ..A) -> P? fails error.Error,
  handler: pure fn(W, edit Tx, P?, ..A) -> O fails error.Error | json.Error allowing marks.InTx,
  options: http.Options,
) {
  from prepare, handler

  add_queued(edit router, route, options, call => {
    prepared = prepare(call.request, ..call.inputs<A>()) catch _ { none }
    run_once<W, A, O>(
      call,
      (caller, edit tx) => handler(caller, edit tx, prepared, ..call.inputs<A>()),
    )
  })
}

// Adds a route that's answered only when it's first among its dialect's writes.
fn add_queued<W: Caller<Text>, A>(
  edit router: http.Router<Text>,
  route: Route<W, A>,
  options: http.Options,
  answer: concurrent fn(http.Call<W.By>) -> http.Response fails error.Error | json.Error,
) {
  from answer

  router.with(options, group => group.writes(route.planned, call => {
    dialect_id = call.sent().read<Id<Dialects>>("dialect_id")
    in_turn("writes of {dialect_id.value}", at_once: 1, () => answer(call))
  }))
}

// Runs `work` in one transaction. A repeat of an idempotency key gets the first reply instead.
fn run_once<W: Caller<Text>, A: record of Input, O: row_ids.Searchable + Outcome of db.Recorded>(
  call: http.Call<W.By>,
  work: pure fn(W, edit Tx) -> O fails error.Error | json.Error allowing marks.InTx,
) -> http.Response {
  verbs.change_once<http.Router<Text>, W, A, O>(call, repeats.key_sent(call), :optional, work)
}

// A preview takes no lock, but keeps a connection while it reads the whole dialect.
pub fn among_previews<R: Owned, E>(dialect_id: Id<Dialects>, preview: fn() -> R fails E) -> R {
  in_turn("previews of {dialect_id.value}", at_once: previews_at_once, preview)
}

// It waits for as long as the request's time limit allows.
fn in_turn<R, E>(queue: Str, at_once: Int, work: fn() -> R fails E) -> R {
  slots.run_when_free(queue, () => at_once, forever, work)
    else fail error.with_retry_after(error.unavailable("the dialect is busy", code: "busy"), 1s)
}

// A method and a path, which are checked against the handler as those of `router.change` are.
pub type Route<W: Caller<Text>, A> { planned: read Planned<Writes, W.By> }

pub Route<W: Caller<Text>, A: record of Input> is FromLiteral<()> {
  fn plan(pieces: [Str], _known: [type_parts.Nothing?]) -> Planned<Writes, W.By>
      fails type_parts.Refused {
    http.plan<Writes, Text, W.By>(pieces[0], W.checks, http.taken_by<A>, role: W.role)
  }

  fn fill(plan: Planned<Writes, W.By>, .._holes: ()) -> Route<W, A> { Route { planned: plan } }
}
