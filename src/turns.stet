// A dialect's requests wait for each other here, before they take a connection to the database, so
// that a busy dialect leaves most of those to the others. This only queues one server's requests.
// It's the dialect's lock in the database that keeps its data right (access.begin_edit).
import error
import json
import type_parts
import server/db { Tx }
import server/http { Input, Planned, Writes }
import server/marks
import server/repeats
import server/row_ids { Id }
import server/slots
import server/verbs { Caller, Outcome }
import ./access { Dialects }

const previews_at_once = 2

// A request that has a time limit of its own doesn't take one of the slots that reads need.
pub const one_edit = http.Options { time_limit: 30s }

// Like `router.change`, for a route that takes the lock of the dialect at its path's :dialect_id.
pub fn change<W: Caller<Text>, A: record of Input, O: row_ids.Searchable + Outcome of db.Recorded>(
  edit router: http.Router<Text>,
  route: Route<W, A>,
  handler: pure fn(W, edit Tx, ..A) -> O fails error.Error | json.Error allowing marks.InTx,
  limits: http.Options = one_edit,
) {
  from handler

  router.with(limits, group => group.writes(route.planned, call => {
    among_writes(call.sent(), () => {
      verbs.change_once<http.Router<Text>, W, A, O>(
        call,
        repeats.key_sent(call),
        :optional,
        (caller, edit tx) => handler(caller, edit tx, ..call.inputs<A>()),
      )
    })
  }))
}

// Like `change`, for one that needs a long computation. In a transaction, that would hold up all
// else on its core. So `prepare` runs just before, in the same turn. If it fails, the handler is
// given none, and makes its own refusals in their usual order.
pub fn change_after<W: Caller<Text>, A: record of Input, P: Owned, O: row_ids.Searchable + Outcome of db.Recorded>(
  edit router: http.Router<Text>,
  route: Route<W, A>,
  prepare: concurrent fn(http.Request, ..A) -> P? fails error.Error,
  handler: pure fn(W, edit Tx, P?, ..A) -> O fails error.Error | json.Error allowing marks.InTx,
  limits: http.Options,
) {
  from prepare, handler

  router.with(limits, group => group.writes(route.planned, call => {
    among_writes(call.sent(), () => {
      prepared = prepare(call.request, ..call.inputs<A>()) catch _ { none }
      verbs.change_once<http.Router<Text>, W, A, O>(
        call,
        repeats.key_sent(call),
        :optional,
        (caller, edit tx) => handler(caller, edit tx, prepared, ..call.inputs<A>()),
      )
    })
  }))
}

fn among_writes<R: Owned, E>(sent: http.Sent, write: fn() -> R fails E) -> R {
  dialect_id = sent.read<Id<Dialects>>("dialect_id")
  in_turn("writes of {dialect_id.value}", at_once: 1, write)
}

// A preview takes no lock, but keeps a connection while it reads the whole dialect.
pub fn among_previews<R: Owned, E>(dialect_id: Id<Dialects>, preview: fn() -> R fails E) -> R {
  in_turn("previews of {dialect_id.value}", at_once: previews_at_once, preview)
}

// It waits for as long as the request's time limit allows.
fn in_turn<R, E>(queue: Str, at_once: Int, work: fn() -> R fails E) -> R {
  slots.run_when_free(queue, () => at_once, forever, work)
    else fail error.with_retry_after(error.unavailable("the dialect is busy", code: "busy"), 1s)
}

// A method and a path, which are checked against the handler as those of `router.change` are.
pub type Route<W: Caller<Text>, A> { planned: read Planned<Writes, W.By> }

pub Route<W: Caller<Text>, A: record of Input> is FromLiteral<()> {
  fn plan(pieces: [Str], _known: [type_parts.Nothing?]) -> Planned<Writes, W.By>
      fails type_parts.Refused {
    http.plan<Writes, Text, W.By>(pieces[0], W.checks, http.taken_by<A>, role: W.role)
  }

  fn fill(plan: Planned<Writes, W.By>, .._holes: ()) -> Route<W, A> { Route { planned: plan } }
}
