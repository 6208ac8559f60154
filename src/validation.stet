// Refuses a change that's of the wrong form or makes no sense, before it's previewed or applied.
import error
import server/db { Tx }
import server/row_ids { Id }
import ./access { Dialects }
import ./changes { Change }
import ./dialects
import ./errors

// Fails with 400 for the one fault of form that isn't found as a change is read. A `where` on a
// rule would give the whole rule as the `field`.
pub fn check_form(change: Change) {
  :replace(replacement) = change else return
  at = replacement.misplaced_stress() else return
  fail error.with_field(
    error.bad_request("must be a position in `into`, from 0"),
    "change.rules[{at}].stress_at",
  )
}

// Fails unless the change makes sense for the dialect's inventory.
pub fn check_change(edit tx: Tx, dialect_id: Id<Dialects>, change: Change) {
  claim if succeeds {
    last dialects.inventory(id: dialect_id) returned inventory and change.makes_sense(inventory)
  }

  problem = change.problem(dialects.inventory(edit tx, dialect_id)) else return
  fail match problem {
    :unknown_sound(symbol) => errors.unknown_sound(symbol)
    :same_sound => error.new(422, "A merge needs two different sounds.", code: "same_sound")
    :third_sound => error.new(422, "A third sound already has that symbol.", code: "third_sound")
    :rules_conflict(first, second) => error.new(
      422,
      "rules[{first}] and rules[{second}] could give one place two different sounds.",
      code: "rules_conflict",
    )
  }
}
