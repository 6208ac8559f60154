// Refusals that several routes share, and how any is sent.
import error { Error }
import json
import server/http
import ./phones { Symbol, max_variants }

pub fn word_exists() -> Error {
  error.conflict("The dialect already has that word.", code: "word_exists")
}

pub fn locked() -> Error { error.conflict("That word is locked.", code: "locked") }

pub fn too_many() -> Error {
  error.conflict("A word may have {max_variants} pronunciations.", code: "too_many")
}

// An error's own message is logged, so the caller's symbol goes in a sentence beside it.
pub fn unknown_sound(symbol: Symbol) -> Error {
  error.with_sentence(
    error.new(422, code: "unknown_sound"),
    `The dialect's inventory has no sound "{symbol}".`,
    [("symbol", "{symbol}")],
  )
}

// Like `http.json_errors`, but sends an error's sentence if it has one.
pub fn respond(request: http.Request, e: Error) -> http.Response {
  (template, values) = e.sentence() else return http.json_errors(request, e)
  var sentence = template
  for (name, value) in values { sentence = sentence.replace("\{{name}}", value) }
  var body = json.object().put("error", sentence).put("code", "{e.code}")
  field = error.field_of(e)
  if not field.is_empty() { body = body.put("field", field) }
  http.json(e.status, body.finish())
}
