// Refusals that name a symbol. An error's own message is logged, so it can't hold a caller's text.
import error { Error }
import json
import server/http
import ./phones { Symbol }

pub fn unknown_sound(symbol: Symbol) -> Error {
  error.with_sentence(
    error.new(422, code: "unknown_sound"),
    `The dialect's inventory has no sound "{symbol}".`,
    [("symbol", "{symbol}")],
  )
}

// Like `http.json_errors`, but sends an error's sentence if it has one.
pub fn respond(request: http.Request, e: Error) -> http.Response {
  (template, values) = e.sentence() else return http.json_errors(request, e)
  var sentence = template
  for (name, value) in values { sentence = sentence.replace("\{{name}}", value) }
  http.json(e.status, json.object().put("error", sentence).put("code", "{e.code}").finish())
}
