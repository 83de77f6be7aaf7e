// What the routes have in common: ids, pages of a list, quotas and errors.
import codec
import error
import json { Json }
import server/http
import ./scoring/terms { Sail }

// An id from the store starts with a count of all changes, which would give away the jury's work.
pub fn random_id() -> Text { codec.hex(Random.bytes(16)) }

pub type PageSize = Int where 1 <= it <= 200

// `from` is the `next` of the page before.
pub data Paging is http.Query { from: Text = "", limit: PageSize = 50 }

pub data Page<T> { items: List<T>, next: Text? }
pub Page<T: Json> is Json { writes_null = true }

// Fails unless there's room for `added` more beside the `count` that there are.
pub fn check_quota(count: Int, most: Int, added: Int = 1) {
  if count + added > most {
    fail error.conflict("There may be at most {most} of those.", code: "quota")
  }
}

// Gives the refusal a message that has the sail number in place of `{boat}`. Unlike an error's own
// message, that isn't logged, which matters since the boat may be one that a draft names.
pub fn about_boat(take refusal: error.Error, message: Literal, sail: Sail) -> error.Error {
  error.with_sentence(refusal, message, [("boat", sail)])
}

pub fn error_response(request: http.Request, failure: error.Error) -> http.Response {
  some((sentence, [("boat", sail)])) =
    failure.sentence() else return http.coded_errors(request, failure)
  message = sentence.replace(`{boat}`, sail)
  body = json.object().put("error", failure.client_code()).put("message", message)
  http.json(failure.status, body.finish())
}
