// A signed-in write refuses what it wouldn't read, since its sender may have meant something else
// by it, and most writes can't be undone.
import error
import json { Json }
import server/http { Request }

pub fn require_no_query(request: Request) {
  (_, query) = request.target().cut('?')
  error.check(query is none | some(""), "this request takes no query")
}

data Empty is Json {}

pub fn require_no_query_or_body(request: Request) {
  require_no_query(request)

  // If handlers took an `http.Body`, the tests that make up their own requests couldn't call them.
  body = request.any_sent().body()
  if body.is_empty() { return }
  _ = json.decode_strict<Empty>(body) catch _ {
    fail error.bad_request("this request takes no body, or just an empty object")
  }
}
