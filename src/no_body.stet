// The input of a route that takes no body. One that it ignored might have been meant to change what
// the request does.
import error
import json
import server/http

pub type NoBody {}

pub NoBody is http.Input {
  source = :body
  fn read(request: http.Request, _name: Str) -> NoBody {
    if not says_nothing(request.any_sent().body()) {
      fail error.bad_request("this route takes no body")
    }

    NoBody {}
  }
}

// Some clients always send JSON, so an empty object is as good as no body.
fn says_nothing(body: [u8]) -> Bool {
  text = body.utf8() else return false
  text == ""
    or (json.try_decode<Map<Text, json.RawJson>>(text) is some(fields) and fields.is_empty())
}
