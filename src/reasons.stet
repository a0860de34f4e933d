// Why an admin changed a scheme, or withdrew or restored an event.
import json { Json }
import server/http

pub type Reason = Text where 1 <= it.char_count() <= 500, "must have 1 to 500 characters"

pub data Explanation { reason: Reason? }
pub Explanation is Json

// Returns the reason in a body that may be left out. Any other body gets 400.
//
// A handler takes its one body twice for this. A plain Explanation would be read before the handler
// ran, and a request with no body would get 400. So `body` shows whether one was sent, and only
// then is `explanation` read, with the library's usual checks and messages.
pub fn given(body: http.Body, explanation: http.Later<Explanation>) -> Reason? {
  if body.bytes.is_empty() { none } else { explanation.read().reason }
}
