// The reply to a request that's well formed, but that the game's rules don't allow.
import json { Json }
import server/http { Response }

// The library's errors have this shape too. Theirs can't quote names from a script.
data Problem is Json { error: Text, message: Text, field: Text? }

pub fn respond(code: Str, message: Str, field: Text? = none) -> Response {
  http.json(422, json.encode(Problem { error: code, message, field }))
}
