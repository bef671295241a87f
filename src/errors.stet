// The error replies that several routes share.
import error
import json { Json }
import server/http { Response }

pub fn ended() -> error.Error { error.conflict("this production has ended", code: "ended") }

pub fn no_board() -> error.Error { error.not_found("this production has no board") }

// The library's errors have this shape too. Theirs can't quote names from a script.
data ErrorBody is Json { error: Text, message: Text, field: Text? }

// The 422 for a request that's well formed, but that the game's rules don't allow.
pub fn against_rules(code: Str, message: Str, field: Text? = none) -> Response {
  http.json(422, json.encode(ErrorBody { error: code, message, field }))
}
