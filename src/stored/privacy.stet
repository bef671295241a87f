// Proves that what a trainee can look up doesn't depend on anyone else's productions. Nothing calls
// this code. It covers the routes because they can only get at productions through access.stet.
import error
import server/private_rows { Private }
import ./access { Viewer }
import ../production { Production }
import ./state { State }

type Lookup = found(Production) | refused(error.Error)

fn look_up(state: State, viewer: Viewer, id: Str) -> Lookup {
  :found(access.production(state, viewer, id) catch refusal { return :refused(refusal) })
}

// Starting, changing or abandoning another trainee's production makes no difference to which ones
// the viewer has, or to what they get for any id, even if that's a refusal.
pub fn others_make_no_difference(
  edit state: State,
  viewer: Viewer,
  asked_id: Text,
  trainee: Text,
  id: Text,
  secret: Private<Production>?,
) -> ProofOnly<Bool> fails nothing {
  claim result

  if trainee == viewer.trainee() { return proof_only(true) }

  (lookup, was_listed) = (look_up(state, viewer, asked_id), access.ids(state, viewer).has(asked_id))
  if secret is some(stored) {
    state.productions.put((trainee, id), stored)
  } else {
    state.productions.remove((trainee, id))
  }

  (lookup_now, is_listed) =
    (look_up(state, viewer, asked_id), access.ids(state, viewer).has(asked_id))
  proof_only(identical(lookup, lookup_now) and was_listed == is_listed)
}
