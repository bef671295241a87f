// Who may do what. A trainee may do anything with their own productions, and nobody else may see
// them, not even the commission.
import error
import server/http
import server/private_rows { Private, Reader }
import server/saved_state { Tx }
import ../production { Production }
import ./state { State }

// Who is asking. The field is private, so that handlers can't read a row themselves.
pub check Viewer { reader: Reader }

pub fn viewer_for(caller: http.SignedIn<Text>) -> Viewer {
  claim result.reader.owner == caller.id

  Viewer { reader: private_rows.read_as(caller.id) }
}

// Who a change is for, which a handler can't set.
pub fn writer_for(tx: Tx) -> Viewer {
  claim result.reader.owner == tx.user_id

  Viewer { reader: private_rows.read_as(tx.user_id) }
}

pub fn Viewer.trainee(self) -> Str { @reader.owner }

fn Viewer.key(self, id: Str) -> (Text, Text) { (@trainee(), id) }

// Returns none if the viewer may not see this production.
pub fn read_production(viewer: Viewer, stored: Private<Production>) -> Production? {
  claim if result is not none { stored.owner == viewer.reader.owner }

  stored.read(viewer.reader)
}

spec fn holds(state: State, viewer: Viewer, id: Str, game: Production) -> Bool {
  state.productions.row((viewer.reader.owner, id)) is some(stored)
    and stored.owner == viewer.reader.owner
    and identical(read_production(viewer, stored), some(game))
}

// Someone else's production gets 404, as if it didn't exist.
pub fn production(state: State, viewer: Viewer, id: Str) -> Production {
  claim if succeeds { holds(state, viewer, id, result) }

  stored = error.found(state.productions.get(viewer.key(id)))
  error.found(read_production(viewer, stored))
}

// The ids of the viewer's productions, oldest first.
pub fn ids(state: State, viewer: Viewer) -> List<Text> {
  claim every id: Text {
    result.has(id) == (state.productions.row((viewer.reader.owner, id)) is not none)
  }

  state.productions.all().under(viewer.trainee()).keys().map(((_, id)) => id)
}

pub fn add(edit state: State, viewer: Viewer, id: Str, take game: Production) {
  state.productions.insert(viewer.key(id), Private(viewer.trainee(), game))
}

pub fn save(edit state: State, viewer: Viewer, id: Str, take game: Production) {
  claim holds(state, viewer, id, old game)
  claim state.productions.differs_only_at(old state.productions, (viewer.reader.owner, id))

  state.productions.put(viewer.key(id), Private(viewer.trainee(), game))
}

pub fn remove(edit state: State, viewer: Viewer, id: Str) {
  _ = production(state, viewer, id)  // This fails unless it's the viewer's.
  state.productions.remove(viewer.key(id))
}
