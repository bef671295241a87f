// The commission's shelf of scripts.
import json { Json }
import server/http { Created, Reply, Request, Response, Staff }
import server/verbs { Verbs }
import ./problem
import ./script { Script }
import ./state { database }

pub fn add_routes(edit router: http.Router<Text>) {
  // allow(mass-assignment): the commission writes the whole script
  router.with(http.Options { max_body: 1 << 20 }, group => group.write("POST /scripts", publish))
}

data Listing is Json { id: Text, title: Text, logline: Text, scenes: Int, budget: Int }

fn Listing.of(id: Str, script: Script) -> Listing {
  Listing {
    id,
    title: script.title,
    logline: script.logline,
    scenes: script.scenes.size,
    budget: script.budget,
  }
}

fn publish(caller: Staff<Text>, request: Request, script: Script) -> Response {
  if script.flaw() is some(flaw) { return problem.respond("bad_script", flaw) }
  database.write(request, caller, (state, tx) => {
    id = tx.new_id()
    state.scripts.insert(id, script)
    Created(Listing.of(id, script)).respond()
  })
}
