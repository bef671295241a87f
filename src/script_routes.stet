// The commission's shelf of scripts.
import error
import json { Json }
import server/http { Created, Reply, Request, Response, SignedIn, Staff }
import server/rules
import server/verbs { Verbs }
import ./errors
import ./script { Script }
import ./stored/state { database }

const house_script_id = "low-water"
const house_script: [u8] = embed "low_water.json"

pub fn add_routes(edit router: http.Router<Text>) {
  router.read("GET /scripts", list)
  router.read("GET /scripts/:id", show)

  // allow(mass-assignment): the commission writes the whole script
  router.with(http.Options { max_body: 1 << 20 }, group => group.write("POST /scripts", publish))
}

// The script that comes with the game is stored like any other, so a later release that edits its
// file can't change it under a production. Give an edited script a new id.
pub fn stock_shelf() {
  if database.state().scripts.has(house_script_id) { return }

  // allow(mass-assignment): this is our own file
  script = json.decode_strict<Script>(house_script)
  database.change(rules.no_caller(), (state, _) => state.scripts.insert(house_script_id, script))
}

data Listing is Json { id: Text, title: Text, logline: Text, scenes: Int, budget: Int }

fn Listing.of(id: Str, script: Script) -> Listing {
  Listing {
    id,
    title: script.title,
    logline: script.logline,
    scenes: script.scenes.size,
    budget: script.budget,
  }
}

data Shelf is Json { scripts: List<Listing>, next: Text? }
data Page is http.Query { from: Text = "" }

fn list(_: SignedIn<Text>, request: Request, wanted: Page) -> Shelf {
  database.read(request, state => {
    page = state.scripts.all().page(wanted.from, 50, (id, script) => Listing.of(id, script))
    Shelf { scripts: page.items, next: page.next }
  })
}

fn show(_: SignedIn<Text>, request: Request, id: Str) -> Script {
  database.read(request, state => error.found(state.scripts.get(id)))
}

fn publish(caller: Staff<Text>, request: Request, script: Script) -> Response {
  if script.flaw() is some(flaw) { return errors.against_rules("bad_script", flaw) }
  database.write(request, caller, (state, tx) => {
    id = tx.new_id()
    state.scripts.insert(id, script)
    Created(Listing.of(id, script)).respond()
  })
}
