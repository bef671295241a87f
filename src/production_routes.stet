// Starting, reading and abandoning productions.
import error
import json { Json }
import server/http { Created, Reply, Request, Response, SignedIn }
import server/verbs { Verbs }
import ./stored/access
import ./briefing { Briefing, Summary }
import ./cast_report { CastReport }
import ./day_report { DayReport }
import ./production { Production }
import ./scene_dates { SceneDates }
import ./script { Script }
import ./stored/state { database }

pub fn add_routes(edit router: http.Router<Text>) {
  router.write("POST /productions", start)
  router.read("GET /productions", list)
  router.read("GET /productions/:id", show)
  router.read("GET /productions/:id/days", list_days)
  router.read("GET /productions/:id/cast", show_cast)
  router.read("GET /productions/:id/scenes", list_scenes)
  router.write("DELETE /productions/:id", abandon)
}

type ScriptId = Text where it.size <= 64
data NewProduction is Json { script: ScriptId }

fn start(caller: SignedIn<Text>, request: Request, new: NewProduction) -> Response {
  database.write(request, caller, (state, tx) => {
    script = state.scripts.get(new.script) else fail error.not_found("there's no such script")
    (id, game) = (tx.new_id(), Production(new.script, script))
    access.add(edit state, access.writer_for(tx), id, game)
    Created(Summary.of(id, script, game)).respond()
  })
}

data Productions is Json { productions: List<Summary> }

// A trainee's quota is small enough that this needs no pages.
fn list(caller: SignedIn<Text>, request: Request) -> Productions {
  database.read(request, state => {
    viewer = access.viewer_for(caller)
    productions = access.ids(state, viewer).map(id => {
      game = access.production(state, viewer, id)
      Summary.of(id, state.script_of(game), game)
    })

    Productions { productions }
  })
}

// Replies with a report on one of the caller's productions.
fn report<R: Owned + Copy>(
  caller: SignedIn<Text>,
  request: Request,
  id: Str,
  write_up: pure fn(Script, Production) -> R,
) -> R {
  database.read(request, state => {
    game = access.production(state, access.viewer_for(caller), id)
    write_up(state.script_of(game), game)
  })
}

fn show(caller: SignedIn<Text>, request: Request, id: Str) -> Briefing {
  report(caller, request, id, (script, game) => Briefing.of(id, script, game))
}

data Days is Json { days: List<DayReport> }

fn list_days(caller: SignedIn<Text>, request: Request, id: Str) -> Days {
  report(caller, request, id, (script, game) => {
    days = game.diary.days
    Days { days: List.filled_by(days.size, at => DayReport.at(script, days, at)) }
  })
}

fn show_cast(caller: SignedIn<Text>, request: Request, id: Str) -> CastReport {
  report(caller, request, id, (script, game) => CastReport.of(script, game.diary))
}

data ScenesLeft is Json { scenes: List<SceneDates> }

fn list_scenes(caller: SignedIn<Text>, request: Request, id: Str) -> ScenesLeft {
  report(caller, request, id, (script, game) => ScenesLeft {
    scenes: scene_dates.list(script, game.diary),
  })
}

fn abandon(caller: SignedIn<Text>, request: Request, id: Str) -> Response {
  database.write(request, caller, (state, tx) => {
    access.remove(edit state, access.writer_for(tx), id)
    http.empty(204)
  })
}
