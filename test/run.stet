// Runs the built server on real sockets, files and time: the largest script that the limits allow
// is projected on the largest board and shot in one night, and the day outlasts a kill.
import exec
import json { Json }
import settings
import tasks
import web

data Login is Json { name: Text, password: Text }
data Session is Json { token: Text }
data Made is Json { id: Text }
data Total is Json { total: Int }
data Day is Json { costs: Total }
data Quote is Json { if_dry: Day, if_rain: Day }
data Skip is Json { error: Text }
data Projection is Json { problems: List<Skip>, refusals: List<Skip>, outcome: Total }
data Briefing is Json { status: Text, days_shot: Int, spent: Int, forecast: Total }

// Starts the server, and waits until it says that it's ready.
fn start() -> exec.Child {
  program = settings.program("PROGRAM") else panic("PROGRAM isn't set")
  options = exec.Start {
    output: :pipe,
    error: :inherit,
    overrides: exec.any_environment(),
    settings: [
      exec.EnvVar { name: "DAY_SECONDS", value: "1" },
      exec.EnvVar { name: "COMMISSION_NAME", value: "commission" },
      exec.EnvVar { name: "COMMISSION_PASSWORD", value: "a long password" },
    ],
  }

  :started(server) = exec.start(program, options) else panic("the server didn't start")
  if Exec.stream(server, :output)?.next() is none { panic("the server didn't start") }
  server
}

fn label(number: Int) -> Text { number.zero_pad(40) }

fn list_of(count: Size, item: fn(Int) -> Text) -> Text {
  "[{List.filled_by(count, item).join(",")}]"
}

// Every actor is in every scene, and each of the last twenty scenes changes one of them.
fn largest_script(outdoor_place: Int? = none) -> Text {
  words = json.quote("w".repeat(400))
  cast = list_of(30, at => json.quote(label(at)))
  actors = list_of(30, at => """
    \{"id":"{label(at)}","name":{words},"day_rate":1000000}
    """)
  places = list_of(40, at => """
    \{"id":"{label(at)}","name":{words},"is_indoors":{outdoor_place != at},"east_km":0,"north_km":0}
    """)
  changes = list_of(20, at => """
    \{"id":"{label(at)}","scene":{101 + at},"subject":\{"actor":"{label(at)}"},"what":{words},
      "restore_cost":1000000}
    """)
  scenes = list_of(120, at => """
    \{"number":{at + 1},"place":"{label(at % 40)}","light":"any","cast":{cast},"eighths":160,
      "minutes":7,"action":{words}}
    """)

  """
    \{"title":{words},"logline":{words},"budget":1000000000,
      "rates":\{"crew_day":1000000,"overtime_quarter_hour":1000000,"km":1,"unshot_eighth":1000000},
      "season":\{"sunrise":"07:00","sunset":"18:00","drift_minutes":3,"rain_percent":50},
      "actors":{actors},"places":{places},"changes":{changes},"scenes":{scenes}}
    """
}

// Every sheet lists as many scenes and restorations as it may.
fn largest_board(scene_at: fn(Int) -> Int) -> Text {
  scenes = list_of(120, at => "{scene_at(at)}")
  sheet = """
    \{"scenes":{scenes},"restore":{list_of(20, at => json.quote(label(at)))}}
    """
  days = list_of(20, at => """
    \{"day":{at + 1},"plan":{sheet},"fallback":{sheet}}
    """)
  `{"days":` + days + "}"
}

fn save_board(api: web.Client, id: Str, take board: Text) -> Projection {
  put = web.Request { method: "PUT", body: :json(board) }
  api.request("/productions/{id}/board", put).parse_json<Projection>()
}

// Rain takes scenes 31, 71 and 111, and the nine that wait for scene 111's change. The other 108
// cost the crew, thirty actors and eleven quarters of overtime.
fn check_rain_with_no_fallback(api: web.Client, schedule: Str) {
  script = api.post_json<Made>("/scripts", largest_script(outdoor_place: 30))
  id = api.post_json<Made>("/productions", json.object().put("script", script.id).finish()).id
  put = web.Request { method: "PUT", body: :json(schedule) }
  quote = api.request("/productions/{id}/days/1/schedule", put).parse_json<Quote>()
  if quote.if_rain.costs.total != 42_000_000 { panic("the quote for rain is wrong") }
}

fn main() {
  url = settings.url("URL") else panic("URL isn't set")
  var api = web.Client { site: web.site(url) }, server = start()
  session = api.post_json<Session>("/login", json.encode(Login {
    name: "commission",
    password: "a long password",
  }))

  api.auth = web.bearer_from_secret(copy session.token, url)

  script = api.post_json<Made>("/scripts", largest_script())
  id = api.post_json<Made>("/productions", json.object().put("script", script.id).finish()).id
  if api.get_json<Briefing>("/productions/{id}").forecast.total <= 0 {
    panic("there's no forecast")
  }

  // The last scene waits for nineteen changes, so this has the most problems that a board can.
  stuck = save_board(api, id, largest_board(_ => 120))
  if stuck.problems.size != 20 * 120 { panic("a problem is missing") }
  if stuck.refusals.size != 20 { panic("a refusal is missing") }

  projected = save_board(api, id, largest_board(at => at + 1))
  if projected.outcome.total != 47_000_000 { panic("the projection is wrong") }
  if not projected.refusals.is_empty() { panic("a day that can be posted is refused") }

  // Fourteen hours: the crew, thirty actors and sixteen quarters of overtime.
  schedule: Text = `{"plan":{"scenes":` + list_of(120, at => "{at + 1}") + "}}"
  put = web.Request { method: "PUT", body: :json(schedule) }
  quote = api.request("/productions/{id}/days/1/schedule", put).parse_json<Quote>()
  if quote.if_dry.costs.total != 47_000_000 { panic("the quote is wrong") }

  _ = exec.stop(server, :kill, 0s)
  server = start()
  for _ in 0..100 {
    if api.get_json<Briefing>("/productions/{id}").days_shot > 0 { break }
    _ = tasks.sleep(200ms)
  }

  wrapped = Briefing {
    status: "wrapped",
    days_shot: 1,
    spent: 47_000_000,
    forecast: quote.if_dry.costs,
  }

  if api.get_json<Briefing>("/productions/{id}") != wrapped {
    panic("the day wasn't shot as quoted")
  }

  if api.get_json<Projection>("/productions/{id}/board") != projected {
    panic("the board didn't outlast the kill")
  }

  _ = api.get_json<json.RawJson>("/productions/{id}/days")
  _ = api.get_json<json.RawJson>("/productions/{id}/cast")
  check_rain_with_no_fallback(api, schedule)
  if exec.stop(server, :term, 10s) is not :exited(0) { panic("the server didn't stop cleanly") }
}
