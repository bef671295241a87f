// What this folder's tests share. They run the real server on a simulated network, disk and clock.
import json
import time
import server/scenarios { Reply, TestClient, anonymous, as_user, day, wait }
import ../main
import ../samples
import ../script { Percent, Script }

pub fn with_server(scenario: fn()) { with_day_seconds(86_400, scenario) }

// Short days keep a simulation's runs short, so that it can try more of them.
pub fn with_day_seconds(seconds: Int, scenario: fn()) {
  settings: List<Text> = [
    "COMMISSION_NAME=commission",
    "COMMISSION_PASSWORD=commission password",
    "DAY_SECONDS={seconds}",
  ]

  scenarios.run(main.main, settings: settings, scenario)
}

pub fn sign_up(name: Str) -> TestClient {
  as_user(name).with_login(anonymous().post("/join", "name={name}&password={name}+password", :form))
}

pub fn log_in(name: Str) -> TestClient {
  as_user(name)
    .with_login(anonymous().post("/login", "name={name}&password={name}+password", :form))
}

// Returns the id that the commission's new script is given.
pub fn publish(script: Script) -> Text {
  log_in("commission").post("/scripts", json.encode(script)).text_at("id")
}

// Returns the path of a new production.
pub fn start_production(trainee: TestClient, script_id: Str) -> Text {
  started = trainee.post("/productions", json.object().put("script", script_id).finish())
  "/productions/{started.text_at("id")}"
}

// Publishes the script with this chance of rain on average, and starts a production of it.
pub fn start_with_rain(trainee: TestClient, script: Script, rain_percent: Percent) -> Text {
  start_production(trainee, publish(samples.with_rain(script, rain_percent)))
}

// Sheets, schedules and boards are written as JSON, as a trainee would send them.
pub const day_off: Str = `{"scenes":[]}`

// For Low Water. Scene 14 is outdoors, and the others are indoors.
pub const quay_plan: Str = `{"call":"09:00","scenes":[14,3,6]}`

// For Low Water too. Its days are out of order on purpose.
pub const first_board = `
  {"days":[
    {"day":4,"plan":{"scenes":[10,16]}},
    {"day":1,"plan":{"call":"09:00","scenes":[14,3,6]},"fallback":{"scenes":[3,6,10]}},
    {"day":2,"plan":{"scenes":[4,9]}}
  ]}
  `

// With no fallback, that field is left out.
fn schedule_of(plan: Str, fallback: Str?) -> json.Writer {
  planned = json.object().raw("plan", plan)
  if fallback is some(sheet) { planned.raw("fallback", sheet) } else { planned }
}

pub fn entry(number: Int, plan: Str, fallback: Str? = none) -> Text {
  schedule_of(plan, fallback).put("day", number).finish()
}

pub fn board_of(entries: [Text]) -> Text { json.object().raw_list("days", entries).finish() }

pub fn post_plan(
  trainee: TestClient,
  path: Str,
  number: Int,
  plan: Str,
  fallback: Str? = none,
) -> Reply {
  trainee.put("{path}/days/{number}/schedule", schedule_of(plan, fallback).finish())
}

// A day of Short, in the field if it's dry and in the house if it rains.
pub fn post_field_day(trainee: TestClient, path: Str, number: Int) -> Reply {
  post_plan(trainee, path, number, `{"call":"09:00","scenes":[3]}`, `{"scenes":[1,5]}`)
}

pub fn post_from_board(trainee: TestClient, path: Str, number: Int) -> Reply {
  trainee.post("{path}/days/{number}/schedule/from-board", "")
}

// Posts each plan in turn, with a day off as its fallback, and waits for it to be shot.
pub fn play(trainee: TestClient, path: Str, plans: [Str]) {
  for plan in plans {
    tomorrow = trainee.get(path).int_at("tomorrow.day")
    expect post_plan(trainee, path, tomorrow, plan, day_off).status() == 200
    wait(day)
  }
}

// The field `name` of each item in the list at `path`, as JSON.
pub fn column(reply: Reply, path: Str, name: Str) -> Text {
  List.filled_by(reply.int_at("{path}.size"), at => reply.json_at("{path}.{at}.{name}")).join(" ")
}

// Several of those, one after another.
pub fn columns(reply: Reply, path: Str, names: [Str]) -> Text {
  names.map(name => column(reply, path, name)).join(" ").trim()
}

// A reported day's scenes and total, as in "3 6 for 8590".
pub fn gist(reply: Reply, path: Str) -> Text {
  "{column(reply, "{path}.scenes", "scene")} for {reply.int_at("{path}.costs.total")}".trim()
}

pub fn time_until(quote: Reply) -> Duration {
  (time.parse(quote.text_at("shoots_at")) else panic("that's a time")) - Clock.now()
}
