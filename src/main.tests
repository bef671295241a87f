// These tests run the real server on a simulated network, disk and clock.
import json
import server/access_test { Customer }
import server/request_search
import server/scenarios { TestClient, anonymous, as_user, day, kill, start, wait }
import server/two_worlds
import ./samples

fn with_server(scenario: fn()) {
  settings = ["COMMISSION_NAME=commission", "COMMISSION_PASSWORD=commission password"]
  scenarios.run(main, settings: settings, scenario)
}

fn sign_up(name: Str) -> TestClient {
  as_user(name).with_login(anonymous().post("/join", "name={name}&password={name}+password", :form))
}

fn log_in(name: Str) -> TestClient {
  as_user(name)
    .with_login(anonymous().post("/login", "name={name}&password={name}+password", :form))
}

// Returns the path of a new production.
fn start_production(trainee: TestClient, script: Str) -> Text {
  started = trainee.post("/productions", json.object().put("script", script).finish())
  "/productions/{started.text_at("id")}"
}

test "only the commission publishes a script, and only a sound one" with scenarios {
  with_server(() => {
    commission = log_in("commission")
    expect sign_up("ann").post("/scripts", samples.short_json).status() == 403
    expect commission.post("/scripts", samples.short_json).int_at("scenes") == 8

    refused = commission.post("/scripts", samples.short_json.replace(`"id": "bo"`, `"id": "al"`))
    expect refused.status() == 422 and refused.text_at("message") == "Two actors are called al."

    sunless = commission.post("/scripts", samples.short_json.replace("18:00", "08:00"))
    expect sunless.status() == 400 and sunless.text_at("field") == "season.sunset"
  })
}

test "trainees can read the game's own script, which is stocked once" with scenarios {
  with_server(() => {
    ann = sign_up("ann")
    kill()
    start([])
    expect ann.get("/scripts").int_at("scripts.size") == 1
    expect ann.get("/scripts").text_at("scripts.0.title") == "Low Water"
    expect ann.get("/scripts/low-water").int_at("scenes.size") == 40
    expect ann.get("/scripts/high-water").status() == 404
    expect anonymous().get("/scripts/low-water").status() == 401
  })
}

test "a trainee starts a production, reads its first briefing and abandons it" with scenarios {
  with_server(() => {
    ann = sign_up("ann")
    expect ann.post("/productions", `{"script":"high-water"}`).status() == 404

    path = start_production(ann, "low-water")
    briefing = ann.get(path)
    expect briefing.text_at("status") == "shooting" and briefing.int_at("spent") == 0
    expect briefing.text_at("progress.pages_left") == "72 6/8"
    expect briefing.int_at("tomorrow.day") == 1 and briefing.int_at("tomorrow.outlook.size") == 3
    expect briefing.json_at("tomorrow.outlook.1.light.day") == `{"from":"06:52","to":"18:38"}`
    expect ann.get("/productions").text_at("productions.0.title") == "Low Water"

    expect ann.delete(path).status() == 204
    expect ann.get(path).status() == 404
  })
}

fn set_up_customer(name: Str) -> Customer {
  (owner, spare, commission) = (sign_up(name), log_in(name), log_in("commission"))
  _ = start_production(owner, commission.post("/scripts", samples.short_json).text_at("id"))
  Customer {
    people: [owner],
    staff: [commission],
    staff_only: ["POST /scripts"],
    leavers: [(spare, spare.new_request("POST", "/logout", ""))],
  }
}

test "each route keeps trainees apart" with scenarios {
  set_time_limit(5m)
  access_test.run(with_server, set_up_customer, [
    :shared("GET /scripts/*"),
    :shared_input("POST /productions", "script"),
  ])
}

// This sends thousands of generated requests, and fails if one breaks a rule in state.stet, causes
// a panic or gets a 500.
test "no sequence of requests breaks a rule" (seed: request_search.Seed) with scenarios {
  request_search.run(with_server, seed, set_up_customer)
}

test "nobody else can tell that Ann has a production" with scenarios {
  two_worlds.run(with_server, worlds => {
    (ann, bo) = (sign_up("ann"), sign_up("bo"))
    _ = worlds.secretly(
      owner: ann,
      outsiders: [bo, anonymous()],
      () => ann.post("/productions", `{"script":"low-water"}`),
    )
  })
}

test "an old session needs the password to delete the account" with scenarios {
  with_server(() => {
    ann = sign_up("ann")
    wait(day)
    expect ann.delete("/me").status() == 403
    expect ann.call("DELETE", "/me", `{"password":"ann password"}`).status() == 204
  })
}
