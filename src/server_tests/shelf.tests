// Publishing and reading scripts.
import server/scenarios { anonymous, kill, start }
import ../samples
import ./helpers { column, log_in, sign_up, with_server }

test "only the commission publishes a script, and only a sound one" with scenarios {
  with_server(() => {
    commission = log_in("commission")
    expect sign_up("ann").post("/scripts", samples.short_json).status() == 403
    expect commission.post("/scripts", samples.short_json).int_at("scenes") == 8

    refused = commission.post("/scripts", samples.short_json.replace(`"id": "bo"`, `"id": "al"`))
    expect refused.status() == 422 and refused.text_at("message") == "Two actors are called al."

    sunless = commission.post("/scripts", samples.short_json.replace("18:00", "08:00"))
    expect sunless.status() == 400 and sunless.text_at("field") == "season.sunset"
  })
}

test "trainees can read the game's own script, which is stocked once" with scenarios {
  with_server(() => {
    ann = sign_up("ann")
    kill()
    start([])
    expect ann.get("/scripts").int_at("scripts.size") == 1
    expect ann.get("/scripts").text_at("scripts.0.title") == "Low Water"
    expect ann.get("/scripts/low-water").int_at("scenes.size") == 40
    expect ann.get("/scripts/high-water").status() == 404
    expect anonymous().get("/scripts/low-water").status() == 401
  })
}

test "the shelf has fifty scripts to a page" with scenarios {
  with_server(() => {
    commission = log_in("commission")
    published =
      List.filled_by(50, _ => commission.post("/scripts", samples.short_json).json_at("id"))
    first = commission.get("/scripts")
    expect first.int_at("scripts.size") == 50

    second = commission.get("/scripts?from={first.text_at("next").percent_encode()}")
    expect second.int_at("scripts.size") == 1 and not second.body.contains(`"next"`)
    listed = [first, second].map(page => column(page, "scripts", "id")).join(" ")
    expect published.all(id => listed.contains(id)) and listed.contains(`"low-water"`)
  })
}
