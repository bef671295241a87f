// Starting, ending and abandoning productions.
import server/scenarios
import ../samples { short }
import ./helpers {
  day_off, play, post_field_day, sign_up, start_production, start_with_rain, with_server,
}

test "a trainee starts a production, reads its first briefing and abandons it" with scenarios {
  with_server(() => {
    ann = sign_up("ann")
    expect ann.post("/productions", `{"script":"high-water"}`).status() == 404

    path = start_production(ann, "low-water")
    briefing = ann.get(path)
    expect briefing.text_at("status") == "shooting" and briefing.int_at("spent") == 0
    expect briefing.text_at("progress.pages_left") == "72 6/8"
    expect briefing.int_at("tomorrow.day") == 1 and briefing.int_at("tomorrow.outlook.size") == 3
    expect briefing.json_at("tomorrow.outlook.1.light.day") == `{"from":"06:52","to":"18:38"}`
    expect ann.get("/productions").text_at("productions.0.title") == "Low Water"

    expect ann.delete(path).status() == 204
    expect ann.get(path).status() == 404
  })
}

test "one trainee's productions don't count against another's hundred" with scenarios {
  with_server(() => {
    ann = sign_up("ann")
    paths = List.filled_by(100, _ => start_production(ann, "low-water"))
    expect ann.post("/productions", `{"script":"low-water"}`).status() == 409
    expect sign_up("bo").post("/productions", `{"script":"low-water"}`).status() == 201

    listed = ann.get("/productions")
    expect List.filled_by(100, at => "/productions/{listed.text_at("productions.{at}.id")}")
      == paths
    expect ann.delete(paths[0]).status() == 204
    expect ann.post("/productions", `{"script":"low-water"}`).status() == 201
  })
}

const whole_short = [
  `{"call":"08:00","scenes":[1,2,3,8]}`,
  `{"call":"17:00","scenes":[5,4]}`,
  day_off,
  `{"call":"05:30","scenes":[6,7]}`,
]

test "a production wraps with its last scene, and takes no more schedules" with scenarios {
  with_server(() => {
    ann = sign_up("ann")
    path = start_with_rain(ann, short(), 0)
    play(ann, path, whole_short)

    // That's four days of the crew, Al and Bo, one of Cy, 70 km and two quarters of overtime.
    briefing = ann.get(path)
    expect briefing.text_at("status") == "wrapped"
      and briefing.text_at("progress.pages_left") == "0"
    expect briefing.int_at("spent") == 4 * 1110 + 1 + 70 * 2 + 2 * 50
    expect briefing.int_at("forecast.total") == briefing.int_at("spent")
    expect ann.get("{path}/cast").text_at("cast.0.chart") == "WWHW"
    expect post_field_day(ann, path, 5).text_at("error") == "ended"
  })
}

test "a production that's out of days says that it has ended" with scenarios {
  with_server(() => {
    ann = sign_up("ann")
    path = start_with_rain(ann, short(), 0)
    play(ann, path, List.filled(20, day_off))
    refused = post_field_day(ann, path, 21)
    expect refused.status() == 409 and refused.text_at("error") == "ended"
  })
}
