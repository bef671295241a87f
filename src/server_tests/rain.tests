// What rain does to a posted day, with a fallback and without one.
import server/scenarios { day, kill, start, wait }
import ../samples { low_water }
import ./helpers {
  board_of, column, columns, day_off, entry, gist, post_from_board, post_plan, quay_plan, sign_up,
  start_production, start_with_rain, with_server,
}

test "with no fallback, the indoor scenes go ahead in rain" with scenarios {
  with_server(() => {
    ann = sign_up("ann")
    path = start_production(ann, "low-water")
    quote = post_plan(ann, path, 1, quay_plan)
    expect quote.status() == 200
    expect gist(quote, "if_dry") == "14 3 6 for 8170" and gist(quote, "if_rain") == "3 6 for 7190"
    expect column(quote, "if_rain.scenes", "start") == `"09:06" "11:06"`
    expect column(quote, "if_rain.scenes", "end") == `"11:06" "14:21"`
    expect quote.text_at("if_rain.wrap") == "14:27"
    expect column(quote, "if_rain.wages", "actor") == `"mara" "okoro"`
    expect post_plan(ann, path, 1, quay_plan, "null").body == quote.body
  })
}

test "with no fallback and nothing indoors, rain brings a day off" with scenarios {
  with_server(() => {
    ann = sign_up("ann")
    quote = post_plan(ann, start_production(ann, "low-water"), 1, `{"call":"09:00","scenes":[14]}`)
    expect gist(quote, "if_dry") == "14 for 7440" and gist(quote, "if_rain") == "for 5000"
    expect not quote.json_at("if_rain").contains(`"call"`)
  })
}

test "with no fallback, rain doesn't move the call" with scenarios {
  with_server(() => {
    ann = sign_up("ann")
    path = start_production(ann, "low-water")
    quote = post_plan(ann, path, 1, `{"call":"12:00","scenes":[14,12]}`)
    expect gist(quote, "if_dry") == "14 12 for 10420" and gist(quote, "if_rain") == "12 for 9440"
    expect ["call", "scenes.0.start", "scenes.0.end", "wrap"].map(
      at => quote.text_at("if_rain.{at}")
    ) == ["12:00", "19:25", "23:25", "23:31"]
    expect quote.int_at("if_rain.costs.overtime") == 1750
  })
}

test "with no fallback, rain keeps just the restorations that the indoor scenes need"
    with scenarios {
  with_server(() => {
    ann = sign_up("ann")
    path = start_production(ann, "low-water")
    for at, plan in [day_off, `{"scenes":[17]}`] {
      expect post_plan(ann, path, at + 1, plan).status() == 200
      wait(day)
    }

    dropped = post_plan(ann, path, 3, `{"scenes":[8,3],"restore":["shave"]}`)
    expect gist(dropped, "if_dry") == "8 3 for 11180" and gist(dropped, "if_rain") == "3 for 6490"
    expect dropped.json_at("if_dry.restored") == `["shave"]`
    expect dropped.json_at("if_rain.restored") == "[]"

    kept = post_plan(ann, path, 3, `{"scenes":[8,4],"restore":["shave"]}`)
    expect gist(kept, "if_dry") == "8 4 for 11330" and gist(kept, "if_rain") == "4 for 10310"
    expect kept.json_at("if_rain.restored") == `["shave"]`
  })
}

test "when it really rains on a plan with no fallback, the night shoots its indoor scenes"
    with scenarios {
  with_server(() => {
    ann = sign_up("ann")
    path = start_with_rain(ann, low_water(), 100)
    quote = post_plan(ann, path, 1, quay_plan)
    kill()
    start([])
    wait(day)

    briefing = ann.get(path)
    expect briefing.json_at("last_day") == quote.json_at("if_rain")
    expect gist(briefing, "last_day") == "3 6 for 7190" and briefing.int_at("spent") == 7190
    expect briefing.json_at("progress.scenes_left").contains(",14,")
    cast = ann.get("{path}/cast")
    expect cast.text_at("cast.4.actor") == "edda" and cast.int_at("cast.4.paid_days") == 0
  })
}

test "an entry with no fallback is posted from the board, and gains none" with scenarios {
  with_server(() => {
    ann = sign_up("ann")
    path = start_production(ann, "low-water")
    saved = ann.put("{path}/board", board_of([entry(1, quay_plan)]))
    wet = ann.get("{path}/board?rain=1")
    expect saved.json_at("problems") == "[]"
    expect gist(wet, "days.0") == "3 6 for 7190"
      and columns(wet, "problems", ["day", "scene", "error"]) == `1 14 "outdoors_in_rain"`

    quote = post_from_board(ann, path, 1)
    expect quote.status() == 200 and quote.json_at("if_rain") == wet.json_at("days.0")
    expect ann.get("{path}/board").json_at("board")
      == `[{"day":1,"plan":{"call":"09:00","scenes":[14,3,6],"restore":[]}}]`
    expect ann.get("{path}/board").body == saved.body
    expect ann.get("{path}/board?rain=1").body == wet.body
    expect quote.body == post_plan(ann, path, 1, quay_plan).body
  })
}

test "a written fallback is taken as it is, and a plan has to fit a dry day" with scenarios {
  with_server(() => {
    ann = sign_up("ann")
    path = start_production(ann, "low-water")
    expect gist(post_plan(ann, path, 1, quay_plan, `{"scenes":[3,6,10]}`), "if_rain")
      == "3 6 10 for 8110"
    expect gist(post_plan(ann, path, 1, quay_plan, day_off), "if_rain") == "for 5000"

    for (refused, code, field) in [
      (post_plan(ann, path, 1, quay_plan, `{"scenes":[3,14]}`), "outdoors_in_rain", "fallback"),
      (post_plan(ann, path, 1, `{"scenes":[2,3]}`), "actor_away", "plan"),
    ] {
      expect (refused.status(), refused.text_at("error"), refused.text_at("field"))
        == (422, code, field)
    }
  })
}
