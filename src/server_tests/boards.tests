// Saving a board, and reading its projection.
import random
import server/scenarios { Reply, day, power_loss, start, stored_rows, wait }
import ../samples { short }
import ./helpers {
  board_of, column, day_off, entry, first_board, gist, log_in, play, post_from_board, post_plan,
  quay_plan, sign_up, start_production, start_with_rain, with_server,
}

test "a board prices idle days ahead, and is only a draft" with scenarios {
  with_server(() => {
    ann = sign_up("ann")
    path = start_production(ann, "low-water")
    before = ann.get(path)
    saved = ann.put("{path}/board", first_board)
    expect saved.status() == 200 and ann.get("{path}/board").body == saved.body
    expect saved.int_at("days.size") == 20 and saved.json_at("problems") == "[]"
    expect column(saved, "days", "costs.total").starts_with("8170 7810 5000 14850 5000")
    expect saved.int_at("days.3.costs.cast_idle") == 5600
    expect column(saved, "cast", "actor") == `"mara" "tom" "iris" "finn" "edda" "okoro"`
    expect column(saved, "cast", "paid_days") == "4 3 0 0 4 4"
    expect saved.int_at("outcome.shooting.total") == 115_830
    expect saved.int_at("outcome.unshot_penalty") == 1_145_000
    expect saved.int_at("outcome.unshot_scenes.size") == 33
    expect saved.int_at("outcome.total") == 1_260_830

    wait(day * 2)
    briefing = ann.get(path)
    expect briefing.int_at("board.total") == 1_260_830 and not before.body.contains(`"board"`)
    expect briefing.int_at("spent") == 0 and briefing.int_at("days_shot") == 0
    for part in ["tomorrow", "forecast", "warnings"] {
      expect briefing.json_at(part) == before.json_at(part)
    }

    expect ann.delete("{path}/board").status() == 204 and ann.get(path).body == before.body
    expect ann.get("{path}/board").status() == 404
  })
}

test "a board is read by day, fit to send back, and a new one replaces it" with scenarios {
  with_server(() => {
    ann = sign_up("ann")
    path = start_production(ann, "low-water")
    saved = ann.put("{path}/board", first_board)
    expect column(saved, "board", "day") == "1 2 4"
    expect saved.json_at("board.1")
      == `{"day":2,"plan":{"call":"08:00","scenes":[4,9],"restore":[]}}`
    expect ann.put("{path}/board", `{"days":` + saved.json_at("board") + "}").body == saved.body

    emptied = ann.put("{path}/board", board_of([]))
    expect emptied.json_at("board") == "[]" and emptied.int_at("outcome.total") == 1_555_000
    expect ann.get("{path}/board").body == emptied.body
  })
}

test "a refusal keeps the old board, and so does a restart" with scenarios {
  with_server(() => {
    ann = sign_up("ann")
    path = start_production(ann, "low-water")
    expect ann.get("{path}/board").status() == 404 and ann.delete("{path}/board").status() == 204
    expect post_from_board(ann, path, 1).status() == 404

    saved = ann.put("{path}/board", first_board)
    for days in [[0], [21], [2, 2], [3, -1], List.filled_by(21, at => at % 20 + 1)] {
      refused = ann.put("{path}/board", board_of(days.map(number => entry(number, day_off))))
      expect refused.status() == 422 and refused.text_at("error") == "bad_day"
    }

    for rain in ["0", "21", "3,-1"] {
      for refused in [
        ann.get("{path}/board?rain={rain}"),
        ann.put("{path}/board?rain={rain}", board_of([])),
      ] {
        expect refused.status() == 422 and refused.text_at("error") == "bad_day"
      }
    }

    expect ann.put("{path}/board", board_of([entry(1, `{"call":"03:00","scenes":[3]}`)])).status()
      == 400
    expect ann.get("{path}/board?rain=3,x").status() == 400
    expect ann.get("{path}/board").body == saved.body
    power_loss()
    start([])
    expect ann.get("{path}/board").body == saved.body

    expect ann.delete(path).status() == 204 and ann.get("{path}/board").status() == 404
    expect stored_rows("productions").is_empty()
  })
}

test "a board lists every problem, in the words that posting would get" with scenarios {
  with_server(() => {
    ann = sign_up("ann")
    path = start_production(ann, "low-water")
    saved = ann.put("{path}/board", board_of([
      entry(1, `{"call":"19:00","scenes":[12]}`),
      entry(2, `{"scenes":[3,6]}`),
      entry(3, `{"scenes":[7,3,37,6]}`),
    ]))

    expect saved.status() == 200 and saved.text_at("days.0.wrap") == "23:31"
    expect column(saved, "problems", "day") == "2 2 3 3"
    expect column(saved, "problems", "scene") == "3 6 7 37"
    expect column(saved, "problems", "error")
      == `"too_little_rest" "too_little_rest" "actor_away" "not_changed_yet"`
    expect gist(saved, "days.1") == "for 5000" and gist(saved, "days.2") == "3 6 for 8590"
    expect saved.int_at("outcome.total") == 1_441_280
    expect ann.get(path).json_at("board.problems") == saved.json_at("problems")

    expect post_plan(ann, path, 1, `{"call":"19:00","scenes":[12]}`).status() == 200
    wait(day)
    expect post_plan(ann, path, 2, `{"scenes":[3]}`).text_at("message")
      == saved.text_at("problems.0.message")
  })
}

test "a board adds no restoration, and a posted day takes the place of its entry" with scenarios {
  with_server(() => {
    ann = sign_up("ann")
    path = start_production(ann, "low-water")
    shave = entry(1, `{"scenes":[17]}`)
    bare = ann.put("{path}/board", board_of([shave, entry(2, `{"scenes":[4,28]}`)]))
    expect column(bare, "problems", "error") == `"needs_restoring"`
    expect bare.int_at("problems.0.scene") == 4 and gist(bare, "days.1") == "28 for 6990"

    restored =
      ann.put("{path}/board", board_of([shave, entry(2, `{"scenes":[4,28],"restore":["shave"]}`)]))
    expect restored.json_at("problems") == "[]" and gist(restored, "days.1") == "4 28 for 11040"

    expect post_plan(ann, path, 1, `{"scenes":[3]}`).status() == 200
    read = ann.get("{path}/board")
    expect gist(read, "days.0") == "3 for 6490" and gist(read, "days.1") == "4 for 7810"
    expect read.json_at("days.1.restored") == "[]" and read.json_at("board.0.plan.scenes") == "[17]"
    expect column(read, "problems", "error") == `"not_changed_yet"`
    expect read.int_at("problems.0.scene") == 28
  })
}

test "in rain, a fallback borrows a later day's scene" with scenarios {
  with_server(() => {
    ann = sign_up("ann")
    path = start_production(ann, "low-water")
    dry = ann.put("{path}/board", first_board)
    wet = ann.get("{path}/board?rain=1")
    expect gist(wet, "days.0") == "3 6 10 for 8110" and gist(wet, "days.3") == "16 for 12750"
    expect wet.json_at("problems") == "[]" and wet.json_at("outcome.unshot_scenes").contains(",14,")
    expect wet.int_at("cast.5.paid_days") == 1 and wet.int_at("outcome.total") == 1_291_170

    expect ann.put("{path}/board?rain=1", first_board).body == wet.body
    expect ann.get("{path}/board?rain=").body == dry.body
    expect column(ann.get("{path}/board?rain=4,2,4"), "days", "weather")
      .starts_with(`"dry" "rain" "dry" "rain" "dry"`)
  })
}

test "the briefing shows what last night's rain has cost the board" with scenarios {
  with_server(() => {
    ann = sign_up("ann")
    path = start_with_rain(ann, short(), 100)
    changes = `{"call":"17:00","scenes":[5,4]}`
    board = board_of([entry(1, changes), entry(3, `{"scenes":[7]}`)])
    expect ann.put("{path}/board", board).status() == 200
    expect ann.get(path).json_at("board.unshot_scenes") == "[1,2,3,6,8]"
    expect ann.get(path).json_at("board.problems") == "[]"

    play(ann, path, [changes])
    briefing = ann.get(path)
    expect briefing.json_at("board.unshot_scenes") == "[1,2,3,4,5,6,7,8]"
    expect column(briefing, "board.problems", "error") == `"not_changed_yet"`
    expect briefing.int_at("board.total") == 20 * 1000 + 45 * 500
  })
}

const two_scenes = `
  {
    "title": "Two", "logline": "Two scenes.", "budget": 5000,
    "rates": {"crew_day": 1000, "overtime_quarter_hour": 50, "km": 2, "unshot_eighth": 500},
    "season": {"sunrise": "07:00", "sunset": "18:00", "drift_minutes": 0, "rain_percent": 0},
    "actors": [{"id": "al", "name": "Al", "day_rate": 200}],
    "places": [{"id": "hall", "name": "Hall", "is_indoors": true, "east_km": 0, "north_km": 0}],
    "scenes": [
      {"number": 1, "place": "hall", "light": "any", "cast": ["al"], "eighths": 8, "minutes": 60, "action": "In."},
      {"number": 2, "place": "hall", "light": "any", "cast": ["al"], "eighths": 8, "minutes": 60, "action": "Out."}
    ]
  }
  `

test "a projection ends with the last scene, and is then the final account" with scenarios {
  with_server(() => {
    ann = sign_up("ann")
    path = start_production(ann, log_in("commission").post("/scripts", two_scenes).text_at("id"))
    board = board_of([
      entry(1, `{"scenes":[1]}`),
      entry(3, `{"scenes":[2]}`),
      entry(5, `{"scenes":[99]}`),
    ])
    saved = ann.put("{path}/board", board)
    expect column(saved, "days", "costs.total") == "1200 1000 1400"
    expect saved.json_at("problems") == "[]" and saved.int_at("cast.0.paid_days") == 3
    expect ["total", "under_budget", "last_day"].map(name => saved.int_at("outcome.{name}"))
      == [3600, 1400, 3]

    for number in 1..=3 {
      expect post_from_board(ann, path, number).status() == 200
      wait(day)
    }

    expect ann.get(path).json_at("forecast") == saved.json_at("outcome")
    expect ann.get("{path}/days").json_at("days") == saved.json_at("days")
    expect ann.get("{path}/cast").json_at("cast") == saved.json_at("cast")

    ended = ann.get("{path}/board")
    expect ended.json_at("outcome") == saved.json_at("outcome")
    expect ended.json_at("days") == "[]" and ended.json_at("board") == "[]"
    expect ann.get(path).int_at("board.total") == 3600
    expect ann.get("{path}/board?rain=4").text_at("error") == "bad_day"
    for refused in [ann.put("{path}/board", board), post_from_board(ann, path, 4)] {
      expect refused.status() == 409 and refused.text_at("error") == "ended"
    }

    expect ann.delete("{path}/board").status() == 204
  })
}

fn is_unknown_name(reply: Reply, name: Str) -> Bool {
  reply.status() == 400
    and reply.text_at("error") == "unknown_name"
    and reply.text_at("field") == name
}

test "a mistyped ?rain= is refused, and saves nothing" with scenarios {
  with_server(() => {
    ann = sign_up("ann")
    path = start_production(ann, "low-water")
    saved = ann.put("{path}/board", board_of([entry(1, quay_plan)]))
    expect gist(ann.get("{path}/board?rain=1"), "days.0") == "3 6 for 7190"
    expect gist(ann.get("{path}/board?rain="), "days.0") == "14 3 6 for 8170"
    for (query, name) in [("Rain=1", "Rain"), ("rain=1&x=1", "x"), ("rain[]=1", "rain[]")] {
      expect is_unknown_name(ann.get("{path}/board?{query}"), name)
    }

    refused = ann.put("{path}/board?rian=1", board_of([]))
    expect is_unknown_name(refused, "rian") and ann.get("{path}/board").body == saved.body
    expect refused.body == ann.put("{path}/board", `{"days":[],"rian":1}`).body
  })
}

test "a board's query is obeyed or refused, and no part of it is ignored" (seed: u32)
    with scenarios {
  with_server(() => {
    var rng = random.new(seed)
    ann = sign_up("ann")
    path = start_production(ann, "low-water")
    saved = ann.put("{path}/board", first_board)
    for _ in 0..20 {
      // It's "rain" with up to two slips, and any of its letters may be escaped.
      var name = copy "rain".bytes
      for _ in 0..rng.below(3) {
        at = rng.below(name.size)
        if rng.chance(0.5) { _ = name.remove(at) }
        if rng.chance(0.7) { name.insert(at, "rainRN[]._ &=".bytes[rng.below(13)]) }
      }

      spelled = name
        .map(byte => if byte.is_letter() and rng.chance(0.8) {
          "{Char(byte)}"
        } else {
          "%{byte.hex(2)}"
        })
        .join("")
      if name == "rain".bytes {
        expect ann.get("{path}/board?{spelled}=1").text_at("days.0.weather") == "rain"
        continue
      }

      queries = [
        "{spelled}=1",
        "{spelled}",
        "rain=1&{spelled}=",
        "{spelled}=2&rain=1",
        "rain=x&{spelled}=1",
      ]
      target = "{path}/board?{queries[rng.below(queries.size)]}"
      for reply in [ann.get(target), ann.put(target, board_of([]))] {
        expect is_unknown_name(reply, name.utf8_lossy())
      }
    }

    expect ann.get("{path}/board").body == saved.body
  })
}

test "a query's names are checked first, then the board, and then the days of rain" with scenarios {
  with_server(() => {
    ann = sign_up("ann")
    path = start_production(ann, "low-water")
    expect post_from_board(ann, path, 2).status() == 404
    expect ann.get("{path}/board?rain=21").status() == 404
    expect is_unknown_name(ann.get("{path}/board?Rain=1"), "Rain")

    for (board, field) in [(board_of([entry(0, day_off)]), "days"), (board_of([]), "rain")] {
      refused = ann.put("{path}/board?rain=21", board)
      expect (refused.status(), refused.text_at("error"), refused.text_at("field"))
        == (422, "bad_day", field)
    }

    expect ann.get("{path}/board").status() == 404
  })
}
