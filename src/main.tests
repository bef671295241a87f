// These tests run the real server on a simulated network, disk and clock.
import json
import random
import tasks
import server/scenarios { Reply, day, power_loss, start, stored_rows, wait }
import ./board_report { WrittenEntry }
import ./invented
import ./samples { low_water, short }
import ./server_tests/helpers {
  board_of, column, columns, day_off, entry, first_board, play, post_field_day, post_from_board,
  post_plan, quay_plan, gist, log_in, publish, sign_up, start_production, start_with_rain,
  time_until, with_day_seconds, with_server,
}
import ./script { Script }
import ./written_sheet { WrittenSheet }

test "a board prices idle days ahead, and is only a draft" with scenarios {
  with_server(() => {
    ann = sign_up("ann")
    path = start_production(ann, "low-water")
    before = ann.get(path)
    saved = ann.put("{path}/board", first_board)
    expect saved.status() == 200 and ann.get("{path}/board").body == saved.body
    expect saved.int_at("days.size") == 20 and saved.json_at("problems") == "[]"
    expect column(saved, "days", "costs.total").starts_with("8170 7810 5000 14850 5000")
    expect saved.int_at("days.3.costs.cast_idle") == 5600
    expect column(saved, "cast", "actor") == `"mara" "tom" "iris" "finn" "edda" "okoro"`
    expect column(saved, "cast", "paid_days") == "4 3 0 0 4 4"
    expect saved.int_at("outcome.shooting.total") == 115_830
    expect saved.int_at("outcome.unshot_penalty") == 1_145_000
    expect saved.int_at("outcome.unshot_scenes.size") == 33
    expect saved.int_at("outcome.total") == 1_260_830

    wait(day * 2)
    briefing = ann.get(path)
    expect briefing.int_at("board.total") == 1_260_830 and not before.body.contains(`"board"`)
    expect briefing.int_at("spent") == 0 and briefing.int_at("days_shot") == 0
    for part in ["tomorrow", "forecast", "warnings"] {
      expect briefing.json_at(part) == before.json_at(part)
    }

    expect ann.delete("{path}/board").status() == 204 and ann.get(path).body == before.body
    expect ann.get("{path}/board").status() == 404
  })
}

test "a board is read by day, fit to send back, and a new one replaces it" with scenarios {
  with_server(() => {
    ann = sign_up("ann")
    path = start_production(ann, "low-water")
    saved = ann.put("{path}/board", first_board)
    expect column(saved, "board", "day") == "1 2 4"
    expect saved.json_at("board.1")
      == `{"day":2,"plan":{"call":"08:00","scenes":[4,9],"restore":[]}}`
    expect ann.put("{path}/board", `{"days":` + saved.json_at("board") + "}").body == saved.body

    emptied = ann.put("{path}/board", board_of([]))
    expect emptied.json_at("board") == "[]" and emptied.int_at("outcome.total") == 1_555_000
    expect ann.get("{path}/board").body == emptied.body
  })
}

test "in rain, a fallback borrows a later day's scene" with scenarios {
  with_server(() => {
    ann = sign_up("ann")
    path = start_production(ann, "low-water")
    dry = ann.put("{path}/board", first_board)
    wet = ann.get("{path}/board?rain=1")
    expect gist(wet, "days.0") == "3 6 10 for 8110" and gist(wet, "days.3") == "16 for 12750"
    expect wet.json_at("problems") == "[]" and wet.json_at("outcome.unshot_scenes").contains(",14,")
    expect wet.int_at("cast.5.paid_days") == 1 and wet.int_at("outcome.total") == 1_291_170

    expect ann.put("{path}/board?rain=1", first_board).body == wet.body
    expect ann.get("{path}/board?rain=").body == dry.body
    expect column(ann.get("{path}/board?rain=4,2,4"), "days", "weather")
      .starts_with(`"dry" "rain" "dry" "rain" "dry"`)
  })
}

test "a board lists every problem, in the words that posting would get" with scenarios {
  with_server(() => {
    ann = sign_up("ann")
    path = start_production(ann, "low-water")
    saved = ann.put("{path}/board", board_of([
      entry(1, `{"call":"19:00","scenes":[12]}`),
      entry(2, `{"scenes":[3,6]}`),
      entry(3, `{"scenes":[7,3,37,6]}`),
    ]))

    expect saved.status() == 200 and saved.text_at("days.0.wrap") == "23:31"
    expect column(saved, "problems", "day") == "2 2 3 3"
    expect column(saved, "problems", "scene") == "3 6 7 37"
    expect column(saved, "problems", "error")
      == `"too_little_rest" "too_little_rest" "actor_away" "not_changed_yet"`
    expect gist(saved, "days.1") == "for 5000" and gist(saved, "days.2") == "3 6 for 8590"
    expect saved.int_at("outcome.total") == 1_441_280
    expect ann.get(path).json_at("board.problems") == saved.json_at("problems")

    expect post_plan(ann, path, 1, `{"call":"19:00","scenes":[12]}`).status() == 200
    wait(day)
    expect post_plan(ann, path, 2, `{"scenes":[3]}`).text_at("message")
      == saved.text_at("problems.0.message")
  })
}

test "a board adds no restoration, and a posted day takes the place of its entry" with scenarios {
  with_server(() => {
    ann = sign_up("ann")
    path = start_production(ann, "low-water")
    shave = entry(1, `{"scenes":[17]}`)
    bare = ann.put("{path}/board", board_of([shave, entry(2, `{"scenes":[4,28]}`)]))
    expect column(bare, "problems", "error") == `"needs_restoring"`
    expect bare.int_at("problems.0.scene") == 4 and gist(bare, "days.1") == "28 for 6990"

    restored =
      ann.put("{path}/board", board_of([shave, entry(2, `{"scenes":[4,28],"restore":["shave"]}`)]))
    expect restored.json_at("problems") == "[]" and gist(restored, "days.1") == "4 28 for 11040"

    expect post_plan(ann, path, 1, `{"scenes":[3]}`).status() == 200
    read = ann.get("{path}/board")
    expect gist(read, "days.0") == "3 for 6490" and gist(read, "days.1") == "4 for 7810"
    expect read.json_at("days.1.restored") == "[]" and read.json_at("board.0.plan.scenes") == "[17]"
    expect column(read, "problems", "error") == `"not_changed_yet"`
    expect read.int_at("problems.0.scene") == 28
  })
}

test "a refusal keeps the old board, and so does a restart" with scenarios {
  with_server(() => {
    ann = sign_up("ann")
    path = start_production(ann, "low-water")
    expect ann.get("{path}/board").status() == 404 and ann.delete("{path}/board").status() == 204
    expect post_from_board(ann, path, 1).status() == 404

    saved = ann.put("{path}/board", first_board)
    for days in [[0], [21], [2, 2], [3, -1], List.filled_by(21, at => at % 20 + 1)] {
      refused = ann.put("{path}/board", board_of(days.map(number => entry(number, day_off))))
      expect refused.status() == 422 and refused.text_at("error") == "bad_day"
    }

    for rain in ["0", "21", "3,-1"] {
      for refused in [
        ann.get("{path}/board?rain={rain}"),
        ann.put("{path}/board?rain={rain}", board_of([])),
      ] {
        expect refused.status() == 422 and refused.text_at("error") == "bad_day"
      }
    }

    expect ann.put("{path}/board", board_of([entry(1, `{"call":"03:00","scenes":[3]}`)])).status()
      == 400
    expect ann.get("{path}/board?rain=3,x").status() == 400
    expect ann.get("{path}/board").body == saved.body
    power_loss()
    start([])
    expect ann.get("{path}/board").body == saved.body

    expect ann.delete(path).status() == 204 and ann.get("{path}/board").status() == 404
    expect stored_rows("productions").is_empty()
  })
}

test "the briefing shows what last night's rain has cost the board" with scenarios {
  with_server(() => {
    ann = sign_up("ann")
    path = start_with_rain(ann, short(), 100)
    changes = `{"call":"17:00","scenes":[5,4]}`
    board = board_of([entry(1, changes), entry(3, `{"scenes":[7]}`)])
    expect ann.put("{path}/board", board).status() == 200
    expect ann.get(path).json_at("board.unshot_scenes") == "[1,2,3,6,8]"
    expect ann.get(path).json_at("board.problems") == "[]"

    play(ann, path, [changes])
    briefing = ann.get(path)
    expect briefing.json_at("board.unshot_scenes") == "[1,2,3,4,5,6,7,8]"
    expect column(briefing, "board.problems", "error") == `"not_changed_yet"`
    expect briefing.int_at("board.total") == 20 * 1000 + 45 * 500
  })
}

test "a day that's posted from the board is shot as projected, in either weather" with scenarios {
  with_server(() => {
    (rain_percent, query, total) = each((0, "", 1_260_830), (100, "?rain=1", 1_291_170))
    ann = sign_up("ann")
    path = start_with_rain(ann, low_water(), rain_percent)
    projected = ann.put("{path}/board{query}", first_board)
    expect post_from_board(ann, path, 1).status() == 200
    wait(day)

    expect ann.get(path).json_at("last_day") == projected.json_at("days.0")
    read = ann.get("{path}/board")
    expect column(read, "board", "day") == "2 4" and read.int_at("days.size") == 19
    expect read.int_at("outcome.total") == total and ann.get(path).int_at("board.total") == total
    expect ann.get("{path}/board?rain=1").text_at("error") == "bad_day"
    expect ann.put("{path}/board", first_board).text_at("error") == "bad_day"
  })
}

test "posting from the board drops what's shot or not needed, and skips nothing else"
    with scenarios {
  with_server(() => {
    ann = sign_up("ann")
    path = start_production(ann, "low-water")
    _ = ann.put("{path}/board", board_of([
      entry(1, `{"scenes":[3,6]}`),
      entry(2, `{"scenes":[6,4],"restore":["fire"]}`),
      entry(3, `{"scenes":[3,9,7]}`),
    ]))

    for number in [2, 0, 21] {
      early = post_from_board(ann, path, number)
      expect early.status() == 409 and early.text_at("error") == "not_tomorrow"
    }

    first = post_from_board(ann, path, 1)
    expect gist(first, "if_dry") == "3 6 for 7190" and gist(first, "if_rain") == "3 6 for 7190"
    wait(day)
    second = post_from_board(ann, path, 2)
    expect gist(second, "if_dry") == "4 for 7810" and second.json_at("if_dry.restored") == "[]"
    wait(day)

    refused = post_from_board(ann, path, 3)
    expect refused.status() == 422 and refused.text_at("error") == "actor_away"
    expect refused.body == post_plan(ann, path, 3, `{"scenes":[9,7]}`).body
    expect refused.text_at("message").starts_with("Scene 7")
      and not ann.get(path).contains("posted")
  })
}

test "an entry is quoted or refused just as its tidied sheets would be by hand" with scenarios {
  with_server(() => {
    ann = sign_up("ann")
    path = start_with_rain(ann, short(), 0)
    play(ann, path, [`{"scenes":[5]}`])
    (drafted, plan, fallback, status): (Text, Str, Str?, Int) = each(
      (
        entry(
          2,
          `{"scenes":[1,5,3,1],"restore":["fire","shave"]}`,
          `{"scenes":[5,1,1],"restore":["shave"]}`,
        ),
        `{"scenes":[1,3],"restore":["shave"]}`,
        `{"scenes":[1]}`,
        200,
      ),
      (entry(2, `{"scenes":[5],"restore":["shave"]}`), day_off, none, 200),
      (entry(2, `{"scenes":[99,1],"restore":["wig"]}`), `{"scenes":[99,1]}`, none, 422),
      (entry(2, `{"scenes":[2]}`), `{"scenes":[2]}`, none, 422),
      (entry(2, `{"scenes":[8]}`), `{"scenes":[8]}`, none, 200),
    )

    expect ann.put("{path}/board", board_of([drafted])).status() == 200
    reply = post_from_board(ann, path, 2)
    expect reply.status() == status
    expect reply.body == post_plan(ann, path, 2, plan, fallback).body
  })
}

test "changing the board leaves what was posted from it alone" with scenarios {
  with_server(() => {
    ann = sign_up("ann")
    path = start_with_rain(ann, short(), 0)
    _ = ann.put("{path}/board", board_of([entry(1, `{"scenes":[1]}`)]))
    quote = post_from_board(ann, path, 1)
    changed = ann.put("{path}/board", board_of([entry(1, `{"scenes":[2]}`)]))
    expect changed.json_at("days.0") == quote.json_at("if_dry")
    expect ann.delete("{path}/board").status() == 204
    expect ann.get(path).json_at("tomorrow.posted") == quote.body
    wait(day)
    expect ann.get(path).json_at("last_day") == quote.json_at("if_dry")
  })
}

const two_scenes = `
  {
    "title": "Two", "logline": "Two scenes.", "budget": 5000,
    "rates": {"crew_day": 1000, "overtime_quarter_hour": 50, "km": 2, "unshot_eighth": 500},
    "season": {"sunrise": "07:00", "sunset": "18:00", "drift_minutes": 0, "rain_percent": 0},
    "actors": [{"id": "al", "name": "Al", "day_rate": 200}],
    "places": [{"id": "hall", "name": "Hall", "is_indoors": true, "east_km": 0, "north_km": 0}],
    "scenes": [
      {"number": 1, "place": "hall", "light": "any", "cast": ["al"], "eighths": 8, "minutes": 60, "action": "In."},
      {"number": 2, "place": "hall", "light": "any", "cast": ["al"], "eighths": 8, "minutes": 60, "action": "Out."}
    ]
  }
  `

test "a projection ends with the last scene, and is then the final account" with scenarios {
  with_server(() => {
    ann = sign_up("ann")
    path = start_production(ann, log_in("commission").post("/scripts", two_scenes).text_at("id"))
    board = board_of([
      entry(1, `{"scenes":[1]}`),
      entry(3, `{"scenes":[2]}`),
      entry(5, `{"scenes":[99]}`),
    ])
    saved = ann.put("{path}/board", board)
    expect column(saved, "days", "costs.total") == "1200 1000 1400"
    expect saved.json_at("problems") == "[]" and saved.int_at("cast.0.paid_days") == 3
    expect ["total", "under_budget", "last_day"].map(name => saved.int_at("outcome.{name}"))
      == [3600, 1400, 3]

    for number in 1..=3 {
      expect post_from_board(ann, path, number).status() == 200
      wait(day)
    }

    expect ann.get(path).json_at("forecast") == saved.json_at("outcome")
    expect ann.get("{path}/days").json_at("days") == saved.json_at("days")
    expect ann.get("{path}/cast").json_at("cast") == saved.json_at("cast")

    ended = ann.get("{path}/board")
    expect ended.json_at("outcome") == saved.json_at("outcome")
    expect ended.json_at("days") == "[]" and ended.json_at("board") == "[]"
    expect ann.get(path).int_at("board.total") == 3600
    expect ann.get("{path}/board?rain=4").text_at("error") == "bad_day"
    for refused in [ann.put("{path}/board", board), post_from_board(ann, path, 4)] {
      expect refused.status() == 409 and refused.text_at("error") == "ended"
    }

    expect ann.delete("{path}/board").status() == 204
  })
}

test "a save, a posting from the board and the night may race, and none is lost" with scenarios {
  with_day_seconds(10, () => {
    ann = sign_up("ann")
    path = start_with_rain(ann, short(), 0)
    _ = ann.put("{path}/board", board_of([entry(1, `{"scenes":[1]}`)]))
    first = post_field_day(ann, path, 1)
    wait(time_until(first) - each(1s, 0s))
    replies = simulate(only: [], () => tasks.map_index(2, i => {
      if i == 0 {
        post_from_board(ann, path, 1)
      } else {
        ann.put("{path}/board", board_of([entry(2, `{"scenes":[2]}`)]))
      }
    }))

    wait(25s)

    (posted, saved) = (replies[0], replies[1])
    expect posted.status() == 200 or posted.text_at("error") == "not_tomorrow"
    quote = if posted.status() == 200 { posted } else { first }
    expect ann.get("{path}/days").json_at("days") == "[{quote.json_at("if_dry")}]"
    expect ann.get("{path}/board").json_at("board") == saved.json_at("board")
  })
}

fn is_unknown_name(reply: Reply, name: Str) -> Bool {
  reply.status() == 400
    and reply.text_at("error") == "unknown_name"
    and reply.text_at("field") == name
}

test "a mistyped ?rain= is refused, and saves nothing" with scenarios {
  with_server(() => {
    ann = sign_up("ann")
    path = start_production(ann, "low-water")
    saved = ann.put("{path}/board", board_of([entry(1, quay_plan)]))
    expect gist(ann.get("{path}/board?rain=1"), "days.0") == "3 6 for 7190"
    expect gist(ann.get("{path}/board?rain="), "days.0") == "14 3 6 for 8170"
    for (query, name) in [("Rain=1", "Rain"), ("rain=1&x=1", "x"), ("rain[]=1", "rain[]")] {
      expect is_unknown_name(ann.get("{path}/board?{query}"), name)
    }

    refused = ann.put("{path}/board?rian=1", board_of([]))
    expect is_unknown_name(refused, "rian") and ann.get("{path}/board").body == saved.body
    expect refused.body == ann.put("{path}/board", `{"days":[],"rian":1}`).body
  })
}

test "a board's query is obeyed or refused, and no part of it is ignored" (seed: u32)
    with scenarios {
  with_server(() => {
    var rng = random.new(seed)
    ann = sign_up("ann")
    path = start_production(ann, "low-water")
    saved = ann.put("{path}/board", first_board)
    for _ in 0..20 {
      // It's "rain" with up to two slips, and any of its letters may be escaped.
      var name = copy "rain".bytes
      for _ in 0..rng.below(3) {
        at = rng.below(name.size)
        if rng.chance(0.5) { _ = name.remove(at) }
        if rng.chance(0.7) { name.insert(at, "rainRN[]._ &=".bytes[rng.below(13)]) }
      }

      spelled = name
        .map(byte => if byte.is_letter() and rng.chance(0.8) {
          "{Char(byte)}"
        } else {
          "%{byte.hex(2)}"
        })
        .join("")
      if name == "rain".bytes {
        expect ann.get("{path}/board?{spelled}=1").text_at("days.0.weather") == "rain"
        continue
      }

      queries = [
        "{spelled}=1",
        "{spelled}",
        "rain=1&{spelled}=",
        "{spelled}=2&rain=1",
        "rain=x&{spelled}=1",
      ]
      target = "{path}/board?{queries[rng.below(queries.size)]}"
      for reply in [ann.get(target), ann.put(target, board_of([]))] {
        expect is_unknown_name(reply, name.utf8_lossy())
      }
    }

    expect ann.get("{path}/board").body == saved.body
  })
}

test "the board and the briefing say that a fallback leaves too little rest" with scenarios {
  with_server(() => {
    ann = sign_up("ann")
    path = start_production(ann, "low-water")
    refusals = `[{"day":2,"field":"fallback","error":"too_little_rest",`
      + `"message":"The unit needs 12 hours' rest, which lasts until 11:31."}]`
    saved = ann.put("{path}/board", board_of([
      entry(1, `{"call":"19:00","scenes":[12]}`),
      entry(2, `{"call":"12:00","scenes":[14]}`, `{"scenes":[3]}`),
    ]))
    expect saved.json_at("problems") == "[]" and saved.json_at("refusals") == refusals
    expect ann.get(path).json_at("board.refusals") == refusals

    expect post_from_board(ann, path, 1).status() == 200
    expect ann.get(path).json_at("board.refusals") == refusals
    wait(day)
    expect ann.get(path).json_at("board.refusals") == refusals
    expect post_from_board(ann, path, 2).status() == 422

    rested = `{"days":` + ann.get("{path}/board").json_at("board").replace("08:00", "11:31") + "}"
    expect ann.put("{path}/board", rested).json_at("refusals") == "[]"
    expect post_from_board(ann, path, 2).status() == 200
  })
}

test "either sheet can have a day refused in either weather, until that day is posted"
    with scenarios {
  with_server(() => {
    ann = sign_up("ann")
    path = start_production(ann, "low-water")
    outdoors = ann.put("{path}/board", board_of([entry(1, quay_plan, `{"scenes":[3,14]}`)]))
    expect gist(outdoors, "days.0") == "14 3 6 for 8170" and outdoors.json_at("problems") == "[]"
    expect columns(outdoors, "refusals", ["day", "field", "error"])
      == `1 "fallback" "outdoors_in_rain"`

    for query in ["", "?rain=1"] {
      expect ann.put("{path}/board{query}", board_of([entry(1, quay_plan)])).json_at("refusals")
        == "[]"
    }

    away =
      ann.put("{path}/board?rain=1", board_of([entry(1, `{"scenes":[2,3]}`, `{"scenes":[3]}`)]))
    expect away.json_at("problems") == "[]"
    expect columns(away, "refusals", ["day", "field", "error"]) == `1 "plan" "actor_away"`
    expect post_plan(ann, path, 1, `{"scenes":[3]}`).status() == 200
    expect ann.get("{path}/board?rain=1").json_at("refusals") == "[]"
    expect ann.get(path).json_at("board.refusals") == "[]"
  })
}

// A drawn board as it's sent. Most sheets are cut short, so that many of its days can be posted.
fn invent_board_json(edit rng: random.Rng, script: Script) -> Text {
  entries = invented.invent_board(edit rng, script).entries.map((number, entry) => {
    var written = WrittenEntry {
      day: number,
      plan: WrittenSheet.of(entry.plan),
      fallback: entry.fallback.map(sheet => WrittenSheet.of(sheet)),
    }

    written.plan.scenes.truncate(rng.between(1, 4))
    if edit written.fallback is some(sheet) { sheet.scenes.truncate(rng.below(3)) }
    written
  })

  `{"days":` + json.encode(entries) + "}"
}

// The plan and the fallback that bring a reported day in its weather, and a day off in the other.
fn sheets_for(reply: Reply, path: Str) -> (Text, Text) {
  scenes = column(reply, "{path}.scenes", "scene").replace(" ", ",")
  call: Text = if scenes.is_empty() { "08:00" } else { reply.text_at("{path}.call") }
  sheet = """
    \{"call":"{call}","scenes":[{scenes}],"restore":{reply.json_at("{path}.restored")}}
    """
  if reply.text_at("{path}.weather") == "dry" { (sheet, day_off) } else { (day_off, sheet) }
}

test "posting a whole board gets just the refusals that it listed at the start" (seed: u32)
    with scenarios {
  with_day_seconds(10, () => {
    var rng = random.new(seed)
    var script = if rng.chance(0.5) {
      invented.invent_script(edit rng)
    } else {
      invented.invent_open_script(edit rng, 12)
    }

    script.season.rain_percent = if rng.chance(0.5) { 100 } else { 0 }
    rain = List.filled_by(script.season.rain_percent / 5, at => "{at + 1}").join(",")
    ann = log_in("commission")
    path = start_production(ann, publish(script))
    saved = ann.put("{path}/board?rain={rain}", invent_board_json(edit rng, script))
    expect ann.get(path).json_at("board.refusals") == ann.get("{path}/board").json_at("refusals")

    var refusals = List<Text>()
    for number in 1..=saved.int_at("days.size") {
      reply = post_from_board(ann, path, number)
      if reply.status() != 200 {
        expect reply.status() == 422
        var refusal = json.object().put("day", number)
        for name in ["field", "error", "message"] {
          refusal = refusal.put(name, reply.text_at(name))
        }

        refusals.push(refusal.finish())
        (plan, fallback) = sheets_for(saved, "days.{number - 1}")
        expect post_plan(ann, path, number, plan, fallback).status() == 200
      }

      wait(11s)
    }

    expect ann.get("{path}/days").json_at("days") == saved.json_at("days")
    expect saved.json_at("refusals") == "[{refusals.join(",")}]"
  })
}
