// Posting a day from the board, and the refusals that the board foresees.
import json
import random
import tasks
import server/scenarios { Reply, day, wait }
import ../board_report { WrittenEntry }
import ../invented
import ../samples { low_water, short }
import ../script { Script }
import ../written_sheet { WrittenSheet }
import ./helpers {
  board_of, column, columns, day_off, entry, first_board, gist, log_in, play, post_field_day,
  post_from_board, post_plan, publish, quay_plan, sign_up, start_production, start_with_rain,
  time_until, with_day_seconds, with_server,
}

test "a day that's posted from the board is shot as projected, in either weather" with scenarios {
  with_server(() => {
    (rain_percent, query, total) = each((0, "", 1_260_830), (100, "?rain=1", 1_291_170))
    ann = sign_up("ann")
    path = start_with_rain(ann, low_water(), rain_percent)
    projected = ann.put("{path}/board{query}", first_board)
    expect post_from_board(ann, path, 1).status() == 200
    wait(day)

    expect ann.get(path).json_at("last_day") == projected.json_at("days.0")
    read = ann.get("{path}/board")
    expect column(read, "board", "day") == "2 4" and read.int_at("days.size") == 19
    expect read.int_at("outcome.total") == total and ann.get(path).int_at("board.total") == total
    expect ann.get("{path}/board?rain=1").text_at("error") == "bad_day"
    expect ann.put("{path}/board", first_board).text_at("error") == "bad_day"
  })
}

test "posting from the board drops what's shot or not needed, and skips nothing else"
    with scenarios {
  with_server(() => {
    ann = sign_up("ann")
    path = start_production(ann, "low-water")
    _ = ann.put("{path}/board", board_of([
      entry(1, `{"scenes":[3,6]}`),
      entry(2, `{"scenes":[6,4],"restore":["fire"]}`),
      entry(3, `{"scenes":[3,9,7]}`),
    ]))

    for number in [2, 0, 21] {
      early = post_from_board(ann, path, number)
      expect early.status() == 409 and early.text_at("error") == "not_tomorrow"
    }

    first = post_from_board(ann, path, 1)
    expect gist(first, "if_dry") == "3 6 for 7190" and gist(first, "if_rain") == "3 6 for 7190"
    wait(day)
    second = post_from_board(ann, path, 2)
    expect gist(second, "if_dry") == "4 for 7810" and second.json_at("if_dry.restored") == "[]"
    wait(day)

    refused = post_from_board(ann, path, 3)
    expect refused.status() == 422 and refused.text_at("error") == "actor_away"
    expect refused.body == post_plan(ann, path, 3, `{"scenes":[9,7]}`).body
    expect refused.text_at("message").starts_with("Scene 7")
      and not ann.get(path).contains("posted")
  })
}

test "an entry is quoted or refused just as its tidied sheets would be by hand" with scenarios {
  with_server(() => {
    ann = sign_up("ann")
    path = start_with_rain(ann, short(), 0)
    play(ann, path, [`{"scenes":[5]}`])
    (drafted, plan, fallback, status): (Text, Str, Str?, Int) = each(
      (
        entry(
          2,
          `{"scenes":[1,5,3,1],"restore":["fire","shave"]}`,
          `{"scenes":[5,1,1],"restore":["shave"]}`,
        ),
        `{"scenes":[1,3],"restore":["shave"]}`,
        `{"scenes":[1]}`,
        200,
      ),
      (entry(2, `{"scenes":[5],"restore":["shave"]}`), day_off, none, 200),
      (entry(2, `{"scenes":[99,1],"restore":["wig"]}`), `{"scenes":[99,1]}`, none, 422),
      (entry(2, `{"scenes":[2]}`), `{"scenes":[2]}`, none, 422),
      (entry(2, `{"scenes":[8]}`), `{"scenes":[8]}`, none, 200),
    )

    expect ann.put("{path}/board", board_of([drafted])).status() == 200
    reply = post_from_board(ann, path, 2)
    expect reply.status() == status
    expect reply.body == post_plan(ann, path, 2, plan, fallback).body
  })
}

test "changing the board leaves what was posted from it alone" with scenarios {
  with_server(() => {
    ann = sign_up("ann")
    path = start_with_rain(ann, short(), 0)
    _ = ann.put("{path}/board", board_of([entry(1, `{"scenes":[1]}`)]))
    quote = post_from_board(ann, path, 1)
    changed = ann.put("{path}/board", board_of([entry(1, `{"scenes":[2]}`)]))
    expect changed.json_at("days.0") == quote.json_at("if_dry")
    expect ann.delete("{path}/board").status() == 204
    expect ann.get(path).json_at("tomorrow.posted") == quote.body
    wait(day)
    expect ann.get(path).json_at("last_day") == quote.json_at("if_dry")
  })
}

test "a save, a posting from the board and the night may race, and none is lost" with scenarios {
  with_day_seconds(10, () => {
    ann = sign_up("ann")
    path = start_with_rain(ann, short(), 0)
    _ = ann.put("{path}/board", board_of([entry(1, `{"scenes":[1]}`)]))
    first = post_field_day(ann, path, 1)
    wait(time_until(first) - each(1s, 0s))
    replies = simulate(only: [], () => tasks.map_index(2, i => {
      if i == 0 {
        post_from_board(ann, path, 1)
      } else {
        ann.put("{path}/board", board_of([entry(2, `{"scenes":[2]}`)]))
      }
    }))

    wait(25s)

    (posted, saved) = (replies[0], replies[1])
    expect posted.status() == 200 or posted.text_at("error") == "not_tomorrow"
    quote = if posted.status() == 200 { posted } else { first }
    expect ann.get("{path}/days").json_at("days") == "[{quote.json_at("if_dry")}]"
    expect ann.get("{path}/board").json_at("board") == saved.json_at("board")
  })
}

test "the board and the briefing say that a fallback leaves too little rest" with scenarios {
  with_server(() => {
    ann = sign_up("ann")
    path = start_production(ann, "low-water")
    refusals = `[{"day":2,"field":"fallback","error":"too_little_rest",`
      + `"message":"The unit needs 12 hours' rest, which lasts until 11:31."}]`
    saved = ann.put("{path}/board", board_of([
      entry(1, `{"call":"19:00","scenes":[12]}`),
      entry(2, `{"call":"12:00","scenes":[14]}`, `{"scenes":[3]}`),
    ]))
    expect saved.json_at("problems") == "[]" and saved.json_at("refusals") == refusals
    expect ann.get(path).json_at("board.refusals") == refusals

    expect post_from_board(ann, path, 1).status() == 200
    expect ann.get(path).json_at("board.refusals") == refusals
    wait(day)
    expect ann.get(path).json_at("board.refusals") == refusals
    expect post_from_board(ann, path, 2).status() == 422

    rested = `{"days":` + ann.get("{path}/board").json_at("board").replace("08:00", "11:31") + "}"
    expect ann.put("{path}/board", rested).json_at("refusals") == "[]"
    expect post_from_board(ann, path, 2).status() == 200
  })
}

test "either sheet can have a day refused in either weather, until that day is posted"
    with scenarios {
  with_server(() => {
    ann = sign_up("ann")
    path = start_production(ann, "low-water")
    outdoors = ann.put("{path}/board", board_of([entry(1, quay_plan, `{"scenes":[3,14]}`)]))
    expect gist(outdoors, "days.0") == "14 3 6 for 8170" and outdoors.json_at("problems") == "[]"
    expect columns(outdoors, "refusals", ["day", "field", "error"])
      == `1 "fallback" "outdoors_in_rain"`

    for query in ["", "?rain=1"] {
      expect ann.put("{path}/board{query}", board_of([entry(1, quay_plan)])).json_at("refusals")
        == "[]"
    }

    away =
      ann.put("{path}/board?rain=1", board_of([entry(1, `{"scenes":[2,3]}`, `{"scenes":[3]}`)]))
    expect away.json_at("problems") == "[]"
    expect columns(away, "refusals", ["day", "field", "error"]) == `1 "plan" "actor_away"`
    expect post_plan(ann, path, 1, `{"scenes":[3]}`).status() == 200
    expect ann.get("{path}/board?rain=1").json_at("refusals") == "[]"
    expect ann.get(path).json_at("board.refusals") == "[]"
  })
}

test "if both sheets are wrong, the refusal is the plan's, and the problem is the weather's"
    with scenarios {
  with_server(() => {
    ann = sign_up("ann")
    path = start_production(ann, "low-water")
    (plan, fallback) = (`{"scenes":[2,3]}`, `{"scenes":[14]}`)
    refused = post_plan(ann, path, 1, plan, fallback)
    expect (refused.status(), refused.text_at("error"), refused.text_at("field"))
      == (422, "actor_away", "plan")

    dry = ann.put("{path}/board", board_of([entry(1, plan, fallback)]))
    wet = ann.get("{path}/board?rain=1")
    for (read, problems) in [(dry, `1 2 "actor_away"`), (wet, `1 14 "outdoors_in_rain"`)] {
      expect columns(read, "refusals", ["day", "field", "error"]) == `1 "plan" "actor_away"`
      expect read.text_at("refusals.0.message") == refused.text_at("message")
      expect columns(read, "problems", ["day", "scene", "error"]) == problems
    }
  })
}

// A drawn board as it's sent. Most sheets are cut short, so that many of its days can be posted.
fn invent_board_json(edit rng: random.Rng, script: Script) -> Text {
  entries = invented.invent_board(edit rng, script).entries.map((number, entry) => {
    var written = WrittenEntry {
      day: number,
      plan: WrittenSheet.of(entry.plan),
      fallback: entry.fallback.map(sheet => WrittenSheet.of(sheet)),
    }

    written.plan.scenes.truncate(rng.between(1, 4))
    if edit written.fallback is some(sheet) { sheet.scenes.truncate(rng.below(3)) }
    written
  })

  `{"days":` + json.encode(entries) + "}"
}

// The plan and the fallback that bring a reported day in its weather, and a day off in the other.
fn sheets_for(reply: Reply, path: Str) -> (Text, Text) {
  scenes = column(reply, "{path}.scenes", "scene").replace(" ", ",")
  call: Text = if scenes.is_empty() { "08:00" } else { reply.text_at("{path}.call") }
  sheet = """
    \{"call":"{call}","scenes":[{scenes}],"restore":{reply.json_at("{path}.restored")}}
    """
  if reply.text_at("{path}.weather") == "dry" { (sheet, day_off) } else { (day_off, sheet) }
}

test "posting a whole board gets just the refusals that it listed at the start" (seed: u32)
    with scenarios {
  with_day_seconds(10, () => {
    var rng = random.new(seed)
    var script = if rng.chance(0.5) {
      invented.invent_script(edit rng)
    } else {
      invented.invent_open_script(edit rng, 12)
    }

    script.season.rain_percent = if rng.chance(0.5) { 100 } else { 0 }
    rain = List.filled_by(script.season.rain_percent / 5, at => "{at + 1}").join(",")
    ann = log_in("commission")
    path = start_production(ann, publish(script))
    saved = ann.put("{path}/board?rain={rain}", invent_board_json(edit rng, script))
    expect ann.get(path).json_at("board.refusals") == ann.get("{path}/board").json_at("refusals")

    var refusals = List<Text>()
    for number in 1..=saved.int_at("days.size") {
      reply = post_from_board(ann, path, number)
      if reply.status() != 200 {
        expect reply.status() == 422
        var refusal = json.object().put("day", number)
        for name in ["field", "error", "message"] {
          refusal = refusal.put(name, reply.text_at(name))
        }

        refusals.push(refusal.finish())
        (plan, fallback) = sheets_for(saved, "days.{number - 1}")
        expect post_plan(ann, path, number, plan, fallback).status() == 200
      }

      wait(11s)
    }

    expect ann.get("{path}/days").json_at("days") == saved.json_at("days")
    expect saved.json_at("refusals") == "[{refusals.join(",")}]"
  })
}
