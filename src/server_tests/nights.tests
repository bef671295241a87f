// Shooting what was posted, through races, faults and restarts.
import tasks
import server/scenarios {
  TestClient, day, power_loss, set_disk_fault, start, stored_rows, wait, write_file,
}
import ../main
import ../samples { low_water, short }
import ./helpers {
  board_of, day_off, entry, gist, log_in, play, post_field_day, post_from_board, post_plan, sign_up,
  start_production, start_with_rain, time_until, with_day_seconds, with_server,
}

test "the night shoots the plan or the fallback, just as it was quoted" with scenarios {
  with_server(() => {
    (rain_percent, outcome) = each((0, "if_dry"), (100, "if_rain"))
    ann = sign_up("ann")
    path = start_with_rain(ann, short(), rain_percent)
    quote = post_field_day(ann, path, 1)
    wait(16h)
    expect ann.get(path).int_at("days_shot") == 0

    wait(1h + 1m)
    briefing = ann.get(path)
    expect briefing.json_at("last_day") == quote.json_at(outcome)
    expect briefing.int_at("spent") == quote.int_at("{outcome}.costs.total")
    expect briefing.int_at("tomorrow.outlook.2.day") == 4
    expect ann.get("{path}/days").json_at("days.0") == quote.json_at(outcome)
    expect post_field_day(ann, path, 1).text_at("error") == "not_tomorrow"
  })
}

test "a night pays for each restoration that was posted, and the diary lists each day"
    with scenarios {
  with_server(() => {
    ann = sign_up("ann")
    path = start_with_rain(ann, short(), 0)
    play(ann, path, [
      `{"call":"17:00","scenes":[5,4]}`,
      `{"call":"12:00","scenes":[2],"restore":["fire","shave"]}`,
      `{"call":"09:00","scenes":[3],"restore":["shave"]}`,
    ])

    days = ann.get("{path}/days")
    expect [0, 1, 2].map(at => days.int_at("days.{at}.costs.restoration")) == [0, 3200, 200]
    expect days.json_at("days.1.restored") == `["fire","shave"]`
  })
}

test "a restoration that's listed twice is reported once" with scenarios {
  with_server(() => {
    ann = sign_up("ann")
    path = start_with_rain(ann, low_water(), each(0, 100))
    for at, plan in [day_off, `{"scenes":[17]}`] {
      expect post_plan(ann, path, at + 1, plan).status() == 200
      wait(day)
    }

    twice = `{"scenes":[8,4],"restore":["shave","shave"]}`
    saved = ann.put("{path}/board", board_of([entry(3, twice)]))
    expect saved.json_at("board.0.plan.restore") == `["shave","shave"]`
    quote = post_plan(ann, path, 3, twice)
    expect gist(quote, "if_dry") == "8 4 for 11330" and gist(quote, "if_rain") == "4 for 10310"
    wait(day)

    shot = ann.get(path)
    for (reply, at) in [
      (saved, "days.0"),
      (quote, "if_dry"),
      (quote, "if_rain"),
      (shot, "last_day"),
    ] {
      expect reply.json_at("{at}.restored") == `["shave"]`
      expect reply.int_at("{at}.costs.restoration") == 2500
    }
  })
}

test "a production waits for a trainee who has nothing posted" with scenarios {
  with_server(() => {
    ann = sign_up("ann")
    path = start_with_rain(ann, short(), 0)
    _ = post_field_day(ann, path, 1)
    wait(day * 3)
    _ = post_plan(ann, path, 2, `{"scenes":[1]}`)
    _ = ann.delete("{path}/days/2/schedule")
    wait(day * 3)
    expect ann.get(path).int_at("days_shot") == 1
  })
}

test "the operator sets when night falls" with scenarios {
  (setting, expected) =
    each(("NIGHT_HOUR=22", "2027-03-01T22:00"), ("DAY_SECONDS=600", "2027-03-01T09:10"))
  scenarios.run(main.main, settings: [setting], () => {
    ann = sign_up("ann")
    quote = post_plan(ann, start_production(ann, "low-water"), 1, day_off)
    expect quote.text_at("shoots_at").starts_with(expected)
  })
}

test "a posted day keeps its night when days get shorter, until it's posted again" with scenarios {
  scenarios.run(main.main, () => {
    ann = sign_up("ann")
    path = start_production(ann, "low-water")
    quote = post_plan(ann, path, 1, `{"scenes":[3]}`)
    start(["DAY_SECONDS=1"])
    wait(3s)
    expect ann.get(path).int_at("days_shot") == 0
    expect ann.get(path).text_at("tomorrow.posted.shoots_at") == quote.text_at("shoots_at")

    expect post_plan(ann, path, 1, `{"scenes":[3]}`).status() == 200
    wait(3s)
    expect ann.get(path).int_at("days_shot") == 1 and ann.get(path).int_at("spent") == 6490
  })
}

test "a night that's missed while the server is down is shot when it's back" with scenarios {
  with_server(() => {
    ann = sign_up("ann")
    path = start_with_rain(ann, short(), 0)
    _ = post_field_day(ann, path, 1)
    power_loss()
    wait(day * 3)
    start([])
    wait(1m)
    expect ann.get(path).int_at("days_shot") == 1
  })
}

test "whatever fails in the night, a posted day is shot exactly once" with scenarios {
  with_server(() => {
    ann = sign_up("ann")
    path = start_with_rain(ann, short(), 0)
    quote = post_field_day(ann, path, 1)
    wait(time_until(quote) - 1s)
    simulate(() => wait(2s))
    wait(5m)
    expect ann.get("{path}/days").json_at("days") == "[{quote.json_at("if_dry")}]"
  })
}

test "schedules that race each other and the night leave one day, as it was quoted" with scenarios {
  with_day_seconds(10, () => {
    ann = sign_up("ann")
    path = start_with_rain(ann, short(), 0)
    first = post_field_day(ann, path, 1)
    wait(time_until(first) - each(1s, 0s))
    rivals = [`{"scenes":[1]}`, `{"scenes":[2]}`]
    replies = simulate(only: [], () => tasks.map_index(2, i => post_plan(ann, path, 1, rivals[i])))
    wait(25s)

    expect replies.all(reply => reply.status() == 200 or reply.text_at("error") == "not_tomorrow")
    accepted = replies.filter(reply => reply.status() == 200)
    quotes = if accepted.is_empty() { [first] } else { accepted }
    days = ann.get("{path}/days").json_at("days")
    expect quotes.any(quote => days == "[{quote.json_at("if_dry")}]")
  })
}

test "a withdrawal that races the night stops the day just if it's accepted" with scenarios {
  with_day_seconds(10, () => {
    ann = sign_up("ann")
    path = start_with_rain(ann, short(), 0)
    quote = post_field_day(ann, path, 1)
    wait(time_until(quote) - each(1s, 0s))
    reply = simulate(only: [], () => ann.delete("{path}/days/1/schedule"))
    wait(25s)

    days = ann.get("{path}/days").json_at("days")
    if reply.status() == 204 {
      expect days == "[]"
    } else {
      expect reply.text_at("error") == "not_tomorrow" and days == "[{quote.json_at("if_dry")}]"
    }
  })
}

test "a schedule can't be replaced or withdrawn after its night, even if the shoot is late"
    with scenarios {
  with_server(() => {
    ann = sign_up("ann")
    path = start_with_rain(ann, short(), 0)
    quote = post_field_day(ann, path, 1)
    expect ann.put("{path}/board", board_of([])).status() == 200
    set_disk_fault(:full)
    wait(time_until(quote) + 10m)
    set_disk_fault(:ok)
    expect ann.get(path).int_at("days_shot") == 0

    late = match each(0..3) {
      0 => post_field_day(ann, path, 1)
      1 => ann.delete("{path}/days/1/schedule")
      else => post_from_board(ann, path, 1)
    }

    expect late.status() == 409 and late.text_at("error") == "not_tomorrow"
    wait(5m)
    expect ann.get("{path}/days").json_at("days") == "[{quote.json_at("if_dry")}]"
  })
}

// The data folder that a scene left, on the last release that didn't store quotes. Ann has posted
// scenes 3 and 6 for day 1 of Low Water, and was quoted £7,190.
const unquoted_data = embed "../golden/unquoted/"

fn with_unquoted_data(after: Duration, scenario: fn(TestClient, Str)) {
  scenarios.run(main.main, autostart: false, () => {
    for (name, bytes) in unquoted_data { write_file("data/{name}", bytes) }
    wait(after)
    start([])
    wait(5s)
    ann = log_in("ann")
    scenario(ann, "/productions/{ann.get("/productions").text_at("productions.0.id")}")
  })
}

test "a schedule from before quotes were stored has its quote stored at once" with scenarios {
  with_unquoted_data(1h, (ann, path) => {
    expect stored_rows("productions")[0].value.contains("if_rain")
    expect ann.get(path).int_at("tomorrow.posted.if_dry.costs.total") == 7190
    expect ann.get("{path}/board").status() == 404
    expect ann.get(path).text_at("tomorrow.posted.shoots_at").starts_with("2027-03-02T02:00:00")
    wait(day)
    expect ann.get(path).int_at("days_shot") == 1 and ann.get(path).int_at("spent") == 7190
  })
}

test "a schedule from before quotes were stored is shot, even if its night has passed"
    with scenarios {
  with_unquoted_data(day * 3, (ann, path) => {
    expect ann.get(path).int_at("days_shot") == 1 and ann.get(path).int_at("spent") == 7190
  })
}
