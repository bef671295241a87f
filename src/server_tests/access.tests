// Each trainee's productions and boards are theirs alone, whatever anyone else sends.
import json
import server/access_test { Customer }
import server/request_search
import server/scenarios { anonymous, day, wait }
import server/two_worlds
import ../samples { short }
import ./helpers {
  board_of, day_off, entry, first_board, log_in, play, post_field_day, post_from_board, post_plan,
  sign_up, start_production, start_with_rain, with_server,
}

test "neither another trainee nor the commission can reach a production" with scenarios {
  with_server(() => {
    ann = sign_up("ann")
    path = start_with_rain(ann, short(), 0)
    saved = ann.put("{path}/board", board_of([entry(1, `{"scenes":[1]}`)]))
    for other in [sign_up("bo"), log_in("commission")] {
      for part in ["", "/days", "/cast", "/scenes", "/board"] {
        expect other.get("{path}{part}").status() == 404
      }

      expect post_field_day(other, path, 1).status() == 404
      expect other.delete("{path}/days/1/schedule").status() == 404
      expect other.put("{path}/board", board_of([])).status() == 404
      expect other.delete("{path}/board").status() == 404
      expect post_from_board(other, path, 1).status() == 404
      expect other.delete(path).status() == 404
      expect other.get("/productions").int_at("productions.size") == 0
    }

    expect ann.get("{path}/board").body == saved.body
  })
}

fn set_up_customer(name: Str) -> Customer {
  (owner, spare, commission) = (sign_up(name), log_in(name), log_in("commission"))
  path = start_production(owner, commission.post("/scripts", samples.short_json).text_at("id"))
  restoring = `{"scenes":[5,2],"restore":["shave"]}`
  expect post_plan(owner, path, 1, restoring, restoring).status() == 200
  drafted = `{"scenes":[1],"restore":[` + json.quote(name) + "]}"
  board = board_of([entry(1, drafted, drafted)])
  expect owner.put("{path}/board?rain=1", board).status() == 200
  expect owner.get("{path}/board?rain=1").status() == 200
  Customer {
    people: [owner],
    staff: [commission],
    staff_only: ["POST /scripts"],
    leavers: [(spare, spare.new_request("POST", "/logout", ""))],
  }
}

test "each route keeps trainees apart" with scenarios {
  set_time_limit(5m)
  access_test.run(with_server, set_up_customer, [
    :shared("GET /scripts/*"),
    :shared_input("POST /productions", "script"),
  ])
}

// A customer whose name is in each report on a day that's been shot. They leave nothing posted,
// since the night that the next customer waits for would shoot it. It never rains, or the test
// would take a number that only one customer's weather brought for an id, which any board may name.
fn set_up_after_a_night(name: Str) -> Customer {
  (owner, commission) = (sign_up(name), log_in("commission"))
  script = samples.short_json
    .replace(`"rain_percent": 40`, `"rain_percent": 0`)
    .replace(`"bo"`, json.quote(name))
    .replace(`"shave"`, json.quote("{name} shave"))
  path = start_production(owner, commission.post("/scripts", script).text_at("id"))
  play(owner, path, [`{"scenes":[5]}`])
  expect owner.put("{path}/board?rain=2", board_of([entry(2, `{"scenes":[1]}`)])).status() == 200
  expect owner.get("{path}/board?rain=2").status() == 200
  Customer { people: [owner] }
}

test "each report on a day that's been shot keeps trainees apart" with scenarios {
  set_time_limit(5m)
  access_test.run(with_server, set_up_after_a_night, [
    :untested("DELETE /me"),  // The test above covers it, with sessions that need no password.
    :shared("GET /scripts/*"),
    :shared_input("POST /productions", "script"),
  ])
}

// This sends thousands of generated requests, and fails if one breaks a rule in state.stet, causes
// a panic or gets a 500.
test "no sequence of requests breaks a rule" (seed: request_search.Seed) with scenarios {
  set_time_limit(5m)
  request_search.run(with_server, seed, set_up_customer)
}

test "nobody else can tell that Ann has a production" with scenarios {
  set_time_limit(5m)
  two_worlds.run(with_server, worlds => {
    (ann, bo) = (sign_up("ann"), sign_up("bo"))
    started = worlds.secretly(
      owner: ann,
      outsiders: [bo, anonymous()],
      () => ann.post("/productions", `{"script":"low-water"}`),
    )

    // The test can't make up these requests by itself.
    path = "/productions/{started.text_at("id")}"
    _ = bo.put("{path}/board", board_of([]))
    _ = post_plan(bo, path, 1, day_off)
  })
}

test "nobody else can tell what Ann has posted, or what she's shot" with scenarios {
  set_time_limit(5m)
  nights = each(0, 1)
  two_worlds.run(with_server, worlds => {
    (ann, bo) = (sign_up("ann"), sign_up("bo"))
    (path, _) = (start_production(ann, "low-water"), start_production(bo, "low-water"))
    _ = worlds.secretly_either(
      owner: ann,
      outsiders: [bo],
      () => post_plan(ann, path, 1, `{"scenes":[3]}`),
      () => post_plan(ann, path, 1, day_off),
    )

    wait(day * nights)
    _ = bo.put("{path}/board", board_of([]))
  })
}

test "nobody else can tell what's on Ann's board" with scenarios {
  set_time_limit(5m)
  two_worlds.run(with_server, worlds => {
    (ann, bo) = (sign_up("ann"), sign_up("bo"))
    (anns, bos) = (start_production(ann, "low-water"), start_production(bo, "low-water"))
    _ = worlds.secretly(owner: ann, outsiders: [bo], () => ann.put("{anns}/board", first_board))
    for path in [anns, bos] {
      _ = bo.put("{path}/board", board_of([]))
      _ = post_plan(bo, path, 1, day_off)
    }
  })
}
