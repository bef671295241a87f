// Posting, replacing and withdrawing tomorrow's schedule.
import server/scenarios { wait }
import ../samples { short }
import ./helpers {
  day_off, play, post_field_day, post_plan, sign_up, start_with_rain, with_day_seconds, with_server,
}

test "a posted schedule is quoted for either weather, and can be replaced or withdrawn"
    with scenarios {
  with_server(() => {
    ann = sign_up("ann")
    path = start_with_rain(ann, short(), 40)
    quote = post_field_day(ann, path, 1)
    expect quote.text_at("shoots_at").starts_with("2027-03-02T02:00:00")
    expect quote.text_at("if_dry.wrap") == "14:00" and quote.int_at("if_dry.costs.total") == 1070
    expect quote.text_at("if_rain.wrap") == "11:00" and quote.int_at("if_rain.costs.total") == 1110
    expect quote.json_at("if_rain.changes.0.strands") == "[2,3]"
    expect ann.get(path).json_at("tomorrow.posted") == quote.body

    expect post_plan(ann, path, 1, `{"scenes":[2]}`).status() == 200
    expect ann.get(path).int_at("tomorrow.posted.if_rain.scenes.0.scene") == 2

    expect ann.delete("{path}/days/1/schedule").status() == 204
    expect not ann.get(path).contains("posted")
  })
}

test "a schedule that can't be shot is refused with the reason, and the last one stands"
    with scenarios {
  with_server(() => {
    ann = sign_up("ann")
    path = start_with_rain(ann, short(), 40)
    quote = post_field_day(ann, path, 1)
    (plan, fallback, status, code, field): (Str, Str?, Int, Str, Str) = each(
      (`{"scenes":[3,99]}`, none, 422, "no_such_scene", "plan"),
      (`{"scenes":[1]}`, `{"scenes":[3]}`, 422, "outdoors_in_rain", "fallback"),
      (`{"scenes":[5,2]}`, none, 422, "needs_restoring", "plan"),
      (`{"scenes":[1]}`, `{"scenes":[7]}`, 422, "actor_away", "fallback"),
      (`{"call":"03:59","scenes":[1]}`, none, 400, "bad_request", "plan.call"),
    )

    refused = post_plan(ann, path, 1, plan, fallback)
    expect (refused.status(), refused.text_at("error"), refused.text_at("field"))
      == (status, code, field)
    expect post_field_day(ann, path, 2).text_at("error") == "not_tomorrow"
    expect ann.get(path).json_at("tomorrow.posted") == quote.body
  })
}

test "a trainee is told which rule a later day would break" with scenarios {
  with_server(() => {
    ann = sign_up("ann")
    path = start_with_rain(ann, short(), 0)
    (days_off, plan, code, detail) = each(
      (0, `{"call":"13:00","scenes":[5,7]}`, "actor_away", "needs cy"),
      (2, `{"scenes":[7]}`, "not_changed_yet", "scene 4 has to be shot first"),
      (0, `{"call":"16:00","scenes":[3]}`, "misses_light", "before day ends"),
      (1, `{"call":"04:00","scenes":[4]}`, "day_too_long", "After scene 4"),
      (0, `{"call":"09:59","scenes":[2]}`, "too_little_rest", "until 10:00"),
      (5, `{"scenes":[2]}`, "place_closed", "barn, which is closed"),
    )

    play(ann, path, [`{"call":"20:00","scenes":[1]}`])
    for _ in 0..days_off { play(ann, path, [day_off]) }
    refused = post_plan(ann, path, days_off + 2, plan)
    expect refused.status() == 422 and refused.text_at("error") == code
    expect refused.text_at("message").contains(detail)
  })
}

test "only tomorrow's schedule can be changed, and any other day gets the reason why not" (
  drawn_day: Int,
) with scenarios {
  with_day_seconds(10, () => {
    ann = sign_up("ann")
    path = start_with_rain(ann, short(), 0)
    for days_shot in 0..=20 {
      for asked in [drawn_day, days_shot, days_shot + 2, days_shot + 1] {
        expected: Str = if days_shot == 20 {
          "ended"
        } else if asked == days_shot + 1 {
          "accepted"
        } else {
          "not_tomorrow"
        }

        withdrawn = ann.delete("{path}/days/{asked}/schedule")
        posted = post_plan(ann, path, asked, day_off)
        for (reply, status) in [(withdrawn, 204), (posted, 200)] {
          if expected == "accepted" {
            expect reply.status() == status
          } else {
            expect reply.status() == 409 and reply.text_at("error") == expected
          }
        }
      }

      wait(10s)
    }
  })
}

test "a withdrawal that comes after its night leaves the next day's schedule alone" with scenarios {
  with_server(() => {
    ann = sign_up("ann")
    path = start_with_rain(ann, short(), 0)
    play(ann, path, [day_off])
    quote = post_field_day(ann, path, 2)
    expect ann.delete("{path}/days/1/schedule").text_at("error") == "not_tomorrow"
    expect ann.get(path).json_at("tomorrow.posted") == quote.body
  })
}
