// The morning's warnings and forecast.
import server/scenarios
import ../samples { days_after, short, small_script }
import ./helpers {
  columns, day_off, publish, start_production, play, sign_up, start_with_rain, with_server,
}

test "a trainee is warned of scenes that are running out of dates" with scenarios {
  with_server(() => {
    ann = sign_up("ann")
    path = start_with_rain(ann, short(), 0)
    play(ann, path, List.filled(3, day_off))
    expect ann.get(path).json_at("warnings.0")
      == `{"scene":7,"warning":"last_date","dates":[5],"is_outdoors":false,"waits_for":[4,5],"restore":[]}`
    expect ann.get(path).int_at("warnings.size") == 2
    expect ann.get("{path}/scenes").int_at("scenes.size") == 8
  })
}

test "a scene that waits for a change may be offered a date that won't fit" with scenarios {
  with_server(() => {
    ann = sign_up("ann")
    path = start_production(ann, publish(small_script([:night, :dawn], [1], days_after(2))))
    before = ann.get(path)
    expect before.int_at("warnings.0.scene") == 2 and before.json_at("warnings.0.dates") == "[2]"
    expect before.text_at("warnings.0.warning") == "last_date"

    play(ann, path, [`{"call":"18:45","scenes":[1]}`])
    after = ann.get(path)
    expect after.text_at("tomorrow.earliest_call") == "07:45"
    expect columns(after, "warnings", ["scene", "warning"]) == `2 "no_dates_left"`
  })
}

test "each morning's forecast is set beside the one before" with scenarios {
  with_server(() => {
    ann = sign_up("ann")
    path = start_with_rain(ann, short(), 40)
    var previous = ann.get(path).int_at("forecast.total")
    for _ in 0..4 {
      play(ann, path, [day_off])
      briefing = ann.get(path)
      expect briefing.int_at("previous_forecast_total") == previous
      previous = briefing.int_at("forecast.total")
    }

    expect ann.get(path).int_at("forecast.unshot_penalty") > 0
  })
}

test "the briefing's forecast allows for the rain in its outlook" with scenarios {
  with_server(() => {
    ann = sign_up("ann")
    (dry, wet) = (start_with_rain(ann, short(), 0), start_with_rain(ann, short(), 100))
    for path in [dry, wet] { play(ann, path, List.filled(2, day_off)) }
    expect ann.get(dry).json_at("forecast.unshot_scenes") == "[]"
    expect ann.get(wet).json_at("forecast.unshot_scenes") == "[6]"
  })
}

test "a production that has lost a scene is forecast to pay the crew until day 20" with scenarios {
  with_server(() => {
    ann = sign_up("ann")
    path = start_production(ann, publish(small_script([:any, :any], [], days_after(1))))
    play(ann, path, [`{"scenes":[1]}`])
    briefing = ann.get(path)
    expect briefing.text_at("status") == "shooting" and briefing.int_at("spent") == 1000
    expect columns(briefing, "warnings", ["scene", "warning"]) == `2 "no_dates_left"`
    expect briefing.int_at("forecast.total") == 40_000
      and briefing.int_at("forecast.last_day") == 20
    expect briefing.int_at("forecast.shooting.crew") == 20_000
    expect briefing.int_at("forecast.unshot_penalty") == 20_000
  })
}
