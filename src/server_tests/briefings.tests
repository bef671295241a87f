// The morning's warnings and forecast.
import server/scenarios
import ../samples { short }
import ./helpers { day_off, play, sign_up, start_with_rain, with_server }

test "a trainee is warned of scenes that are running out of dates" with scenarios {
  with_server(() => {
    ann = sign_up("ann")
    path = start_with_rain(ann, short(), 0)
    play(ann, path, List.filled(3, day_off))
    expect ann.get(path).json_at("warnings.0")
      == `{"scene":7,"warning":"last_date","dates":[5],"is_outdoors":false,"waits_for":[4,5],"restore":[]}`
    expect ann.get(path).int_at("warnings.size") == 2
    expect ann.get("{path}/scenes").int_at("scenes.size") == 8
  })
}

test "each morning's forecast is set beside the one before" with scenarios {
  with_server(() => {
    ann = sign_up("ann")
    path = start_with_rain(ann, short(), 40)
    var previous = ann.get(path).int_at("forecast.total")
    for _ in 0..4 {
      play(ann, path, [day_off])
      briefing = ann.get(path)
      expect briefing.int_at("previous_forecast_total") == previous
      previous = briefing.int_at("forecast.total")
    }

    expect ann.get(path).int_at("forecast.unshot_penalty") > 0
  })
}

test "the briefing's forecast allows for the rain in its outlook" with scenarios {
  with_server(() => {
    ann = sign_up("ann")
    (dry, wet) = (start_with_rain(ann, short(), 0), start_with_rain(ann, short(), 100))
    for path in [dry, wet] { play(ann, path, List.filled(2, day_off)) }
    expect ann.get(dry).json_at("forecast.unshot_scenes") == "[]"
    expect ann.get(wet).json_at("forecast.unshot_scenes") == "[6]"
  })
}
