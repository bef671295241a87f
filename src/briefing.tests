import ./diary { CallSheet, day_off }
import ./playing { after_night, with_posted }
import ./samples { at, sheet, short, with_rain }

// A production of Short in a season without rain, once these plans have been shot.
fn after_plans(plans: [CallSheet]) -> Production {
  script = with_rain(short(), 0)
  var game = Production("short", script)
  for plan in plans {
    game = after_night(with_posted(game, plan, day_off, script: script), script)
  }

  game
}

test "each morning shows the chances of rain for the next three days, and they never change" {
  var game = Production("short", short()), seen = Map<DayNumber, Percent>()
  for today in 0..20 {
    tomorrow = Briefing.of("id", short(), game).tomorrow else panic("there are days left")
    expect tomorrow.outlook.map(line => line.day)
      == [today + 1, today + 2, today + 3].filter(day => day <= 20)
    for line in tomorrow.outlook {
      expect line.rain_percent == game.rain_chance(line.day)
      expect line.rain_percent == seen.get_or_insert(line.day, line.rain_percent)
    }

    game = after_night(with_posted(game, day_off))
  }

  expect Set.of(seen.values()).size > 3
}

test "the briefing has the last day, the pages, and when the unit may next be called" {
  briefing = Briefing.of("id", short(), after_plans([sheet("08:00", [1, 2]), sheet("18:00", [4])]))
  expect briefing.last_day?.day == 2 and briefing.last_day?.wrap == ClockTime(at("23:53"))
  expect briefing.tomorrow?.earliest_call == ClockTime(at("11:53"))
  expect briefing.progress
    == Progress { pages_finished: "2 7/8", pages_left: "2 6/8", scenes_left: [3, 5, 6, 7, 8] }
}

test "the outlook has the hours of each light" {
  light = outlook(short(), after_plans([]), 1)[2].light
  expect [light.dawn, light.day, light.dusk, light.night].map(hours => "{hours.from}-{hours.to}")
    == ["06:19-07:49", "07:04-17:56", "17:11-18:41", "18:41-30:21"]
}

test "a production with scenes left after twenty days is out of days" {
  briefing = Briefing.of("id", short(), after_plans(List.filled(20, day_off)))
  expect briefing.summary.value.status is :out_of_days and briefing.tomorrow is none
}

test "the briefing has the quote that was given, even if the day would no longer fit" {
  game = with_posted(after_plans([]), sheet("08:00", [1, 2]))
  var slower = short()
  for edit scene in slower.scenes { scene.minutes = 720 }
  quote = Briefing.of("id", slower, game).tomorrow?.posted
  expect quote == Quote.of(short(), game) and quote?.if_dry.wrap == ClockTime(at("13:20"))
}
