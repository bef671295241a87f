import ./diary { day_off }
import ./samples { short }

test "each morning shows the chances of rain for the next three days, and they never change" {
  var game = Production("short", short()), seen = Map<DayNumber, Percent>()
  for today in 0..20 {
    tomorrow = Briefing.of("id", short(), game).tomorrow else panic("there are days left")
    expect tomorrow.outlook.map(line => line.day)
      == [today + 1, today + 2, today + 3].filter(day => day <= 20)
    for line in tomorrow.outlook {
      expect line.rain_percent == game.rain_chance(line.day)
      expect line.rain_percent == seen.get_or_insert(line.day, line.rain_percent)
    }

    game.post(short(), Schedule { plan: day_off, fallback: none, shoots_at: Moment.epoch() })
    game.shoot_posted_day(short())
  }

  expect Set.of(seen.values()).size > 3
}
