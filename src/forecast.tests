import random
import ./diary { day_off }
import ./invented { invent_script, invent_sheet }
import ./samples { diary_after, low_water, sheet, short }
import ./script { Scene }
import ./stripboard

test "the forecast for a production that has ended is its final account" {
  forecast = Forecast.of(short(), diary_after([sheet("08:00", [1])] + List.filled(19, day_off)), [])
  expect forecast.shooting.total == 20 * 1000 + 100
  expect forecast.unshot_scenes == [2, 3, 4, 5, 6, 7, 8] and forecast.unshot_penalty == 37 * 500
  expect forecast.total == 38_600 and forecast.under_budget == -18_600 and forecast.last_day == 20
}

test "burning the barn too soon puts its restoration in the forecast" {
  careful = Forecast.of(short(), diary_after([sheet("15:00", [2, 4])]), [])
  hasty = Forecast.of(short(), diary_after([sheet("18:00", [4])]), [])
  expect careful.shooting.items.value.restoration == 0
    and hasty.shooting.items.value.restoration == 3000
  expect hasty.total > careful.total
}

test "the forecast is the cheapest of the planner's days of ten, eleven and twelve hours" {
  totals = [600, 660, 720].map(
    minutes => account(low_water(), planner.finish(low_water(), Diary(), [], minutes)).total
  )
  expect totals.min() != totals.max()
    and Forecast.of(low_water(), Diary(), []).total == totals.min()
}

test "likely rain on an outdoor scene's last dates shows as unshot pages" {
  diary = diary_after([day_off, day_off])
  expect not Forecast.of(short(), diary, [0, 0, 50, 50, 49]).unshot_scenes.has(6)
  expect Forecast.of(short(), diary, [0, 0, 50, 50, 50]).unshot_scenes.has(6)
}

// The dawn needs one of days 3 to 5, and the night can have any.
test "the forecast doesn't work late on the eve of the only dry dawn" {
  (night, dawn) =
    (Scene { ..short().scenes[3], number: 1 }, Scene { ..short().scenes[5], number: 2 })
  script = Script { ..short(), scenes: [night, dawn], changes: [] }
  forecast = Forecast.of(script, diary_after([day_off, day_off]), [0, 0, 50, 49, 50])
  expect forecast.unshot_scenes.is_empty() and forecast.last_day == 5
}

test "a forecast is never below what's been spent and what has to be" (seed: u32) {
  var rng = random.new(seed), diary = Diary()
  script = invent_script(edit rng)
  for _ in 0..rng.below(20) {
    diary.shoot(script, invent_sheet(edit rng, script), :dry) catch _ {}
  }

  forecast = Forecast.of(script, diary, List.filled_by(20, _ => rng.below(70)))
  expect forecast.total
    >= diary.spent().total() + (forecast.last_day - diary.days.size) * script.rates.crew_day
  for strip in stripboard.strips(script, diary) {
    if strip.dates.is_empty() { expect forecast.unshot_scenes.has(strip.scene) }
  }
}
