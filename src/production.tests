import random
import ./day_report
import ./diary { day_off }
import ./invented { invent_draft, invent_script }
import ./model { Model }
import ./playing { after_night, sheet_like, with_posted }
import ./samples { diary_after, sheet, short }
import ./schedule { Rejected }
import ./script { Scene }

// A production of Short that has taken this many days off, and has seen these chances of rain.
fn after_days_off(count: Size, rain_chances: List<Percent>) -> Production {
  Production { script_id: "short", diary: diary_after(List.filled(count, day_off)), rain_chances }
}

test "each night's weather follows that day's chance of rain" {
  chances = List.filled_by(3, _ => Percent(each(0, 100)))
  var game = after_days_off(0, chances)
  for day in 1..=3 {
    expect game.rain_chance(day) == chances[day - 1]
    game = after_night(with_posted(game, day_off))
  }

  expect game.diary.days.map(day => day.weather is :rain) == chances.map(chance => chance == 100)
}

test "a third of days have the same chance of rain as the day before" {
  var repeats = 0
  for _ in 0..100 {
    chances = outlook_after(short(), 17, [])
    for day in 1..20 {
      if chances[day] == chances[day - 1] { repeats += 1 }
    }
  }

  expect 570 <= repeats <= 730  // out of 1,900
}

test "a later day's weather decides between its plan and its fallback" {
  (chances, shot): (List<Percent>, Int) = each(([100, 100, 0, 100, 100], 3), ([0, 0, 100, 0, 0], 1))
  game =
    after_night(with_posted(after_days_off(2, chances), sheet("09:00", [3]), sheet("08:00", [1])))
  expect game.diary.shot_scenes() == [shot] and game.posted is none
}

// Scene 6 is outdoors, and can only be shot on days 3 to 5.
test "the forecast goes by the whole of the outlook" {
  chances = [0, 0] + List.filled_by(3, _ => Percent(each(49, 50)))
  game = after_days_off(2, chances)
  forecast = game.forecast_after(short(), 2)
  expect forecast == Forecast.of(short(), game.diary, chances)

  // Scene 7 needs the fire on the night of day 3 or 4, and either rules out day 4's dawn.
  expect forecast.unshot_scenes.has(6) == (chances[2] == 50 and chances[4] == 50)
}

test "an earlier morning's forecast goes by only what could be seen then" {
  game = after_days_off(2, [0, 0, 100, 100, 100])
  expect game.forecast_after(short(), 2).unshot_scenes.has(6)
  expect not game.forecast_after(short(), 1).unshot_scenes.has(6)
}

// Short, as a release that changed the rules might see it.
fn changed_short(change: Int) -> Script {
  var script = short()
  match change {
    0 => script.rates.crew_day += 250
    1 => script.actors[0].day_rate += 1
    2 => for edit scene in script.scenes { scene.minutes = 720 }  // The day no longer fits.
    else => for edit place in script.places { place.closed = [1] }
  }

  script
}

test "a posted day is shot as it was quoted, even if the rules have changed since" {
  (chance, sky): (Percent, Weather) = each((0, :dry), (100, :rain))
  (plan, fallback) = (sheet("08:00", [1, 3]), sheet("08:00", [1, 2]))
  game = with_posted(after_days_off(0, List.filled(3, chance)), plan, fallback)
  quoted = Diary().rehearse(short(), if sky is :dry { plan } else { fallback }, sky)
  changed = changed_short(each(0..4))
  expect game.posted_day(changed, sky) == quoted
  expect after_night(game, changed).diary.days == [quoted]
}

test "a day that was quoted with a restoration twice is shot and reported so" {
  plan = sheet("08:00", [5, 2], ["shave", "shave"])
  var game = with_posted(after_days_off(0, [0, 0, 0]), plan)
  if edit game.quoted is some(days) { days.if_dry.restored = plan.restore }
  game.shoot_posted_day(short())
  expect day_report.DayReport.at(short(), game.diary.days, 0).restored == ["shave", "shave"]
}

// What rain would bring on day 1, if this plan were posted with no fallback.
fn rained_on(script: Script, plan: CallSheet) -> Day {
  game = with_posted(Production("id", script), plan, script: script)
  game.posted_day(script, :rain) else panic("it has just been posted")
}

// Here Bo shaves in the field, in scene 3. He's in the fire, so scene 4 waits for that. Scene 7 is
// Al's alone, and waits only for the fire.
fn short_with_outdoor_shave() -> Script {
  var script = short()
  script.changes[1].scene = 3
  script.scenes[3] = Scene { ..script.scenes[3], light: :any, cast: ["bo"], minutes: 60 }
  script.scenes[6].cast = ["al"]
  script
}

test "a rained-off story event takes with it the indoor scenes that wait for it" {
  script = short_with_outdoor_shave()
  expect rained_on(script, sheet("07:00", [3, 4, 7, 1])).scenes == [1]
  expect rained_on(script, sheet("07:00", [3, 5])).work is none
}

test "nobody pays to undo a story event that was rained off" {
  wet = rained_on(short_with_outdoor_shave(), sheet("07:00", [3, 2], ["shave"]))
  expect wet.scenes == [2] and wet.restored.is_empty() and wet.costs.restoration == 0
}

test "an indoor story event goes ahead in rain, with the scenes on each side of it" {
  var script = short_with_outdoor_shave()
  script.scenes[2].place = "house"
  wet = rained_on(script, sheet("07:00", [3, 5, 2, 8], ["shave"]))
  expect wet.scenes == [3, 5, 2] and wet.restored == ["shave"]
}

test "with no fallback, a plan that fits a dry day is accepted, and rain keeps all that it can" (
  seed: u32,
) {
  var rng = random.new(seed), script = invent_script(edit rng), model = Model {}

  // With little else in the way, plans are long, and one scene often waits for another.
  if rng.chance(0.7) {
    for edit actor in script.actors { actor.away = [] }
    for edit place in script.places { place.closed = [] }
    for edit scene in script.scenes {
      scene.light = :any
      scene.minutes = rng.between(1, 60)
    }
  }

  var game = Production("id", script)
  while game.diary.tomorrow(script) is not none {
    for _ in 0..30 {
      draft = invent_draft(edit rng, script)
      for plan in [draft, model.what_fits(script, draft, false).0] {
        if model.after(script, plan, false) is none {
          expect with_posted(game, plan, script: script) fails Rejected { weather: :dry, .. }
          continue
        }

        game = with_posted(game, plan, script: script)
        wet = game.posted_day(script, :rain) else panic("it has just been posted")
        (kept, _) = model.what_fits(script, plan, true)
        expect wet.scenes == kept.scenes and Set.of(wet.restored) == Set.of(kept.restore)
        expect game.diary.spent().total() + wet.costs.total()
          == model.after(script, kept, true)?.spent(script)
      }
    }

    game.shoot_posted_day(script)
    day = game.diary.days[game.diary.days.size - 1]
    model = model.after(script, sheet_like(day), day.weather is :rain)
      else panic("the night keeps the rules")
  }
}
