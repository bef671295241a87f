// What the film is likely to cost in the end.
import json { Json }
import ./costs { Bill }
import ./diary { Diary }
import ./planner { Habits }
import ./script { DayNumber, Percent, SceneNumber, Script }

// `better_plan` chooses one of two plans for each of these lengths, and not always the cheaper. The
// forecast is the cheapest of the three that it chooses.
const day_lengths = [10 * 60, 11 * 60, 12 * 60]

// Once a production has ended, this is its final account.
pub data Forecast is Json {
  total: Int,
  under_budget: Int,  // which is negative for an overrun
  last_day: Int,
  shooting: Bill,  // including what's been spent
  unshot_scenes: List<SceneNumber>,
  unshot_penalty: Int,
}

// `rain_chances` starts at day 1. A day is taken to be wet if rain is at least as likely as not,
// and to be dry if it's beyond the outlook.
pub fn Forecast.of(script: Script, diary: Diary, rain_chances: [Percent]) -> Forecast {
  var wet_days = List<DayNumber>()
  for at, chance in rain_chances {
    if chance >= 50 { wet_days.push(at + 1) }
  }

  day_lengths
      .map(minutes => better_plan(script, diary, wet_days, minutes))
      .min_by(forecast => forecast.total)
    else panic("there are day lengths to try")
}

// The cheaper of a careful plan and one that cuts it fine. But the second may show that an event
// could have waited, and then it's taken even if the restoration would have cost less.
fn better_plan(
  script: Script,
  diary: Diary,
  wet_days: [DayNumber],
  usual_minutes: Int,
) -> Forecast {
  careful = price(script, diary, wet_days, Habits { usual_minutes, cuts_it_fine: false })
  fine = price(script, diary, wet_days, Habits { usual_minutes, cuts_it_fine: true })
  could_wait = fine.restoration() < careful.restoration()
    and fine.unshot_scenes.size <= careful.unshot_scenes.size
  if could_wait or fine.total < careful.total { fine } else { careful }
}

fn price(script: Script, diary: Diary, wet_days: [DayNumber], habits: Habits) -> Forecast {
  account(script, planner.finish(script, copy diary, wet_days, habits))
}

fn Forecast.restoration(self) -> Int { @shooting.items.value.restoration }

// Pages that are never shot carry a penalty, or the cheapest film would be the one that isn't made.
pub fn account(script: Script, ended: Diary) -> Forecast {
  unshot_scenes = ended.scenes_left(script)
  unshot_penalty = script.eighths_in(unshot_scenes) * script.rates.unshot_eighth
  shooting = Bill.of(ended.spent())
  total = shooting.total + unshot_penalty
  Forecast {
    total,
    under_budget: script.budget - total,
    last_day: ended.days.size,
    shooting,
    unshot_scenes,
    unshot_penalty,
  }
}
