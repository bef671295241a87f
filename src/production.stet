// One trainee's game.
import server/store
import ./diary { CallSheet, Day, Diary, Weather }
import ./forecast { Forecast }
import ./refusal { Refusal }
import ./script { DayNumber, Percent, Script, shooting_days }
import ./weather

// If it rains, the unit shoots the fallback. A plan that's all indoors can do without one.
pub data Schedule { plan: CallSheet, fallback: CallSheet?, shoots_at: Moment }

pub fn Schedule.sheet_for(self, sky: Weather) -> CallSheet {
  claim result == if sky is :dry { @plan } else { @fallback else @plan }

  if sky is :rain and @fallback is some(fallback) { fallback } else { @plan }
}

// For a schedule that has been accepted for the day after `diary`.
pub fn Schedule.outcome(self, script: Script, diary: Diary, sky: Weather) -> Day {
  diary.rehearse(script, @sheet_for(sky), sky) catch _ { panic("a posted schedule can be shot") }
}

pub data Rejected { weather: Weather, refusal: Refusal }

pub type Production {
  pub readonly script_id: Text,
  pub readonly diary: Diary,
  pub readonly posted: Schedule? = none,  // for tomorrow
  rain_chances: List<Percent>,            // from day 1, as far as the trainee can see
}
  // The trainee sees three days ahead.
  claim @rain_chances.size == min(@diary.days.size + 3, shooting_days)
  // A chance of rain that they've seen is never redrawn.
  claim every method { @rain_chances.starts_with(old @rain_chances) }

pub Production is store.Row

pub fn Production.new(script_id: Str, script: Script) -> Production {
  claim result.script_id == script_id and result.diary.days.is_empty() and result.posted is none

  Production { script_id, diary: Diary(), rain_chances: outlook_after(script, 0, []) }
}

// Returns none for a day that's too far off to say.
pub fn Production.rain_chance(self, day: DayNumber) -> Percent? { @rain_chances.get(day - 1) }

// Whether each chance of rain that was seen in `earlier` still stands.
pub fn Production.keeps_outlook_of(self, earlier: Production) -> Bool {
  @rain_chances.starts_with(earlier.rain_chances)
}

// The forecast as it stood after this many days, from what the trainee could see then.
pub fn Production.forecast_after(self, script: Script, days_shot: Size) -> Forecast {
  require days_shot <= @diary.days.size
  claim result
    == Forecast.of(script, @diary.as_of(days_shot), @rain_chances[..min(days_shot + 3, 20)])

  outlook = @rain_chances.first_items(days_shot + weather.days_ahead)
  Forecast.of(script, @diary.as_of(days_shot), outlook)
}

// Accepts a schedule only if it can be shot in either weather, so the night has nothing to refuse.
pub fn Production.post(edit self, script: Script, schedule: Schedule) {
  require @diary.days.size < shooting_days
  claim succeeds == every sky: Weather {
    (old @diary).rehearse(script, schedule.sheet_for(sky), sky) succeeds
  }

  claim if succeeds { identical(self, Production { ..old self, posted: schedule }) }
  claim if fails { identical(self, old self) }

  for sky in Weather.all {
    _ = @diary.rehearse(script, schedule.sheet_for(sky), sky) catch refusal {
      fail Rejected { weather: sky, refusal }
    }
  }

  @posted = schedule
}

pub fn Production.withdraw(edit self) {
  claim identical(self, Production { ..old self, posted: none })

  @posted = none
}

pub fn Production.shoot_posted_day(edit self, script: Script) {
  // The weather is drawn once, from the chance that the trainee saw for the day.
  claim weather.draw.calls.size == 1
  claim before weather.draw(chance) { (old self).rain_chance(old @diary.days.size + 1) == chance }

  // The diary gains just the day that was quoted for that weather.
  claim old @posted is some(posted)
    and last weather.draw returned drawn
    and identical(@diary.days, old @diary.days + [posted.outcome(script, old @diary, drawn)])
  claim @posted is none and @script_id == old @script_id

  schedule = @posted else panic("only a posted schedule comes due")
  sky = weather.draw(@rain_chances[@diary.days.size])
  @diary.shoot(script, schedule.sheet_for(sky), sky) catch _ {
    panic("a posted schedule can be shot")
  }

  @posted = none
  @rain_chances = outlook_after(script, @diary.days.size, @rain_chances)
}

// The chances of rain that have been seen, and then those that come into view after this many days.
fn outlook_after(script: Script, days_shot: Size, seen: [Percent]) -> List<Percent> {
  var chances = copy seen
  while chances.size < min(days_shot + weather.days_ahead, shooting_days) {
    chances.push(weather.draw_chance(script.season.rain_percent, chances.last()))
  }

  chances
}
