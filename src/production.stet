// One trainee's game.
import server/store
import ./diary { CallSheet, Day, Diary, Weather }
import ./forecast { Forecast }
import ./refusal { Refusal }
import ./script { DayNumber, Percent, Script, shooting_days }
import ./weather

// If it rains, the unit shoots the fallback. A plan that's all indoors can do without one.
pub data Schedule { plan: CallSheet, fallback: CallSheet?, shoots_at: Moment }

pub fn Schedule.sheet_for(self, sky: Weather) -> CallSheet {
  if sky is :rain and @fallback is some(fallback) { fallback } else { @plan }
}

// For a schedule that has been accepted for the day after `diary`.
pub fn Schedule.outcome(self, script: Script, diary: Diary, sky: Weather) -> Day {
  diary.rehearse(script, @sheet_for(sky), sky) catch _ { panic("a posted schedule can be shot") }
}

pub data Rejected { weather: Weather, refusal: Refusal }

pub type Production {
  pub readonly script_id: Text,
  pub readonly diary: Diary,
  pub readonly posted: Schedule? = none,  // for tomorrow
  rain_chances: List<Percent>,            // from day 1, as far as the trainee can see
}

pub Production is store.Row

pub fn Production.new(script_id: Str, script: Script) -> Production {
  var production = Production { script_id, diary: Diary(), rain_chances: [] }
  production.extend_outlook(script)
  production
}

// Returns none for a day that's too far off to say.
pub fn Production.rain_chance(self, day: DayNumber) -> Percent? { @rain_chances.get(day - 1) }

// The forecast as it stood after this many days, from what the trainee could see then.
pub fn Production.forecast_after(self, script: Script, days_shot: Size) -> Forecast {
  outlook = @rain_chances.first_items(days_shot + weather.days_ahead)
  Forecast.of(script, @diary.as_of(days_shot), outlook)
}

// Accepts a schedule only if it can be shot in either weather, so the night has nothing to refuse.
pub fn Production.post(edit self, script: Script, schedule: Schedule) {
  require @diary.days.size < shooting_days
  claim succeeds == every sky: Weather {
    (old @diary).rehearse(script, schedule.sheet_for(sky), sky) succeeds
  }

  for sky in Weather.all {
    _ = @diary.rehearse(script, schedule.sheet_for(sky), sky) catch refusal {
      fail Rejected { weather: sky, refusal }
    }
  }

  @posted = schedule
}

pub fn Production.withdraw(edit self) { @posted = none }

pub fn Production.shoot_posted_day(edit self, script: Script) {
  schedule = @posted else panic("only a posted schedule comes due")
  sky = weather.draw(@rain_chances[@diary.days.size])
  @diary.shoot(script, schedule.sheet_for(sky), sky) catch _ {
    panic("a posted schedule can be shot")
  }

  @posted = none
  @extend_outlook(script)
}

fn Production.extend_outlook(edit self, script: Script) {
  while @rain_chances.size < min(@diary.days.size + weather.days_ahead, shooting_days) {
    @rain_chances.push(weather.draw_chance(script.season.rain_percent, @rain_chances.last()))
  }
}
