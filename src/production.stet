// One trainee's game.
import server/store
import ./diary { Diary }
import ./script { DayNumber, Percent, Script, shooting_days }
import ./weather

pub type Production {
  pub readonly script_id: Text,
  pub readonly diary: Diary,
  rain_chances: List<Percent>,  // from day 1, as far as the trainee can see
}

pub Production is store.Row

pub fn Production.new(script_id: Str, script: Script) -> Production {
  var production = Production { script_id, diary: Diary(), rain_chances: [] }
  production.extend_outlook(script)
  production
}

// Returns none for a day that's too far off to say.
pub fn Production.rain_chance(self, day: DayNumber) -> Percent? { @rain_chances.get(day - 1) }

fn Production.extend_outlook(edit self, script: Script) {
  while @rain_chances.size < min(@diary.days.size + weather.days_ahead, shooting_days) {
    @rain_chances.push(weather.draw_chance(script.season.rain_percent, @rain_chances.last()))
  }
}
