// When each kind of light can be had.
import ./clock_time { minutes_per_day }
import ./script { DayNumber, Light, Season }

// Dawn and dusk last this long on each side of sunrise and sunset.
const twilight_minutes = 45

// In minutes since the day's midnight.
pub data Window { opens: Int, closes: Int }

// Whether the minute that begins at `minute` has that light, as README.md gives it.
spec fn has_light(season: Season, day: Int, light: Light, minute: Int) -> Bool {
  since_sunrise = minute - season.sunrise.minute - season.drift_minutes * (day - 1)
  since_sunset = minute - season.sunset.minute + season.drift_minutes * (day - 1)
  since_next_sunrise = minute - 24 * 60 - season.sunrise.minute - season.drift_minutes * day
  match light {
    :dawn => -45 <= since_sunrise < 45
    :day => since_sunrise >= 0 and since_sunset < 0
    :dusk => -45 <= since_sunset < 45
    :night => since_sunset >= 45 and since_next_sunrise < -45
    :any => true
  }
}

pub fn window(season: Season, day: DayNumber, light: Light) -> Window {
  claim every minute in 0..48 * 60 {
    (result.opens <= minute < result.closes) == has_light(season, day, light, minute)
  }

  drift = season.drift_minutes * (day - 1)
  (sunrise, sunset) = (season.sunrise.minute + drift, season.sunset.minute - drift)
  next_sunrise = minutes_per_day + sunrise + season.drift_minutes
  match light {
    :dawn => Window { opens: sunrise - twilight_minutes, closes: sunrise + twilight_minutes }
    :day => Window { opens: sunrise, closes: sunset }
    :dusk => Window { opens: sunset - twilight_minutes, closes: sunset + twilight_minutes }
    :night => Window { opens: sunset + twilight_minutes, closes: next_sunrise - twilight_minutes }
    :any => Window { opens: 0, closes: 2 * minutes_per_day }
  }
}
