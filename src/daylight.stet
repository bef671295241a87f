// When each kind of light can be had.
import ./clock_time { minutes_per_day }
import ./script { DayNumber, Light, Season }

// Dawn and dusk last this long on each side of sunrise and sunset.
const twilight_minutes = 45

// In minutes since the day's midnight.
pub data Window { opens: Int, closes: Int }

pub fn window(season: Season, day: DayNumber, light: Light) -> Window {
  drift = season.drift_minutes * (day - 1)
  (sunrise, sunset) = (season.sunrise.minute + drift, season.sunset.minute - drift)
  next_sunrise = minutes_per_day + sunrise + season.drift_minutes
  match light {
    :dawn => Window { opens: sunrise - twilight_minutes, closes: sunrise + twilight_minutes }
    :day => Window { opens: sunrise, closes: sunset }
    :dusk => Window { opens: sunset - twilight_minutes, closes: sunset + twilight_minutes }
    :night => Window { opens: sunset + twilight_minutes, closes: next_sunrise - twilight_minutes }
    :any => Window { opens: 0, closes: 2 * minutes_per_day }
  }
}
