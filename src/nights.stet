// When the service shoots.
import settings

// A night falls once in each `period`, at `offset` past midnight UTC.
pub data Nights { period: Duration = 24h, offset: Duration = 2h }

// A workshop can set DAY_SECONDS to play the twenty days in an afternoon.
pub fn from_settings() -> Nights {
  var nights = Nights {}
  if settings.int("DAY_SECONDS", 1, 86_400) is some(seconds) { nights.period = 1s * seconds }
  if settings.int("NIGHT_HOUR", 0, 23) is some(hour) { nights.offset = 1h * hour }
  nights
}

pub fn Nights.first_after(self, now: Moment) -> Moment {
  nights_so_far = (now - @offset).ms().floor_div(@period.ms())
  Moment.epoch() + @offset + @period * (nights_so_far + 1)
}

test "the next night is the first that hasn't begun" {
  midnight = Moment.epoch() + 24h * 20_000
  expect Nights {}.first_after(midnight + 2h - 1ms) == midnight + 2h
  expect Nights {}.first_after(midnight + 2h) == midnight + 26h
  expect Nights { period: 10m }.first_after(midnight + 15m) == midnight + 20m
}
