// A day's plan with its fallback, whether it's drafted on a board or posted, and its quote.
import ./diary { CallSheet, Day, Diary, Weather }
import ./rain
import ./refusal { Refusal }
import ./script { Script }

pub data Schedule { plan: CallSheet, fallback: CallSheet? }

// What the unit shoots on the day after `diary`. In rain with no fallback, that's only the plan's
// indoor part. Ask for rain only once the plan's scenes are known to be the script's.
pub fn Schedule.sheet_to_shoot(self, script: Script, diary: Diary, sky: Weather) -> CallSheet {
  claim if sky is :dry { result == @plan }
  claim if sky is :rain {
    result == (@fallback else rain.indoor_part(script, diary, @plan))
  }

  if sky is :dry { @plan } else { @fallback else rain.indoor_part(script, diary, @plan) }
}

// What a projection tries, a scene at a time. In rain with no fallback, that's the whole plan, so
// that each scene which `sheet_to_shoot` would leave out is listed as a problem.
pub fn Schedule.sheet_to_try(self, sky: Weather) -> CallSheet {
  claim result == if sky is :dry { @plan } else { @fallback else @plan }

  if sky is :rain and @fallback is some(fallback) { fallback } else { @plan }
}

// The day that a schedule was quoted for each weather.
pub data QuotedDays { if_dry: Day, if_rain: Day }
  where if_dry.weather is :dry and if_rain.weather is :rain

pub data Rejected { weather: Weather, refusal: Refusal }

// The sheet that's at fault, as a trainee names it.
pub fn Rejected.field(self) -> Text {
  if @weather is :dry { "plan" } else { "fallback" }
}

// What posting the schedule for the day after `diary` would bring, or why it would be Rejected.
pub fn Schedule.quote(self, script: Script, diary: Diary) -> QuotedDays {
  QuotedDays { if_dry: @quote_for(script, diary, :dry), if_rain: @quote_for(script, diary, :rain) }
}

pub fn Schedule.quote_for(self, script: Script, diary: Diary, sky: Weather) -> Day {
  diary.rehearse(script, @sheet_to_shoot(script, diary, sky), sky) catch refusal {
    fail Rejected { weather: sky, refusal }
  }
}
