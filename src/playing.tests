// Plays a production without a server, for tests to share. The script is Short unless it's given.
import ./diary { CallSheet, Day, day_off }
import ./production { Production }
import ./samples { short }
import ./schedule { Schedule }
import ./script { Script }

// The production once this schedule has been posted. Fails as posting does.
pub fn with_posted(
  take game: Production,
  plan: CallSheet,
  fallback: CallSheet? = none,
  shoots_at: Moment = Moment.epoch(),
  script: Script = short(),
) -> Production {
  game.post(script, Schedule { plan, fallback }, shoots_at)
  game
}

pub fn after_night(take game: Production, script: Script = short()) -> Production {
  game.shoot_posted_day(script)
  game
}

// The sheet that a trainee would write, from reading the day.
pub fn sheet_like(day: Day) -> CallSheet {
  CallSheet { call: day.work?.call else day_off.call, scenes: day.scenes, restore: day.restored }
}
