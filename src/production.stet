// One trainee's game.
part unquoted

import server/store
import ./board { Board }
import ./diary { CallSheet, Day, Diary, Weather, each_once }
import ./forecast { Forecast }
import ./schedule { QuotedDays, Schedule }
import ./script { DayNumber, Percent, Script, shooting_days }
import ./weather

// A schedule with its night. Its fields are laid out as they've always been stored.
pub data Posted { plan: CallSheet, fallback: CallSheet?, shoots_at: Moment }

pub fn Posted.schedule(self) -> Schedule { Schedule { plan: @plan, fallback: @fallback } }

pub type Production {
  pub readonly script_id: Text,
  pub readonly diary: Diary,
  pub readonly posted: Posted? = none,  // for tomorrow
  rain_chances: List<Percent>,          // from day 1, as far as the trainee can see

  // What was quoted for `posted`. It's stored so that no release can reprice or strand that day.
  // unquoted.stet says when it can be missing.
  pub readonly quoted: QuotedDays? = none,
  pub readonly board: Board? = none,
}
  // A quote belongs to a posted schedule, and the night can add either of its days to the diary.
  claim if @quoted is some(days) {
    @posted is not none and @diary.has_room_for(days.if_dry) and @diary.has_room_for(days.if_rain)
  }
  // The trainee sees three days ahead.
  claim @rain_chances.size == min(@diary.days.size + 3, shooting_days)
  // A chance of rain that they've seen is never redrawn.
  claim every method { @rain_chances.starts_with(old @rain_chances) }

pub Production is store.Row

pub fn Production.new(script_id: Str, script: Script) -> Production {
  claim result.script_id == script_id and result.diary.days.is_empty() and result.posted is none
  claim result.quoted is none and result.board is none

  Production { script_id, diary: Diary(), rain_chances: outlook_after(script, 0, []) }
}

// Returns none for a day that's too far off to say.
pub fn Production.rain_chance(self, day: DayNumber) -> Percent? { @rain_chances.get(day - 1) }

// Whether each chance of rain that was seen in `earlier` still stands.
pub fn Production.keeps_outlook_of(self, earlier: Production) -> Bool {
  @rain_chances.starts_with(earlier.rain_chances)
}

// The forecast as it stood after this many days, from what the trainee could see then.
pub fn Production.forecast_after(self, script: Script, days_shot: Size) -> Forecast {
  require days_shot <= @diary.days.size
  claim result
    == Forecast.of(script, @diary.as_of(days_shot), @rain_chances[..min(days_shot + 3, 20)])

  outlook = @rain_chances.first_items(days_shot + weather.days_ahead)
  Forecast.of(script, @diary.as_of(days_shot), outlook)
}

// The day that the night will shoot in this weather, or none if nothing is posted.
pub fn Production.posted_day(self, script: Script, sky: Weather) -> Day? {
  claim (result is none) == (@posted is none)
  claim if result is some(day) { day.weather == sky and @diary.has_room_for(day) }
  claim if @quoted is some(days) {
    identical(result, some(if sky is :dry { days.if_dry } else { days.if_rain }))
  }

  claim if @quoted is none and @posted is some(posted) {
    identical(result, some(posted.unquoted_day(script, @diary, sky)))
  }

  days = @quoted else return @posted.map(posted => posted.unquoted_day(script, @diary, sky))
  if sky is :dry { days.if_dry } else { days.if_rain }
}

// When the night's job has to attend to this production.
pub fn Production.due_at(self) -> Moment? {
  if @is_unquoted() { unquoted_due_at } else { @posted?.shoots_at }
}

// Accepts a schedule only if it can be shot in either weather, so the night has nothing to refuse.
pub fn Production.post(edit self, script: Script, schedule: Schedule, shoots_at: Moment) {
  require @diary.days.size < shooting_days
  claim succeeds
    == ((old @diary).rehearse(script, schedule.plan, :dry) succeeds
      and (old @diary).rehearse(
        script,
        schedule.sheet_to_shoot(script, old @diary, :rain),
        :rain,
      ) succeeds)

  claim if succeeds {
    posted = Posted { plan: schedule.plan, fallback: schedule.fallback, shoots_at }
    identical(self, Production { ..old self, posted, quoted: @quoted })
  }

  claim if succeeds {
    @quoted is some(days)
      and identical(days.if_dry, @diary.rehearse(script, schedule.plan, :dry))
      and identical(
        days.if_rain,
        @diary.rehearse(script, schedule.sheet_to_shoot(script, @diary, :rain), :rain),
      )
  }

  // With no fallback, rain brings no scene or restoration that wasn't planned, and moves no call.
  claim if succeeds and schedule.fallback is none {
    @quoted is some(days)
      and (every number in days.if_rain.scenes { schedule.plan.scenes.has(number) })
      and (every id in days.if_rain.restored { schedule.plan.restore.has(id) })
      and (days.if_rain.work?.call else schedule.plan.call) == schedule.plan.call
  }

  // A written fallback is never changed or added to.
  claim if succeeds and schedule.fallback is some(written) {
    @quoted is some(days)
      and days.if_rain.scenes == written.scenes
      and days.if_rain.restored == each_once(written.restore)
      and (days.if_rain.work?.call else written.call) == written.call
  }

  claim if fails { identical(self, old self) }

  // It's refused just when its quote is, and for that reason, which is how a board can foresee it.
  claim succeeds == (schedule.quote(script, old @diary) succeeds)
  claim if schedule.quote(script, old @diary) fails foreseen {
    fails rejected and rejected == foreseen
  }

  days = schedule.quote(script, @diary)
  @posted = Posted { plan: schedule.plan, fallback: schedule.fallback, shoots_at }
  @quoted = days
}

pub fn Production.withdraw(edit self) {
  claim identical(self, Production { ..old self, posted: none, quoted: none })

  @posted = none
  @quoted = none
}

// A board is only a draft, so nothing else changes with it.
pub fn Production.set_board(edit self, take board: Board?) {
  claim identical(self, Production { ..old self, board: old board })

  @board = board
}

pub fn Production.shoot_posted_day(edit self, script: Script) {
  // The weather is drawn once, from the chance that the trainee saw for the day.
  claim weather.draw.calls.size == 1
  claim before weather.draw(chance) { (old self).rain_chance(old @diary.days.size + 1) == chance }

  // The diary gains just the day that was quoted for that weather.
  claim last weather.draw returned drawn
    and (old self).posted_day(script, drawn) is some(quoted)
    and identical(@diary.days, old @diary.days + [quoted])
  claim @posted is none and @quoted is none and @script_id == old @script_id
  claim identical(@board, old @board)

  sky = weather.draw(@rain_chances[@diary.days.size])
  day = @posted_day(script, sky) else panic("only a posted schedule comes due")
  @diary.add(day)
  @posted = none
  @quoted = none
  @rain_chances = outlook_after(script, @diary.days.size, @rain_chances)
}

// The chances of rain that have been seen, and then those that come into view after this many days.
fn outlook_after(script: Script, days_shot: Size, seen: [Percent]) -> List<Percent> {
  var chances = copy seen
  while chances.size < min(days_shot + weather.days_ahead, shooting_days) {
    chances.push(weather.draw_chance(script.season.rain_percent, chances.last()))
  }

  chances
}
