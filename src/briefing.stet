// What a trainee reads in the morning.
import format
import json { Json }
import ./board_report { BoardSummary }
import ./clock_time { ClockTime }
import ./day_report { DayReport, pages }
import ./daylight
import ./diary { Diary }
import ./forecast { Forecast }
import ./production { Production }
import ./scene_dates { SceneDates }
import ./script { DayNumber, Light, Percent, SceneNumber, Script, shooting_days }

pub type Status = shooting | wrapped | out_of_days

pub data Summary is Json {
  id: Text,
  script: Text,
  title: Text,
  status: Status,
  days_shot: Int,
  budget: Int,
  spent: Int,
}

pub fn Summary.of(id: Str, script: Script, game: Production) -> Summary {
  claim result.spent == game.diary.days.sum(day => day.costs.exact_total())

  Summary {
    id,
    script: game.script_id,
    title: script.title,
    status: status(script, game.diary),
    days_shot: game.diary.days.size,
    budget: script.budget,
    spent: game.diary.spent().total(),
  }
}

fn status(script: Script, diary: Diary) -> Status {
  if diary.tomorrow(script) is not none { return :shooting }
  if diary.scenes_left(script).is_empty() { :wrapped } else { :out_of_days }
}

data Progress { pages_finished: Text, pages_left: Text, scenes_left: List<SceneNumber> }

fn Progress.of(script: Script, diary: Diary) -> Progress {
  left = diary.scenes_left(script)
  Progress {
    pages_finished: pages(script.eighths_in(diary.shot_scenes())),
    pages_left: pages(script.eighths_in(left)),
    scenes_left: left,
  }
}

data Hours { from: ClockTime, to: ClockTime }

fn Hours.of(script: Script, day: DayNumber, light: Light) -> Hours {
  window = daylight.window(script.season, day, light)
  Hours { from: ClockTime(window.opens), to: ClockTime(window.closes) }
}

data LightHours { dawn: Hours, day: Hours, dusk: Hours, night: Hours }
data Outlook { day: DayNumber, rain_percent: Percent, light: LightHours }

fn outlook(script: Script, game: Production, tomorrow: DayNumber) -> List<Outlook> {
  var days = List<Outlook>()
  for day in tomorrow..=shooting_days {
    rain_percent = game.rain_chance(day) else break
    light = LightHours {
      dawn: Hours.of(script, day, :dawn),
      day: Hours.of(script, day, :day),
      dusk: Hours.of(script, day, :dusk),
      night: Hours.of(script, day, :night),
    }

    days.push(Outlook { day, rain_percent, light })
  }

  days
}

// Exactly what a posted schedule will bring, in either weather.
pub data Quote is Json { shoots_at: Moment, if_dry: DayReport, if_rain: DayReport }

// Returns none if nothing is posted.
pub fn Quote.of(script: Script, game: Production) -> Quote? {
  claim (result is none) == (game.posted is none)
  claim if result is some(quote) {
    game.posted_day(script, :dry) is some(dry)
      and game.posted_day(script, :rain) is some(wet)
      and quote.if_dry == DayReport.of(script, game.diary.days, dry)
      and quote.if_rain == DayReport.of(script, game.diary.days, wet)
  }

  Quote {
    shoots_at: (try game.posted).shoots_at,
    if_dry: DayReport.of(script, game.diary.days, try game.posted_day(script, :dry)),
    if_rain: DayReport.of(script, game.diary.days, try game.posted_day(script, :rain)),
  }
}

data Tomorrow { day: DayNumber, earliest_call: ClockTime, outlook: List<Outlook>, posted: Quote? }

pub data Briefing is Json {
  summary: format.Flat<Summary>,
  progress: Progress,
  last_day: DayReport?,
  forecast: Forecast,
  previous_forecast_total: Int?,
  warnings: List<SceneDates>,
  tomorrow: Tomorrow?,
  board: BoardSummary?,
}

pub fn Briefing.of(id: Str, script: Script, game: Production) -> Briefing {
  days = game.diary.days
  yesterday = Size.of(days.size - 1)
  Briefing {
    summary: format.Flat(Summary.of(id, script, game)),
    progress: Progress.of(script, game.diary),
    last_day: yesterday.map(at => DayReport.at(script, days, at)),
    forecast: game.forecast_after(script, days.size),
    previous_forecast_total: yesterday.map(count => game.forecast_after(script, count).total),
    warnings: scene_dates.warnings(script, game.diary),
    tomorrow: game.diary.tomorrow(script).map(day => Tomorrow {
      day,
      earliest_call: ClockTime(game.diary.earliest_call_on(day)),
      outlook: outlook(script, game, day),
      posted: Quote.of(script, game),
    }),
    board: game.board.map(board => BoardSummary.of(script, game, board)),
  }
}
