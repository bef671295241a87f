// An ordinary assistant director, whose plan for the rest of the shoot is what the forecast prices.
// They take the most pressing scenes first and give no thought to idle actors, so a trainee can do
// better. They only propose: every day goes through the diary's rules, like a trainee's.
import ./clock_time { minutes_per_day }
import ./continuity
import ./diary as diaries { CallSheet, Diary, Weather, day_off, rest_minutes }
import ./script { DayNumber, Light, Scene, SceneNumber, Script }
import ./stripboard
import ./timetable { first_call, longest_minutes }

// Returns the diary as it would end. `wet_days` are taken to be rained on and the others to be dry,
// and only for a scene that can't wait does a day run past `usual_minutes`, or so late that another
// scene loses its last date.
pub fn finish(
  script: Script,
  take diary: Diary,
  wet_days: [DayNumber],
  usual_minutes: Int,
) -> Diary {
  dates = useful_dates(script, diary, wet_days)
  while diary.tomorrow(script) is some(day) {
    weather: Weather = if wet_days.has(day) { :rain } else { :dry }
    sheet = plan_day(script, diary, day, weather, dates, usual_minutes)
    diary.shoot(script, sheet, weather) catch _ { panic("the planner rehearses each sheet") }
  }

  diary
}

// Each scene's possible dates, less those that are too wet, too late for a scene that waits for it,
// or after its look has to go.
fn useful_dates(
  script: Script,
  diary: Diary,
  wet_days: [DayNumber],
) -> Map<SceneNumber, List<DayNumber>> {
  strips = stripboard.strips(script, diary)
  var dates = Map.of(strips, strip => {
    (strip.scene, strip.dates.filter(day => not (strip.is_outdoors and wet_days.has(day))))
  })

  for _, strip in reverse strips {
    last = dates[strip.scene].last() else continue

    // A day's margin, since the two scenes may not fit in one day.
    for earlier in strip.waits_for { dates[earlier].retain(day => day < last) }
    for other in strips {
      if is_stranded_by(script, other.scene, strip.scene)
          and dates[other.scene].any(day => day <= last) {
        dates[other.scene].retain(day => day <= last)
      }
    }
  }

  dates
}

fn plan_day(
  script: Script,
  diary: Diary,
  day: DayNumber,
  weather: Weather,
  dates: Map<SceneNumber, List<DayNumber>>,
  usual_minutes: Int,
) -> CallSheet {
  candidates = diary.scenes_left(script)
    .filter(number => diaries.obstacle(script, script.scene(number), day, weather) is none)
    .map(number => (dates[number].count(date => date > day), number))
    .sorted()

  // The second pass takes changes that the first held back for scenes that it then picked.
  var sheet = day_off, to_shoot = diary.scenes_left(script)
  for (later_dates, number) in candidates
      + candidates.filter(((_, number)) => makes_change(script, number)) {
    if not to_shoot.has(number) { continue }
    can_wait = later_dates > 0
    strands = to_shoot.any(other => {
      is_stranded_by(script, other, number) and dates[other].any(date => date >= day)
    })

    if can_wait and strands { continue }
    limit = if can_wait and not sheet.scenes.is_empty() { usual_minutes } else { longest_minutes }
    picked = copy sheet.scenes + [number]
    fuller = fit(script, diary, day, weather, picked, limit) else continue
    costs_a_last_date = to_shoot.any(other => {
      other != number
        and dates[other].last() == day + 1
        and leaves_time_for(script, day, sheet, other)
        and not leaves_time_for(script, day, fuller, other)
    })

    if can_wait and costs_a_last_date { continue }
    sheet = fuller
    to_shoot.retain(other => other != number)
  }

  sheet
}

// Whether the unit could shoot this scene the next day, once it has rested from a sheet that fits.
fn leaves_time_for(script: Script, day: DayNumber, sheet: CallSheet, number: SceneNumber) -> Bool {
  hours = timetable.lay_out(script, day, sheet.call, sheet.scenes) catch _ {
    panic("the sheet fits")
  }

  rested_at = max(hours.wrap + rest_minutes - minutes_per_day, first_call)
  timetable.soonest_end(script, day + 1, script.scene(number), rested_at) is not none
}

fn makes_change(script: Script, number: SceneNumber) -> Bool {
  script.changes.any(change => change.scene == number)
}

// Whether the scene needs a look that's changed in the scene `event`.
fn is_stranded_by(script: Script, number: SceneNumber, event: SceneNumber) -> Bool {
  script.changes.any(change => {
    change.scene == event and continuity.needs_old_look(script.scene(number), change)
  })
}

table turn(light: Light) -> Int {
  :dawn  => 0
  :day   => 1
  :any   => 2
  :dusk  => 3
  :night => 4
}

// Scenes follow the sun, and then the story's changes. Between two changes they keep to one place.
fn running_order(script: Script, scene: Scene) -> (Int, Int, Bool, Text) {
  changes_before = script.changes.count(change => change.scene < scene.number)
  (turn(scene.light), changes_before, makes_change(script, scene.number), scene.place)
}

// Returns a call sheet for these scenes, or none if they don't fit in a day of `limit` minutes.
fn fit(
  script: Script,
  diary: Diary,
  day: DayNumber,
  weather: Weather,
  picked: [SceneNumber],
  limit: Int,
) -> CallSheet? {
  if picked.sum(number => Int(script.scene(number).minutes)) > limit { return none }
  scenes = picked.sorted_by(number => running_order(script, script.scene(number)))
  call = try timetable.call_for(script, day, scenes, diary.earliest_call_on(day))
  hours = timetable.lay_out(script, day, call, scenes) catch _ { return none }
  if hours.wrap - call > limit { return none }

  restore = continuity.restorations(script, diary.shot_scenes(), scenes)
  sheet = CallSheet { call, scenes, restore }
  _ = diary.rehearse(script, sheet, weather) catch _ { return none }
  sheet
}
