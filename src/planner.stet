// An ordinary assistant director, whose plan for the rest of the shoot is what the forecast prices.
// They take the most pressing scenes first and give no thought to idle actors, so a trainee can do
// better. They only propose: every day goes through the diary's rules, like a trainee's.
import ./clock_time { minutes_per_day }
import ./continuity
import ./diary as diaries { CallSheet, Diary, Weather, day_off, rest_minutes }
import ./scene_dates
import ./script { Change, DayNumber, Light, SceneNumber, Script }
import ./timetable { first_call, longest_minutes }

// A day runs past `usual_minutes` only for its first scene, or for one that can't wait.
//
// A careful director leaves a day between a story event and the last date of a scene that waits for
// it, since the two may not fit in one. They only put a day in story order for a scene that can't
// wait, since that can end it late. One who `cuts_it_fine` takes both of those risks.
pub data Habits { usual_minutes: Int, cuts_it_fine: Bool }

// Returns the diary as it would end. `wet_days` are taken to be rained on and the others to be dry.
pub fn finish(script: Script, take diary: Diary, wet_days: [DayNumber], habits: Habits) -> Diary {
  dates = Dates.of(script, diary, wet_days, margin: if habits.cuts_it_fine { 0 } else { 1 })
  while diary.tomorrow(script) is some(day) {
    weather: Weather = if wet_days.has(day) { :rain } else { :dry }
    sheet = plan_day(script, diary, day, weather, dates, habits)
    diary.shoot(script, sheet, weather) catch _ { panic("the planner rehearses each sheet") }
  }

  diary
}

// `dry` has each scene's possible dates, less those that are too wet. `useful` also leaves out
// those that are too late for a scene that waits for it, or after its look has to go.
data Dates { dry: Map<SceneNumber, List<DayNumber>>, useful: Map<SceneNumber, List<DayNumber>> }

fn Dates.of(script: Script, diary: Diary, wet_days: [DayNumber], margin: Size) -> Dates {
  lines = scene_dates.list(script, diary)
  dry = Map.of(lines, line => {
    (line.scene, line.dates.filter(day => not (line.is_outdoors and wet_days.has(day))))
  })

  var useful = copy dry
  for _, line in reverse lines {
    last = useful[line.scene].last() else continue
    for earlier in line.waits_for { useful[earlier].retain(day => day <= last - margin) }
    for other in lines {
      if is_stranded_by(script, other.scene, line.scene)
          and useful[other.scene].any(day => day <= last) {
        useful[other.scene].retain(day => day <= last)
      }
    }
  }

  Dates { dry, useful }
}

fn Dates.count_after(self, day: DayNumber, number: SceneNumber) -> Size {
  @useful[number].count(date => date > day)
}

// One day, as it's filled. `shot` and `to_shoot` count the sheet's scenes as shot.
type DayPlan {
  script: read Script,
  diary: read Diary,
  day: DayNumber,
  weather: Weather,
  dates: read Dates,
  habits: Habits,
  sheet: CallSheet = day_off,
  shot: List<SceneNumber>,
  to_shoot: List<SceneNumber>,
}

fn plan_day(
  script: Script,
  diary: Diary,
  day: DayNumber,
  weather: Weather,
  dates: Dates,
  habits: Habits,
) -> CallSheet {
  (shot, to_shoot) = (diary.shot_scenes(), diary.scenes_left(script))
  available =
    to_shoot.filter(number => diaries.obstacle(script, script.scene(number), day, weather) is none)
  most_pressing_first = available.map(number => (dates.count_after(day, number), number)).sorted()

  // The second pass goes through the story, for events that the first held back for scenes that it
  // then picked, and for the scenes that wait for an event.
  events_and_sequels =
    available.filter(number => makes_change(script, number) or awaits_change(script, shot, number))

  var plan = DayPlan { script, diary, day, weather, dates, habits, shot, to_shoot }
  for (_, number) in most_pressing_first { plan.consider(number) }
  for number in events_and_sequels { plan.consider(number) }
  plan.sheet
}

// Adds the scene to the day, if the director would.
fn DayPlan.consider(edit self, number: SceneNumber) {
  if not @to_shoot.has(number) or awaits_change(@script, @shot, number) { return }
  fuller = if @can_wait(number) {
    @with_unhurried_scene(number)
  } else {
    @with_urgent_scene(number)
  }

  @sheet = fuller else return
  @shot.push(number)
  @to_shoot.retain(other => other != number)
}

fn DayPlan.can_wait(self, number: SceneNumber) -> Bool { @dates.count_after(@day, number) > 0 }

// A scene that can't wait goes in if it fits the longest day, even in story order. An event is only
// shot and undone in one day if it can't wait either.
fn DayPlan.with_urgent_scene(self, number: SceneNumber) -> CallSheet? {
  @best_fit(number, longest_minutes, tries_story: true, may_undo: change => {
    @already_restores(change) or not @can_wait(change.scene)
  })
}

// A scene that can wait goes in only if that costs no other scene its look or its last date.
fn DayPlan.with_unhurried_scene(self, number: SceneNumber) -> CallSheet? {
  if @would_strand_a_scene(number) { return none }
  limit = if @sheet.scenes.is_empty() { longest_minutes } else { @habits.usual_minutes }
  fuller = try @best_fit(number, limit, tries_story: @habits.cuts_it_fine, may_undo: change => {
    @already_restores(change)
  })

  if @would_cost_a_last_date(fuller) { none } else { fuller }
}

fn DayPlan.already_restores(self, change: Change) -> Bool { @sheet.restore.has(change.id) }

// Whether this scene changes a look that's needed by another, which still has a dry date.
fn DayPlan.would_strand_a_scene(self, event: SceneNumber) -> Bool {
  @to_shoot.any(other => {
    is_stranded_by(@script, other, event) and @dates.dry[other].any(date => date >= @day)
  })
}

// Whether the fuller sheet wraps too late for a scene whose last date is the next day.
fn DayPlan.would_cost_a_last_date(self, fuller: CallSheet) -> Bool {
  @to_shoot.any(other => {
    @dates.useful[other].last() == @day + 1
      and not fuller.scenes.has(other)
      and leaves_time_for(@script, @day, @sheet, other)
      and not leaves_time_for(@script, @day, fuller, other)
  })
}

// The sheet with this scene too, in the first order that fits `limit` minutes and undoes none of
// its own events. Failing that, it's the first that fits and undoes only those that it may.
fn DayPlan.best_fit(
  self,
  number: SceneNumber,
  limit: Int,
  tries_story: Bool,
  may_undo: fn(Change) -> Bool,
) -> CallSheet? {
  picked = copy @sheet.scenes + [number]
  if picked.sum(other => Int(@script.scene(other).minutes)) > limit { return none }

  var last_resort: CallSheet? = none
  for scenes in running_orders(@script, picked, tries_story) {
    sheet = @fit(scenes, limit) else continue
    undone =
      @script.changes.filter(change => scenes.has(change.scene) and sheet.restore.has(change.id))
    if undone.is_empty() { return sheet }
    if last_resort is none and undone.all(may_undo) { last_resort = sheet }
  }

  last_resort
}

// Returns a call sheet for these scenes, or none if they don't fit in a day of `limit` minutes.
fn DayPlan.fit(self, scenes: [SceneNumber], limit: Int) -> CallSheet? {
  call = try timetable.call_for(@script, @day, scenes, @diary.earliest_call_on(@day))
  hours = timetable.lay_out(@script, @day, call, scenes) catch _ { return none }
  if hours.wrap - call > limit { return none }

  restore = continuity.restorations(@script, @diary.shot_scenes(), scenes)
  sheet = CallSheet { call, scenes, restore }
  _ = @diary.rehearse(@script, sheet, @weather) catch _ { return none }
  sheet
}

// Whether the unit could shoot this scene the next day, once it has rested from a sheet that fits.
fn leaves_time_for(script: Script, day: DayNumber, sheet: CallSheet, number: SceneNumber) -> Bool {
  hours = timetable.lay_out(script, day, sheet.call, sheet.scenes) catch _ {
    panic("the sheet fits")
  }

  rested_at = max(hours.wrap + rest_minutes - minutes_per_day, first_call)
  timetable.soonest_end(script, day + 1, script.scene(number), rested_at) is not none
}

fn makes_change(script: Script, number: SceneNumber) -> Bool {
  script.changes.any(change => change.scene == number)
}

fn awaits_change(script: Script, shot: [SceneNumber], number: SceneNumber) -> Bool {
  not continuity.awaited(script, shot, script.scene(number)).is_empty()
}

// Whether the scene needs a look that's changed in the scene `event`.
fn is_stranded_by(script: Script, number: SceneNumber, event: SceneNumber) -> Bool {
  script.changes.any(change => {
    change.scene == event and continuity.needs_old_look(script.scene(number), change)
  })
}

table turn(light: Light) -> Int {
  :dawn  => 0
  :day   => 1
  :any   => 2
  :dusk  => 3
  :night => 4
}

// The orders that are worth trying for a day, with the best first.
fn running_orders(
  script: Script,
  picked: [SceneNumber],
  tries_story: Bool,
) -> List<List<SceneNumber>> {
  by_light = Map.of(picked, number => (number, turn(script.scene(number).light)))
  var orders: List<List<SceneNumber>> = [in_turns(script, around_changes(script, by_light))]
  if tries_story { orders.push_unique(picked.sorted()) }
  orders.push_unique(in_turns(script, by_light))
  orders
}

// Moves the turn of each scene that needs no light, so that an event follows the scenes that need
// its old look, and comes before those that need its new one.
fn around_changes(script: Script, take turns: Map<SceneNumber, Int>) -> Map<SceneNumber, Int> {
  var pairs = List<(SceneNumber, SceneNumber)>()
  for change in script.changes {
    if not turns.has(change.scene) { continue }
    for number, _ in turns {
      if script.scene(number).shows(change.subject) {
        pairs.push((min(number, change.scene), max(number, change.scene)))
      }
    }
  }

  pairs.sort()
  for (first, second) in pairs {
    if script.scene(second).light is :any { turns[second] = max(turns[first], turns[second]) }
  }

  for _, (first, second) in reverse pairs {
    if script.scene(first).light is :any { turns[first] = min(turns[first], turns[second]) }
  }

  turns
}

// Scenes follow their turns, and then the story's changes. Between two changes they keep to one
// place.
fn in_turns(script: Script, turns: Map<SceneNumber, Int>) -> List<SceneNumber> {
  turns.keys().sorted_by(number => {
    changes_before = script.changes.count(change => change.scene < number)
    (turns[number], changes_before, makes_change(script, number), script.scene(number).place)
  })
}
