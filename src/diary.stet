// The days that a production has shot, and the rules that the next one has to follow.
import server/store
import ./clock_time { ClockTime, minutes_per_day }
import ./continuity
import ./costs { Costs }
import ./payroll { Wage }
import ./refusal { Refusal }
import ./script {
  DayNumber, Label, Scene, SceneNumber, Script, max_changes, max_scenes, shooting_days,
}
import ./timetable { Call, Timetable, first_call }

pub const rest_minutes = 12 * 60

pub type Weather = dry | rain
pub type SceneList = List<SceneNumber> where it.size <= max_scenes
pub type ChangeList = List<Label> where it.size <= max_changes

// The scenes are shot in this order. If there are none, nobody is called. `restore` has the changes
// that the trainee agrees to pay to undo for the day.
pub data CallSheet { call: Call, scenes: SceneList, restore: ChangeList = [] }

pub const day_off = CallSheet { call: first_call, scenes: [] }

// The sheet with just these scenes, and one each of its restorations that they'd need tomorrow.
pub fn CallSheet.cut_to(self, script: Script, diary: Diary, take scenes: SceneList) -> CallSheet {
  in_script = scenes.filter(number => number <= script.scenes.size)
  needed = continuity.restorations(script, diary.shot_scenes(), in_script)
  CallSheet { call: @call, scenes, restore: each_once(@restore.filter(id => needed.has(id))) }
}

pub data Day {
  weather: Weather,
  scenes: SceneList,
  restored: ChangeList,
  work: Timetable?,
  wages: Map<Label, Wage>,  // for each actor who appears
  costs: Costs,
}

pub type Diary { pub readonly days: List<Day> = [] } where days.size <= shooting_days
  // There are twelve hours between any day's wrap and every later day's call.
  claim every later in 0..@days.size {
    every earlier in 0..later {
      if @days[earlier].work is some(first) and @days[later].work is some(second) {
        (later - earlier) * 24 * 60 + second.call - first.wrap >= 12 * 60
      }
    }
  }
  // No scene is shot twice.
  claim every later in 0..@days.size {
    every at, number in @days[later].scenes {
      not @days[later].scenes[..at].has(number)
        and every earlier in 0..later { not @days[earlier].scenes.has(number) }
    }
  }

  // Each wage covers the days since its actor last appeared.
  claim payroll.covers_each_wait(@days)

pub Diary is store.Row

pub fn Diary.new() -> Diary { Diary {} }

// The diary as it was after this many days.
pub fn Diary.as_of(self, days_shot: Size) -> Diary {
  require days_shot <= @days.size
  claim identical(result.days, @days[..days_shot])

  Diary { days: copy @days[..days_shot] }
}

pub fn Diary.shot_scenes(self) -> List<SceneNumber> {
  claim every number: SceneNumber {
    result.has(number) == @days.any(day => day.scenes.has(number))
  }

  @days.flat_map(day => day.scenes)
}

pub fn Diary.scenes_left(self, script: Script) -> List<SceneNumber> {
  claim every number: SceneNumber {
    result.has(number)
      == (script.scenes.any(scene => scene.number == number) and not @shot_scenes().has(number))
  }

  claim if script.is_numbered_in_order() { result.is_sorted() }

  shot = @shot_scenes()
  script.scenes.map(scene => scene.number).filter(number => not shot.has(number))
}

pub fn Diary.spent(self) -> Costs {
  claim result.exact_total() == @days.sum(day => day.costs.exact_total())

  var spent = Costs {}
  for day in @days { spent = spent.plus(day.costs) }
  spent
}

// Returns none once the script is shot or the days have run out.
pub fn Diary.tomorrow(self, script: Script) -> DayNumber? {
  if @scenes_left(script).is_empty() { none } else { DayNumber.of(@days.size + 1) }
}

// Whether the day is from tomorrow to the twentieth.
pub fn Diary.is_to_come(self, script: Script, day: Int) -> Bool {
  @tomorrow(script) is some(tomorrow) and tomorrow <= day <= shooting_days
}

// After a very late wrap this is past midnight, and that day has to be a day off.
pub fn Diary.earliest_call_on(self, day: DayNumber) -> Int {
  claim every at, earlier in @days {
    if earlier.work is some(work) { (day - 1 - at) * 24 * 60 + result - work.wrap >= 12 * 60 }
  }

  // Nobody is kept waiting for longer than that.
  claim result >= first_call
  claim result == first_call or any at, earlier in @days {
    earlier.work is some(work) and (day - 1 - at) * 24 * 60 + result - work.wrap == 12 * 60
  }

  var earliest = first_call
  for at, earlier in @days {
    work = earlier.work else continue
    earliest = max(earliest, work.wrap + rest_minutes - (day - 1 - at) * minutes_per_day)
  }

  earliest
}

// Says what keeps a scene from being shot that day, whatever the hour.
pub fn obstacle(script: Script, scene: Scene, day: DayNumber, weather: Weather) -> Refusal? {
  claim (result is none) == is_available(script, scene, day, weather)

  place = script.place(scene.place)
  if weather is :rain and not place.is_indoors { return :outdoors_in_rain(scene.number) }
  if place.closed.has(day) { return :place_closed(scene.number, place.id) }
  for id in scene.cast {
    if script.actor(id).away.has(day) { return :actor_away(scene.number, id) }
  }

  none
}

spec fn Diary.is_rested_by(self, call: Int) -> Bool {
  every at, day in @days {
    if day.work is some(work) { (@days.size - at) * 24 * 60 + call - work.wrap >= 12 * 60 }
  }
}

spec fn Diary.are_new(self, scenes: [SceneNumber]) -> Bool {
  every at, number in scenes {
    not scenes[..at].has(number) and every day in @days { not day.scenes.has(number) }
  }
}

spec fn has_its_needs(script: Script, number: SceneNumber, day: Int, weather: Weather) -> Bool {
  script.scenes.get(number - 1) is some(scene) and is_available(script, scene, day, weather)
}

pub spec fn is_available(script: Script, scene: Scene, day: Int, weather: Weather) -> Bool {
  place = script.places.first_where(place => place.id == scene.place) else return false
  (weather is :dry or place.is_indoors)
    and place.closed.all(closed => closed != day)
    and every id in scene.cast {
      script.actors.first_where(actor => actor.id == id) is some(actor)
        and actor.away.all(away => away != day)
    }
}

// Whether every day kept this script's rules. That's true of a new diary, and `shoot` keeps it so.
// So does `add`, given a day that these rules worked out.
pub spec fn Diary.is_of(self, script: Script) -> Bool {
  every at, day in @days { keeps_rules(script, @days[..at], day) }
}

pub spec fn keeps_rules(script: Script, days_before: [Day], day: Day) -> Bool {
  days_before.size < shooting_days
    and (every number in day.scenes {
      has_its_needs(script, number, days_before.size + 1, day.weather)
    })
    and timetable.holds(script, days_before.size + 1, day.scenes, day.work)
    and payroll.are_at_rate(script, day.wages)
    and continuity.is_kept(
      script,
      days_before.flat_map(earlier => earlier.scenes),
      day.scenes,
      day.restored,
    )
}

// Whether the day's total is its crew, wages, restorations, driving and overtime, and nothing else.
spec fn is_billed_in_full(script: Script, day: Day) -> Bool {
  rates = script.rates
  on_the_road = if day.work is some(hours) {
    hours.km * rates.km + hours.overtime_quarters() * rates.overtime_quarter_hour
  } else {
    0
  }

  day.costs.exact_total()
    == rates.crew_day
      + day.wages.values().sum(wage => wage.pay)
      + continuity.price_of(script, day.restored)
      + on_the_road
}

// Whether each scene is new and has its needs and its look, and each restoration is needed.
spec fn Diary.allows_scenes(self, script: Script, sheet: CallSheet, weather: Weather) -> Bool {
  @are_new(sheet.scenes)
    and (every number in sheet.scenes { has_its_needs(script, number, @days.size + 1, weather) })
    and continuity.is_kept(script, @shot_scenes(), sheet.scenes, sheet.restore)
    and every id in sheet.restore {
      continuity.is_in_the_way(script, @shot_scenes(), sheet.scenes, id)
    }
}

// Whether the sheet's scenes could be shot to these hours tomorrow, by a unit that has rested.
spec fn Diary.allows_hours(self, script: Script, sheet: CallSheet, hours: Timetable) -> Bool {
  @days.size < shooting_days
    and hours.call == sheet.call
    and @is_rested_by(sheet.call)
    and timetable.holds(script, @days.size + 1, sheet.scenes, hours)
}

// Fails unless each of the scenes can be shot tomorrow, leaving aside the hours.
fn Diary.check_scenes(self, script: Script, sheet: CallSheet, weather: Weather) {
  require @days.size < shooting_days
  claim succeeds == @allows_scenes(script, sheet, weather)

  var shot = @shot_scenes()
  for at, number in sheet.scenes {
    invariant every i in 0..at {
      has_its_needs(script, sheet.scenes[i], @days.size + 1, weather)
    }

    if number > script.scenes.size { fail Refusal.no_such_scene(number) }
    if shot.has(number) { fail Refusal.already_shot(number) }
    scene = script.scene(number)
    if obstacle(script, scene, @days.size + 1, weather) is some(refusal) { fail refusal }
    continuity.check(script, shot, scene, sheet.restore)
    shot.push(number)
  }

  needed = continuity.restorations(script, @shot_scenes(), sheet.scenes)
  for id in sheet.restore {
    if not needed.has(id) { fail Refusal.nothing_to_restore(id) }
  }
}

fn Diary.rested_timetable(self, script: Script, sheet: CallSheet) -> Timetable? {
  require @days.size < shooting_days
  claim if succeeds and result is some(work) { @is_rested_by(work.call) }
  claim if succeeds {
    timetable.holds(script, @days.size + 1, sheet.scenes, result)
  }

  claim if succeeds and result is some(work) { work.call == sheet.call }
  claim if sheet.scenes.is_empty() { succeeds and result is none }
  claim every hours: Timetable {
    if @allows_hours(script, sheet, hours) {
      succeeds and (if result is some(work) { work.wrap <= hours.wrap })
    }
  }

  if sheet.scenes.is_empty() { return none }
  earliest = @earliest_call_on(@days.size + 1)
  if sheet.call < earliest { fail Refusal.too_little_rest(ClockTime(earliest)) }
  timetable.lay_out(script, @days.size + 1, sheet.call, sheet.scenes)
}

// Works out what tomorrow would be with this call sheet and weather, or fails with a Refusal.
pub fn Diary.rehearse(self, script: Script, sheet: CallSheet, weather: Weather) -> Day {
  require @days.size < shooting_days

  // The day is the one on the sheet. On a day off, the unit isn't called at all.
  claim if succeeds {
    result.scenes == sheet.scenes
      and result.restored == each_once(sheet.restore)
      and result.weather == weather
  }

  claim if succeeds {
    result.work?.call == if sheet.scenes.is_empty() { none } else { some(sheet.call) }
  }

  // Each scene has its actors, its place, its hours and its look.
  claim if succeeds { keeps_rules(script, @days, result) }

  // No scene is shot twice, the unit has rested, and the diary can take the day.
  claim if succeeds { @are_new(result.scenes) }
  claim if succeeds and result.work is some(work) { @is_rested_by(work.call) }
  claim if succeeds { @has_room_for(result) }

  // Each restoration that was asked for is paid for once and named once, and a scene needs it.
  claim if succeeds {
    result.costs.restoration == continuity.price_of(script, sheet.restore)
  }

  claim if succeeds {
    every at, id in result.restored { not result.restored[..at].has(id) }
  }

  claim if succeeds {
    every id in result.restored {
      continuity.is_in_the_way(script, @shot_scenes(), result.scenes, id)
    }
  }

  // The actors get what they're due, and the bill has that and the day's other costs.
  claim if succeeds { payroll.are_due(script, @days, result.scenes, result.wages) }
  claim if succeeds {
    result.costs.cast_working + result.costs.cast_idle
      == result.wages.values().sum(wage => wage.pay)
  }

  claim if succeeds { is_billed_in_full(script, result) }

  // No sheet that keeps the rules is refused, and none wraps later than it has to.
  claim if sheet.scenes.is_empty() and sheet.restore.is_empty() { succeeds }
  claim every hours: Timetable {
    if @allows_scenes(script, sheet, weather) and @allows_hours(script, sheet, hours) {
      succeeds and (if result.work is some(work) { work.wrap <= hours.wrap })
    }
  }

  @check_scenes(script, sheet, weather)
  work = @rested_timetable(script, sheet)
  wages = payroll.wages_for(script, @days, sheet.scenes)
  costs = bill(script, work, wages, sheet.restore)
  Day { weather, scenes: sheet.scenes, restored: each_once(sheet.restore), work, wages, costs }
}

// The ids without their repeats, each in its first place.
pub fn each_once(ids: ChangeList) -> ChangeList {
  claim every id: Label { result.has(id) == ids.has(id) }
  claim every at, id in result { not result[..at].has(id) }
  claim if (every at, id in ids { not ids[..at].has(id) }) { result == ids }

  var once = List<Label>()
  for id in ids { once.push_unique(id) }
  once
}

// The crew is on hire until the production ends, so it's paid for a day off too.
fn bill(script: Script, work: Timetable?, wages: Map<Label, Wage>, restore: [Label]) -> Costs {
  claim result.restoration == continuity.cost_of(script, restore)
  claim result.cast_working + result.cast_idle == wages.values().sum(wage => wage.pay)

  var costs = Costs {
    crew: script.rates.crew_day,
    restoration: continuity.cost_of(script, restore),
  }

  if work is some(hours) {
    costs.travel = hours.km * script.rates.km
    costs.overtime = hours.overtime_quarters() * script.rates.overtime_quarter_hour
  }

  for id, wage in wages {
    day_rate = script.actor(id).day_rate
    costs.cast_working += day_rate
    costs.cast_idle += wage.pay - day_rate
  }

  costs
}

// Whether the diary's own claims would still hold with this day added. That asks nothing of a
// script, or of the rules that time and price a day.
pub fn Diary.has_room_for(self, day: Day) -> Bool {
  is_rested = every at, earlier in @days {
    if earlier.work is some(first) and day.work is some(second) {
      (@days.size - at) * 24 * 60 + second.call - first.wrap >= 12 * 60
    } else {
      true
    }
  }

  are_new = every at, number in day.scenes {
    not day.scenes[..at].has(number) and not @days.any(earlier => earlier.scenes.has(number))
  }

  covers_each_wait = every actor, wage in day.wages {
    wage.idle_days == payroll.days_waiting(@days, actor)
  }

  @days.size < shooting_days and is_rested and are_new and covers_each_wait
}

// Adds a day that has already been worked out, perhaps by an earlier release.
pub fn Diary.add(edit self, take day: Day) {
  proved require @has_room_for(day)
  claim identical(@days, old @days + [old day])
  claim every script: Script {
    if (old self).is_of(script) and keeps_rules(script, old @days, old day) { @is_of(script) }
  }

  @days.push(day)
}

pub fn Diary.shoot(edit self, script: Script, sheet: CallSheet, weather: Weather) {
  require @days.size < shooting_days
  claim if succeeds {
    identical(@days, old @days + [(old self).rehearse(script, sheet, weather)])
  }

  claim if fails { identical(self, old self) }
  claim if (old self).is_of(script) { @is_of(script) }

  @days.push(@rehearse(script, sheet, weather))
}
