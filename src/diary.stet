// The days that a production has shot, and the rules that the next one has to follow.
import server/store
import ./clock_time { ClockTime, minutes_per_day }
import ./refusal { Refusal }
import ./script { DayNumber, Scene, SceneNumber, Script, max_scenes, shooting_days }
import ./timetable { Call, Timetable, first_call }

const rest_minutes = 12 * 60

pub type Weather = dry | rain
pub type SceneList = List<SceneNumber> where it.size <= max_scenes

// The scenes are shot in this order. If there are none, nobody is called.
pub data CallSheet { call: Call, scenes: SceneList }

pub const day_off = CallSheet { call: first_call, scenes: [] }

pub data Day { weather: Weather, scenes: SceneList, work: Timetable? }

pub type Diary { pub readonly days: List<Day> = [] } where days.size <= shooting_days
pub Diary is store.Row

pub fn Diary.new() -> Diary { Diary {} }

pub fn Diary.shot_scenes(self) -> List<SceneNumber> { @days.flat_map(day => day.scenes) }

// Returns none once the script is shot or the days have run out.
pub fn Diary.tomorrow(self, script: Script) -> DayNumber? {
  if @shot_scenes().size == script.scenes.size { none } else { DayNumber.of(@days.size + 1) }
}

// After a very late wrap this is past midnight, and tomorrow has to be a day off.
pub fn Diary.earliest_call(self) -> Int {
  var earliest = first_call
  for at, day in @days {
    work = day.work else continue
    earliest = max(earliest, work.wrap + rest_minutes - (@days.size - at) * minutes_per_day)
  }

  earliest
}

// Says what keeps a scene from being shot that day, whatever the hour.
pub fn obstacle(script: Script, scene: Scene, day: DayNumber, weather: Weather) -> Refusal? {
  place = script.place(scene.place)
  if weather is :rain and not place.is_indoors { return :outdoors_in_rain(scene.number) }
  if place.closed.has(day) { return :place_closed(scene.number, place.id) }
  for id in scene.cast {
    if script.actor(id).away.has(day) { return :actor_away(scene.number, id) }
  }

  none
}

// Works out what tomorrow would be with this call sheet and weather, or fails with a Refusal.
pub fn Diary.rehearse(self, script: Script, sheet: CallSheet, weather: Weather) -> Day {
  require @days.size < shooting_days

  today = @days.size + 1
  if sheet.scenes.is_empty() { return Day { weather, scenes: [], work: none } }

  earliest = @earliest_call()
  if sheet.call < earliest { fail Refusal.too_little_rest(ClockTime { minute: earliest }) }

  var shot = @shot_scenes()
  for number in sheet.scenes {
    if number > script.scenes.size { fail Refusal.no_such_scene(number) }
    if shot.has(number) { fail Refusal.already_shot(number) }
    if obstacle(script, script.scene(number), today, weather) is some(refusal) { fail refusal }
    shot.push(number)
  }

  work = timetable.lay_out(script, today, sheet.call, sheet.scenes)
  Day { weather, scenes: sheet.scenes, work }
}

pub fn Diary.shoot(edit self, script: Script, sheet: CallSheet, weather: Weather) {
  require @days.size < shooting_days

  @days.push(@rehearse(script, sheet, weather))
}
