import random
import ./diary { CallSheet, day_off }
import ./invented { invent_open_script, invent_script, invent_sheet }
import ./model { Model }
import ./samples { days_after, diary_after, low_water, sheet, short, small_script }
import ./scene_dates
import ./script { Actor, Change, Light, Place, Scene, SceneNumber }
import ./timetable

test "the forecast for a production that has ended is its final account" {
  forecast = Forecast.of(short(), diary_after([sheet("08:00", [1])] + List.filled(19, day_off)), [])
  expect forecast.shooting.total == 20 * 1000 + 100
  expect forecast.unshot_scenes == [2, 3, 4, 5, 6, 7, 8] and forecast.unshot_penalty == 37 * 500
  expect forecast.total == 38_600 and forecast.under_budget == -18_600 and forecast.last_day == 20
}

test "burning the barn too soon puts its restoration in the forecast" {
  careful = Forecast.of(short(), diary_after([sheet("15:00", [2, 4])]), [])
  hasty = Forecast.of(short(), diary_after([sheet("18:00", [4])]), [])
  expect careful.shooting.items.value.restoration == 0
    and hasty.shooting.items.value.restoration == 3000
  expect hasty.total > careful.total
}

test "days of ten, eleven and twelve hours are tried, and in Low Water the cheapest plan wins" {
  totals = [600, 660, 720].flat_map(usual_minutes => [false, true].map(cuts_it_fine => {
    habits = Habits { usual_minutes, cuts_it_fine }
    account(low_water(), planner.finish(low_water(), Diary(), [], habits)).total
  }))

  expect totals.min() != totals.max()
    and Forecast.of(low_water(), Diary(), []).total == totals.min()
}

test "likely rain on an outdoor scene's last dates shows as unshot pages" {
  diary = diary_after([day_off, day_off])
  expect not Forecast.of(short(), diary, [0, 0, 50, 50, 49]).unshot_scenes.has(6)
  expect Forecast.of(short(), diary, [0, 0, 50, 50, 50]).unshot_scenes.has(6)
}

// The dawn needs one of days 3 to 5, and the night can have any.
test "the forecast doesn't work late on the eve of the only dry dawn" {
  (night, dawn) =
    (Scene { ..short().scenes[3], number: 1 }, Scene { ..short().scenes[5], number: 2 })
  script = Script { ..short(), scenes: [night, dawn], changes: [] }
  forecast = Forecast.of(script, diary_after([day_off, day_off]), [0, 0, 50, 49, 50])
  expect forecast.unshot_scenes.is_empty() and forecast.last_day == 5
}

test "a forecast is never below what's been spent and what has to be" (seed: u32) {
  var rng = random.new(seed), diary = Diary()
  script = invent_script(edit rng)
  for _ in 0..rng.below(20) {
    diary.shoot(script, invent_sheet(edit rng, script), :dry) catch _ {}
  }

  forecast = Forecast.of(script, diary, List.filled_by(20, _ => rng.below(70)))
  expect forecast.total
    >= diary.spent().total() + (forecast.last_day - diary.days.size) * script.rates.crew_day
  for line in scene_dates.list(script, diary) {
    if line.dates.is_empty() { expect forecast.unshot_scenes.has(line.scene) }
  }
}

fn opening(script: Script) -> Forecast { Forecast.of(script, Diary(), []) }

fn Forecast.is_clean(self) -> Bool { @restoration() == 0 and @unshot_scenes.is_empty() }

test "a story event is held back to later in the day, or to another day" {
  (light, days): (Light, Int) = each((:any, 1), (:dusk, 2), (:night, 2))
  forecast = opening(small_script([light, :day], [2]))
  expect forecast.total == days * 1000 and forecast.last_day == days and forecast.is_clean()
}

test "scenes that fit their only day in story order are all shot" {
  forecast = opening(small_script([:any, :day], [1], days_after(1)))
  expect forecast.total == 1000 and forecast.is_clean()
}

test "a story event that can't wait is shot, and then undone" {
  forecast = opening(small_script([:night, :day], [2], days_after(1)))
  expect forecast.total == 15_000 and forecast.restoration() == 14_000
  expect forecast.unshot_scenes.is_empty()
}

test "likely rain can keep a story event from waiting" {
  var script = small_script([:night, :day], [2], days_after(2))
  script.places[0].is_indoors = false
  expect Forecast.of(script, Diary(), [0, 49]).total == 2000
  expect Forecast.of(script, Diary(), [0, 50]).total == 15_000
}

test "a story event can wait for the last day of a scene that follows it" {
  var script = small_script([:dusk, :day, :any], [2], days_after(2))
  script.changes[0].restore_cost = each(14_000, 1)
  expect opening(script).total == 2000 and opening(script).is_clean()
}

test "a story event doesn't wait so long that a scene which follows it is lost" {
  forecast = opening(small_script([:dusk, :day, :dawn], [2], days_after(2)))
  expect forecast.total == 16_000 and forecast.unshot_scenes.is_empty()
}

test "an event waits for a scene that has no day to spare itself" {
  var script = small_script([:any, :any, :any], [1], [1, 2] + days_after(3))
  script.places.push(Place { ..script.places[0], id: "yard", closed: [] })
  script.actors = [Actor { id: "al", name: "Al", day_rate: 0 }]
  script.scenes[0].cast = ["al"]
  script.scenes[2] = Scene { ..script.scenes[2], place: "yard", cast: ["al"] }
  script.changes.push(Change { ..script.changes[0], id: "shave", scene: 3, subject: :actor("al") })
  habits = Habits { usual_minutes: 600, cuts_it_fine: each(false, true) }
  expect account(script, planner.finish(script, Diary(), [], habits)).is_clean()
}

test "Low Water's dry forecast restores nothing and loses nothing" {
  forecast = opening(low_water())
  expect forecast.is_clean() and forecast.total <= 185_530
}

test "no small script that's always open is forecast a restoration or an unshot scene" (seed: u32) {
  var rng = random.new(seed)
  for count in 1..=9 {
    lights = List.filled_by(count, _ => Light.all[rng.below(Light.all.size)])
    share = rng.float()
    events = List.filled_by(count, at => SceneNumber(at + 1)).filter(_ => rng.chance(share))
    expect opening(small_script(lights, events)).is_clean()
  }
}

test "with days to spare, no set or look is changed while a scene still needs it" (seed: u32) {
  var rng = random.new(seed)
  for count in 1..=6 {
    expect opening(invent_open_script(edit rng, count)).is_clean()
  }
}

// Whether the plain model can shoot the whole script on day 1, in story order and from this call.
fn fits_in_story_order(script: Script, call: Int) -> Bool {
  in_order = CallSheet { call, scenes: script.scenes.map(scene => scene.number) }
  Model {}.after(script, in_order, false) is not none
}

test "a script that fits a day in story order loses nothing if it has only that day" (seed: u32) {
  var rng = random.new(seed)
  for _ in 0..50 {
    var script = invent_open_script(edit rng, rng.between(2, 6))
    if not fits_in_story_order(script, rng.between(4 * 60, 20 * 60)) { continue }
    for edit place in script.places { place.closed = days_after(1) }
    expect opening(script).is_clean()
  }
}

test "a script that fits ten hours in story order isn't forecast a second day" (seed: u32) {
  var rng = random.new(seed)
  for _ in 0..50 {
    var script = invent_open_script(edit rng, rng.between(2, 6))
    script.rates.km = 0  // so that a second day can't pay for itself
    call = rng.between(4 * 60, 20 * 60)
    if not fits_in_story_order(script, call) { continue }
    hours = timetable.lay_out(script, 1, call, script.scenes.map(scene => scene.number))
    if hours.overtime_quarters() == 0 { expect opening(script).last_day == 1 }
  }
}
