import random
import ./daylight
import ./diary { CallSheet, Diary, Weather, day_off }
import ./invented { invent_script, invent_sheet }
import ./script { Script }

fn refusal_of(diary: Diary, script: Script, sheet: CallSheet, weather: Weather) -> Refusal? {
  _ = diary.rehearse(script, sheet, weather) catch refusal { return refusal }
  none
}

// Whether the sheet does what the refusal blames it for, going by README.md's rules.
fn is_true(refusal: Refusal, diary: Diary, script: Script, sheet: CallSheet, sky: Weather) -> Bool {
  day = diary.days.size + 1
  shot = diary.shot_scenes()
  match refusal {
    :too_little_rest(earliest) =>
      sheet.call < earliest.minute and earliest.minute == diary.earliest_call_on(day)
    :no_such_scene(number) => sheet.scenes.has(number) and number > script.scenes.size
    :already_shot(number) => (shot + sheet.scenes).count(other => other == number) > 1
    :outdoors_in_rain(number) =>
      sky is :rain and not script.place(script.scene(number).place).is_indoors
    :place_closed(number, place) =>
      script.scene(number).place == place and script.place(place).closed.has(day)
    :actor_away(number, actor) =>
      script.scene(number).cast.has(actor) and script.actor(actor).away.has(day)
    :not_changed_yet(number, id, event) => event < number
      and not shot.has(event)
      and script.changes.any(change => {
        change.id == id and change.scene == event and script.scene(number).shows(change.subject)
      })
    :needs_restoring(number, id, cost) => not sheet.restore.has(id)
      and script.changes.any(change => {
        change.id == id and change.restore_cost == cost and number < change.scene
      })
    :nothing_to_restore(id) => {
      without = CallSheet { ..sheet, restore: sheet.restore.filter(other => other != id) }
      sheet.restore.has(id)
        and refusal_of(diary, script, without, sky) is not some(:needs_restoring(..))
    }
    :misses_light(number, light) => {
      var relit = copy script
      relit.scenes[number - 1].light = :any
      light == script.scene(number).light and refusal_of(diary, relit, sheet, sky) != refusal
    }
    :day_too_long(number) => {
      up_to_it = sheet.scenes[..(sheet.scenes.find(number) else return false) + 1]
      shortest_wrap(script, day, sheet.call, up_to_it) > sheet.call + 14 * 60
    }
  }
}

// When the unit would be back, if it waited for each light and then shot on past its end.
fn shortest_wrap(script: Script, day: Int, call: Int, scenes: [SceneNumber]) -> Int {
  var now = call, east = 0, north = 0
  for number in scenes {
    scene = script.scene(number)
    place = script.place(scene.place)
    now += 2 * ((place.east_km - east).abs() + (place.north_km - north).abs())
    now = max(now, daylight.window(script.season, day, scene.light).opens) + scene.minutes
    east = place.east_km
    north = place.north_km
  }

  now + 2 * (east.abs() + north.abs())
}

test "a refusal names a rule that the sheet really breaks" (seed: u32) {
  var rng = random.new(seed), diary = Diary(), script = invent_script(edit rng)
  if rng.chance(0.5) {
    for edit scene in script.scenes { scene.minutes = min(scene.minutes * 3, 720) }
    for edit place in script.places { place.east_km = rng.between(-200, 200) * rng.below(2) }
  }

  while diary.tomorrow(script) is not none {
    var chosen = day_off
    for _ in 0..50 {
      sheet = invent_sheet(edit rng, script)
      sky: Weather = if rng.chance(0.2) { :rain } else { :dry }
      if refusal_of(diary, script, sheet, sky) is some(refusal) {
        expect is_true(refusal, diary, script, sheet, sky)
      } else if rng.chance(0.1) {
        chosen = sheet
      }
    }

    diary.shoot(script, chosen, :dry)
  }
}
