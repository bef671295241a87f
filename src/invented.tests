// Random scripts and call sheets, small and crowded so that the rules get in each other's way.
import random { Rng }
import ./board { Board }
import ./clock_time { ClockTime }
import ./diary { CallSheet }
import ./schedule { Schedule }
import ./script {
  Actor, Change, DayNumber, Days, Label, Light, Place, Rates, Scene, SceneNumber, Script, Season,
  Subject,
}

const actor_ids: List<Label> = ["a", "b", "c"]
const place_ids: List<Text> = ["p", "q", "r"]

fn some_days(edit rng: Rng) -> Days {
  count = rng.choice([0, 2, 6, 17]) else panic("there are choices")
  List.filled_by(count, _ => rng.between(1, 20))
}

fn invent_scene(edit rng: Rng, number: SceneNumber) -> Scene {
  light = rng.choice(Light.all) else panic("there are choices")
  longest = if light is :dawn | :dusk { 100 } else { 400 }
  Scene {
    number,
    place: place_ids[rng.below(3)],
    light,
    cast: actor_ids.filter(_ => rng.chance(0.4)),
    eighths: rng.between(1, 30),
    minutes: rng.between(1, longest),
    action: "Something happens.",
  }
}

fn invent_change(edit rng: Rng, id: Str, scenes: [Scene]) -> Change {
  scene = scenes[rng.below(scenes.size)]
  subjects = scene.cast.map(actor => Subject.actor(actor)) + [Subject.place(scene.place)]
  subject = subjects[rng.below(subjects.size)]
  Change { id, scene: scene.number, subject, what: "It changes.", restore_cost: rng.below(5000) }
}

pub fn invent_script(edit rng: Rng) -> Script {
  scenes = List.filled_by(rng.between(1, 16), at => invent_scene(edit rng, at + 1))
  reach = if rng.chance(0.1) { 200 } else { 20 }
  Script {
    title: "Invented",
    logline: "Things happen.",
    budget: 100_000,
    rates: Rates { crew_day: 1009, overtime_quarter_hour: 53, km: 3, unshot_eighth: 401 },
    season: Season {
      sunrise: ClockTime(rng.between(4 * 60, 10 * 60)),
      sunset: ClockTime(rng.between(15 * 60, 22 * 60)),
      drift_minutes: rng.between(-3, 3),
      rain_percent: 40,
    },
    actors: actor_ids.map(id => Actor {
      id,
      name: id,
      day_rate: rng.below(900),
      away: some_days(edit rng),
    }),
    places: place_ids.map(id => Place {
      id,
      name: id,
      is_indoors: rng.chance(0.6),
      east_km: rng.between(-reach, reach),
      north_km: rng.between(-reach, reach),
      closed: some_days(edit rng),
    }),
    changes: List.filled_by(rng.below(5), at => invent_change(edit rng, "change {at}", scenes)),
    scenes,
  }
}

// Nothing is ever closed or away, and each scene fits any day that it has to itself.
pub fn invent_open_script(edit rng: Rng, scene_count: Size) -> Script {
  var script = invent_script(edit rng)
  script.season.drift_minutes = 0
  script.season.sunrise = ClockTime(rng.between(5 * 60, 10 * 60))  // so that dawn can be reached
  for edit actor in script.actors { actor.away = [] }
  for edit place in script.places {
    place.closed = []
    place.east_km = rng.between(-5, 5)
    place.north_km = rng.between(-5, 5)
  }

  script.scenes = List.filled_by(scene_count, at => invent_scene(edit rng, at + 1))
  for edit scene in script.scenes {
    scene.minutes = rng.between(1, if scene.light is :dawn | :dusk { 60 } else { 240 })
  }

  script.changes =
    List.filled_by(rng.below(6), at => invent_change(edit rng, "change {at}", script.scenes))
  script
}

// It may name a scene twice, or one that isn't in the script.
pub fn invent_sheet(edit rng: Rng, script: Script) -> CallSheet {
  CallSheet {
    call: rng.between(4 * 60, 24 * 60 - 1),
    scenes: List.filled_by(rng.between(1, 3), _ => rng.between(1, script.scenes.size + 1)),
    restore: script.changes.filter(_ => rng.chance(0.15)).map(change => change.id),
  }
}

// Its sheets are longer than most days allow, and ask for more restorations than they need.
pub fn invent_board(edit rng: Rng, script: Script) -> Board {
  var entries = Map<DayNumber, Schedule>()
  for _ in 0..rng.below(40) {
    plan = invent_draft(edit rng, script)
    fallback = if rng.chance(0.5) { some(invent_draft(edit rng, script)) } else { none }
    entries[rng.between(1, 20)] = Schedule { plan, fallback }
  }

  Board { entries }
}

pub fn invent_draft(edit rng: Rng, script: Script) -> CallSheet {
  CallSheet {
    call: rng.between(4 * 60, 24 * 60 - 1),
    scenes: List.filled_by(rng.below(7), _ => rng.between(1, script.scenes.size + 1)),
    restore: script.changes.filter(_ => rng.chance(0.6)).map(change => change.id),
  }
}
