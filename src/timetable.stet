// Turns a call time and a list of scenes into the day's hours and kilometers.
part proofs/driving

import ./clock_time { Minute, minutes_per_day }
import ./daylight
import ./refusal { Refusal }
import ./script { DayNumber, Kilometers, Scene, SceneNumber, Script }

pub const first_call = 4 * 60
pub const regular_minutes = 10 * 60
pub const longest_minutes = 14 * 60
const minutes_per_km = 2

pub type Call = Int where first_call <= it < minutes_per_day

pub data Slot { scene: SceneNumber, start: Minute, end: Minute }

// The unit meets at the base at `call`, and is back there at `wrap`.
pub data Timetable { call: Call, slots: List<Slot>, wrap: Minute, km: Int }

// Overtime is paid for each quarter of an hour that's begun.
pub fn Timetable.overtime_quarters(self) -> Int {
  claim result >= 0 and @wrap - @call <= 10 * 60 + 15 * result
  claim result == 0 or @wrap - @call > 10 * 60 + 15 * (result - 1)

  max(@wrap - @call - regular_minutes, 0).ceil_div(15)
}

data Spot { east: Kilometers, north: Kilometers }

const base = Spot { east: 0, north: 0 }

fn Spot.of(script: Script, scene: Scene) -> Spot {
  place = script.place(scene.place)
  Spot { east: place.east_km, north: place.north_km }
}

// The roads run only east to west and north to south.
fn Spot.km_to(self, other: Spot) -> Int {
  (@east - other.east).abs() + (@north - other.north).abs()
}

// The unit, partway through a day.
pub type Unit { day: DayNumber, call: Call, pub readonly now: Minute, at: Spot, km: Int }

pub fn Unit.new(day: DayNumber, call: Call) -> Unit {
  Unit { day, call, now: call, at: base, km: 0 }
}

// Drives to the scene, waits for its light and shoots it. If that's refused, the unit stays put.
pub fn Unit.shoot(edit self, script: Script, scene: Scene) -> Slot {
  spot = Spot.of(script, scene)
  light = daylight.window(script.season, @day, scene.light)
  start = max(@now + @at.km_to(spot) * minutes_per_km, light.opens)
  end = start + scene.minutes
  if scene.light is not :any and end > light.closes {
    fail Refusal.misses_light(scene.number, scene.light)
  }

  if end + spot.km_to(base) * minutes_per_km > @call + longest_minutes {
    fail Refusal.day_too_long(scene.number)
  }

  @km += @at.km_to(spot)
  @at = spot
  @now = end
  Slot { scene: scene.number, start, end }
}

// When the unit would be back at the base, if it left now.
pub fn Unit.wrap(self) -> Int { @now + @at.km_to(base) * minutes_per_km }

// The earliest call that keeps the unit waiting for its light as little as these scenes allow.
// Returns none if that's after midnight.
pub fn call_for(
  script: Script,
  day: DayNumber,
  scenes: [SceneNumber],
  earliest_call: Int,
) -> Call? {
  var without_waiting = 0, latest = minutes_per_day, busy_minutes = 0, at = base
  for number in scenes {
    scene = script.scene(number)
    (spot, light) = (Spot.of(script, scene), daylight.window(script.season, day, scene.light))
    busy_minutes += at.km_to(spot) * minutes_per_km
    without_waiting = max(without_waiting, light.opens - busy_minutes)
    busy_minutes += scene.minutes
    latest = min(latest, light.closes - busy_minutes)
    at = spot
  }

  Call.of(max(earliest_call, min(without_waiting, latest)))
}

// When the scene would end if it had the day to itself, or none if it wouldn't fit even so.
pub fn soonest_end(script: Script, day: DayNumber, scene: Scene, earliest_call: Int) -> Int? {
  require earliest_call >= first_call
  claim every call: Call, slot: Slot {
    if script.has_scene(scene)
        and earliest_call <= call
        and has_room(script, day, call, scene, slot) {
      result is some(end) and end <= slot.end
    }
  }

  call = try call_for(script, day, [scene.number], earliest_call)
  var unit = Unit(day, call)
  (unit.shoot(script, scene) catch _ { return none }).end
}

// Whether the slot has the scene's light, and leaves time to drive from the base and back.
pub spec fn has_room(script: Script, day: DayNumber, call: Int, scene: Scene, slot: Slot) -> Bool {
  place = script.places.first_where(place => place.id == scene.place) else return false
  drive = 2 * (place.east_km.abs() + place.north_km.abs())
  is_lit(script, day, scene, slot)
    and call + drive <= slot.start
    and slot.end + drive <= call + 14 * 60
}

// Whether the scenes are shot one after another, each in full and in its light, with time to drive
// to it, between a call and a wrap that are at most 14 hours apart.
pub spec fn holds(script: Script, day: DayNumber, scenes: [SceneNumber], work: Timetable?) -> Bool {
  hours = work else return scenes.is_empty()
  hours.wrap - hours.call <= 14 * 60
    and hours.slots.size == scenes.size
    and every at, slot in hours.slots {
      is_lit(script, day, script.scene(scenes[at]), slot)
        and hours.call <= slot.start
        and slot.end <= hours.wrap
        and (at == 0 or hours.slots[at - 1].end <= slot.start)
        and free_at(hours.call, hours.slots, at) + 2 * leg_km(script, scenes, at) <= slot.start
    }
    and hours.wrap
      == free_at(hours.call, hours.slots, scenes.size) + 2 * leg_km(script, scenes, scenes.size)
    and hours.km == range_list(0, scenes.size + 1).sum(at => leg_km(script, scenes, at))
}

// When the unit can leave for the scene at this position, or after the last one, for the base.
spec fn free_at(call: Int, slots: [Slot], at: Int) -> Int { slots.get(at - 1)?.end else call }

// The length of that drive.
spec fn leg_km(script: Script, scenes: [SceneNumber], at: Int) -> Int {
  (from, to) = (stop(script, scenes, at - 1), stop(script, scenes, at))
  (from.0 - to.0).abs() + (from.1 - to.1).abs()
}

// Where the scene at this position is. Before the first and after the last, that's the base.
spec fn stop(script: Script, scenes: [SceneNumber], at: Int) -> (Int, Int) {
  number = scenes.get(at) else return (0, 0)
  scene = script.scenes.get(number - 1) else return (0, 0)
  place = script.places.first_where(place => place.id == scene.place) else return (0, 0)
  (place.east_km, place.north_km)
}

spec fn is_lit(script: Script, day: DayNumber, scene: Scene, slot: Slot) -> Bool {
  light = daylight.window(script.season, day, scene.light)
  slot.scene == scene.number
    and slot.end - slot.start == scene.minutes
    and light.opens <= slot.start
    and slot.end <= light.closes
}

// However a scene is reached, there's been time to drive straight to it, and is time to drive back.
pub proof fn slot_has_room(
  script: Script,
  day: DayNumber,
  scenes: [SceneNumber],
  hours: Timetable,
  at: Size,
) {
  require at < scenes.size
  require every number in scenes {
    script.scenes.get(number - 1) is some(scene)
      and script.places.any(place => place.id == scene.place)
  }

  require holds(script, day, scenes, hours)
  claim has_room(script, day, hours.call, script.scenes[scenes[at] - 1], hours.slots[at])
  claim every earlier in 0..at { hours.slots[earlier].end <= hours.slots[at].start }

  drive_out(script, scenes, hours, at)
  drive_back(script, scenes, hours, at)
}

pub fn lay_out(script: Script, day: DayNumber, call: Call, scenes: [SceneNumber]) -> Timetable {
  claim if succeeds { result.call == call and holds(script, day, scenes, result) }

  // No day that could be timed is refused, and nobody pays overtime for a needless wait.
  claim every other: Timetable {
    if other.call == call and holds(script, day, scenes, other) {
      succeeds and result.wrap <= other.wrap
    }
  }

  var unit = Unit(day, call), slots = List<Slot>()
  for at, number in scenes {
    // The drive back is allowed for after each scene, so the day can end at any of them.
    invariant unit.wrap() <= call + longest_minutes

    // The slots so far are as `holds` wants them.
    invariant every i, slot in slots {
      is_lit(script, day, script.scene(scenes[i]), slot)
        and call <= slot.start
        and slot.end <= unit.now
        and (i == 0 or slots[i - 1].end <= slot.start)
        and free_at(call, slots, i) + 2 * leg_km(script, scenes, i) <= slot.start
    }

    invariant unit.now == free_at(call, slots, at)
    invariant unit.at.east == stop(script, scenes, at - 1).0
      and unit.at.north == stop(script, scenes, at - 1).1
    invariant unit.km == range_list(0, at).sum(i => leg_km(script, scenes, i))

    // The unit is never behind any other timetable, which has to leave time for the drive back.
    invariant every other: Timetable {
      if other.call == call and holds(script, day, scenes, other) {
        unit.now <= free_at(call, other.slots, at)
      }
    }

    prove every other: Timetable {
      if other.call == call and holds(script, day, scenes, other) {
        other.slots[at].end + 2 * km_from_base(script, scenes, at) <= other.wrap
      }
    } by {
      drive_back(script, scenes, other, at)
    }

    slots.push(unit.shoot(script, script.scene(number)))
  }

  Timetable { call, slots, wrap: unit.wrap(), km: unit.km + unit.at.km_to(base) }
}
