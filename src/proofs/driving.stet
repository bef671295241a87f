// Why no route to a scene, or back from it, is shorter than the direct one.
part of timetable

spec fn km_from_base(script: Script, scenes: [SceneNumber], at: Int) -> Int {
  stop(script, scenes, at).0.abs() + stop(script, scenes, at).1.abs()
}

spec fn allows_for_driving(script: Script, scenes: [SceneNumber], hours: Timetable) -> Bool {
  hours.slots.size == scenes.size
    and hours.wrap
      == free_at(hours.call, hours.slots, scenes.size) + 2 * leg_km(script, scenes, scenes.size)
    and every at, slot in hours.slots {
      slot.start <= slot.end
        and free_at(hours.call, hours.slots, at) + 2 * leg_km(script, scenes, at) <= slot.start
    }
}

proof fn drive_out(script: Script, scenes: [SceneNumber], hours: Timetable, at: Size) {
  require at < scenes.size, allows_for_driving(script, scenes, hours)
  claim hours.call + 2 * km_from_base(script, scenes, at) <= hours.slots[at].start
  claim every earlier in 0..at { hours.slots[earlier].end <= hours.slots[at].start }

  if at > 0 { drive_out(script, scenes, hours, at - 1) }
}

proof fn drive_back(script: Script, scenes: [SceneNumber], hours: Timetable, at: Size) {
  require at < scenes.size, allows_for_driving(script, scenes, hours)
  decreases scenes.size - at
  claim hours.slots[at].end + 2 * km_from_base(script, scenes, at) <= hours.wrap

  if at + 1 < scenes.size { drive_back(script, scenes, hours, at + 1) }
}
