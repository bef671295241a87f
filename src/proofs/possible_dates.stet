// Why `list` never leaves out a date on which a scene could be shot. It offers the date
// of each take in any possible list of them, and the rest of a real diary is such a list.
part of scene_dates

// A scene that's shot on some later day.
data Take { day: DayNumber, call: Call, slot: Slot }

// What the take needs, apart from the changes that its scene waits for.
spec fn suits(script: Script, diary: Diary, scene: Scene, shoot: Take) -> Bool {
  script.has_scene(scene)
    and shoot.day > diary.days.size
    and diaries.is_available(script, scene, shoot.day, :dry)
    and timetable.has_room(script, shoot.day, shoot.call, scene, shoot.slot)
    and every at, day in diary.days {
      if day.work is some(work) {
        (shoot.day - 1 - at) * 24 * 60 + shoot.call - work.wrap >= 12 * 60
      }
    }
}

spec fn is_no_later(day: Int, minute: Int, other_day: Int, other_minute: Int) -> Bool {
  day < other_day or (day == other_day and minute <= other_minute)
}

// Whether each take suits its scene, and comes after the changes that the scene waits for.
spec fn are_possible(script: Script, diary: Diary, takes: [Take]) -> Bool {
  script.is_numbered_in_order()
    and every shoot in takes { is_possible(script, diary, takes, shoot) }
}

spec fn is_possible(script: Script, diary: Diary, takes: [Take], shoot: Take) -> Bool {
  scene = script.scenes.get(shoot.slot.scene - 1) else return false
  suits(script, diary, scene, shoot) and every change in script.changes {
    if continuity.needs_new_look(scene, change)
        and not diary.days.any(day => day.scenes.has(change.scene)) {
      any event in takes {
        event.slot.scene == change.scene
          and is_no_later(event.day, event.slot.end, shoot.day, shoot.slot.start)
      }
    }
  }
}

spec fn are_offered(lines: [SceneDates], takes: [Take]) -> Bool {
  every line in lines {
    every shoot in takes {
      if shoot.slot.scene == line.scene { line.dates.has(shoot.day) }
    }
  }
}

// Whether none of the `numbers` is finished sooner than its first chance.
spec fn are_foreseen(
  first_chances: Map<SceneNumber, Chance>,
  numbers: [SceneNumber],
  takes: [Take],
) -> Bool {
  every shoot in takes {
    if numbers.has(shoot.slot.scene) {
      first_chances.get(shoot.slot.scene) is some(first)
        and is_no_later(first.day, first.end, shoot.day, shoot.slot.end)
    }
  }
}

// Whether the take suits the scene, and starts after the first chance of each that it waits for.
spec fn is_open(
  script: Script,
  diary: Diary,
  scene: Scene,
  waits_for: [SceneNumber],
  first_chances: Map<SceneNumber, Chance>,
  shoot: Take,
) -> Bool {
  suits(script, diary, scene, shoot) and every number in waits_for {
    first_chances.get(number) is some(first)
      and is_no_later(first.day, first.end, shoot.day, shoot.slot.start)
  }
}

// Whether one of the chances is on the take's day, and the first is no later than it.
spec fn foresee(chances: [Chance], shoot: Take) -> Bool {
  chances.any(chance => chance.day == shoot.day)
    and chances.first() is some(first)
    and is_no_later(first.day, first.end, shoot.day, shoot.slot.end)
}

// A scene only waits for earlier ones that are left, and their first chances are already known.
proof fn takes_are_open(
  script: Script,
  diary: Diary,
  left: [SceneNumber],
  at: Size,
  waits_for: [SceneNumber],
  first_chances: Map<SceneNumber, Chance>,
) {
  require at < left.size, left[at] <= script.scenes.size
  require if script.is_numbered_in_order() { left.is_sorted() }
  require every scene in script.scenes {
    left.has(scene.number) or diary.days.any(day => day.scenes.has(scene.number))
  }

  require every number in waits_for {
    not diary.days.any(day => day.scenes.has(number)) and any change in script.changes {
      change.scene == number and continuity.needs_new_look(script.scenes[left[at] - 1], change)
    }
  }

  claim every takes: [Take], shoot: Take {
    if are_possible(script, diary, takes)
        and are_foreseen(first_chances, left[..at], takes)
        and takes.has(shoot)
        and shoot.slot.scene == left[at] {
      is_open(script, diary, script.scenes[left[at] - 1], waits_for, first_chances, shoot)
    }
  } by {
    prove is_possible(script, diary, takes, shoot)
    prove every number in waits_for { left.has(number) }
  }
}

// The takes of the days after the first `days_shot`.
spec fn takes_in(days: [Day], days_shot: Size) -> [Take] {
  require days.size <= shooting_days,
    every day in days {
      if day.work is some(work) { work.slots.size <= max_scenes }
    }

  claim result.size <= days.size * max_scenes
  claim every shoot: Take {
    result.has(shoot) == (shoot.day > days_shot and has_take(days, shoot))
  }

  if days.size <= days_shot { return [] }
  earlier = takes_in(days[..days.size - 1], days_shot)
  work = days[days.size - 1].work else return earlier
  earlier + work.slots.map(slot => Take { day: days.size, call: work.call, slot })
}

spec fn has_take(days: [Day], shoot: Take) -> Bool {
  days.get(shoot.day - 1) is some(day)
    and day.work is some(work)
    and work.call == shoot.call
    and work.slots.has(shoot.slot)
}

proof fn scene_has_take(
  script: Script,
  ended: Diary,
  days_shot: Size,
  at: Size,
  number: SceneNumber,
) {
  require script.is_numbered_in_order(), ended.is_of(script)
  require days_shot <= at < ended.days.size, ended.days[at].scenes.has(number)
  claim any shoot in takes_in(ended.days, days_shot) {
    shoot.day == at + 1 and shoot.slot.scene == number
  }

  day = ended.days[at]
  if day.work is some(work) and day.scenes.find(number) is some(position) {
    prove has_take(ended.days, Take { day: at + 1, call: work.call, slot: work.slots[position] })
  }
}

proof fn take_is_possible(script: Script, diary: Diary, ended: Diary, shoot: Take) {
  require script.is_numbered_in_order(), ended.is_of(script), goes_on_from(ended, diary)
  require shoot.day > diary.days.size, has_take(ended.days, shoot)
  claim is_possible(script, diary, takes_in(ended.days, diary.days.size), shoot)

  at = shoot.day - 1
  day = ended.days[at]
  takes = takes_in(ended.days, diary.days.size)

  // The day kept the rules, so the scene had its date, its hours and each change that it waits for.
  prove diaries.keeps_rules(script, ended.days[..at], day)
  if day.work is some(work) and work.slots.find(shoot.slot) is some(position) {
    prove day.scenes[position] == shoot.slot.scene
    scene = script.scenes[shoot.slot.scene - 1]
    timetable.slot_has_room(script, shoot.day, day.scenes, work, position)
    prove suits(script, diary, scene, shoot)
    shot = ended.days[..at].flat_map(earlier => earlier.scenes) + day.scenes[..position]
    prove continuity.looks_right(script, shot, scene, day.restored)
    prove every change in script.changes {
      if continuity.needs_new_look(scene, change) { shot.has(change.scene) }
    }

    prove every number in shot {
      diary.days.any(earlier => earlier.scenes.has(number)) or any event in takes {
        event.slot.scene == number
          and is_no_later(event.day, event.slot.end, shoot.day, shoot.slot.start)
      }
    } by {
      if day.scenes[..position].find(number) is some(before) {
        prove work.slots[before].scene == number
        prove has_take(ended.days, Take {
          day: shoot.day,
          call: work.call,
          slot: work.slots[before],
        })
      } else {
        if ended.days[..at].find_where(earlier => earlier.scenes.has(number)) is some(earlier_at) {
          if earlier_at >= diary.days.size {
            scene_has_take(script, ended, diary.days.size, earlier_at, number)
          }
        }
      }
    }
  }
}

proof fn takes_are_offered(script: Script, diary: Diary, ended: Diary) {
  require script.flaw() is none, ended.is_of(script), goes_on_from(ended, diary)
  claim every line in list(script, diary) {
    every at, day in ended.days {
      if day.scenes.has(line.scene) { line.dates.has(at + 1) }
    }
  }

  takes = takes_in(ended.days, diary.days.size)
  prove every shoot in takes { is_possible(script, diary, takes, shoot) } by {
    take_is_possible(script, diary, ended, shoot)
  }

  // The days to come are a possible list of takes, so `list` has all of their dates.
  prove are_offered(list(script, diary), takes)
  prove every line in list(script, diary) {
    every at, day in ended.days {
      if day.scenes.has(line.scene) { line.dates.has(at + 1) }
    }
  } by {
    scene_has_take(script, ended, diary.days.size, at, line.scene)
  }
}
