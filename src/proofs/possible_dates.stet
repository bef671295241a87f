// Why the board never leaves out a date on which a scene could be shot.
part of stripboard

// A scene that's shot on some later day.
data Take { day: DayNumber, call: Call, slot: Slot }

// What the take needs, apart from the changes that its scene waits for.
spec fn suits(script: Script, diary: Diary, scene: Scene, shoot: Take) -> Bool {
  script.has_scene(scene)
    and shoot.day > diary.days.size
    and diaries.is_available(script, scene, shoot.day, :dry)
    and timetable.has_room(script, shoot.day, shoot.call, scene, shoot.slot)
    and every at, day in diary.days {
      if day.work is some(work) {
        (shoot.day - 1 - at) * 24 * 60 + shoot.call - work.wrap >= 12 * 60
      }
    }
}

spec fn is_no_later(day: Int, minute: Int, other_day: Int, other_minute: Int) -> Bool {
  day < other_day or (day == other_day and minute <= other_minute)
}

// Whether each take suits its scene, and comes after the changes that the scene waits for.
spec fn are_possible(script: Script, diary: Diary, takes: [Take]) -> Bool {
  script.is_numbered_in_order()
    and every shoot in takes { is_possible(script, diary, takes, shoot) }
}

spec fn is_possible(script: Script, diary: Diary, takes: [Take], shoot: Take) -> Bool {
  scene = script.scenes.get(shoot.slot.scene - 1) else return false
  suits(script, diary, scene, shoot) and every change in script.changes {
    if continuity.needs_new_look(scene, change)
        and not diary.days.any(day => day.scenes.has(change.scene)) {
      any event in takes {
        event.slot.scene == change.scene
          and is_no_later(event.day, event.slot.end, shoot.day, shoot.slot.start)
      }
    }
  }
}

spec fn are_offered(board: [Strip], takes: [Take]) -> Bool {
  every strip in board {
    every shoot in takes {
      if shoot.slot.scene == strip.scene { strip.dates.has(shoot.day) }
    }
  }
}

// Whether none of the `numbers` is finished sooner than its first chance.
spec fn are_foreseen(
  first_chances: Map<SceneNumber, Chance>,
  numbers: [SceneNumber],
  takes: [Take],
) -> Bool {
  every shoot in takes {
    if numbers.has(shoot.slot.scene) {
      first_chances.get(shoot.slot.scene) is some(first)
        and is_no_later(first.day, first.end, shoot.day, shoot.slot.end)
    }
  }
}

// Whether the take suits the scene, and starts after the first chance of each that it waits for.
spec fn is_open(
  script: Script,
  diary: Diary,
  scene: Scene,
  waits_for: [SceneNumber],
  first_chances: Map<SceneNumber, Chance>,
  shoot: Take,
) -> Bool {
  suits(script, diary, scene, shoot) and every number in waits_for {
    first_chances.get(number) is some(first)
      and is_no_later(first.day, first.end, shoot.day, shoot.slot.start)
  }
}

// Whether one of the chances is on the take's day, and the first is no later than it.
spec fn foresee(chances: [Chance], shoot: Take) -> Bool {
  chances.any(chance => chance.day == shoot.day)
    and chances.first() is some(first)
    and is_no_later(first.day, first.end, shoot.day, shoot.slot.end)
}

// A scene only waits for earlier ones that are left, and their first chances are already known.
proof fn takes_are_open(
  script: Script,
  diary: Diary,
  left: [SceneNumber],
  at: Size,
  waits_for: [SceneNumber],
  first_chances: Map<SceneNumber, Chance>,
) {
  require at < left.size, left[at] <= script.scenes.size
  require if script.is_numbered_in_order() { left.is_sorted() }
  require every scene in script.scenes {
    left.has(scene.number) or diary.days.any(day => day.scenes.has(scene.number))
  }

  require every number in waits_for {
    not diary.days.any(day => day.scenes.has(number)) and any change in script.changes {
      change.scene == number and continuity.needs_new_look(script.scenes[left[at] - 1], change)
    }
  }

  claim every takes: List<Take>, shoot: Take {
    if are_possible(script, diary, takes)
        and are_foreseen(first_chances, left[..at], takes)
        and takes.has(shoot)
        and shoot.slot.scene == left[at] {
      is_open(script, diary, script.scenes[left[at] - 1], waits_for, first_chances, shoot)
    }
  } by {
    prove is_possible(script, diary, takes, shoot)
    prove every number in waits_for { number < left[at] }
    prove every number in waits_for {
      any event in takes {
        event.slot.scene == number
          and is_no_later(event.day, event.slot.end, shoot.day, shoot.slot.start)
      }
    }

    prove every event in takes {
      script.scenes.get(event.slot.scene - 1)?.number == event.slot.scene
    }

    prove every number in waits_for { left.has(number) }
    prove every number in waits_for { left[..at].has(number) }
  }
}
