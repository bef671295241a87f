// The scenes that are left, with the dates on which each could still be shot.
part proofs/possible_dates

import json { Json }
import ./continuity
import ./daylight
import ./diary as diaries { Day, Diary }
import ./script { DayNumber, Label, Scene, SceneNumber, Script, max_scenes, shooting_days }
import ./timetable { Call, Slot }

pub type Warning = no_dates_left | last_date | few_dates

// One scene's line in the list. `dates` supposes dry weather, and that nothing else competes for
// the day.
pub data SceneDates is Json {
  scene: SceneNumber,
  warning: Warning?,
  dates: List<DayNumber>,
  is_outdoors: Bool,
  waits_for: List<SceneNumber>,  // scenes with a change that has to come first
  restore: List<Label>,          // changes that now have to be undone for it
}

// Rain may take some of an outdoor scene's dates, so it gets its warning sooner.
table warning_for(dates: Int, is_outdoors: Bool) -> Warning? {
  0     | _    => :no_dates_left
  1     | _    => :last_date
  2..=3 | _    => :few_dates
  4..=5 | true => :few_dates
  _     | _    => none
}

// A day on which a scene could be shot, and the soonest that it could end then.
data Chance { day: DayNumber, end: Int }

pub fn list(script: Script, diary: Diary) -> List<SceneDates> {
  claim every takes: [Take] {
    if are_possible(script, diary, takes) { are_offered(result, takes) }
  }

  claim result.map(line => line.scene) == diary.scenes_left(script)
  claim every line in result {
    (line.warning == :no_dates_left) == line.dates.is_empty()
      and (line.warning == :last_date) == (line.dates.size == 1)
  }

  shot = diary.shot_scenes()
  left = diary.scenes_left(script)
  var lines = List<SceneDates>(), first_chances = Map<SceneNumber, Chance>()

  // A scene only waits for earlier ones, so their chances are known by the time that it's reached.
  for at, number in left {
    invariant every takes: [Take] {
      if are_possible(script, diary, takes) {
        are_offered(lines, takes) and are_foreseen(first_chances, left[..at], takes)
      }
    }

    scene = script.scene(number)
    waits_for = continuity.awaited(script, shot, scene).map(change => change.scene)
    chances = chances_for(script, diary, scene, waits_for, first_chances)
    proof takes_are_open(script, diary, left, at, waits_for, first_chances)
    if chances.first() is some(first) { first_chances[number] = first }

    dates = chances.map(chance => chance.day)
    is_outdoors = not script.place(scene.place).is_indoors
    lines.push(SceneDates {
      scene: number,
      warning: warning_for(dates.size, is_outdoors),
      dates,
      is_outdoors,
      waits_for: Set.of(waits_for).keys(),
      restore: continuity.to_restore(script, shot, scene).map(change => change.id),
    })
  }

  lines
}

// However the production goes on from here, each scene is shot on a date that its line offered.
pub proof fn no_date_is_missed(script: Script, diary: Diary, ended: Diary) {
  require script.flaw() is none, ended.is_of(script), goes_on_from(ended, diary)
  claim every line in list(script, diary) {
    every at, day in ended.days {
      if day.scenes.has(line.scene) { line.dates.has(at + 1) }
    }
  }

  takes_are_offered(script, diary, ended)
}

spec fn goes_on_from(ended: Diary, diary: Diary) -> Bool {
  diary.days.size <= ended.days.size and identical(ended.days[..diary.days.size], diary.days)
}

// The lines that have a warning, with the most pressing first.
pub fn warnings(script: Script, diary: Diary) -> List<SceneDates> {
  claim every line in result { list(script, diary).has(line) }

  list(script, diary)
    .filter(line => line.warning is not none)
    .sorted_by(line => (line.dates.size, line.dates.last() else 0))
}

fn chances_for(
  script: Script,
  diary: Diary,
  scene: Scene,
  waits_for: [SceneNumber],
  first_chances: Map<SceneNumber, Chance>,
) -> List<Chance> {
  claim every shoot: Take {
    if is_open(script, diary, scene, waits_for, first_chances, shoot) { foresee(result, shoot) }
  }

  var chances = List<Chance>()
  for day in diary.days.size + 1..shooting_days + 1 {
    invariant every chance in chances { chance.day < day }
    invariant every shoot: Take {
      if shoot.day < day and is_open(script, diary, scene, waits_for, first_chances, shoot) {
        foresee(chances, shoot)
      }
    }

    end = soonest_end(script, diary, scene, day, waits_for, first_chances) else continue
    chances.push(Chance { day, end })
  }

  chances
}

// Returns none if the scene can't be shot that day.
fn soonest_end(
  script: Script,
  diary: Diary,
  scene: Scene,
  day: DayNumber,
  waits_for: [SceneNumber],
  first_chances: Map<SceneNumber, Chance>,
) -> Int? {
  claim every shoot: Take {
    if shoot.day == day and is_open(script, diary, scene, waits_for, first_chances, shoot) {
      result is some(end) and end <= shoot.slot.end
    }
  }

  if diaries.obstacle(script, scene, day, :dry) is not none { return none }
  var end = try timetable.soonest_end(script, day, scene, diary.earliest_call_on(day))
  for number in waits_for {
    first = try first_chances.get(number)
    if day < first.day { return none }
    if day == first.day { end = max(end, first.end + scene.minutes) }
  }

  if end <= daylight.window(script.season, day, scene.light).closes { end } else { none }
}
