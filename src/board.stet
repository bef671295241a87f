// A trainee's draft of the days that are left. Nothing on it has been checked against the rules.
import ./diary { CallSheet, Diary, day_off }
import ./schedule { Schedule }
import ./script { DayNumber, SceneNumber, Script }

// An entry stays once its day has been shot, but nothing reads it again.
pub data Board { entries: Map<DayNumber, Schedule> }

pub fn Board.entry_or_day_off(self, day: DayNumber) -> Schedule {
  @entries.get(day) else Schedule { plan: day_off, fallback: none }
}

// The entry for the day after `diary`, as it's posted. It keeps any scene that can't be shot, to be
// refused.
pub fn Board.ready_to_post(self, script: Script, diary: Diary) -> Schedule {
  entry = @entry_or_day_off(diary.days.size + 1)
  Schedule {
    plan: tidied(script, diary, entry.plan),
    fallback: entry.fallback.map(sheet => tidied(script, diary, sheet)),
  }
}

// The sheet without its repeats, its scenes already shot, and restorations that the rest don't
// need.
fn tidied(script: Script, diary: Diary, sheet: CallSheet) -> CallSheet {
  shot = diary.shot_scenes()
  var scenes = List<SceneNumber>()
  for number in sheet.scenes {
    if not shot.has(number) { scenes.push_unique(number) }
  }

  sheet.cut_to(script, diary, scenes)
}
