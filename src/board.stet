// A trainee's draft of the days that are left. Nothing on it has been checked against the rules.
import ./continuity
import ./diary { CallSheet, Diary, SceneList, Weather, day_off }
import ./script { DayNumber, Script }

pub data Entry { plan: CallSheet, fallback: CallSheet? }

pub fn Entry.sheet_for(self, sky: Weather) -> CallSheet {
  claim result == if sky is :dry { @plan } else { @fallback else @plan }

  if sky is :rain and @fallback is some(fallback) { fallback } else { @plan }
}

// An entry stays once its day has been shot, but nothing reads it again.
pub data Board { entries: Map<DayNumber, Entry> }

pub fn Board.entry_or_day_off(self, day: DayNumber) -> Entry {
  @entries.get(day) else Entry { plan: day_off, fallback: none }
}

// The sheet with just these scenes, and without the restorations that they wouldn't need tomorrow.
pub fn cut_to(script: Script, diary: Diary, sheet: CallSheet, take scenes: SceneList) -> CallSheet {
  in_script = scenes.filter(number => number <= script.scenes.size)
  needed = continuity.restorations(script, diary.shot_scenes(), in_script)
  CallSheet { call: sheet.call, scenes, restore: sheet.restore.filter(id => needed.has(id)) }
}
