// A trainee's draft of the days that are left. Nothing on it has been checked against the rules.
import ./diary { CallSheet, Diary, Weather, day_off }
import ./script { DayNumber, SceneNumber, Script }

pub data Entry { plan: CallSheet, fallback: CallSheet? }

pub fn Entry.sheet_for(self, sky: Weather) -> CallSheet {
  claim result == if sky is :dry { @plan } else { @fallback else @plan }

  if sky is :rain and @fallback is some(fallback) { fallback } else { @plan }
}

// The entry as it's posted for tomorrow. It keeps any scene that can't be shot, to be refused.
pub fn Entry.ready_to_post(self, script: Script, diary: Diary) -> Entry {
  Entry {
    plan: tidied(script, diary, @plan),
    fallback: @fallback.map(sheet => tidied(script, diary, sheet)),
  }
}

// The sheet without its repeats, its scenes already shot, and restorations that the rest don't
// need.
fn tidied(script: Script, diary: Diary, sheet: CallSheet) -> CallSheet {
  shot = diary.shot_scenes()
  var scenes = List<SceneNumber>()
  for number in sheet.scenes {
    if not shot.has(number) { scenes.push_unique(number) }
  }

  sheet.cut_to(script, diary, scenes)
}

// An entry stays once its day has been shot, but nothing reads it again.
pub data Board { entries: Map<DayNumber, Entry> }

pub fn Board.entry_or_day_off(self, day: DayNumber) -> Entry {
  @entries.get(day) else Entry { plan: day_off, fallback: none }
}
