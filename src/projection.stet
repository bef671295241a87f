// Plays a board out on a copy of the diary. It only chooses each day's scenes, and the diary then
// works the day out as it does for a posted schedule.
import ./board { Board, cut_to }
import ./diary { CallSheet, Diary, Weather, day_off }
import ./production { Production }
import ./refusal { Refusal }
import ./script { DayNumber, SceneNumber, Script, shooting_days }

pub data Skip { day: DayNumber, scene: SceneNumber, refusal: Refusal }

// `ended` has the days that were really shot, and then the projected ones.
pub data Projection { ended: Diary, skips: List<Skip> }

// Every day but `wet_days` is supposed dry.
pub fn Projection.of(
  script: Script,
  game: Production,
  board: Board,
  wet_days: [Int],
) -> Projection {
  var diary = copy game.diary, skips = List<Skip>()
  if diary.tomorrow(script) is some(day)
      and game.posted_day(script, sky_on(day, wet_days)) is some(quoted) {
    diary.add(quoted)
  }

  while diary.tomorrow(script) is some(day) {
    sky = sky_on(day, wet_days)
    drafted = board.entry_or_day_off(day).sheet_for(sky)
    kept = keep_what_fits(script, diary, drafted, sky, edit skips)
    diary.shoot(script, kept, sky) catch _ { panic("what's kept has been rehearsed") }
  }

  Projection { ended: diary, skips }
}

fn sky_on(day: Int, wet_days: [Int]) -> Weather {
  if wet_days.has(day) { :rain } else { :dry }
}

// Tries each new scene after those kept so far, and returns a sheet that can be shot tomorrow.
fn keep_what_fits(
  script: Script,
  diary: Diary,
  drafted: CallSheet,
  sky: Weather,
  edit skips: List<Skip>,
) -> CallSheet {
  require diary.days.size < shooting_days

  shot = diary.shot_scenes()
  var kept = day_off
  for scene in drafted.scenes {
    if shot.has(scene) or kept.scenes.has(scene) { continue }
    fuller = cut_to(script, diary, drafted, copy kept.scenes + [scene])
    _ = diary.rehearse(script, fuller, sky) catch refusal {
      skips.push(Skip { day: diary.days.size + 1, scene, refusal })
      continue
    }

    kept = fuller
  }

  kept
}
