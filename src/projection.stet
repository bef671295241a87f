// Plays a board out on a copy of the diary. It only chooses each day's scenes, and the diary then
// works the day out as it does for a posted schedule.
import ./board { Board }
import ./diary { CallSheet, Day, Diary, Weather, day_off }
import ./production { Production }
import ./refusal { Refusal }
import ./schedule { QuotedDays, Rejected }
import ./script { DayNumber, SceneNumber, Script, shooting_days }

// A scene that the projection skips on this day, and why.
pub data Problem { day: DayNumber, scene: SceneNumber, refusal: Refusal }

// `ended` has the days that were really shot, and then the projected ones.
pub data Projection { ended: Diary, problems: List<Problem> }

// Every day but `wet_days` is supposed dry.
pub fn Projection.of(
  script: Script,
  game: Production,
  board: Board,
  wet_days: [Int],
) -> Projection {
  spec days_shot = game.diary.days.size
  spec first_drafted = if game.posted is none { days_shot } else { days_shot + 1 }

  // It plays on from the days that were shot, until the production would end and no further.
  claim result.ended.days.size >= days_shot
    and identical(result.ended.days[..days_shot], game.diary.days)
  claim result.ended.tomorrow(script) is none
  claim every at in days_shot..result.ended.days.size {
    result.ended.as_of(at).tomorrow(script) is not none
      and (result.ended.days[at].weather is :rain) == wet_days.has(at + 1)
  }

  // A posted day is the one that its night would shoot.
  claim if game.posted is not none and game.diary.tomorrow(script) is not none {
    result.ended.days.get(days_shot) is some(day)
      and identical(game.posted_day(script, day.weather), some(day))
  }

  // Each of the others, if it were posted that morning, would be quoted just as it's projected.
  claim every at in first_drafted..result.ended.days.size {
    day = result.ended.days[at]
    result.ended.as_of(at).rehearse(script, sheet_of(day), day.weather) returns quoted
      and identical(quoted, day)
  }

  // And it keeps to the board.
  claim every at in first_drafted..result.ended.days.size {
    keeps_to(board, result.ended.days[..at], result.ended.days[at], result.problems)
  }

  var diary = copy game.diary, problems = List<Problem>()
  if diary.tomorrow(script) is some(day)
      and game.posted_day(script, sky_on(day, wet_days)) is some(quoted) {
    problems = rained_off(script, game, quoted)
    diary.add(quoted)
  }

  while diary.tomorrow(script) is some(day) {
    // Each claim above holds of the days so far.
    invariant diary.days.size >= days_shot and identical(diary.days[..days_shot], game.diary.days)
    invariant every at in days_shot..diary.days.size {
      diary.as_of(at).tomorrow(script) is not none
        and (diary.days[at].weather is :rain) == wet_days.has(at + 1)
    }

    invariant if game.posted is not none and game.diary.tomorrow(script) is not none {
      diary.days.get(days_shot) is some(first)
        and identical(game.posted_day(script, first.weather), some(first))
    }

    invariant every at in first_drafted..diary.days.size {
      earlier = diary.days[at]
      diary.as_of(at).rehearse(script, sheet_of(earlier), earlier.weather) returns quoted
        and identical(quoted, earlier)
    }

    invariant every at in first_drafted..diary.days.size {
      keeps_to(board, diary.days[..at], diary.days[at], problems)
    }

    sky = sky_on(day, wet_days)
    drafted = board.entry_or_day_off(day).sheet_to_try(sky)
    kept = keep_what_fits(script, diary, drafted, sky, edit problems)
    diary.shoot(script, kept, sky) catch _ { panic("what's kept has been rehearsed") }

    // What's kept has no repeats, so the new day has just its restorations.
    prove diary.days[day - 1].restored == kept.restore
    prove keeps_to(board, diary.days[..day - 1], diary.days[day - 1], problems)
  }

  Projection { ended: diary, problems }
}

pub data RefusedDay { day: DayNumber, rejected: Rejected }

// The projected days that would be refused, if each were posted from the board on its morning.
// Posting tries both weathers and skips no scene, so these needn't be the days that have problems.
pub fn Projection.refusals(
  self,
  script: Script,
  game: Production,
  board: Board,
) -> List<RefusedDay> {
  spec first_drafted = if game.posted is none {
    game.diary.days.size
  } else {
    game.diary.days.size + 1
  }

  // Each is a projected day that isn't posted yet, and has the refusal that it would get.
  claim every item in result {
    first_drafted < item.day <= @ended.days.size
      and quote_from(board, script, @ended.as_of(item.day - 1)) fails rejected
      and rejected == item.rejected
  }

  // The others would be accepted.
  claim every at in first_drafted..@ended.days.size {
    result.any(item => item.day == at + 1) or quote_from(board, script, @ended.as_of(at)) succeeds
  }

  claim every at in 1..result.size { result[at - 1].day < result[at].day }

  var refused = List<RefusedDay>()
  for at in game.diary.days.size..@ended.days.size {
    if at == game.diary.days.size and game.posted is not none { continue }
    _ = quote_from(board, script, @ended.as_of(at)) catch rejected {
      refused.push(RefusedDay { day: at + 1, rejected })
      continue
    }
  }

  refused
}

// Quotes the board's entry for the day after `morning`.
fn quote_from(board: Board, script: Script, morning: Diary) -> QuotedDays {
  board.ready_to_post(script, morning).quote(script, morning)
}

// The sheet that a trainee would post, from reading the day.
spec fn sheet_of(day: Day) -> CallSheet {
  hours = day.work else return day_off
  CallSheet { call: hours.call, scenes: day.scenes, restore: day.restored }
}

// Whether the day has the call of the board's sheet for its weather, and adds no scene or
// restoration to it. Each scene that it leaves out has been shot, or is one of the `problems`.
spec fn keeps_to(board: Board, days_before: [Day], day: Day, problems: [Problem]) -> Bool {
  entry = board.entries.get(days_before.size + 1) else return day.scenes.is_empty()
  drafted = if day.weather is :dry { entry.plan } else { entry.fallback else entry.plan }
  (day.work?.call else drafted.call) == drafted.call
    and (every scene in day.scenes { drafted.scenes.has(scene) })
    and (every id in day.restored { drafted.restore.has(id) })
    and every scene in drafted.scenes {
      days_before.any(earlier => earlier.scenes.has(scene))
        or day.scenes.has(scene)
        or problems.any(problem => problem.day == days_before.size + 1 and problem.scene == scene)
    }
}

fn sky_on(day: Int, wet_days: [Int]) -> Weather {
  if wet_days.has(day) { :rain } else { :dry }
}

// What rain costs a posted plan that has no fallback. The quote says which scenes are lost, and
// trying the plan as a board's entry says why.
fn rained_off(script: Script, game: Production, quoted: Day) -> List<Problem> {
  require game.diary.days.size < shooting_days

  var problems = List<Problem>()
  if quoted.weather is :rain and game.posted is some(posted) and posted.fallback is none {
    _ = keep_what_fits(script, game.diary, posted.plan, :rain, edit problems)
  }

  problems.filter(problem => not quoted.scenes.has(problem.scene))
}

// Tries each new scene after those kept so far, and returns a sheet that can be shot tomorrow.
fn keep_what_fits(
  script: Script,
  diary: Diary,
  drafted: CallSheet,
  sky: Weather,
  edit problems: List<Problem>,
) -> CallSheet {
  require diary.days.size < shooting_days

  // No scene or restoration is added, and the call isn't moved.
  claim if result.scenes.is_empty() { result == day_off } else { result.call == drafted.call }
  claim every scene in result.scenes { drafted.scenes.has(scene) }
  claim every at, id in result.restore {
    drafted.restore.has(id) and not result.restore[..at].has(id)
  }

  // No scene is left out in silence, unless it has been shot.
  claim problems.starts_with(old problems)
  claim every scene in drafted.scenes {
    diary.shot_scenes().has(scene)
      or result.scenes.has(scene)
      or problems.any(problem => problem.day == diary.days.size + 1 and problem.scene == scene)
  }

  shot = diary.shot_scenes()
  var kept = day_off
  for scene in drafted.scenes {
    if shot.has(scene) or kept.scenes.has(scene) { continue }
    fuller = drafted.cut_to(script, diary, copy kept.scenes + [scene])
    _ = diary.rehearse(script, fuller, sky) catch refusal {
      problems.push(Problem { day: diary.days.size + 1, scene, refusal })
      continue
    }

    kept = fuller
  }

  kept
}
