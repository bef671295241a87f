import random { Rng }
import ./invented { invent_board, invent_draft, invent_script }
import ./model { Model }
import ./payroll
import ./playing { sheet_like, with_posted }
import ./samples { sheet, short }
import ./schedule { Schedule }
import ./script { Label }

// A board with these plans from day 1, and no fallbacks.
fn board_of(plans: [CallSheet]) -> Board {
  Board {
    entries: Map.of_pairs(
      List.filled_by(
        plans.size,
        at => (DayNumber(at + 1), Schedule { plan: plans[at], fallback: none }),
      )
    ),
  }
}

fn project(plans: [CallSheet], wet_days: [Int] = []) -> Projection {
  Projection.of(short(), Production("short", short()), board_of(plans), wet_days)
}

fn Projection.listed(self) -> List<Text> {
  @problems.map(problem => "{problem.day} {problem.scene} {problem.refusal.code()}")
}

test "a scene that can't follow those kept is skipped, and the day goes on without it" {
  projected = project([sheet("12:00", [1, 99, 7, 2, 3, 5])])
  expect projected.ended.days[0].scenes == [1, 2, 5]
  expect projected.listed() == ["1 99 no_such_scene", "1 7 actor_away", "1 3 misses_light"]
}

test "a scene that's listed twice is tried again, unless it was kept" {
  projected = project([day_off, day_off, sheet("04:00", [1, 1, 7, 7]), sheet("08:00", [1])])
  expect projected.ended.shot_scenes() == [1]
  expect projected.listed() == ["3 7 not_changed_yet", "3 7 not_changed_yet"]
}

test "with no fallback, rain costs a plan just its outdoor scenes" {
  plans = [sheet("08:00", [3, 1])]
  expect project(plans).ended.shot_scenes() == [3, 1] and project(plans).problems.is_empty()
  expect project(plans, [1]).ended.shot_scenes() == [1]
  expect project(plans, [1]).listed() == ["1 3 outdoors_in_rain"]
}

test "a restoration goes with the scene that needed it, even on the day of the change" {
  restore: List<Label> = ["fire", "shave", "wig"]
  expect project([sheet("08:00", [5, 3], restore)]).ended.days[0].restored == ["shave"]

  wet = project([sheet("08:00", [5, 3], restore)], [1]).ended.days[0]
  expect wet.scenes == [5] and wet.restored.is_empty() and wet.costs.restoration == 0
}

test "a posted day is projected as it was quoted, even if the rules have changed since" {
  game = with_posted(Production("short", short()), sheet("08:00", [1]))
  var dearer = short()
  dearer.rates.crew_day = 2000
  days = Projection.of(dearer, game, board_of([sheet("08:00", [2])]), []).ended.days
  expect days[0].scenes == [1] and days[0].costs.crew == 1000 and days[1].costs.crew == 2000
}

test "a posted plan's rained-off scenes are problems, unless it has a fallback" {
  (fallback, wet_days, problems): (CallSheet?, List<Int>, List<Text>) = each(
    (none, [1], ["1 3 outdoors_in_rain", "1 5 not_changed_yet"]),
    (none, [], []),
    (some(day_off), [1], []),
  )

  var script = short()
  script.changes[1].scene = 3  // Bo shaves in the field, so scene 5 waits for that.
  plan = sheet("08:00", [3, 5, 1])
  game = with_posted(Production("short", script), plan, fallback, script: script)
  expect Projection.of(script, game, board_of([]), wet_days).listed() == problems

  // Scene 1 was quoted, so it's no problem even if it would no longer fit.
  script.places[0].closed = [1]
  expect Projection.of(script, game, board_of([]), wet_days).problems
    .all(problem => problem.scene != 1)
}

fn invent_wet_days(edit rng: Rng) -> List<Int> {
  List.filled_by(rng.below(12), _ => rng.between(1, 20))
}

test "a projection keeps, skips and charges just what a plain model does" (seed: u32) {
  var rng = random.new(seed)
  script = invent_script(edit rng)
  (board, wet_days) = (invent_board(edit rng, script), invent_wet_days(edit rng))
  projected = Projection.of(script, Production("id", script), board, wet_days)
  played = Model {}.play_out(script, board, wet_days)

  expect projected.ended.days.map(day => (day.scenes, Set.of(day.restored))) == played.days
  expect projected.problems.map(problem => (Int(problem.day), Int(problem.scene))) == played.skipped
  expect projected.ended.spent().total() == played.end.spent(script)
  for actor in script.actors {
    expect payroll.paid_days(projected.ended.days, actor.id) == played.end.paid_days(actor.id)
  }
}

test "posting a projection's days, in its weather, gives just those days" (seed: u32) {
  var rng = random.new(seed), script = invent_script(edit rng)
  script.season.rain_percent = if rng.chance(0.5) { 100 } else { 0 }
  wet_days = List.filled_by(script.season.rain_percent / 5, at => at + 1)
  board = invent_board(edit rng, script)
  var game = Production("id", script)
  ended = Projection.of(script, game, board, wet_days).ended

  // No posting and no night moves the projection, either.
  for day in ended.days {
    expect game.diary.tomorrow(script) is not none
    same = sheet_like(day)
    (plan, fallback) = if day.weather is :dry { (same, day_off) } else { (day_off, same) }
    game = with_posted(game, plan, fallback, script: script)
    expect Projection.of(script, game, board, wet_days).ended == ended
    game.shoot_posted_day(script)
    expect Projection.of(script, game, board, wet_days).ended == ended
  }

  expect game.diary == ended and game.diary.tomorrow(script) is none
}

test "a day with no problems is posted from the board just as it was projected" (seed: u32) {
  var rng = random.new(seed)
  script = invent_script(edit rng)
  (board, wet_days) = (invent_board(edit rng, script), invent_wet_days(edit rng))
  projected = Projection.of(script, Production("id", script), board, wet_days)
  for at, day in projected.ended.days {
    morning = projected.ended.as_of(at)
    posted = board.ready_to_post(script, morning).sheet_to_try(day.weather)
    if projected.problems.any(problem => problem.day == at + 1) {
      expect morning.rehearse(script, posted, day.weather) fails _
    } else {
      expect morning.rehearse(script, posted, day.weather) == day
    }
  }
}

test "posting an entry with no fallback changes neither the projected days nor their problems" (
  seed: u32,
) {
  var rng = random.new(seed)
  script = invent_script(edit rng)
  var game = Production("id", script), ignored = List<Problem>()
  while game.diary.tomorrow(script) is some(day) {
    draft = invent_draft(edit rng, script)
    plan = keep_what_fits(script, game.diary, draft, :dry, edit ignored)
    board = Board { entries: Map.of_pairs([(day, Schedule { plan, fallback: none })]) }
    (dry, wet) = (Projection.of(script, game, board, []), Projection.of(script, game, board, [day]))
    game = with_posted(game, plan, script: script)
    expect Projection.of(script, game, board, []) == dry
    expect Projection.of(script, game, board, [day]) == wet
    game.shoot_posted_day(script)
  }
}
