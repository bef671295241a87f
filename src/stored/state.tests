// These tests break each rule in `State.rules` on purpose. The routes never do, so nothing else
// would notice if a rule were weakened or removed.
import ../board { Board }
import ../production { Schedule }
import ../samples { sheet, short }
import ../script { Change, Percent, Rates, Season }
import ../diary { CallSheet }

// Returns whether the rules let `user_id` make this edit, starting from a State in which Ann has
// one production.
fn is_allowed(user_id: Str, make_edit: fn(edit State)) -> Bool {
  var before = State {}
  before.scripts.insert("short", short())
  add_production(edit before, "ann", 0)
  var after = copy before, tx = saved_state.fake_tx(user_id, Moment.epoch())
  make_edit(edit after)
  saved_state.run_rules(before, after, edit tx)
  tx.broken_rule is none
}

fn add_production(edit state: State, trainee: Str, number: Int) {
  state.productions.put((trainee, "{number}"), Private(trainee, Production("short", short())))
}

test "a published script never changes" {
  cheaper = Script { ..short(), budget: 1 }
  expect is_allowed("staff", state => state.scripts.insert("other", cheaper))
  expect not is_allowed("staff", state => state.scripts.put("short", cheaper))
  expect not is_allowed("staff", state => state.scripts.remove("short"))
}

test "a script's parts fit together" {
  uncast = Script { ..short(), actors: [] }
  expect not is_allowed("staff", state => state.scripts.insert("other", uncast))
}

test "a production is changed only for its trainee" {
  expect is_allowed("ann", state => state.productions.remove(("ann", "0")))
  expect not is_allowed("bo", state => state.productions.remove(("ann", "0")))
  expect not is_allowed("bo", state => add_production(edit state, "ann", 1))

  anns = Private("ann", Production("short", short()))
  expect not is_allowed("bo", state => state.productions.insert(("bo", "1"), anns))
}

test "a trainee has at most 100 productions" {
  expect is_allowed("ann", state => for i in 1..100 { add_production(edit state, "ann", i) })
  expect not is_allowed("ann", state => for i in 1..101 { add_production(edit state, "ann", i) })
}

test "a removed member's productions are deleted, and nobody else's are" {
  var state = State {}, tx = saved_state.fake_tx("ann", Moment.epoch())
  for trainee in ["ann", "bo"] { add_production(edit state, trainee, 0) }
  state.remove_member(edit tx, "ann")
  expect state.productions.size() == 1 and state.productions.has(("bo", "0"))
}

// Ann's production, once a schedule for this scene has been posted for that time.
fn with_posted(
  take game: Production,
  scene: Int,
  shoots_at: Moment = Moment.epoch(),
) -> Production {
  game.post(short(), Schedule { plan: sheet("08:00", [scene]), fallback: none, shoots_at })
  game
}

fn after_night(take game: Production) -> Production {
  game.shoot_posted_day(short())
  game
}

fn may_become(was: Production, game: Production) -> Bool {
  var before = State {}, tx = saved_state.fake_tx("ann", Moment.epoch())
  before.scripts.insert("short", short())
  before.productions.insert(("ann", "0"), Private("ann", was))
  var after = copy before
  after.productions.put(("ann", "0"), Private("ann", game))
  saved_state.run_rules(before, after, edit tx)
  tx.broken_rule is none
}

test "a day is shot once, as posted, and never rewritten" {
  fresh = Production("short", short())
  posted = with_posted(fresh, 1)
  shot = after_night(posted)
  expect may_become(fresh, posted) and may_become(posted, shot)

  other_day = after_night(with_posted(fresh, 2))
  expect not may_become(fresh, shot) and not may_become(posted, other_day)
  expect not may_become(shot, fresh) and not may_become(shot, other_day)
  expect not may_become(posted, with_posted(shot, 2))
  expect not may_become(posted, after_night(with_posted(shot, 2)))
  expect not may_become(with_posted(fresh, 1, Moment.epoch() + 1ms), shot)
  expect not may_become(fresh, Production("other", short()))
  expect not may_become(with_rain("short", 0), with_rain("other", 0))
}

test "a schedule whose night has come can only be shot" {
  (shoots_at, may_change) = each((Moment.epoch(), false), (Moment.epoch() + 1ms, true))
  fresh = Production("short", short())
  posted = with_posted(fresh, 1, shoots_at)
  changed = each(fresh, with_posted(fresh, 2, shoots_at), with_posted(fresh, 1, shoots_at + 24h))
  expect may_become(posted, posted) and may_become(posted, changed) == may_change
}

fn with_plan(take game: Production, plan: CallSheet, fallback: CallSheet? = none) -> Production {
  game.post(short(), Schedule { plan, fallback, shoots_at: Moment.epoch() })
  game
}

test "a day is shot at the call that was posted" {
  fresh = Production("short", short())
  (early, late) = (with_plan(fresh, sheet("08:00", [1])), with_plan(fresh, sheet("08:01", [1])))
  expect may_become(late, after_night(late)) and not may_become(early, after_night(late))
}

test "a day has the restorations that were posted" {
  changed = after_night(with_plan(Production("short", short()), sheet("17:00", [5, 4])))
  posted = with_plan(changed, sheet("12:00", [2], ["fire", "shave"]))
  relisted = with_plan(changed, sheet("12:00", [2], ["shave", "fire"]))
  expect may_become(posted, after_night(posted)) and not may_become(posted, after_night(relisted))
}

test "a day is shot at the price that was quoted" {
  plan = sheet("08:00", [5, 2], ["shave"])
  posted = with_plan(Production("short", short()), plan)
  var repriced = short()
  match each(0..4) {
    0 => repriced.rates.crew_day += 1
    1 => repriced.rates.km += 1
    2 => repriced.actors[0].day_rate -= 1
    else => repriced.changes[1].restore_cost -= 1
  }

  // This is the same schedule, as a release with other prices would have quoted it.
  var other = copy posted
  other.post(repriced, Schedule { plan, fallback: none, shoots_at: Moment.epoch() })
  expect may_become(posted, after_night(posted)) and not may_become(posted, after_night(other))
  expect may_become(other, after_night(other)) and not may_become(other, after_night(posted))
  expect not may_become(posted, other) and not may_become(other, posted)
}

test "a schedule is stored with its true quote" {
  fresh = Production("short", short())
  (at_the_house, at_the_barn) = (sheet("08:00", [1]), sheet("08:00", [2]))
  (plan, fallback) = each((at_the_house, at_the_barn), (at_the_barn, at_the_house))
  schedule = Schedule { plan, fallback, shoots_at: Moment.epoch() + 1h }
  var posted = copy fresh, misquoted = copy fresh
  posted.post(short(), schedule)
  misquoted.post(Script { ..short(), rates: Rates { ..short().rates, km: 3 } }, schedule)
  expect may_become(fresh, posted) and not may_become(fresh, misquoted)

  // A quote from an earlier release stands, until the trainee posts again.
  expect may_become(misquoted, misquoted) and may_become(misquoted, posted)
}

// A production of Short whose first three days have this chance of rain, which is 0 or 100.
fn with_rain(script_id: Str, percent: Percent) -> Production {
  Production(script_id, Script {
    ..short(),
    season: Season { ..short().season, rain_percent: percent },
  })
}

test "a wet day shoots the fallback, and a dry one the plan" {
  (fresh, one, two) = (with_rain("short", each(0, 100)), sheet("08:00", [1]), sheet("08:00", [2]))
  posted = with_plan(fresh, one, two)
  expect may_become(posted, after_night(posted))
  expect not may_become(posted, after_night(with_plan(fresh, two, one)))
}

test "a chance of rain that's been seen is never redrawn" {
  (dry, wet) = (with_posted(with_rain("short", 0), 1), with_posted(with_rain("short", 100), 1))
  expect may_become(wet, after_night(wet))
  expect not may_become(wet, dry) and not may_become(wet, after_night(dry))
}

test "a production starts on day 1 of a published script" {
  fresh = Production("short", short())
  (game, is_fair) = each(
    (fresh, true),
    (after_night(with_posted(fresh, 1)), false),
    (Production("other", short()), false),
  )

  expect is_allowed("ann", state => state.productions.insert(("ann", "1"), Private("ann", game)))
    == is_fair
}

fn with_board(take game: Production) -> Production {
  game.set_board(Board { entries: Map() })
  game
}

test "changing a board shoots and posts nothing" {
  fresh = Production("short", short())
  (later, due) = (with_posted(fresh, 1, Moment.epoch() + 1h), with_posted(fresh, 1))
  (was, game) = each((fresh, later), (later, fresh), (due, after_night(due)))
  expect may_become(was, with_board(was)) and may_become(with_board(was), was)
  expect may_become(with_board(was), with_board(game))
  expect not may_become(was, with_board(game)) and not may_become(with_board(was), game)
}
