// These tests break each rule in `State.rules` on purpose. The routes never do, so nothing else
// would notice if a rule were weakened or removed.
import ../board { Board }
import ../playing { after_night, with_posted }
import ../samples { sheet, short, with_rain }
import ../script { Rates }

// Returns whether the rules let `user_id` make this edit, starting from a State in which Ann has
// one production.
fn is_allowed(user_id: Str, make_edit: fn(edit State)) -> Bool {
  var before = State {}
  before.scripts.insert("short", short())
  add_production(edit before, "ann", 0)
  var after = copy before, tx = saved_state.fake_tx(user_id, Moment.epoch())
  make_edit(edit after)
  saved_state.run_rules(before, after, edit tx)
  tx.broken_rule is none
}

fn add_production(edit state: State, trainee: Str, number: Int) {
  state.productions.put((trainee, "{number}"), Private(trainee, Production("short", short())))
}

test "a published script never changes" {
  cheaper = Script { ..short(), budget: 1 }
  expect is_allowed("staff", state => state.scripts.insert("other", cheaper))
  expect not is_allowed("staff", state => state.scripts.put("short", cheaper))
  expect not is_allowed("staff", state => state.scripts.remove("short"))
}

test "a script's parts fit together" {
  uncast = Script { ..short(), actors: [] }
  expect not is_allowed("staff", state => state.scripts.insert("other", uncast))
}

test "a production is changed only for its trainee" {
  expect is_allowed("ann", state => state.productions.remove(("ann", "0")))
  expect not is_allowed("bo", state => state.productions.remove(("ann", "0")))
  expect not is_allowed("bo", state => add_production(edit state, "ann", 1))

  anns = Private("ann", Production("short", short()))
  expect not is_allowed("bo", state => state.productions.insert(("bo", "1"), anns))
}

test "a trainee has at most 100 productions" {
  expect is_allowed("ann", state => for i in 1..100 { add_production(edit state, "ann", i) })
  expect not is_allowed("ann", state => for i in 1..101 { add_production(edit state, "ann", i) })
}

test "a removed member's productions are deleted, and nobody else's are" {
  var state = State {}, tx = saved_state.fake_tx("ann", Moment.epoch())
  for trainee in ["ann", "bo"] { add_production(edit state, trainee, 0) }
  state.remove_member(edit tx, "ann")
  expect state.productions.size() == 1 and state.productions.has(("bo", "0"))
}

const in_house = sheet("08:00", [1])
const in_barn = sheet("08:00", [2])

// Returns whether the rules let Ann make this change to her production.
fn may_become(was: Production, game: Production) -> Bool {
  var before = State {}, tx = saved_state.fake_tx("ann", Moment.epoch())
  before.scripts.insert("short", short())
  before.productions.insert(("ann", "0"), Private("ann", was))
  var after = copy before
  after.productions.put(("ann", "0"), Private("ann", game))
  saved_state.run_rules(before, after, edit tx)
  tx.broken_rule is none
}

test "a day is shot once, as posted, and never rewritten" {
  fresh = Production("short", short())
  posted = with_posted(fresh, in_house)
  shot = after_night(posted)
  expect may_become(fresh, posted) and may_become(posted, shot)

  other_day = after_night(with_posted(fresh, in_barn))
  expect not may_become(fresh, shot) and not may_become(posted, other_day)
  expect not may_become(shot, fresh) and not may_become(shot, other_day)
  expect not may_become(posted, with_posted(shot, in_barn))
  expect not may_become(posted, after_night(with_posted(shot, in_barn)))
  expect not may_become(with_posted(fresh, in_house, shoots_at: Moment.epoch() + 1ms), shot)
  expect not may_become(fresh, Production("other", short()))
  expect not may_become(
    Production("short", with_rain(short(), 0)),
    Production("other", with_rain(short(), 0)),
  )
}

test "a schedule whose night has come can only be shot" {
  (shoots_at, may_change) = each((Moment.epoch(), false), (Moment.epoch() + 1ms, true))
  fresh = Production("short", short())
  posted = with_posted(fresh, in_house, shoots_at: shoots_at)
  changed = each(
    fresh,
    with_posted(fresh, in_barn, shoots_at: shoots_at),
    with_posted(fresh, in_house, shoots_at: shoots_at + 24h),
  )
  expect may_become(posted, posted) and may_become(posted, changed) == may_change
}

test "a day is shot at the call that was posted" {
  fresh = Production("short", short())
  (early, late) = (with_posted(fresh, sheet("08:00", [1])), with_posted(fresh, sheet("08:01", [1])))
  expect may_become(late, after_night(late)) and not may_become(early, after_night(late))
}

test "a day has the restorations that were posted" {
  changed = after_night(with_posted(Production("short", short()), sheet("17:00", [5, 4])))
  posted = with_posted(changed, sheet("12:00", [2], ["fire", "shave"]))
  relisted = with_posted(changed, sheet("12:00", [2], ["shave", "fire"]))
  expect may_become(posted, after_night(posted)) and not may_become(posted, after_night(relisted))
}

test "a day is shot at the price that was quoted" {
  plan = sheet("08:00", [5, 2], ["shave"])
  posted = with_posted(Production("short", short()), plan)
  var repriced = short()
  match each(0..4) {
    0 => repriced.rates.crew_day += 1
    1 => repriced.rates.km += 1
    2 => repriced.actors[0].day_rate -= 1
    else => repriced.changes[1].restore_cost -= 1
  }

  // This is the same schedule, as a release with other prices would have quoted it.
  other = with_posted(posted, plan, script: repriced)
  expect may_become(posted, after_night(posted)) and not may_become(posted, after_night(other))
  expect may_become(other, after_night(other)) and not may_become(other, after_night(posted))
  expect not may_become(posted, other) and not may_become(other, posted)
}

test "a schedule is stored with its true quote" {
  fresh = Production("short", short())
  (plan, fallback) = each((in_house, in_barn), (in_barn, in_house))
  shoots_at = Moment.epoch() + 1h
  dearer = Script { ..short(), rates: Rates { ..short().rates, km: 3 } }
  posted = with_posted(fresh, plan, fallback, shoots_at)
  misquoted = with_posted(fresh, plan, fallback, shoots_at, dearer)
  expect may_become(fresh, posted) and not may_become(fresh, misquoted)

  // A quote from an earlier release stands, until the trainee posts again.
  expect may_become(misquoted, misquoted) and may_become(misquoted, posted)
}

test "a wet day shoots the fallback, and a dry one the plan" {
  fresh = Production("short", with_rain(short(), each(0, 100)))
  posted = with_posted(fresh, in_house, in_barn)
  expect may_become(posted, after_night(posted))
  expect not may_become(posted, after_night(with_posted(fresh, in_barn, in_house)))
}

test "a chance of rain that's been seen is never redrawn" {
  dry = with_posted(Production("short", with_rain(short(), 0)), in_house)
  wet = with_posted(Production("short", with_rain(short(), 100)), in_house)
  expect may_become(wet, after_night(wet))
  expect not may_become(wet, dry) and not may_become(wet, after_night(dry))
}

test "a production starts on day 1 of a published script" {
  fresh = Production("short", short())
  (game, is_fair) = each(
    (fresh, true),
    (after_night(with_posted(fresh, in_house)), false),
    (Production("other", short()), false),
  )

  expect is_allowed("ann", state => state.productions.insert(("ann", "1"), Private("ann", game)))
    == is_fair
}

fn with_board(take game: Production) -> Production {
  game.set_board(Board { entries: Map() })
  game
}

test "changing a board shoots and posts nothing" {
  fresh = Production("short", short())
  later = with_posted(fresh, in_house, shoots_at: Moment.epoch() + 1h)
  due = with_posted(fresh, in_house)
  (was, game) = each((fresh, later), (later, fresh), (due, after_night(due)))
  expect may_become(was, with_board(was)) and may_become(with_board(was), was)
  expect may_become(with_board(was), with_board(game))
  expect not may_become(was, with_board(game)) and not may_become(with_board(was), game)
}
