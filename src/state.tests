// These tests break each rule in `State.rules` on purpose. The routes never do, so nothing else
// would notice if a rule were weakened or removed.
import ./samples

// Returns whether the rules let `user_id` make this edit.
fn is_allowed(user_id: Str, make_edit: fn(edit State)) -> Bool {
  var before = State {}
  before.scripts.insert("short", samples.short())
  var after = copy before, tx = saved_state.fake_tx(user_id, Moment.epoch())
  make_edit(edit after)
  saved_state.run_rules(before, after, edit tx)
  tx.broken_rule is none
}

test "a published script never changes" {
  cheaper = Script { ..samples.short(), budget: 1 }
  expect is_allowed("staff", state => state.scripts.insert("other", cheaper))
  expect not is_allowed("staff", state => state.scripts.put("short", cheaper))
  expect not is_allowed("staff", state => state.scripts.remove("short"))
}

test "a script's parts fit together" {
  uncast = Script { ..samples.short(), actors: [] }
  expect not is_allowed("staff", state => state.scripts.insert("other", uncast))
}
