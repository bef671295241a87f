// The stored data, and the rules that every change to it has to pass.
import server/private_rows { Private }
import server/saved_state { Tx }
import server/store
import ./access { Viewer }
import ../production { Production }
import ../script { Script }

const max_productions = 100

pub data ProductionIndexes { shoots_at: store.Due }

pub ProductionIndexes is store.Indexes<(Text, Text), Private<Production>> {
  fn add_keys(edit self, _key: (Text, Text), stored: Private<Production>) {
    @shoots_at.add(stored.read_for_index(@shoots_at).due_at())
  }
}

// By trainee and id.
pub type Productions =
  store.Table<(Text, Text), Private<Production>, store.InMemory, ProductionIndexes>

pub type State {
  pub scripts: store.Table<Text, Script> = store.Table(),
  internal productions: Productions = store.Table(),  // so that routes have to use access.stet
}

pub State is store.Tables

pub const database = saved_state.Database<State>.new()

pub fn State.script_of(self, game: Production) -> Script {
  @scripts.get(game.script_id) else panic("a published script is never removed")
}

// Deletes a removed member's rows. The library calls it as that member.
pub fn State.remove_member(edit self, edit tx: Tx, _member_id: Str) {
  State { scripts: _, productions: _ } = self  // A new table won't compile until it's listed here.
  _ = @productions.remove_range(:under(tx.user_id))
}

// Whether the diary is as it was, or has gained just the day that was posted and has come due. That
// day has to be as it was quoted: its call, its scenes, its restorations, its wages and its bill.
fn follows_schedule(state: State, was: Production, game: Production, now: Moment) -> Bool {
  if game.script_id != was.script_id { return false }
  if game.diary.days == was.diary.days { return true }

  posted = was.posted else return false
  day = game.diary.days.last() else return false
  quoted = was.posted_day(state.script_of(was), day.weather) else return false
  posted.shoots_at <= now and game.posted is none and game.diary.days == was.diary.days + [quoted]
}

// Whether the schedule and its quote are as they were, or the quote is what the rules now make of
// it.
fn is_quoted_truly(state: State, was: Production, game: Production) -> Bool {
  posted = game.posted else return true
  if was.posted == posted and game.quoted == was.quoted { return true }

  days = game.quoted else return false
  script = state.script_of(was)
  dry = game.diary.rehearse(script, posted.plan, :dry) catch _ { return false }
  wet_sheet = posted.schedule().sheet_to_shoot(script, game.diary, :rain)
  wet = game.diary.rehearse(script, wet_sheet, :rain) catch _ { return false }
  days.if_dry == dry and days.if_rain == wet
}

// Whether a schedule whose night has come is still there with its quote, unless its day has now
// been shot.
fn keeps_due_schedule(was: Production, game: Production, now: Moment) -> Bool {
  posted = was.posted else return true
  stands = game.posted == posted and (was.quoted is none or game.quoted == was.quoted)
  now < posted.shoots_at or stands or game.diary.days.size > was.diary.days.size
}

// Whether a change to the board has left the rest of the production alone.
fn is_only_a_draft(was: Production, game: Production) -> Bool {
  game.board == was.board
    or (game.diary == was.diary and game.posted == was.posted and game.quoted == was.quoted)
}

// Whether `rule` holds of each production that's been edited, as it was and as it is now.
inline fn all_edits(
  before: State,
  after: State,
  viewer: Viewer,
  rule: fn(Production, Production) -> Bool,
) -> Bool {
  after.productions.all_changes(before.productions, (_, was, now) => {
    (some(old_row), some(new_row)) = (was, now) else return true
    old_game = access.read_production(viewer, old_row) else return false
    new_game = access.read_production(viewer, new_row) else return false
    rule(old_game, new_game)
  })
}

pub State is saved_state.Stored {
  keeps_members = true

  fn rules(before: State, after: State, edit tx: Tx) {
    State { scripts, productions } = after  // A new table won't compile until it's listed here.

    scripts_are_fixed = scripts.all_old_rows(before.scripts, _ => false)
    kept_scripts_are_fixed = tx.keeps_rule("a published script never changes", scripts_are_fixed)
    proved require kept_scripts_are_fixed

    scripts_are_sound =
      scripts.all_changes(before.scripts, (_, _, script) => script?.flaw() is none)
    tx.guard_rule("a script's parts fit together", scripts_are_sound)

    only_own = productions.all_changes(before.productions, ((trainee, _), _, stored) => {
      trainee == tx.user_id and (stored is none or stored?.owner == trainee)
    })

    kept_only_own = tx.keeps_rule("a production is changed only for its trainee", only_own)
    proved require kept_only_own

    viewer = access.writer_for(tx)
    outlooks_stand = all_edits(before, after, viewer, (was, game) => game.keeps_outlook_of(was))
    kept_outlooks_stand =
      tx.keeps_rule("a chance of rain that's been seen is never redrawn", outlooks_stand)
    proved require kept_outlooks_stand

    diaries_follow_schedules =
      all_edits(before, after, viewer, (was, game) => follows_schedule(before, was, game, tx.now))
    kept_diaries_follow_schedules =
      tx.keeps_rule("a day is shot once, as quoted, and never rewritten", diaries_follow_schedules)
    proved require kept_diaries_follow_schedules

    quotes_are_true =
      all_edits(before, after, viewer, (was, game) => is_quoted_truly(before, was, game))
    kept_quotes_are_true =
      tx.keeps_rule("a schedule is stored with its true quote", quotes_are_true)
    proved require kept_quotes_are_true

    due_schedules_stand =
      all_edits(before, after, viewer, (was, game) => keeps_due_schedule(was, game, tx.now))
    kept_due_schedules_stand =
      tx.keeps_rule("a schedule whose night has come can only be shot", due_schedules_stand)
    proved require kept_due_schedules_stand

    boards_are_drafts = all_edits(before, after, viewer, (was, game) => is_only_a_draft(was, game))
    kept_boards_are_drafts =
      tx.keeps_rule("changing a board shoots and posts nothing", boards_are_drafts)
    proved require kept_boards_are_drafts

    start_afresh = productions.all_changes(before.productions, (_, was, now) => {
      if was is not none { return true }
      game = access.read_production(viewer, now else return true) else return false
      scripts.has(game.script_id) and game.diary.days.is_empty()
    })

    kept_start_afresh =
      tx.keeps_rule("a production starts on day 1 of a published script", start_afresh)
    proved require kept_start_afresh

    tx.guard_rule(
      "a trainee has at most 100 productions",
      productions.count_under(tx.user_id) <= max_productions,
      message: "You have too many productions. Delete one first.",
    )
  }
}
