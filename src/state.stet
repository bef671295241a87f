// The stored data, and the rules that every change to it has to pass.
import server/private_rows { Private }
import server/saved_state { Tx }
import server/store
import ./production { Production }
import ./script { Script }

const max_productions = 100

pub type State {
  pub scripts: store.Table<Text, Script> = store.Table(),
  // by trainee and id
  pub productions: store.Table<(Text, Text), Private<Production>> = store.Table(),
}

pub State is store.Tables

pub const database = saved_state.Database<State>.new()

pub fn State.script_of(self, game: Production) -> Script {
  @scripts.get(game.script_id) else panic("a published script is never removed")
}

// Deletes a removed member's rows. The library calls it as that member.
pub fn State.remove_member(edit self, edit tx: Tx, _member_id: Str) {
  State { scripts: _, productions: _ } = self  // A new table won't compile until it's listed here.
  _ = @productions.remove_range(:under(tx.user_id))
}

pub State is saved_state.Stored {
  keeps_members = true

  fn rules(before: State, after: State, edit tx: Tx) {
    State { scripts, productions } = after  // A new table won't compile until it's listed here.

    scripts_are_fixed = scripts.all_old_rows(before.scripts, _ => false)
    tx.guard_rule("a published script never changes", scripts_are_fixed)

    scripts_are_sound =
      scripts.all_changes(before.scripts, (_, _, script) => script?.flaw() is none)
    tx.guard_rule("a script's parts fit together", scripts_are_sound)

    only_own = productions.all_changes(before.productions, ((trainee, _), _, stored) => {
      trainee == tx.user_id and (stored is none or stored?.owner == trainee)
    })

    tx.guard_rule("a production is changed only for its trainee", only_own)

    tx.guard_rule(
      "a trainee has at most 100 productions",
      productions.count_under(tx.user_id) <= max_productions,
      message: "You have too many productions. Delete one first.",
    )
  }
}
