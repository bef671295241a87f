// The stored data, and the rules that every change to it has to pass.
import server/saved_state { Tx }
import server/store
import ./script { Script }

pub type State { pub scripts: store.Table<Text, Script> = store.Table() }
pub State is store.Tables

pub const database = saved_state.Database<State>.new()

// Deletes a removed member's rows. The library calls it as that member.
pub fn State.remove_member(edit self, edit _tx: Tx, _member_id: Str) {
  State { scripts: _ } = self  // A new table won't compile until it's listed here.
}

pub State is saved_state.Stored {
  keeps_members = true

  fn rules(before: State, after: State, edit tx: Tx) {
    State { scripts } = after  // A new table won't compile until it's listed here.

    scripts_are_fixed = scripts.all_old_rows(before.scripts, _ => false)
    tx.guard_rule("a published script never changes", scripts_are_fixed)

    scripts_are_sound =
      scripts.all_changes(before.scripts, (_, _, script) => script?.flaw() is none)
    tx.guard_rule("a script's parts fit together", scripts_are_sound)
  }
}
