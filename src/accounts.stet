// Signing up, logging in and leaving, and the commission's account.
import server/account
import server/http { Anyone, NoLimit, Request, Response, SignedIn }
import server/members
import server/saved_state { Draft, Tx }
import server/verbs { Verbs }
import ./stored/state { database, State }

pub fn add_routes(edit router: http.Router<Text>) {
  router.write("POST /logout", log_out)

  // These hash a password, so they get a longer time limit.
  router.with(members.slow, group => {
    group.write("POST /join", join)
    group.write("POST /login", log_in)
    group.write("DELETE /me", leave)
  })

  members.on_removed(edit router, database, State.remove_member)
}

// server/members limits the rate of these two itself.
fn join(_: Anyone<NoLimit>, request: Request) -> Response {
  members.sign_up_by_name(request, database)
}

fn log_in(_: Anyone<NoLimit>, request: Request) -> Response {
  members.log_in_by_name(request, database)
}

fn log_out(caller: SignedIn<Text>, request: Request) -> Response {
  members.log_out(request, caller, database)
}

// Ten minutes after logging in, a member has to send their password to do this.
fn leave(caller: SignedIn<Text>, request: Request) -> Response {
  password = account.password_if_sent(request)
  members.delete_account(request, caller, password, database, password_grace: 600s)
}

// Adds the account that the settings name, if it's new. The same change makes every earlier one an
// ordinary trainee, so a crash can't leave both with the right to publish.
pub fn appoint_commission() {
  members.add_admin_from_env_with(
    "COMMISSION_NAME",
    "COMMISSION_PASSWORD",
    database,
    (draft, commission) => demote_all_but(edit draft.tx, commission.id),
  )
}

fn demote_all_but(edit tx: Tx, commission_id: Str) {
  for member in tx.members.list().items {
    if member.role > 0 and member.id != commission_id {
      members.set_role(edit tx, member.id, 0, members.allowed_by_app(), database)
    }
  }
}
