// Twenty Days to Shoot: a production game for trainee film producers. NOTES.md lists what must
// always hold, and README.md says how each of those is checked.

import cores
import settings
import system
import server/auth
import server/config
import server/http
import server/members
import server/private_rows
import server/saved_state
import ./stored/access
import ./accounts
import ./board_routes
import ./nights
import ./stored/overnight
import ./stored/privacy
import ./production_routes
import ./schedule_routes
import ./script_routes
import ./stored/state { database }

// A saved production can only be read for its trainee, once they've signed in or in a change that's
// made for them. That takes this claim and the three in access.stet.
claim never uses private_rows.read_as except [access.viewer_for, access.writer_for]

// These are the two ways round that. One only tells the night when a production is due, and the
// other only lets the night shoot it.
claim never uses private_rows.Private.read_for_index except [state.ProductionIndexes.add_keys]
claim never uses saved_state.Tx.act_for except [overnight.shoot]

// No change is left out of the proofs of the rules in state.stet.
claim never uses saved_state.Tx.skip_proof

// No account's role is ever raised, so a commission that has been replaced stays a trainee.
claim before members.set_role(_, _, role, _, _) { role == 0 }

fn add_routes(edit router: http.Router<Text>) {
  accounts.add_routes(edit router)
  script_routes.add_routes(edit router)
  production_routes.add_routes(edit router)
  schedule_routes.add_routes(edit router)
  board_routes.add_routes(edit router)
  overnight.add_job(edit router)
  router.health("/healthz", () => true)
}

fn sign_in(request: http.SignInRequest) -> auth.SignIn<Text> {
  members.identify_caller(request, database.members())
}

fn main() {
  system.private_file_modes()  // so that this machine's other users can't read what it saves
  host = settings.host("HOST") else "127.0.0.1"
  port = settings.port("PORT") else 8080
  shooting_nights = nights.from_settings()

  http_config = http.Config {
    max_body: 65_536,
    staff_role: 1,          // the commission
    logged_params: ["id"],  // The log shows each write's :id, so it mustn't be a secret.
  }

  // Check the settings first, since opening the data may upgrade it, and that can't be undone.
  http_config.validate(host)
  with settings.Given = settings.give(shooting_nights), saved_state.Store = database.open() {
    accounts.appoint_commission()
    script_routes.stock_shelf()
    cores.each(config.core_count(port), _ => {
      http.serve(
        host,
        port,
        http_config,
        sign_in,
        http.coded_errors,
        add_routes,
        store: database.upkeep(),
      )
    })
  }
}
