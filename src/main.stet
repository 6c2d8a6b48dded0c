// First Look: a showroom feed that previews each new style to boutiques that don't compete.
// NOTES.md lists the rules that must always hold, and README.md says what checks each one.

import cores
import settings
import system
import server/auth
import server/config
import server/http
import server/members
import server/private_rows
import server/saved_state
import ./routes/accounts
import ./routes/boutiques
import ./routes/conversations
import ./routes/feed
import ./routes/orders
import ./routes/styles
import ./state { database, staff_role }

// A saved conversation is only read for its boutique's own buyers, or for staff.
claim never uses private_rows.read_as except [state.State.own_mailbox, state.mailbox_for_staff]

fn add_routes(edit router: http.Router<Text>) {
  accounts.add_routes(edit router)
  boutiques.add_routes(edit router)
  styles.add_routes(edit router)
  feed.add_routes(edit router)
  conversations.add_routes(edit router)
  orders.add_routes(edit router)
  router.background(() => state.keep_dealing())
  router.health("/healthz", () => true)
}

fn sign_in(request: http.SignInRequest) -> auth.SignIn<Text> {
  members.identify_caller(request, database.members())
}

fn main() { serve(state.store_options) }

pub fn serve(store_options: saved_state.Options) {
  system.private_file_modes()  // so that this machine's other users can't read what it saves
  host = settings.host("HOST") else "127.0.0.1"
  port = settings.port("PORT") else 8080
  http_config = http.Config {
    max_body: 65_536,
    staff_role,
    logged_params: ["boutique", "rival", "style"],
  }

  // Check the settings first, since opening the data may upgrade it, and that can't be undone.
  http_config.validate(host)
  with saved_state.Store = database.open(store_options) {
    role = state.admin_role_for(settings.text("ADMIN_NAME") else "", database.members())
    members.add_admin_from_env("ADMIN_NAME", "ADMIN_PASSWORD", database, role)
    cores.each(config.core_count(port), _ => {
      http.serve(
        host,
        port,
        http_config,
        sign_in,
        http.coded_errors,
        add_routes,
        store: database.upkeep(),
      )
    })
  }
}
