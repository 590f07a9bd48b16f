// The Sandlot Managers' League. baseball/ plays the games, and knows nothing of the server.
// state.stet has the stored data, NOTES.md lists the rules that must always hold, and
// enforcement.stet holds each change to them.

import cores
import settings
import system
import server/auth
import server/config
import server/http
import server/members
import server/private_rows
import server/saved_state
import ./access
import ./accounts
import ./games
import ./nights
import ./plans
import ./seasons
import ./state { database }
import ./statistics
import ./teams
import ./trades

// A saved plan is only opened for its team's manager, or to play a game as part of a night.
claim never uses private_rows.read_as except [access.managed_plan, nights.entrant]
claim never uses private_rows.Private.read_for_index
claim never uses nights.entrant except [nights.play_game]
claim never uses nights.play_game except [nights.play_next_night]

// Nothing else changes a member's role.
claim never uses members.set_role except [accounts.appoint_commissioner]

fn add_routes(edit router: http.Router<Text>) {
  accounts.add_routes(edit router)
  teams.add_routes(edit router)
  plans.add_routes(edit router)
  seasons.add_routes(edit router)
  nights.add_routes(edit router)
  games.add_routes(edit router)
  statistics.add_routes(edit router)
  trades.add_routes(edit router)
  router.health("/healthz", nights.are_on_time)
}

fn sign_in(request: http.SignInRequest) -> auth.SignIn<Text> {
  members.identify_caller(request, database.members())
}

fn main() {
  system.private_file_modes()  // so that this machine's other users can't read what it saves
  host = settings.host("HOST") else "127.0.0.1"
  port = settings.port("PORT") else 8080
  http_config = http.Config { max_body: 65_536, staff_role: access.commissioner_role }

  // Check the settings first, since opening the data may upgrade it, and that can't be undone.
  http_config.validate(host)
  with saved_state.Store = database.open() {
    accounts.appoint_commissioner()
    cores.each(config.core_count(port), _ => {
      http.serve(
        host,
        port,
        http_config,
        sign_in,
        http.coded_errors,
        add_routes,
        store: database.upkeep(),
      )
    })
  }
}
