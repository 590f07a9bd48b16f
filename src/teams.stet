// The routes for the league's teams.
import error
import json { Json }
import server/http { Created, Reply, Request, Response, Staff }
import server/members { Member }
import server/saved_state { Tx }
import server/verbs { Verbs }
import ./state { database, max_teams, State, Team, TeamName }

pub fn add_routes(edit router: http.Router<Text>) { router.write("POST /teams", create) }

// In requests and replies, `manager` is a member's name.
data NewTeam is Json { name: TeamName, manager: Text }
data TeamReply is Json { id: Text, name: Text, manager: Text }

fn create(caller: Staff<Text>, request: Request, new: NewTeam) -> Response {
  database.write(request, caller, (state, tx) => {
    if state.teams.size() >= max_teams {
      fail error.conflict("The league already has {max_teams} teams.", code: "league_full")
    }

    id = tx.new_id()
    manager = manager_for(state, tx, id, new.manager)
    team = Team { name: new.name, manager: manager.id }
    if state.teams.has_conflict(id, team) {
      fail error.conflict("Another team has that name.", code: "name_taken")
    }

    state.teams.insert(id, team)
    Created(TeamReply { id, name: new.name, manager: manager.name }).respond()
  })
}

// Finds the member with this name, and fails unless they're free to manage the team.
fn manager_for(state: State, tx: Tx, team_id: Str, name: Str) -> Member {
  // No name is verified here, so one that looks like an email address is as good as any other.
  member = tx.members.any_by_name(name)
    else fail error.bad_request("Nobody has signed up with that name.", code: "unknown_manager")
  if state.teams.find(it => it.manager, member.id) is some((managed, _)) and managed != team_id {
    fail error.conflict("That member already manages a team.", code: "has_team")
  }

  member
}
