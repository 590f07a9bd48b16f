// The routes for the league's teams.
import error
import json { Json }
import random
import server/http { Created, Reply, Request, Response, SignedIn, Staff }
import server/members { Member, Members }
import server/private_rows { Private }
import server/saved_state { Tx }
import server/verbs { Verbs }
import ./access
import ./baseball/draft
import ./baseball/plan
import ./baseball/roles { Listing }
import ./state { database, max_teams, State, Team }
import ./team_names { TeamName }

pub fn add_routes(edit router: http.Router<Text>) {
  router.read("GET /teams", list)
  router.read("GET /teams/:id", show)
  router.write("POST /teams", create)
  router.write("PUT /teams/:id/manager", hand_over)
}

type NewName = TeamName where not team_names.comparison_key(it).is_empty(), "can't be invisible"

// In requests and replies, `manager` is a member's name.
data NewTeam is Json { name: NewName, manager: Text }
data TeamReply is Json { id: Text, name: Text, manager: Text, roster: Listing? }
data TeamsReply is Json { teams: List<TeamReply> }

fn reply(coworkers: Members, id: Str, team: Team, roster: Listing? = none) -> TeamReply {
  manager = coworkers.get(team.manager) else panic("a member is never removed")
  TeamReply { id, name: team.name, manager: manager.name, roster }
}

fn list(_: SignedIn<Text>) -> TeamsReply {
  // The members are read second, so that they include every team's manager.
  teams = database.state().teams.all().to_list()
  coworkers = database.members()
  TeamsReply { teams: teams.map(((id, team)) => reply(coworkers, id, team)) }
}

fn show(caller: SignedIn<Text>, id: Str) -> TeamReply {
  state = database.state()
  team = error.found(state.teams.get(id))
  roster = access.visible_roster(state, access.viewer_for(caller), id)
  reply(database.members(), id, team, roster)
}

fn create(caller: Staff<Text>, request: Request, new: NewTeam) -> Response {
  database.write(request, caller, (state, tx) => {
    if state.teams.size() >= max_teams {
      fail error.conflict("The league already has {max_teams} teams.", code: "league_full")
    }

    id = tx.new_id()
    manager = manager_for(state, tx, id, new.manager)
    team = Team { name: new.name, manager: manager.id }
    if state.teams.count_by(it => it.name, team_names.comparison_key(team.name)) > 0 {
      fail error.conflict("Another team has that name.", code: "name_taken")
    }

    var rng = random.new(Random.bytes(8).load_le64(0))
    roster = draft.new_roster(edit rng)
    state.teams.insert(id, team)
    state.rosters.insert(id, roster)
    state.plans.insert(id, Private(id, plan.standard()))
    Created(reply(tx.members, id, team)).respond()
  })
}

data NewManager is Json { manager: Text }

// For when a coworker leaves. The team keeps its players and its record, but not its plan, or the
// commissioner could read a rival's by taking their team for a moment.
fn hand_over(caller: Staff<Text>, request: Request, id: Str, new: NewManager) -> Response {
  database.write(request, caller, (state, tx) => {
    var team = error.found(state.teams.get(id))
    manager = manager_for(state, tx, id, new.manager)
    if manager.id != team.manager {
      team.manager = manager.id
      state.teams.put(id, team)
      state.plans.put(id, Private(id, plan.standard()))
      state.void_trades(id, _ => true)
    }

    http.json_of(200, reply(tx.members, id, team))
  })
}

// Finds the member with this name, and fails unless they're free to manage the team.
fn manager_for(state: State, tx: Tx, team_id: Str, name: Str) -> Member {
  // No name is verified here, so one that looks like an email address is as good as any other.
  member = tx.members.any_by_name(name)
    else fail error.bad_request("Nobody has signed up with that name.", code: "unknown_manager")
  if state.teams.find(it => it.manager, member.id) is some((managed, _)) and managed != team_id {
    fail error.conflict("That member already manages a team.", code: "has_team")
  }

  member
}
