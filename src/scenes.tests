// Helpers for tests that run the real server on a simulated network, disk and clock.
import json
import server/scenarios { Reply, TestClient, anonymous, as_user }
import ./baseball/players { Roster }
import ./baseball/scorebook { Scorebook }
import ./main

pub const commissioner_settings: [Str; 2] = [
  "COMMISSIONER_NAME=kenesaw",
  "COMMISSIONER_PASSWORD=kenesaw password",
]

pub fn with_server(scene: fn()) {
  scenarios.run(main.main, settings: commissioner_settings, scene)
}

pub fn sign_up(name: Str) -> TestClient {
  as_user(name).with_login(anonymous().post("/join", "name={name}&password={name}+password", :form))
}

pub fn log_in(name: Str) -> TestClient {
  as_user(name)
    .with_login(anonymous().post("/login", "name={name}&password={name}+password", :form))
}

pub fn commissioner() -> TestClient { log_in("kenesaw") }

pub fn add_team(client: TestClient, name: Str, manager: Str) -> Reply {
  client.post("/teams", json.object().put("name", name).put("manager", manager).finish())
}

// `team` is the team's path.
pub data Manager { client: TestClient, team: Text }

pub fn new_manager(boss: TestClient, name: Str, team_name: Str) -> Manager {
  client = sign_up(name)
  Manager { client, team: "/teams/{add_team(boss, team_name, name).text_at("id")}" }
}

pub data League { boss: TestClient, owls: Manager, moles: Manager }

// Ann's Owls and Bo's Moles, before any season.
pub fn new_league() -> League {
  boss = commissioner()
  League { boss, owls: new_manager(boss, "ann", "Owls"), moles: new_manager(boss, "bo", "Moles") }
}

pub fn add_newts(boss: TestClient) -> Manager { new_manager(boss, "cy", "Newts") }

pub fn add_ants(boss: TestClient) -> Manager { new_manager(boss, "di", "Ants") }

// A round takes one night with two teams, and three with three or four. When a scene starts, the
// next night is at 02:00 UTC on 2027-03-02, which is nearly 17 hours away.
pub fn begin_season(boss: TestClient, rounds: Int) {
  expect boss.post("/seasons", json.object().put("rounds", rounds).finish()).status() == 201
}

// Plays the next night early. In a league of two, the Owls are away on odd nights.
pub fn play_night(boss: TestClient, night: Int, season: Int = 1) {
  expect boss.post("/seasons/{season}/nights/{night}/play", "").status() == 200
}

pub fn scorebook_in(game: Reply) -> Scorebook { json.decode<Scorebook>(game.json_at("scorebook")) }

pub fn roster_at(client: TestClient, team: Str) -> Roster {
  json.decode<Roster>(client.get(team).json_at("roster"))
}

pub fn Manager.team_id(self) -> Str { @team.trim_prefix("/teams/") }

pub fn Manager.roster(self) -> Roster { roster_at(@client, @team) }

pub fn Manager.set_lineup(self, batting_order: List<Int>, rotation: List<Int>) {
  sent = json.object().put("batting_order", batting_order).put("rotation", rotation).finish()
  expect @client.put("{@team}/lineup", sent).status() == 200
}

pub fn Manager.set_instructions(self, body: Str) {
  expect @client.put("{@team}/instructions", body).status() == 200
}

// Each swap is the number to give and the number to get.
pub const usual_swaps: [(Int, Int); 2] = [(3, 7), (14, 17)]

pub fn send_offer(client: TestClient, to: Str, swaps: [(Int, Int)]) -> Reply {
  sent = swaps.map(((give, get)) => json.object().put("give", give).put("get", get).finish())
  client.post("/trades", "\{\"to\":{json.quote(to)},\"swaps\":[{sent.join(",")}]}")
}

// Returns the new trade's path.
pub fn Manager.offer(self, to: Manager, swaps: [(Int, Int)]) -> Text {
  made = send_offer(@client, to.team_id(), swaps)
  expect made.status() == 201
  "/trades/{made.text_at("id")}"
}

pub fn trade_id(path: Str) -> Str { path.trim_prefix("/trades/") }

// Returns the reply's status.
pub fn take_step(client: TestClient, trade: Str, step: Str) -> Int {
  client.post("{trade}/{step}", "").status()
}

pub fn accepted(from: Manager, to: Manager, sent: [(Int, Int)]) -> Text {
  trade = from.offer(to, sent)
  expect take_step(to.client, trade, "accept") == 200
  trade
}

pub fn complete(boss: TestClient, from: Manager, to: Manager, sent: [(Int, Int)]) {
  expect take_step(boss, accepted(from, to, sent), "approve") == 200
}
