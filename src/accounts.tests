import server/scenarios { TestClient, anonymous, kill, power_loss, set_disk_fault, start }
import ./scenes {
  League, accepted, add_newts, begin_season, commissioner, new_league, play_night, sign_up,
  take_step, usual_swaps, with_server,
}

with scenarios

// An empty name is the same as none.
fn restart_as(name: Str) {
  start(["COMMISSIONER_NAME={name}", "COMMISSIONER_PASSWORD={name.lower_ascii()} password"])
}

// Whether the client has a commissioner's powers. This changes nothing, since there's no such
// season.
fn has_powers(client: TestClient) -> Bool {
  status = client.post("/seasons/99/end", "").status()
  expect status is 403 | 404
  status == 404
}

test "a commissioner who is replaced keeps their team, and none of their powers" {
  with_server(() => {
    League { boss, owls, moles } = new_league()
    newts = add_newts(boss)
    expect boss.put("{owls.team}/manager", `{"manager":"kenesaw"}`).status() == 200
    begin_season(boss, rounds: 4)
    trade = accepted(moles, newts, usual_swaps)
    (plan, trades) = (boss.get("{owls.team}/plan").body, boss.get("/trades").body)

    restart_as("ford")
    for former in [boss, scenes.log_in("kenesaw")] {
      expect former.post("/seasons/1/nights/1/play", "").status() == 403
      expect take_step(former, trade, "approve") == 403
      expect former.put("{moles.team}/manager", `{"manager":"ann"}`).status() == 403
      expect former.get("{owls.team}/plan").body == plan and former.get("/trades").body == trades
    }

    ford = scenes.log_in("ford")
    expect take_step(ford, trade, "approve") == 200
    play_night(ford, 1)
    for name in ["kenesaw", "bo", ""] {
      restart_as(name)
      expect [ford, boss, moles.client].map(has_powers) == [true, false, false]
    }
  })
}

test "a new password changes nothing, and nor does a name that can't be added" {
  with_server(() => {
    boss = commissioner()
    (name, password) =
      each(("kenesaw", "another password"), ("ford", "short"), ("a/b", "long enough"))
    start(["COMMISSIONER_NAME={name}", "COMMISSIONER_PASSWORD={password}"])
    expect has_powers(boss) and has_powers(commissioner())
    expect anonymous().post("/login", "name={name}&password={password}", :form).status() == 401
  })
}

test "a restart on a full disk keeps the commissioner" {
  with_server(() => {
    boss = commissioner()
    set_disk_fault(:full, optional: true)
    restart_as("kenesaw")
    expect boss.get("/teams").status() == 200
    set_disk_fault(:ok)
    expect has_powers(boss)
  })
}

// Kenesaw is the first commissioner, and Ann is an ordinary coworker.
table Setting | typed: Str {
  nobody      | ""
  kenesaw     | "kenesaw"
  ann         | "ann"
  ford        | "ford"
  shouted     | "FORD"
  happy       | "happy@example.com"
}

type Restarts = List<(Setting, Bool)> where it.size <= 6

test "after any restarts, the one commissioner is whoever was added last" (restarts: Restarts) {
  set_time_limit(5m)
  with_server(() => {
    var sessions = Map<Text, TestClient>(), latest = "kenesaw"
    sessions["kenesaw"] = commissioner()
    sessions["ann"] = sign_up("ann")
    for (setting, is_abrupt) in restarts {
      if is_abrupt { power_loss() }
      restart_as(setting.typed)
      name = setting.typed.lower_ascii()
      if not name.is_empty() and not sessions.has(name) {
        sessions[name] = scenes.log_in(name)
        latest = name
      }

      for member, session in sessions { expect has_powers(session) == (member == latest) }
    }
  })
}

test "whatever fails as a commissioner is replaced, the league has just one" {
  set_time_limit(5m)
  with_server(() => {
    boss = commissioner()
    simulate(() => restart_as("ford"))

    // With no name, this start can't finish what the last one began.
    kill()
    restart_as("")
    login = anonymous().post("/login", "name=ford&password=ford+password", :form)
    expect login.status() == if has_powers(boss) { 401 } else { 200 }
    if login.status() == 200 { expect has_powers(scenes.log_in("ford")) }
  })
}
