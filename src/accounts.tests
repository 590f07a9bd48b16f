import server/scenarios { TestClient, start }
import ./scenes { accepted, commissioner, new_manager, take_step, usual_swaps, with_server }

with scenarios

// An empty name is the same as none.
fn restart_as(name: Str) {
  start(["COMMISSIONER_NAME={name}", "COMMISSIONER_PASSWORD={name.lower_ascii()} password"])
}

// This changes nothing, since there's no such season.
fn is_commissioner(client: TestClient) -> Bool {
  status = client.post("/seasons/99/end", "").status()
  expect status is 403 | 404
  status == 404
}

test "a commissioner who is replaced keeps their team, and none of their powers" {
  with_server(() => {
    boss = commissioner()
    owls = new_manager(boss, "ann", "Owls")
    (moles, newts) = (new_manager(boss, "bo", "Moles"), new_manager(boss, "cy", "Newts"))
    expect boss.put("{owls.team}/manager", `{"manager":"kenesaw"}`).status() == 200
    expect boss.post("/seasons", `{"rounds":4}`).status() == 201
    trade = accepted(moles, newts, usual_swaps)
    (plan, trades) = (boss.get("{owls.team}/plan").body, boss.get("/trades").body)

    restart_as("ford")
    for former in [boss, scenes.log_in("kenesaw")] {
      expect former.post("/seasons/1/nights/1/play", "").status() == 403
      expect take_step(former, trade, "approve") == 403
      expect former.put("{moles.team}/manager", `{"manager":"ann"}`).status() == 403
      expect former.get("{owls.team}/plan").body == plan and former.get("/trades").body == trades
    }

    ford = scenes.log_in("ford")
    expect take_step(ford, trade, "approve") == 200
    expect ford.post("/seasons/1/nights/1/play", "").status() == 200
    for name in ["kenesaw", "bo", ""] {
      restart_as(name)
      expect [ford, boss, moles.client].map(is_commissioner) == [true, false, false]
    }
  })
}
