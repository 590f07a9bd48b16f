import server/scenarios { TestClient, anonymous, day, move_clock }
import ./scenes {
  League, Manager, commissioner, new_manager, send_offer, sign_up, take_step, two_team_season,
  with_server,
}

with scenarios

const usual_swaps: [(Int, Int); 2] = [(3, 7), (14, 17)]

data Office { boss: TestClient, owls: Manager, moles: Manager, newts: Manager }

fn three_teams() -> Office {
  boss = commissioner()
  Office {
    boss,
    owls: new_manager(boss, "ann", "Owls"),
    moles: new_manager(boss, "bo", "Moles"),
    newts: new_manager(boss, "cy", "Newts"),
  }
}

fn listed(client: TestClient) -> List<Text> {
  json.decode<TradesReply>(client.get("/trades").body).trades.map(it => "/trades/{it.id}")
}

test "an offer names its teams and players, and only its two managers see it" {
  with_server(() => {
    Office { boss, owls, moles, newts } = three_teams()
    made = send_offer(owls.client, moles.team_id(), usual_swaps)
    expect made.status() == 201 and made.text_at("status") == "offered"
    expect made.text_at("from.id") == owls.team_id() and made.text_at("from.name") == "Owls"
    expect made.text_at("to.id") == moles.team_id() and made.text_at("to.name") == "Moles"
    expect made.int_at("swaps.size") == 2
    for i, (give, get) in usual_swaps {
      expect made.int_at("swaps.{i}.give.number") == give
      expect made.text_at("swaps.{i}.give.name") == owls.roster().name_of(give)
      expect made.int_at("swaps.{i}.get.number") == get
      expect made.text_at("swaps.{i}.get.name") == moles.roster().name_of(get)
    }

    trade = "/trades/{made.text_at("id")}"
    for insider in [owls.client, moles.client] {
      expect insider.get(trade).body == made.body and listed(insider) == [trade]
    }

    for outsider in [boss, newts.client] {
      expect outsider.get(trade).status() == 404
      expect outsider.get("/trades").body == `{"trades":[]}`
    }

    expect anonymous().get(trade).status() == 401
  })
}

test "trades are listed newest first, even if the clock goes back" {
  with_server(() => {
    Office { owls, moles, newts, .. } = three_teams()
    (first, second) = (owls.offer(moles, usual_swaps), newts.offer(owls, usual_swaps))
    move_clock(day * -1)
    third = owls.offer(moles, usual_swaps)
    expect listed(owls.client) == [third, second, first]
    expect listed(moles.client) == [third, first]
  })
}

test "a bad offer is refused" {
  with_server(() => {
    Office { boss, owls, moles, .. } = three_teams()
    six = List.filled_by(6, i => (i + 1, i + 1))
    bad: List<List<(Int, Int)>> = [
      [],
      six,
      [(3, 14)],
      [(14, 13)],
      [(3, 7), (3, 8)],
      [(3, 7), (4, 7)],
      [(23, 22)],
      [(1, 0)],
    ]
    for sent in bad {
      expect send_offer(owls.client, moles.team_id(), sent).status() == 400
    }

    expect send_offer(owls.client, owls.team_id(), usual_swaps).status() == 400
    for unknown in ["nobody", "", "x".repeat(60_000)] {
      expect send_offer(owls.client, unknown, usual_swaps).status() == 400
    }

    expect send_offer(boss, moles.team_id(), usual_swaps).status() == 403
    expect listed(owls.client).is_empty() and listed(moles.client).is_empty()

    good: List<List<(Int, Int)>> = [[(3, 3)], [(3, 7), (7, 3)], six[..5]]
    for sent in good {
      expect send_offer(owls.client, moles.team_id(), sent).status() == 201
    }
  })
}

test "a team that's added during a season can't trade until it's over" {
  with_server(() => {
    League { boss, ann, .. } = two_team_season(1)
    cy = new_manager(boss, "cy", "Newts")
    expect send_offer(cy.client, ann.team_id(), usual_swaps).status() == 409
    expect send_offer(ann.client, cy.team_id(), usual_swaps).status() == 409
    expect boss.post(each("/seasons/1/end", "/seasons/1/nights/1/play"), "").status() == 200
    expect send_offer(cy.client, ann.team_id(), usual_swaps).status() == 201
    expect send_offer(ann.client, cy.team_id(), usual_swaps).status() == 201
  })
}

fn status_of(manager: Manager, trade: Str) -> Text { manager.client.get(trade).text_at("status") }

test "a step is refused for an unseen trade, then the wrong person, then the wrong status" {
  with_server(() => {
    Office { boss, owls, moles, newts } = three_teams()
    rosters = (owls.roster(), moles.roster())
    trade = owls.offer(moles, usual_swaps)
    expect take_step(owls.client, trade, "accept") == 403
    expect take_step(moles.client, trade, "withdraw") == 403
    expect take_step(newts.client, trade, "accept") == 404
    expect take_step(boss, trade, "veto") == 404
    expect take_step(owls.client, trade, "ponder") == 404

    expect moles.client.post("{trade}/accept", "").text_at("status") == "accepted"
    expect take_step(owls.client, trade, "withdraw") == 409
    expect take_step(moles.client, trade, "accept") == 409
    expect take_step(newts.client, trade, "accept") == 403
    expect take_step(newts.client, trade, "veto") == 403

    expect boss.post("{trade}/veto", "").text_at("status") == "vetoed"
    expect take_step(boss, trade, "veto") == 409
    expect status_of(newts, trade) == "vetoed" and (owls.roster(), moles.roster()) == rosters
  })
}

test "an offer that's withdrawn or declined is over, and stays private" {
  with_server(() => {
    Office { boss, owls, moles, newts } = three_teams()
    for (manager, step, status) in [
      (owls, "withdraw", "withdrawn"),
      (moles, "decline", "declined"),
    ] {
      trade = owls.offer(moles, usual_swaps)
      expect manager.client.post("{trade}/{step}", "").text_at("status") == status
      expect take_step(moles.client, trade, "accept") == 409
    }

    expect listed(boss).is_empty() and listed(newts.client).is_empty()
  })
}

test "a trade is void for good once either team changes hands" {
  with_server(() => {
    Office { boss, owls, moles, newts } = three_teams()
    di = sign_up("di")
    (offered, accepted) = (owls.offer(moles, usual_swaps), moles.offer(owls, usual_swaps))
    unrelated = owls.offer(newts, usual_swaps)
    expect take_step(owls.client, accepted, "accept") == 200
    expect boss.put("{moles.team}/manager", `{"manager":"bo"}`).status() == 200
    expect status_of(owls, offered) == "offered"

    expect boss.put("{moles.team}/manager", `{"manager":"di"}`).status() == 200
    expect status_of(owls, offered) == "void" and status_of(moles, offered) == "void"
    expect status_of(newts, accepted) == "void" and status_of(owls, unrelated) == "offered"
    expect di.get(offered).status() == 404 and take_step(di, offered, "accept") == 404
    expect listed(di) == [accepted] and take_step(di, accepted, "withdraw") == 403
    expect take_step(moles.client, offered, "accept") == 409

    expect boss.put("{moles.team}/manager", `{"manager":"bo"}`).status() == 200
    expect take_step(moles.client, offered, "accept") == 409
  })
}
