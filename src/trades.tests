import tasks
import server/scenarios { TestClient, anonymous, day, kill, move_clock, start }
import ./baseball/players { Batter, Pitcher }
import ./scenes {
  League, Manager, accepted, add_ants, add_newts, begin_season, commissioner, complete, new_league,
  new_manager, play_night, send_offer, sign_up, take_step, trade_id, usual_swaps, with_server,
}

with scenarios

fn listed(client: TestClient, page: Str = "/trades") -> List<Text> {
  json.decode<TradesReply>(client.get(page).body).trades.map(it => "/trades/{it.id}")
}

fn page_before(trade: Str) -> Text { "/trades?before={trade_id(trade)}" }

test "an offer names its teams and players, and only its two managers see it" {
  with_server(() => {
    League { boss, owls, moles } = new_league()
    newts = add_newts(boss)
    made = send_offer(owls.client, moles.team_id(), usual_swaps)
    expect made.status() == 201 and made.text_at("status") == "offered"
    expect made.text_at("from.id") == owls.team_id() and made.text_at("from.name") == "Owls"
    expect made.text_at("to.id") == moles.team_id() and made.text_at("to.name") == "Moles"
    expect made.int_at("swaps.size") == 2
    for i, (give, get) in usual_swaps {
      expect made.int_at("swaps.{i}.give.number") == give
      expect made.text_at("swaps.{i}.give.name") == owls.roster().name_of(give)
      expect made.int_at("swaps.{i}.get.number") == get
      expect made.text_at("swaps.{i}.get.name") == moles.roster().name_of(get)
    }

    trade = "/trades/{made.text_at("id")}"
    for insider in [owls.client, moles.client] {
      expect insider.get(trade).body == made.body and listed(insider) == [trade]
    }

    for outsider in [boss, newts.client] {
      expect outsider.get(trade).status() == 404
      expect outsider.get("/trades").body == `{"trades":[]}`
    }

    expect anonymous().get(trade).status() == 401
  })
}

test "trades are listed newest first, even if the clock goes back" {
  with_server(() => {
    League { boss, owls, moles } = new_league()
    newts = add_newts(boss)
    (first, second) = (owls.offer(moles, usual_swaps), newts.offer(owls, usual_swaps))
    move_clock(day * -1)
    third = owls.offer(moles, usual_swaps)
    expect listed(owls.client) == [third, second, first]
    expect listed(moles.client) == [third, first]
  })
}

test "a page has the newest 1,000 trades, and says so if there are more" {
  set_time_limit(5m)
  with_server(() => {
    League { owls, moles, .. } = new_league()
    var offers = List.filled_by(1000, _ => owls.offer(moles, usual_swaps))
    expect listed(moles.client) == offers.reversed()
    expect not moles.client.get("/trades").body.contains(`"more"`)

    offers.push(owls.offer(moles, usual_swaps))
    expect listed(moles.client).size == 1000 and listed(moles.client) == offers[1..].reversed()
    expect moles.client.get("/trades").json_at("more") == "true"
    expect listed(moles.client, page_before(offers[1])) == [offers[0]]
    expect not moles.client.get(page_before(offers[1])).body.contains(`"more"`)
    expect moles.client.get(page_before(offers[0])).body == `{"trades":[]}`
  })
}

test "other people's offers take no room on a page, and can't begin one" {
  set_time_limit(5m)
  with_server(() => {
    League { boss, owls, moles } = new_league()
    newts = add_newts(boss)
    first = newts.offer(moles, usual_swaps)
    hidden = List.filled_by(1001, _ => owls.offer(moles, usual_swaps))
    second = newts.offer(moles, usual_swaps)
    expect listed(newts.client) == [second, first]
    expect not newts.client.get("/trades").body.contains(`"more"`)
    expect listed(newts.client, page_before(second)) == [first]

    missing = newts.client.get("/trades/nothing")
    for trade in [hidden[500], "nothing", "", "x".repeat(10_000)] {
      refusal = newts.client.get(page_before(trade))
      expect refusal.status() == 404 and refusal.body == missing.body
    }
  })
}

test "a bad offer is refused" {
  with_server(() => {
    League { boss, owls, moles } = new_league()
    six = List.filled_by(6, i => (i + 1, i + 1))
    bad: List<List<(Int, Int)>> = [
      [],
      six,
      [(3, 14)],
      [(14, 13)],
      [(3, 7), (3, 8)],
      [(3, 7), (4, 7)],
      [(23, 22)],
      [(1, 0)],
    ]
    for sent in bad {
      expect send_offer(owls.client, moles.team_id(), sent).status() == 400
    }

    expect send_offer(owls.client, owls.team_id(), usual_swaps).status() == 400
    for unknown in ["nobody", "", "x".repeat(60_000)] {
      expect send_offer(owls.client, unknown, usual_swaps).status() == 400
    }

    expect send_offer(boss, moles.team_id(), usual_swaps).status() == 403
    expect listed(owls.client).is_empty() and listed(moles.client).is_empty()

    good: List<List<(Int, Int)>> = [[(3, 3)], [(3, 7), (7, 3)], six[..5]]
    for sent in good {
      expect send_offer(owls.client, moles.team_id(), sent).status() == 201
    }
  })
}

test "a team that's added during a season can't trade until it's over" {
  with_server(() => {
    League { boss, owls, .. } = new_league()
    begin_season(boss, rounds: 1)
    newts = add_newts(boss)
    expect send_offer(newts.client, owls.team_id(), usual_swaps).status() == 409
    expect send_offer(owls.client, newts.team_id(), usual_swaps).status() == 409
    expect boss.post(each("/seasons/1/end", "/seasons/1/nights/1/play"), "").status() == 200
    expect send_offer(newts.client, owls.team_id(), usual_swaps).status() == 201
    expect send_offer(owls.client, newts.team_id(), usual_swaps).status() == 201
  })
}

test "an offer is refused for its swaps, then having no team, then the other team, then the season" {
  with_server(() => {
    League { boss, owls, .. } = new_league()
    _ = add_newts(boss)
    begin_season(boss, rounds: 1)
    ants = add_ants(boss)
    expect send_offer(boss, "nobody", [(3, 14)]).status() == 400
    for (client, to, status, code) in [
      (boss, "nobody", 403, "no_team"),
      (ants.client, "nobody", 400, "unknown_team"),
      (ants.client, ants.team_id(), 400, "own_team"),
      (ants.client, owls.team_id(), 409, "not_in_season"),
    ] {
      refusal = send_offer(client, to, [(3, 7)])
      expect refusal.status() == status and refusal.text_at("error") == code
    }
  })
}

fn status_of(manager: Manager, trade: Str) -> Text { manager.client.get(trade).text_at("status") }

test "a step is refused for an unseen trade, then the wrong person, then the wrong status" {
  with_server(() => {
    League { boss, owls, moles } = new_league()
    newts = add_newts(boss)
    rosters = (owls.roster(), moles.roster())
    trade = owls.offer(moles, usual_swaps)
    expect take_step(owls.client, trade, "accept") == 403
    expect take_step(moles.client, trade, "withdraw") == 403
    expect take_step(newts.client, trade, "accept") == 404
    expect take_step(boss, trade, "veto") == 404 and take_step(boss, trade, "approve") == 404
    expect take_step(owls.client, trade, "ponder") == 404

    expect moles.client.post("{trade}/accept", "").text_at("status") == "accepted"
    expect take_step(owls.client, trade, "withdraw") == 409
    expect take_step(moles.client, trade, "accept") == 409
    expect take_step(newts.client, trade, "accept") == 403
    expect take_step(newts.client, trade, "veto") == 403
    expect take_step(newts.client, trade, "approve") == 403

    expect boss.post("{trade}/veto", "").text_at("status") == "vetoed"
    expect take_step(boss, trade, "veto") == 409 and take_step(boss, trade, "approve") == 409
    expect status_of(newts, trade) == "vetoed" and (owls.roster(), moles.roster()) == rosters
  })
}

test "an offer that's withdrawn or declined is over, and stays private" {
  with_server(() => {
    League { boss, owls, moles } = new_league()
    newts = add_newts(boss)
    for (manager, step, status) in [
      (owls, "withdraw", "withdrawn"),
      (moles, "decline", "declined"),
    ] {
      trade = owls.offer(moles, usual_swaps)
      expect manager.client.post("{trade}/{step}", "").text_at("status") == status
      expect take_step(moles.client, trade, "accept") == 409
    }

    expect listed(boss).is_empty() and listed(newts.client).is_empty()
  })
}

test "a trade is void for good once either team changes hands" {
  with_server(() => {
    League { boss, owls, moles } = new_league()
    newts = add_newts(boss)
    di = sign_up("di")
    (offered, agreed) = (owls.offer(moles, usual_swaps), accepted(moles, owls, usual_swaps))
    unrelated = owls.offer(newts, usual_swaps)
    expect boss.put("{moles.team}/manager", `{"manager":"bo"}`).status() == 200
    expect status_of(owls, offered) == "offered"

    expect boss.put("{moles.team}/manager", `{"manager":"di"}`).status() == 200
    expect status_of(owls, offered) == "void" and status_of(moles, offered) == "void"
    expect status_of(newts, agreed) == "void" and status_of(owls, unrelated) == "offered"
    expect di.get(offered).status() == 404 and take_step(di, offered, "accept") == 404
    expect listed(di) == [agreed] and take_step(di, agreed, "withdraw") == 403
    expect take_step(moles.client, offered, "accept") == 409

    expect boss.put("{moles.team}/manager", `{"manager":"bo"}`).status() == 200
    expect take_step(moles.client, offered, "accept") == 409
  })
}

// Returns the rosters as the usual swaps should leave them.
fn swapped(owls: Roster, moles: Roster) -> (Roster, Roster) {
  var ours = copy owls, theirs = copy moles
  ours.batter(3) = Batter { ..moles.batter(7), number: 3 }
  ours.pitcher(14) = Pitcher { ..moles.pitcher(17), number: 14 }
  theirs.batter(7) = Batter { ..owls.batter(3), number: 7 }
  theirs.pitcher(17) = Pitcher { ..owls.pitcher(14), number: 17 }
  (ours, theirs)
}

test "the players move when the commissioner approves, and nothing else changes" {
  with_server(() => {
    League { boss, owls, moles } = new_league()
    newts = add_newts(boss)
    before = (owls.roster(), moles.roster())
    plans = [owls, moles].map(it => it.client.get("{it.team}/plan").body)
    trade = accepted(owls, moles, usual_swaps)
    for client in [boss, owls.client, moles.client, newts.client] {
      expect client.get(trade).text_at("status") == "accepted" and listed(client) == [trade]
    }

    expect (owls.roster(), moles.roster()) == before
    done = boss.get(trade).body.replace("accepted", "done")
    expect boss.post("{trade}/approve", "").body == done
    for _ in 0..2 {
      expect (owls.roster(), moles.roster()) == swapped(before.0, before.1)
      expect [owls, moles].map(it => it.client.get("{it.team}/plan").body) == plans
      expect boss.get(trade).body == done
      kill()
      start([])
    }
  })
}

test "the commissioner may approve their own team's trade, once it's accepted" {
  with_server(() => {
    League { boss, owls, moles } = new_league()
    expect boss.put("{owls.team}/manager", `{"manager":"kenesaw"}`).status() == 200
    trade = Manager { ..owls, client: boss }.offer(moles, usual_swaps)
    expect take_step(boss, trade, "approve") == 409 and take_step(boss, trade, "accept") == 403
    expect take_step(moles.client, trade, "accept") == 200
    expect take_step(boss, trade, "approve") == 200
  })
}

test "a tired ace is still tired on the new team, and last night's game reads as before" {
  with_server(() => {
    League { boss, owls, moles } = new_league()
    begin_season(boss, rounds: 4)
    play_night(boss, 1)
    paths = ["/seasons/1/nights/1/games/1", "/seasons/1/nights/1/games/1/play-by-play"]
    told = paths.map(path => boss.get(path).body)
    (old_owls, old_moles) = (owls.roster(), moles.roster())
    complete(boss, owls, moles, usual_swaps)
    expect old_owls.pitcher(14).fatigue > 0 and owls.roster().pitcher(14).fatigue == 0
    expect moles.roster().pitcher(17).fatigue == old_owls.pitcher(14).fatigue

    play_night(boss, 2)
    played = boss.get("/seasons/1/nights/2/games/1")
    expect played.text_at("home.name") == "Owls"
    expect played.int_at("scorebook.home_starters.pitcher") == 14
    expect played.int_at("scorebook.away_starters.pitcher") == 15
    story = boss.get("/seasons/1/nights/2/games/1/play-by-play").body
    expect story.contains("{old_moles.name_of(17)} starts on the mound for Owls.")
    first_inning = story.cut_text("1st, Owls batting\n").1 else panic("the Owls batted")
    expect first_inning.lines()[2].starts_with("  {old_moles.name_of(7)} ")
    expect paths.map(path => boss.get(path).body) == told
  })
}

test "a trade is void for good once one of its players moves in another" {
  with_server(() => {
    League { boss, owls, moles } = new_league()
    newts = add_newts(boss)
    (first, rival) = (accepted(owls, moles, usual_swaps), accepted(owls, newts, [(3, 1)]))
    for_the_mole = newts.offer(moles, [(1, 1), (22, 17)])

    // The second has the same numbers as the first trade, but they're other players'.
    unrelated = [owls.offer(newts, [(4, 2)]), owls.offer(moles, [(7, 3)])]
    expect take_step(boss, first, "approve") == 200
    expect status_of(moles, rival) == "void" and take_step(boss, rival, "approve") == 409
    expect status_of(moles, for_the_mole) == "void" and boss.get(for_the_mole).status() == 404

    complete(boss, owls, moles, usual_swaps)
    expect take_step(boss, rival, "approve") == 409 and status_of(owls, first) == "done"
    expect unrelated.all(trade => status_of(owls, trade) == "offered")
  })
}

// Adds teams until two have players of one name and kind. Returns each's manager and number.
fn find_namesakes(boss: TestClient) -> ((Manager, Int), (Manager, Int)) {
  var seen = Map<(Text, Bool), (Manager, Int)>()
  for i in 0..60 {
    manager = new_manager(boss, "fan{i}", "Team {i}")
    for at, name in manager.roster().names() {
      if seen.get((name, at < 13)) is some(first) { return (first, (manager, at + 1)) }
      seen[(name, at < 13)] = (manager, at + 1)
    }
  }

  panic("no two players share a name")
}

test "a trade can't be offered or approved if it would make namesakes teammates" {
  with_server(() => {
    boss = commissioner()
    ((ann, anns), (bo, bos)) = find_namesakes(boss)
    spares = (if anns <= 13 { [1, 2, 3] } else { [14, 15, 16] }).filter(it => it != bos)
    expect send_offer(ann.client, bo.team_id(), [(anns, spares[0])]).status() == 409
    expect send_offer(bo.client, ann.team_id(), [(spares[0], anns)]).status() == 409
    expect listed(ann.client).is_empty()

    // Swapping the two is allowed, and an offer of one isn't an offer of the other.
    cy = add_newts(boss)
    stale = accepted(cy, ann, [(spares[0], anns)])
    complete(boss, ann, bo, [(anns, bos)])
    expect status_of(cy, stale) == "void"

    (second, rival) = (accepted(cy, bo, [(spares[1], bos)]), cy.offer(bo, [(spares[1], bos)]))
    complete(boss, cy, ann, [(spares[0], anns)])
    before = (cy.roster(), bo.roster())
    refusal = boss.post("{second}/approve", "")
    expect refusal.status() == 409 and refusal.text_at("error") == "same_name"
    expect status_of(cy, second) == "accepted" and status_of(cy, rival) == "offered"
    expect (cy.roster(), bo.roster()) == before

    complete(boss, cy, ann, [(spares[0], anns)])
    expect take_step(boss, second, "approve") == 200
  })
}

test "of two approvals at once for one player, just one is made" {
  with_server(() => {
    League { boss, owls, moles } = new_league()
    newts = add_newts(boss)
    wanted = [moles.roster().batter(7), newts.roster().batter(1)]
    rivals = [accepted(owls, moles, usual_swaps), accepted(owls, newts, [(3, 1)])]
    statuses =
      simulate(only: [], () => tasks.map_index(2, i => take_step(boss, rivals[i], "approve")))
    expect statuses.sorted() == [200, 409]
    winner = if statuses[0] == 200 { 0 } else { 1 }
    expect owls.roster().batter(3) == Batter { ..wanted[winner], number: 3 }
    expect status_of(owls, rivals[1 - winner]) == "void"
  })
}

test "a trade that races a night is wholly before it or wholly after" {
  with_server(() => {
    League { boss, owls, moles } = new_league()
    begin_season(boss, rounds: 2)
    (old_owls, old_moles) = (owls.roster(), moles.roster())
    paths = ["{accepted(owls, moles, [(14, 14)])}/approve", "/seasons/1/nights/1/play"]
    statuses = simulate(only: [], () => tasks.map_index(2, i => boss.post(paths[i], "").status()))
    expect statuses == [200, 200]

    totals = boss.get("/seasons/1/totals")
    lines = totals.int_at("teams.0.pitchers.size")
    expect totals.int_at("teams.1.pitchers.size") == lines
    (for_owls, for_moles) = if lines == 10 { (old_owls, old_moles) } else { (old_moles, old_owls) }
    story = boss.get("/seasons/1/nights/1/games/1/play-by-play")
    expect story.contains("{for_owls.name_of(14)} starts on the mound for Owls.")
    expect story.contains("{for_moles.name_of(14)} starts on the mound for Moles.")
  })
}

test "whatever fails, a trade happens wholly or not at all" {
  set_time_limit(5m)
  with_server(() => {
    League { boss, owls, moles } = new_league()
    begin_season(boss, rounds: 4)
    play_night(boss, 1)
    (trade, rival) = (accepted(owls, moles, usual_swaps), moles.offer(owls, [(7, 1)]))
    before = (owls.roster(), moles.roster())
    story = boss.get("/seasons/1/nights/1/games/1/play-by-play").body
    approval = simulate(() => boss.post("{trade}/approve", ""))

    is_done = status_of(owls, trade) == "done"
    if approval.end is :status(200) { expect is_done }
    expect is_done or status_of(owls, trade) == "accepted"
    expect status_of(owls, rival) == if is_done { "void" } else { "offered" }
    expect (owls.roster(), moles.roster())
      == if is_done { swapped(before.0, before.1) } else { before }
    expect boss.get("/seasons/1/totals").body.count("traded") == if is_done { 3 } else { 0 }
    expect boss.get("/seasons/1/nights/1/games/1/play-by-play").body == story
  })
}
