// The roles that `GET /teams/:id` shows.
import json
import random
import tasks
import server/scenarios { kill, start }
import ./baseball/players { Roster }
import ./baseball/scorebook { Club }
import ./scenes {
  League, Manager, add_newts, begin_season, complete, new_league, play_night, scorebook_in, sign_up,
  with_server,
}

with scenarios

// Shirt numbers, by what the roster says of them. `lineup` is in the order of the slots.
data Roles {
  lineup: List<Int> = [],
  bench: List<Int> = [],
  rotation: List<Int> = [],
  bullpen: List<Int> = [],
  starts_next: List<Int> = [],
}

// Also checks that the players are in shirt order, and that none has a field that isn't theirs.
fn roles_in(reply: Str) -> Roles {
  team = json.parse(reply)
  var shown = Roles { lineup: List.filled(9, 0) }, number = 0
  for group in ["batters", "pitchers"] {
    for player in team.at("roster").at(group).items() {
      number += 1
      expect player.at("number").int() == number
      role = player.at("role").text()
      match role {
        "lineup" => expect replace(edit shown.lineup[player.at("slot").int() - 1], number) == 0
        "bench" => shown.bench.push(number)
        "rotation" => shown.rotation.push(number)
        "bullpen" => shown.bullpen.push(number)
        else => panic("{role} isn't a role")
      }

      expect player.json().contains(`"slot"`) == (role == "lineup")
      if player.json().contains(`"starts_next"`) {
        expect player.at("starts_next").bool()
        shown.starts_next.push(number)
      }
    }
  }

  shown
}

fn Manager.roles(self) -> Roles { roles_in(@client.get(@team).body) }

const standard = Roles {
  lineup: [1, 2, 3, 4, 5, 6, 7, 8, 9],
  bench: [10, 11, 12, 13],
  rotation: [14, 15, 16, 17],
  bullpen: [18, 19, 20, 21, 22],
  starts_next: [14],
}

const shuffled = Roles {
  lineup: [13, 2, 1, 4, 5, 6, 7, 8, 10],
  bench: [3, 9, 11, 12],
  rotation: [15, 20],
  bullpen: [14, 16, 17, 18, 19, 21, 22],
  starts_next: [20],
}

test "a new team has the standard plan's roles, and its pinch hitters are on the bench" {
  with_server(() => { expect new_league().owls.roles() == standard })
}

test "a new lineup shows at once, and after a restart" {
  with_server(() => {
    League { owls, moles, .. } = new_league()
    owls.set_lineup(shuffled.lineup, [20, 15])
    expect owls.roles() == shuffled and moles.roles() == standard

    before = owls.client.get(owls.team).body
    kill()
    start([])
    expect owls.client.get(owls.team).body == before
  })
}

test "the morning after, the next pitcher is up, and substitutes keep their roles" {
  with_server(() => {
    League { boss, owls, .. } = new_league()
    begin_season(boss, rounds: 4)
    play_night(boss, 1)
    first = scorebook_in(boss.get("/seasons/1/nights/1/games/1"))
    expect first.halves.any(half => {
      half.events.any(it => it is :substitution(made) and made.club is :away)
    })

    expect owls.roster().pitcher(14).fatigue > 0
    expect owls.roles() == Roles { ..standard, starts_next: [15] }
    play_night(boss, 2)
    expect scorebook_in(boss.get("/seasons/1/nights/2/games/1")).home_starters.pitcher == 15
  })
}

test "a rotation of one starts next, however tired" {
  with_server(() => {
    League { boss, owls, .. } = new_league()
    begin_season(boss, rounds: 4)
    owls.set_lineup(standard.lineup, [14])
    play_night(boss, 1)
    expect owls.roster().pitcher(14).fatigue > 0
    expect owls.roles()
      == Roles { ..standard, rotation: [14], bullpen: [15, 16, 17, 18, 19, 20, 21, 22] }
  })
}

test "a traded player takes the shirt's role, and a rested one can start next" {
  with_server(() => {
    League { boss, owls, moles } = new_league()
    begin_season(boss, rounds: 4)
    play_night(boss, 1)
    (old_owls, old_moles) = (owls.roster(), moles.roster())
    expect owls.roles().starts_next == [15]

    complete(boss, owls, moles, [(3, 10), (14, 17)])
    expect owls.roster().name_of(3) == old_moles.name_of(10)
    expect owls.roster().name_of(14) == old_moles.name_of(17)
    expect owls.roster().pitcher(14).fatigue == 0 and owls.roles() == standard
    expect moles.roster().name_of(10) == old_owls.name_of(3)
    expect moles.roster().name_of(17) == old_owls.name_of(14)
    expect moles.roles() == Roles { ..standard, starts_next: [15] }
  })
}

test "a new manager sees the standard roles, and the former one sees none" {
  with_server(() => {
    League { boss, owls, moles } = new_league()
    owls.set_lineup(shuffled.lineup, [20, 15])
    cy = sign_up("cy")
    expect boss.put("{owls.team}/manager", `{"manager":"cy"}`).status() == 200
    expect Manager { ..owls, client: cy }.roles() == standard
    expect owls.client.get(owls.team).body == moles.client.get(owls.team).body
  })
}

test "anyone but the manager gets the same players with no roles, even the commissioner" {
  with_server(() => {
    League { boss, owls, moles } = new_league()
    owls.set_lineup(shuffled.lineup, [20, 15])
    for outsider in [boss, moles.client, sign_up("cy")] {
      expect outsider.get(owls.team).json_at("roster") == json.encode(owls.roster())
    }

    expect boss.put("{owls.team}/manager", `{"manager":"kenesaw"}`).status() == 200
    expect Manager { ..owls, client: boss }.roles() == standard
  })
}

test "between seasons and before a night off, the starter goes by the fatigue that's shown" {
  with_server(() => {
    League { boss, owls, moles } = new_league()
    begin_season(boss, rounds: 1)
    play_night(boss, 1)
    expect owls.roles().starts_next == [15]

    // A third team gives the Owls night 1 off, and the Moles night 2.
    _ = add_newts(boss)
    begin_season(boss, rounds: 1)
    expect owls.roles().starts_next == [14]
    play_night(boss, 1, season: 2)
    expect not boss.get("/seasons/2/nights/2").contains("Moles")
    expect moles.roles().starts_next == [15]
  })
}

test "a roster that's read during a night and a new lineup shows the roles of one moment" {
  with_server(() => {
    League { boss, owls, .. } = new_league()
    begin_season(boss, rounds: 2)
    seen = simulate(only: [], () => tasks.map_index(3, i => {
      if i == 0 { play_night(boss, 1) }
      if i == 1 { owls.set_lineup(shuffled.lineup, [20, 15]) }
      owls.client.get(owls.team).body
    }))

    for body in seen {
      roster = json.decode<Roster>(json.parse(body).at("roster").json())
      shown = roles_in(body)
      expected = if shown.lineup == standard.lineup {
        Roles { ..standard, starts_next: [best_rested(roster, [14, 15, 16, 17])] }
      } else {
        Roles { ..shuffled, starts_next: [best_rested(roster, [20, 15])] }
      }

      expect shown == expected
    }
  })
}

fn best_rested(roster: Roster, rotation: [Int]) -> Int {
  var best = rotation[0]
  for number in rotation {
    if roster.pitcher(number).fatigue < roster.pitcher(best).fatigue { best = number }
  }

  best
}

test "through a season of new lineups and trades, each team starts as it was shown" (seed: Int) {
  set_time_limit(2m)
  var rng = random.new(seed)
  with_server(() => {
    League { boss, owls, moles } = new_league()
    managers: List<Manager> = [owls, moles, add_newts(boss)]
    var rotations = List.filled(3, standard.rotation)
    begin_season(boss, rounds: 2)
    for night in 1..=6 {
      at = rng.below(3)
      order = rng.sample(List.filled_by(13, i => i + 1), 9)
      rotation_size = rng.between(1, 9)
      rotations[at] = rng.sample(List.filled_by(9, i => i + 14), rotation_size)
      managers[at].set_lineup(order, rotations[at])
      expect managers[at].roles().lineup == order

      (from, to) = (managers[night % 3], managers[(night + 1) % 3])
      (give, get) = (rng.between(14, 22), rng.between(14, 22))
      has_namesake = to.roster().names().has(from.roster().name_of(give))
        or from.roster().names().has(to.roster().name_of(get))
      if not has_namesake { complete(boss, from, to, [(give, get)]) }

      shown = managers.map(it => it.roles())
      for i, manager in managers {
        expect shown[i].rotation == rotations[i].sorted()
        expect shown[i].starts_next == [best_rested(manager.roster(), rotations[i])]
      }

      play_night(boss, night)
      played = boss.get("/seasons/1/nights/{night}/games/1")
      book = scorebook_in(played)
      for club in Club.all {
        id = played.text_at("{club.name}.id")
        i = managers.find_where(it => it.team_id() == id) else panic("it's one of the three")
        expect book.starters(club).batting_order.map(it => Int(it)) == shown[i].lineup
        expect [Int(book.starters(club).pitcher)] == shown[i].starts_next
      }
    }
  })
}
