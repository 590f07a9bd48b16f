// These tests find each route by themselves, including any that's added later.
import server/access_test { Customer }
import server/request_search
import server/scenarios
import server/two_worlds
import ./scenes {
  League, accepted, add_newts, begin_season, commissioner, complete, log_in, new_league,
  new_manager, play_night, send_offer, usual_swaps, with_server,
}

// This leaves out number 1, which the access test would swap for a pitcher's.
const lineup = `{"batting_order":[13,12,11,10,9,8,7,6,5],"rotation":[15,16]}`
const pinch_hit = `{"instructions":[{"action":"pinch_hit","bring_in":4,"when":{"replacing":9}}]}`

// A season of one night has been played, so every route has something to show.
fn with_league(scene: fn()) {
  with_server(() => {
    boss = new_league().boss
    begin_season(boss, rounds: 1)
    play_night(boss, 1)
    scene()
  })
}

fn set_up_manager(name: Str) -> Customer {
  boss = commissioner()
  manager = new_manager(boss, name, "{name} team")
  expect manager.client.put("{manager.team}/lineup", lineup).status() == 200
  manager.set_instructions(pinch_hit)

  season = boss.post("/seasons", `{"rounds":1}`).int_at("season")
  play_night(boss, 1, season)
  expect boss.post("/seasons/{season}/end", "").status() == 200

  partner = new_manager(boss, "{name}partner", "{name} partners")
  _ = manager.offer(partner, [(3, 7)])

  spare = log_in(name)
  Customer {
    people: [manager.client],
    leavers: [(spare, spare.new_request("POST", "/logout", ""))],
    staff: [boss],
    staff_only: ["POST /teams", "PUT /teams/:id/manager", "POST /seasons/*"],
  }
}

test "each route keeps managers apart" with scenarios {
  set_time_limit(5m)
  access_test.run(with_league, set_up_manager, [
    :shared("GET /teams"),
    :shared("GET /teams/:id"),
    :shared("GET /seasons/*"),
    // These are shirt numbers, which every team has, and not ids.
    :shared_input("PUT /teams/:id/instructions", "bring_in"),
    :shared_input("PUT /teams/:id/instructions", "replacing"),
    // An offer can be made to any team.
    :shared_input("POST /trades", "to"),
  ])
}

// This also has trades that everyone sees, which the access test would take for a leak.
fn set_up_trader(name: Str) -> Customer {
  var customer = set_up_manager(name)
  boss = commissioner()
  buyer = new_manager(boss, "{name}buyer", "{name} buyers")
  seller = new_manager(boss, "{name}seller", "{name} sellers")
  season = boss.post("/seasons", `{"rounds":1}`).int_at("season")
  complete(boss, buyer, seller, usual_swaps)
  _ = accepted(buyer, seller, usual_swaps)
  expect boss.post("/seasons/{season}/end", "").status() == 200
  customer.people.extend([buyer.client, seller.client])
  customer
}

test "no sequence of requests breaks a rule" (seed: request_search.Seed) with scenarios {
  request_search.run(with_league, seed, set_up_trader)
}

test "until the game, not even the commissioner can tell what a manager has planned"
    with scenarios {
  set_time_limit(5m)
  two_worlds.run(
    with_server,
    worlds => {
      boss = commissioner()
      ann = new_manager(boss, "ann", "ann")
      _ = worlds.secretly(owner: ann.client, outsiders: [boss], () => {
        _ = ann.client.put("{ann.team}/lineup", lineup)
        ann.client.put("{ann.team}/instructions", pinch_hit)
      })

      _ = send_offer(boss, ann.team_id(), [(4, 4)])
    },
    except: ["POST /seasons/:season/nights/:night/play"],
  )
}

test "nobody else can tell that an offer has been made" with scenarios {
  set_time_limit(5m)
  two_worlds.run(with_server, worlds => {
    League { boss, owls, moles } = new_league()
    newts = add_newts(boss)
    _ = newts.offer(moles, [(3, 7)])
    _ = worlds.secretly(owner: owls.client, outsiders: [boss, newts.client], () => {
      send_offer(owls.client, moles.team_id(), [(3, 7)])
    })

    _ = newts.client.put("{newts.team}/lineup", lineup)
  })
}
