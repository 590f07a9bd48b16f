import clock { FakeRandom }
import random
import tasks
import server/scenarios { kill, start }
import ./baseball/game { Entrant }
import ./baseball/instructions { Instruction }
import ./baseball/samples { fresh_roster }
import ./main
import ./scenes {
  League, Manager, accepted, begin_season, commissioner, new_league, new_manager, play_night,
  sign_up, trade_id, usual_swaps, with_server,
}

with scenarios

const lineup = `{"batting_order":[13,12,11,10,9,8,7,6,5],"rotation":[18,14]}`
const tired_pitcher = `{"action":"replace_pitcher","bring_in":22,"when":{"lead":{"min":1,"max":2},"fatigue":{"min":60}}}`

fn listing(instruction: Str, times: Int = 1) -> Text {
  "\{\"instructions\":[{List.filled(times, instruction).join(",")}]}"
}

test "a lineup and instructions that are sent at once are both kept" {
  with_server(() => {
    Manager { client, team } = new_manager(commissioner(), "ann", "Owls")
    statuses = simulate(only: [], () => tasks.map_index(2, i => {
      reply = if i == 0 {
        client.put("{team}/lineup", lineup)
      } else {
        client.put("{team}/instructions", listing(tired_pitcher))
      }

      reply.status()
    }))

    expect statuses == [200, 200]

    kill()
    start([])
    saved = client.get("{team}/plan")
    expect saved.json_at("lineup") == lineup
    expect saved.json_at("instructions") == "[{tired_pitcher}]"
  })
}

test "a plan that can't be played is refused, and the old one stands" {
  with_server(() => {
    Manager { client, team } = new_manager(commissioner(), "ann", "Owls")
    before = client.get("{team}/plan").body
    for body in [
      `{"batting_order":[1,2,3,4,5,6,7,8],"rotation":[14]}`,
      `{"batting_order":[1,2,3,4,5,6,7,8,1],"rotation":[14]}`,
      `{"batting_order":[1,2,3,4,5,6,7,8,14],"rotation":[15]}`,
      `{"batting_order":[1,2,3,4,5,6,7,8,9],"rotation":[]}`,
      `{"batting_order":[1,2,3,4,5,6,7,8,9],"rotation":[14,14]}`,
      `{"batting_order":[1,2,3,4,5,6,7,8,9],"rotation":[13]}`,
    ] {
      expect client.put("{team}/lineup", body).status() == 400
    }

    for body in [
      listing(`{"action":"pinch_hit","bring_in":22}`),
      listing(`{"action":"pinch_hit","bring_in":10,"when":{"innings":{"min":7}}}`),
      listing(tired_pitcher, times: 101),
    ] {
      expect client.put("{team}/instructions", body).status() == 400
    }

    expect client.get("{team}/plan").body == before
  })
}

test "the longest list of instructions is accepted, even if it's indented" {
  range = `{"min":1,"max":9223372036854775807}`
  ranges = ["inning", "lead", "outs", "runners", "fatigue"].map(name => "\"{name}\":{range}")
  when = "\{{ranges.join(",")},\"facing\":\"right\",\"replacing\":14}"
  longest = listing("\{\"action\":\"replace_pitcher\",\"bring_in\":22,\"when\":{when}}", times: 100)
  body = json.pretty(longest).replace("  ", "    ").replace("\n", "\r\n")
  with_server(() => {
    new_manager(commissioner(), "ann", "Owls").set_instructions(body)
  })
}

test "a range that the action could never meet is refused" {
  with_server(() => {
    Manager { client, team } = new_manager(commissioner(), "ann", "Owls")
    statuses = [
      `{"action":"pinch_run","bring_in":10,"when":{"runners":{"max":0}}}`,
      `{"action":"replace_pitcher","bring_in":20,"when":{"fatigue":{"max":0}}}`,
    ].map(it => client.put("{team}/instructions", listing(it)).status())
    expect statuses == [400, 400]
  })
}

// Whether some game uses this instruction. A second one sends in a runner who hasn't batted.
fn is_ever_used(instruction: Instruction) -> Bool {
  standing: plan.Instructions = [instruction, Instruction { action: :pinch_run, bring_in: 13 }]
  hosts = Entrant { roster: fresh_roster(), plan: plan.standard() }
  var rng = random.new(1)
  var visitors = Entrant { ..hosts, plan: Plan { ..hosts.plan, instructions: standing } }
  for night in 0..300 {
    fatigue = [0, 1, 100][night % 3]
    for edit batter in visitors.roster.batters { batter.fatigue = fatigue }
    for edit pitcher in visitors.roster.pitchers { pitcher.fatigue = fatigue }
    events = game.play(edit rng, visitors, hosts).book.halves.flat_map(half => half.events)
    if events.any(
      it => it is :substitution(made) and made.club is :away and made.instruction == 1
    ) {
      return true
    }
  }

  false
}

test "at the ends of each range, an instruction is accepted just if a game can use it" {
  (action, bring_in) = each(("replace_pitcher", 20), ("pinch_hit", 10), ("pinch_run", 10))
  (name, value) = each(
    ("inning", 1),
    ("inning", 10),
    ("lead", -5),
    ("lead", 5),
    ("outs", 0),
    ("outs", 2),
    ("runners", 0),
    ("runners", 1),
    ("runners", 3),
    ("fatigue", 0),
    ("fatigue", 1),
    ("fatigue", 100),
  )
  when = json.object().object(name, json.object().put("min", value).put("max", value))
  sent = json.object().put("action", action).put("bring_in", bring_in).object("when", when).finish()
  is_accepted = json.try_decode<NewInstructions>(listing(sent)) is not none
  expect is_accepted == is_ever_used(json.decode<Instruction>(sent))
}

test "a plan is for the team's manager, and doesn't pass to the next one" {
  with_server(() => {
    League { boss, owls, moles } = new_league()
    Manager { client: ann, team } = owls
    (bo, cy) = (moles.client, sign_up("cy"))
    standard = ann.get("{team}/plan").body
    expect ann.put("{team}/lineup", lineup).status() == 200
    expect boss.put("{team}/manager", `{"manager":"ann"}`).status() == 200
    expect ann.get("{team}/plan").json_at("lineup") == lineup

    expect cy.put("{team}/manager", `{"manager":"cy"}`).status() == 403
    expect boss.put("{team}/manager", `{"manager":"bo"}`).status() == 409
    expect boss.put("{team}/manager", `{"manager":"cy"}`).text_at("manager") == "cy"
    expect cy.get("{team}/plan").body == standard
    for other in [ann, bo, boss] {
      expect other.get("{team}/plan").status() == 403
      expect other.put("{team}/lineup", lineup).status() == 403
      expect other.put("{team}/instructions", listing(tired_pitcher)).status() == 403
    }
  })
}

// In both of these, only the second instruction is ever used. The first never applies, and the rest
// apply but bring in a player who has already been in the game.
const unused_relief = `
  {"instructions":[
  {"action":"replace_pitcher","bring_in":22,"when":{"lead":{"min":500}}},
  {"action":"pinch_hit","bring_in":1,"when":{"replacing":7}},
  {"action":"pinch_hit","bring_in":1,"when":{"replacing":6}}]}
  `
const unused_runners = `
  {"instructions":[
  {"action":"pinch_run","bring_in":2,"when":{"inning":{"min":400},"facing":"left"}},
  {"action":"pinch_hit","bring_in":1,"when":{"replacing":7}},
  {"action":"pinch_run","bring_in":12},
  {"action":"replace_pitcher","bring_in":18}]}
  `

// Plays a night with the same dice each time, and returns what others can then read about it. The
// ids and the night's time come from the clock, so they're left out.
fn told_after(rotation: List<Int>, instructions: Str) -> List<Text> {
  var told = List<Text>()
  with Random = FakeRandom {} {
    scenarios.run(main.main, settings: scenes.commissioner_settings, () => {
      League { boss, owls, moles } = new_league()
      begin_season(boss, rounds: 1)
      owls.set_lineup([13, 12, 11, 10, 9, 8, 7, 6, 5], rotation)
      owls.set_instructions(instructions)
      play_night(boss, 1)

      // Everyone sees the first of these, and only the Moles see the second.
      (agreed, offered) = (accepted(owls, moles, usual_swaps), owls.offer(moles, usual_swaps))
      expect moles.client.get("/trades").int_at("trades.size") == 2
      from_clock: List<Text> = [
        boss.get("/seasons/1/nights/1").text_at("at"),
        owls.team_id(),
        moles.team_id(),
        trade_id(agreed),
        trade_id(offered),
      ]

      game = "/seasons/1/nights/1/games/1"
      expect boss.get("{game}/play-by-play").contains("by instruction 2.")
      for path in [
        game,
        "{game}/play-by-play",
        "/teams",
        "/seasons",
        "/seasons/1",
        "/seasons/1/nights/1",
        "/seasons/1/totals",
        "/seasons/1/standings",
        owls.team,
        "{owls.team}/plan",
        "/trades",
        agreed,
        offered,
      ] {
        for outsider in [boss, moles.client] {
          var body = outsider.get(path).body
          for i, part in from_clock { body = body.replace(part, "<{i}>") }
          told.push(body)
        }
      }
    })
  }

  told
}

test "after the game, nobody can tell what the unused parts of a plan were" {
  expect told_after([18, 14], unused_relief) == told_after([18, 21, 15], unused_runners)
}
