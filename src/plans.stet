// The routes by which a manager leaves a lineup and standing instructions.
import json { Json }
import server/http { Request, Response, SignedIn }
import server/private_rows { Private }
import server/verbs { Verbs }
import ./access
import ./baseball/instructions { NewInstruction }
import ./baseball/plan { Instructions, Lineup, Plan }
import ./state { database }

pub fn add_routes(edit router: http.Router<Text>) {
  router.read("GET /teams/:id/plan", show)
  router.write("PUT /teams/:id/lineup", set_lineup)

  // The longest list takes about 85 KB when it's indented.
  router.with(http.Options { max_body: 128 << 10 }, group => {
    group.write("PUT /teams/:id/instructions", set_instructions)
  })
}

fn show(caller: SignedIn<Text>, id: Str) -> Plan {
  access.managed_plan(database.state(), access.viewer_for(caller), id)
}

fn set_lineup(caller: SignedIn<Text>, request: Request, id: Str, lineup: Lineup) -> Response {
  database.write(request, caller, (state, tx) => {
    revised = Plan { ..access.managed_plan(state, access.writer_for(tx), id), lineup }
    state.plans.put(id, Private(id, revised))
    http.json_of(200, revised)
  })
}

data NewInstructions is Json { instructions: Instructions<NewInstruction> }

fn set_instructions(
  caller: SignedIn<Text>,
  request: Request,
  id: Str,
  new: NewInstructions,
) -> Response {
  database.write(request, caller, (state, tx) => {
    current = access.managed_plan(state, access.writer_for(tx), id)
    revised = Plan { ..current, instructions: new.instructions }
    state.plans.put(id, Private(id, revised))
    http.json_of(200, revised)
  })
}
