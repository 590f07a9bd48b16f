// Signing up, logging in and out, and who the commissioner is.
import settings
import server/http { Anyone, NoLimit, Request, Response, SignedIn }
import server/members { Member, Members }
import server/rules
import server/saved_state { Tx }
import server/verbs { Verbs }
import ./access { commissioner_role, coworker_role, is_commissioner }
import ./state { database }

pub fn add_routes(edit router: http.Router<Text>) {
  router.write("POST /logout", log_out)

  // These hash a password, so they get a longer time limit.
  router.with(members.slow, group => {
    group.write("POST /join", join)
    group.write("POST /login", log_in)
  })
}

// server/members limits the rate of these two itself.
fn join(_: Anyone<NoLimit>, request: Request) -> Response {
  members.sign_up_by_name(request, database)
}

fn log_in(_: Anyone<NoLimit>, request: Request) -> Response {
  members.log_in_by_name(request, database)
}

fn log_out(caller: SignedIn<Text>, request: Request) -> Response {
  members.log_out(request, caller, database)
}

// If COMMISSIONER_NAME adds a commissioner or names a present one, makes them the only one.
pub fn appoint_commissioner() {
  // This is one change, so a crash can't leave both the old commissioner and the new.
  members.add_admin_from_env_with(
    "COMMISSIONER_NAME",
    "COMMISSIONER_PASSWORD",
    database,
    commissioner_role,
    (draft, added) => dismiss_all_but(edit draft.tx, added.id),
  )

  // A league that an earlier version saved may have several. Otherwise there's nothing to save, so
  // the server starts even on a full disk.
  name = settings.text("COMMISSIONER_NAME") else return
  coworkers = database.members()
  named = coworkers.any_by_name(name) else return
  if is_commissioner(named.role) and commissioners(coworkers).size > 1 {
    database.change(rules.no_caller(), (_, tx) => {
      tx.allow_when_full()
      dismiss_all_but(edit tx, named.id)
    })
  }
}

fn commissioners(coworkers: Members) -> List<Member> {
  coworkers.list().items.filter(member => is_commissioner(member.role))
}

// A role is read again for each request, so this reaches the sessions that are open.
fn dismiss_all_but(edit tx: Tx, kept_id: Str) {
  for member in commissioners(tx.members) {
    if member.id != kept_id {
      members.set_role(edit tx, member.id, coworker_role, members.allowed_by_app(), database)
    }
  }
}
