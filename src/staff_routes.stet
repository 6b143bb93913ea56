// The routes by which the administrator appoints support staff and the panel, and by which they
// find their work.
import error
import json { Json }
import server/http { Request, Response, SignedIn, Staff }
import server/members { Member }
import server/saved_state { Tx }
import server/verbs { Verbs }
import ./access
import ./no_body { NoBody }
import ./pages { Page }
import ./proposal { Status }
import ./state { database, Duty }
import ./views { Summary }

pub fn add_routes(edit router: http.Router<Text>) {
  router.read("GET /staff", list)
  router.write("PUT /staff/:name", appoint)
  router.write("DELETE /staff/:name", dismiss)
  router.read("GET /rounds/:id/proposals", list_submitted)
}

data StaffView is Json { name: Text, duty: Duty }

fn list(_: Staff<Text>, request: Request, wanted: pages.Wanted) -> Page<StaffView> {
  members = database.members()
  database.read(request, state => {
    pages.of(state.duties.all().page(wanted.from, wanted.limit, (id, duty) => {
      StaffView { name: try members.get(id)?.name, duty }
    }))
  })
}

data Appointment is Json { duty: Duty }

fn appoint(admin: Staff<Text>, request: Request, name: Str, new: Appointment) -> Response {
  database.write(request, admin, (state, tx) => {
    member = member_named(tx, name)
    state.duties.put(member.id, new.duty)
    http.json_of(200, StaffView { name: member.name, duty: new.duty })
  })
}

fn dismiss(admin: Staff<Text>, request: Request, name: Str, _: NoBody) -> Response {
  database.write(request, admin, (state, tx) => {
    member = member_named(tx, name)
    state.duties.remove(member.id)
    tx.withhold_stored_responses(member.id)  // or repeating an old request would show a proposal
    http.empty(204)
  })
}

// `by_name` would skip a name that's an email address, since this service never confirms one. No
// name proves who holds it, so that's for the administrator to check.
fn member_named(tx: Tx, name: Str) -> Member { error.found(tx.members.any_by_name(name)) }

data Filter is http.Query { status: Status? = none }

fn list_submitted(
  caller: SignedIn<Text>,
  request: Request,
  id: Str,
  filter: Filter,
  wanted: pages.Wanted,
) -> Page<Summary> {
  database.read(request, state => {
    viewer = access.viewer_for(state, caller)
    viewer.check_has_duty()
    if not state.rounds.has(id) { fail error.not_found() }

    rows = match filter.status {
      some(status) => state.proposals.all_with_key(it => it.round_and_status, (id, status.name))
      none => state.proposals.all_with_key(it => it.round, id)
    }

    pages.of(rows.page(wanted.from, wanted.limit, (proposal_id, stored) => {
      views.summary(proposal_id, try access.read_proposal(viewer, stored))
    }))
  })
}
