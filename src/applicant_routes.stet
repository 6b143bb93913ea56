// The routes by which applicants write and follow their proposals.
import error
import json { Json }
import server/http { Created, Reply, Request, Response, SignedIn }
import server/private_rows { Private }
import server/verbs { Verbs }
import ./access
import ./accounts
import ./group { Group, Reason }
import ./history { Signature }
import ./no_body { NoBody }
import ./pages { Page }
import ./plan { Trial }
import ./proposal { Draft, GroupNumber, Proposal }
import ./revision { Revision }
import ./state { database, State }
import ./views { ProposalView, Summary }

const max_proposals_per_round = 100

// Enough for a draft that's at every limit, even with each character escaped.
const whole_draft = http.Options { max_body: 6_000_000, cpu: 2s }

// Each trial that's set aside is shown with its reason, which can make a reply of 40 MB.
const whole_proposal = http.Options { cpu: 2s }

pub fn add_routes(edit router: http.Router<Text>) {
  router.read("GET /proposals", list_own)
  router.with(whole_proposal, routes => routes.read("GET /proposals/:id", show))
  router.write("DELETE /proposals/:id", delete)
  router.write("POST /proposals/:id/submit", submit)
  router.write("POST /proposals/:id/groups/:number/trials", add_trials)
  router.write("POST /proposals/:id/groups/:number/revise", revise)
  router.write("POST /proposals/:id/groups/:number/agree", agree_to_setup)
  router.write("POST /proposals/:id/groups/:number/decline", decline_setup)
  router.write("POST /proposals/:id/groups/:number/withdraw", withdraw)
  router.with(whole_draft, routes => {
    routes.write("POST /rounds/:id/proposals", create)
    routes.write("PUT /proposals/:id", redraft)
  })
}

fn list_own(caller: SignedIn<Text>, request: Request, wanted: pages.Wanted) -> Page<Summary> {
  database.read(request, state => {
    viewer = access.viewer_for(state, caller)
    rows = state.proposals.all_with_key(it => it.applicant, caller.id).reversed()
    pages.of(rows.page(wanted.from, wanted.limit, (id, stored) => {
      views.summary(id, try access.read_proposal(viewer, stored))
    }))
  })
}

fn show(caller: SignedIn<Text>, request: Request, id: Str) -> ProposalView {
  database.read(request, state => shown_proposal(state, caller, id))
}

// privacy.stet's proof covers this and not its handler, so put any new logic here.
pub fn shown_proposal(state: State, caller: SignedIn<Text>, id: Str) -> ProposalView {
  views.of_proposal(state, id, access.proposal(state, access.viewer_for(state, caller), id))
}

fn create(caller: SignedIn<Text>, request: Request, id: Str, draft: Draft) -> Response {
  database.write(request, caller, (state, tx) => {
    error.found(state.rounds.get(id)).check_open()
    written = state.proposals.count_by(it => it.applicant_and_round, (tx.user_id, id))
    if written >= max_proposals_per_round {
      fail error.conflict("you have {written} proposals in this round", code: "too_many_proposals")
    }

    (proposal_id, proposal) = (tx.new_id(), Proposal(id, accounts.name_of_user(tx), draft))
    state.proposals.insert(proposal_id, Private(tx.user_id, proposal))
    Created(views.of_proposal(state, proposal_id, proposal)).respond()
  })
}

fn redraft(caller: SignedIn<Text>, request: Request, id: Str, draft: Draft) -> Response {
  database.write(request, caller, (state, tx) => {
    proposal = access.change_proposal(edit state, tx, id, :applicant, it => it.redraft(draft))
    http.json_of(200, views.of_proposal(state, id, proposal))
  })
}

fn delete(caller: SignedIn<Text>, request: Request, id: Str, _: NoBody) -> Response {
  database.write(request, caller, (state, tx) => {
    access.proposal_for(state, tx, id, :applicant).check_draft()
    state.proposals.remove(id)
    http.empty(204)
  })
}

fn submit(caller: SignedIn<Text>, request: Request, id: Str, _: NoBody) -> Response {
  database.write(request, caller, (state, tx) => {
    proposal = access.change_proposal(
      edit state,
      tx,
      id,
      :applicant,
      it => it.submit(accounts.signature(tx)),
    )
    state.round_of(proposal).check_open()
    http.json_of(200, views.of_proposal(state, id, proposal))
  })
}

type SomeTrials = List<Trial> where it.size > 0, "must have a trial"
data NewTrials is Json { trials: SomeTrials }

fn add_trials(
  caller: SignedIn<Text>,
  request: Request,
  id: Str,
  number: GroupNumber,
  new: NewTrials,
) -> Response {
  change_group(caller, request, id, number, (group, signed) => group.add_trials(new.trials, signed))
}

fn revise(
  caller: SignedIn<Text>,
  request: Request,
  id: Str,
  number: GroupNumber,
  wanted: Revision,
) -> Response {
  change_group(caller, request, id, number, (group, signed) => group.revise(wanted, signed))
}

fn agree_to_setup(
  caller: SignedIn<Text>,
  request: Request,
  id: Str,
  number: GroupNumber,
  _: NoBody,
) -> Response {
  change_group(caller, request, id, number, (group, signed) => group.agree_to_setup(signed))
}

fn decline_setup(
  caller: SignedIn<Text>,
  request: Request,
  id: Str,
  number: GroupNumber,
  given: Reason,
) -> Response {
  change_group(
    caller,
    request,
    id,
    number,
    (group, signed) => group.decline_setup(given.reason, signed),
  )
}

fn withdraw(
  caller: SignedIn<Text>,
  request: Request,
  id: Str,
  number: GroupNumber,
  _: NoBody,
) -> Response {
  change_group(caller, request, id, number, (group, signed) => group.withdraw(signed))
}

fn change_group(
  caller: SignedIn<Text>,
  request: Request,
  id: Str,
  number: GroupNumber,
  step: pure fn(edit Group, Signature) fails error.Error,
) -> Response {
  database.write(request, caller, (state, tx) => {
    proposal = access.change_proposal(edit state, tx, id, :applicant, it => {
      it.change_group(number, group => step(edit group, accounts.signature(tx)))
    })

    http.json_of(200, views.of_group(state, proposal, number - 1))
  })
}
