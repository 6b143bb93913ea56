// The routes by which support staff give their technical verdict on a group.
import format
import json { Json }
import server/http { Request, Response, SignedIn }
import server/verbs { Verbs }
import ./access
import ./accounts
import ./group { Verdict }
import ./history { Signature }
import ./proposal { GroupNumber, Proposal }
import ./round { Round }
import ./state { database }
import ./views

pub fn add_routes(edit router: http.Router<Text>) {
  router.write("POST /proposals/:id/groups/:number/review", review)
}

// `revision` is the group's `version`, as the reviewer last saw it.
data Review is Json { revision: Int, verdict: format.Flat<Verdict> }

fn review(
  caller: SignedIn<Text>,
  request: Request,
  id: Str,
  number: GroupNumber,
  given: Review,
) -> Response {
  database.write(request, caller, (state, tx) => {
    round = state.round_of(access.proposal_for(state, tx, id, :staff(:support)))
    proposal = access.change_proposal(edit state, tx, id, :staff(:support), it => {
      give_verdict(edit it, number, given, round, accounts.signature(tx))
    })

    http.json_of(200, views.of_group(state, proposal, number - 1))
  })
}

fn give_verdict(
  edit proposal: Proposal,
  number: GroupNumber,
  given: Review,
  round: Round,
  signature: Signature,
) {
  // These spare the proofs of the store's rules from following each verdict.
  claim proposal.round_id == old proposal.round_id
    and proposal.submitted_at == old proposal.submitted_at
  claim if succeeds { proposal.decision is none and old proposal.decision is none }
  claim proposal.groups.size == (old proposal.groups).size
  claim every at, group in proposal.groups {
    at == number - 1 or identical(group, (old proposal.groups)[at])
  }

  claim every at, group in proposal.groups {
    identical(group.plan, (old proposal.groups)[at].plan)
      and group.revised == (old proposal.groups)[at].revised
  }

  claim if succeeds {
    number <= proposal.groups.size
      and (old proposal.groups)[number - 1].stage is :needs_trials | :in_review | :setup_proposed(_)
  }

  proposal.change_group(number, group => {
    group.check_version(given.revision)
    group.review(given.verdict.value, round, signature)
  })
}
