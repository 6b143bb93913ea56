// The routes by which support staff give their technical verdict on a group.
import format
import json { Json }
import server/http { Request, Response, SignedIn }
import server/verbs { Verbs }
import ./access
import ./accounts
import ./group { Verdict }
import ./proposal { GroupNumber }
import ./state { database }
import ./views

pub fn add_routes(edit router: http.Router<Text>) {
  router.write("POST /proposals/:id/groups/:number/review", review)
}

// `revision` is the group's `version`, as the reviewer last saw it.
data Review is Json { revision: Int, verdict: format.Flat<Verdict> }

fn review(
  caller: SignedIn<Text>,
  request: Request,
  id: Str,
  number: GroupNumber,
  given: Review,
) -> Response {
  database.write(request, caller, (state, tx) => {
    round = state.round_of(access.proposal_for(state, tx, id, :staff(:support)))
    proposal = access.change_proposal(edit state, tx, id, :staff(:support), it => {
      it.change_group(number, group => {
        group.check_version(given.revision)
        group.review(given.verdict.value, round, accounts.signature(tx))
      })
    })

    http.json_of(200, views.of_group(state, proposal, number - 1))
  })
}
