// The routes by which the science panel funds a proposal.
import server/http { Request, Response, SignedIn }
import server/verbs { Verbs }
import ./access
import ./accounts
import ./proposal { Choices }
import ./state { database }
import ./views

pub fn add_routes(edit router: http.Router<Text>) {
  router.write("POST /proposals/:id/decision", decide)
}

// The proposal and the round's total are saved together, or neither is.
fn decide(caller: SignedIn<Text>, request: Request, id: Str, choices: Choices) -> Response {
  database.write(request, caller, (state, tx) => {
    proposal = access.change_proposal(edit state, tx, id, :staff(:panel), it => {
      it.decide(choices, accounts.signature(tx))
    })

    var round = state.round_of(proposal)
    round.award(proposal.awarded_hours())
    state.rounds.put(proposal.round_id, round)
    http.json_of(200, views.summary(id, proposal))
  })
}
