// The routes by which the science panel funds a proposal, and its letter is read.
import error
import server/http { Request, Response, SignedIn }
import server/verbs { Verbs }
import ./access
import ./accounts
import ./letter { Letter }
import ./proposal { Choices, Proposal }
import ./state { database, State }

pub fn add_routes(edit router: http.Router<Text>) {
  // Enough to decline every group with the longest reason.
  router.with(http.Options { max_body: 1_000_000 }, routes => {
    routes.write("POST /proposals/:id/decision", decide)
  })

  router.read("GET /proposals/:id/letter", show_letter)
  router.read("GET /proposals/:id/letter.txt", print_letter)
}

// The proposal and the round's total are saved together, or neither is.
fn decide(caller: SignedIn<Text>, request: Request, id: Str, choices: Choices) -> Response {
  database.write(request, caller, (state, tx) => {
    proposal = access.change_proposal(edit state, tx, id, :staff(:panel), it => {
      it.decide(choices, accounts.signature(tx))
    })

    var round = state.round_of(proposal)
    round.award(proposal.awarded_hours())
    state.rounds.put(proposal.round_id, round)
    http.json_of(200, letter_for(state, proposal))
  })
}

fn show_letter(caller: SignedIn<Text>, request: Request, id: Str) -> Letter {
  database.read(request, state => shown_letter(state, caller, id))
}

// privacy.stet's proof covers this and not its handlers, so put any new logic here.
pub fn shown_letter(state: State, caller: SignedIn<Text>, id: Str) -> Letter {
  letter_for(state, access.proposal(state, access.viewer_for(state, caller), id))
}

fn print_letter(caller: SignedIn<Text>, request: Request, id: Str) -> Response {
  http.text(200, show_letter(caller, request, id).as_text())
}

fn letter_for(state: State, proposal: Proposal) -> Letter {
  letter.write(proposal, state.round_of(proposal).name)
    else fail error.not_found("the panel hasn't decided")
}
