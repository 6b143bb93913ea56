// Proves that asking for a proposal by its id reveals nothing about one that the caller may not
// see. Nothing calls this code. A proof can't follow an index, so the lists are only tested.
import error
import server/http { SignedIn }
import server/private_rows { Private }
import server/saved_state { Tx }
import ./access { Capacity }
import ./applicant_routes
import ./panel_routes
import ./proposal { Proposal }
import ./state { State }

// Adding, changing or removing a hidden proposal changes no proposal or letter that's shown, and no
// refusal.
pub fn reads_reveal_nothing(
  edit state: State,
  caller: SignedIn<Text>,
  asked_id: Str,
  hidden_id: Str,
  take other: Private<Proposal>?,
) -> ProofOnly<Bool> fails nothing {
  claim result

  spec is_secret = is_hidden(state, caller.id, state.proposals.row(hidden_id))
    and is_hidden(state, caller.id, other)
  view = outcome(() => applicant_routes.shown_proposal(state, caller, asked_id))
  letter = outcome(() => panel_routes.shown_letter(state, caller, asked_id))
  set_proposal(edit state, hidden_id, other)
  other_view = outcome(() => applicant_routes.shown_proposal(state, caller, asked_id))
  other_letter = outcome(() => panel_routes.shown_letter(state, caller, asked_id))
  proof_only(
    if is_secret {
      identical(view, other_view) and identical(letter, other_letter)
    }
  )
}

// The same goes for the step by which every write finds its proposal, or is refused.
pub fn writes_reveal_nothing(
  edit state: State,
  tx: Tx,
  capacity: Capacity,
  asked_id: Str,
  hidden_id: Str,
  take other: Private<Proposal>?,
) -> ProofOnly<Bool> fails nothing {
  claim result

  spec is_secret = is_hidden(state, tx.user_id, state.proposals.row(hidden_id))
    and is_hidden(state, tx.user_id, other)
  found = outcome(() => access.proposal_for(state, tx, asked_id, capacity))
  set_proposal(edit state, hidden_id, other)
  other_found = outcome(() => access.proposal_for(state, tx, asked_id, capacity))
  proof_only(if is_secret { identical(found, other_found) })
}

// This doesn't call access.stet, or a mistake there would change the rule along with the code.
spec fn is_hidden(state: State, member_id: Str, stored: Private<Proposal>?) -> Bool {
  row = stored else return true
  is_submitted = row.read(private_rows.read_as(row.owner))?.submitted_at is not none
  row.owner != member_id and (state.duties.row(member_id) is none or not is_submitted)
}

fn set_proposal(edit state: State, id: Str, take stored: Private<Proposal>?) {
  if stored is some(row) { state.proposals.put(id, row) } else { state.proposals.remove(id) }
}

type Outcome<T> = replied(T) | refused(error.Error)

fn outcome<T>(reply: fn() -> T fails error.Error) -> Outcome<T> {
  :replied(reply() catch refusal { return :refused(refusal) })
}
