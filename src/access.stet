// Who may do what. Handlers look inside proposals only through these functions, and don't test the
// caller themselves.
import error
import server/http
import server/private_rows { Private }
import server/saved_state { Tx }
import ./proposal { Proposal }
import ./state { State }

// Who is asking.
pub check Viewer { id: Text }

pub fn viewer_for(caller: http.SignedIn<Text>) -> Viewer { Viewer { id: caller.id } }

// Returns none if the viewer may not see this proposal.
pub fn read_proposal(viewer: Viewer, stored: Private<Proposal>) -> read Proposal? {
  claim if result is not none { stored.owner == viewer.id }

  stored.read(private_rows.read_as(viewer.id))
}

// A proposal that the viewer may not see gets 404, as if it didn't exist.
pub fn proposal(state: State, viewer: Viewer, id: Str) -> Proposal {
  stored = error.found(state.proposals.get(id))
  error.found(read_proposal(viewer, stored))
}

// Changes a proposal for the member who's making the change, and returns it as it's saved.
pub fn change_proposal(
  edit state: State,
  tx: Tx,
  id: Str,
  change: fn(edit Proposal) fails error.Error,
) -> Proposal {
  var changed = proposal(state, Viewer { id: tx.user_id }, id)
  change(edit changed)
  state.proposals.put(id, Private(tx.user_id, changed))
  changed
}

pub fn delete_draft(edit state: State, tx: Tx, id: Str) {
  proposal(state, Viewer { id: tx.user_id }, id).check_draft()
  state.proposals.remove(id)
}
