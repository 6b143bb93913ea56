// Who may do what. Handlers look inside proposals only through these functions, and don't test the
// caller themselves.
import error
import server/http
import server/private_rows { Private }
import server/saved_state { Tx }
import ./proposal { Proposal }
import ./state { Duty, State }

// Who is asking.
pub check Viewer { id: Text, duty: Duty? }

pub fn viewer_for(state: State, caller: http.SignedIn<Text>) -> Viewer {
  claim result.id == caller.id and result.duty == state.duties.get(caller.id)

  Viewer { id: caller.id, duty: state.duties.get(caller.id) }
}

fn writer_for(state: State, tx: Tx) -> Viewer {
  Viewer { id: tx.user_id, duty: state.duties.get(tx.user_id) }
}

pub fn Viewer.check_has_duty(self) {
  if @duty is none {
    fail error.forbidden("that's for support staff and the panel", code: "no_duty")
  }
}

// Returns none if the viewer may not see this proposal.
pub fn read_proposal(viewer: Viewer, stored: Private<Proposal>) -> read Proposal? {
  claim if result is some(shown) {
    stored.owner == viewer.id or (viewer.duty is not none and shown.submitted_at is not none)
  }

  found = try stored.read(private_rows.read_as(stored.owner))
  if stored.owner == viewer.id or (viewer.duty is not none and not found.is_draft()) {
    found
  } else {
    none
  }
}

// A proposal that the viewer may not see gets 404, as if it didn't exist.
pub fn proposal(state: State, viewer: Viewer, id: Str) -> Proposal {
  stored = error.found(state.proposals.get(id))
  error.found(read_proposal(viewer, stored))
}

// The capacity in which someone acts on a proposal.
pub type Capacity = applicant | staff(Duty)

// Returns the proposal if the member who's making this change may act on it in that capacity.
pub fn proposal_for(state: State, tx: Tx, id: Str, capacity: Capacity) -> Proposal {
  viewer = writer_for(state, tx)
  if capacity is :staff(duty) and viewer.duty != duty {
    fail error.forbidden("that needs the duty {duty}", code: "wrong_duty")
  }

  found = proposal(state, viewer, id)
  is_own = state.proposals.get(id)?.owner == viewer.id
  match capacity {
    :applicant => if not is_own {
      fail error.forbidden("only its applicant can do that", code: "not_applicant")
    }
    :staff(_) => if is_own {
      fail error.forbidden("you can't judge your own proposal", code: "own_proposal")
    }
  }

  found
}

// Changes a proposal, and returns it as it's saved.
pub fn change_proposal(
  edit state: State,
  tx: Tx,
  id: Str,
  capacity: Capacity,
  change: fn(edit Proposal) fails error.Error,
) -> Proposal {
  var changed = proposal_for(state, tx, id, capacity)
  change(edit changed)
  applicant = state.proposals.get(id)?.owner else panic("proposal_for has just found it")
  state.proposals.put(id, Private(applicant, changed))
  changed
}
