// What callers are shown of a proposal. These have their own types, so that a field that's added to
// a stored row isn't sent by accident.
import format
import json { Json }
import ./plan { Plan }
import ./proposal { Proposal, Status }

pub data Summary is Json {
  id: Text,
  round_id: Text,
  applicant: Text,
  title: Text,
  status: Status,
  requested_hours: Int,
}

pub fn summary(id: Str, proposal: Proposal) -> Summary {
  Summary {
    id,
    round_id: proposal.round_id,
    applicant: proposal.applicant_name,
    title: proposal.title,
    status: proposal.status(),
    requested_hours: proposal.requested_hours(),
  }
}

pub data ProposalView is Json {
  summary: format.Flat<Summary>,
  science_case: Text,
  groups: List<Plan>,
}

pub fn of_proposal(id: Str, proposal: Proposal) -> ProposalView {
  ProposalView {
    summary: format.Flat(summary(id, proposal)),
    science_case: proposal.science_case,
    groups: proposal.groups.map(group => group.plan),
  }
}
