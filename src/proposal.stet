// An applicant's request for time in one round.
import json { Json }
import server/store
import ./group { Group }
import ./plan { Plan }
import ./units { Name }

pub const max_groups = 20

pub type ScienceCase = Text
  where not it.is_blank() and it.char_count() <= 20_000, "must be 1 to 20,000 characters"

pub type Plans = List<Plan> where 1 <= it.size <= max_groups, "must have 1 to 20 groups"

// The part of a proposal that its applicant writes.
pub data Draft is Json { title: Name, science_case: ScienceCase, groups: Plans }

pub type Proposal {
  pub readonly round_id: Text,
  pub readonly applicant_name: Text,
  pub readonly title: Name,
  pub readonly science_case: ScienceCase,
  pub readonly groups: List<Group>,
} where 1 <= groups.size <= max_groups

pub Proposal is store.Row

pub type Status = draft
pub Status is Json

pub fn Proposal.new(round_id: Str, applicant_name: Str, draft: Draft) -> Proposal {
  groups = draft.groups.map(plan => Group(plan))
  Proposal {
    round_id,
    applicant_name,
    title: draft.title,
    science_case: draft.science_case,
    groups,
  }
}

pub fn Proposal.status(self) -> Status { :draft }

pub fn Proposal.requested_hours(self) -> Int {
  @groups.sum(group => Int(group.plan.requested_hours))
}

pub fn Proposal.redraft(edit self, draft: Draft) {
  self = Proposal(@round_id, @applicant_name, draft)
}
