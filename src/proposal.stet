// An applicant's request for time in one round.
import error
import json { Json }
import server/store
import ./group { Group }
import ./history { Signature }
import ./plan { Plan }
import ./units { MarginPercent, Name, Note }

pub const max_groups = 20

pub type ScienceCase = Text
  where not it.is_blank() and it.char_count() <= 20_000, "must be 1 to 20,000 characters"

pub type Plans = List<Plan> where 1 <= it.size <= max_groups, "must have 1 to 20 groups"

// The part of a proposal that its applicant writes.
pub data Draft is Json { title: Name, science_case: ScienceCase, groups: Plans }

pub data Decision {
  at: Moment,
  awarded_hours: Size,
  comment: Note?,
  margin_percent: MarginPercent = 0,
}

pub type Proposal {
  pub readonly round_id: Text,
  pub readonly applicant_name: Text,
  pub readonly title: Name,
  pub readonly science_case: ScienceCase,
  pub readonly groups: List<Group>,
  pub readonly submitted_at: Moment? = none,
  pub readonly decision: Decision? = none,
} where 1 <= groups.size <= max_groups
  // A decision settles every group, and awards the hours of those that it funds, with its margin.
  claim if @decision is some(decision) {
    @submitted_at is not none
      and @groups.all(group => group.stage.is_final())
      and decision.awarded_hours
        == @groups.sum(group => Int(group.awarded_hours(decision.margin_percent)))
  }

pub Proposal is store.Row

pub type Status = draft | technical_review | awaiting_panel | decided | withdrawn
pub Status is Json

pub fn Proposal.new(round_id: Str, applicant_name: Str, draft: Draft) -> Proposal {
  groups = draft.groups.map(plan => Group(plan))
  Proposal {
    round_id,
    applicant_name,
    title: draft.title,
    science_case: draft.science_case,
    groups,
  }
}

pub fn Proposal.status(self) -> Status {
  claim (result is :awaiting_panel)
    == (@submitted_at is not none
      and @decision is none
      and @groups.all(
        it => it.stage is not :draft | :needs_trials | :in_review | :setup_proposed(_)
      )
      and @groups.any(it => it.stage is not :withdrawn))

  if @is_draft() { return :draft }
  if @decision is not none { return :decided }
  if @groups.all(group => group.stage is :withdrawn) { return :withdrawn }
  is_reviewed = @groups.all(group => group.stage is :passed(_) or group.stage.is_final())
  if is_reviewed { :awaiting_panel } else { :technical_review }
}

pub fn Proposal.is_draft(self) -> Bool { @submitted_at is none }

pub fn Proposal.check_draft(self) {
  if not @is_draft() {
    fail error.conflict("the proposal has been submitted", code: "submitted")
  }
}

pub fn Proposal.requested_hours(self) -> Int {
  @groups.sum(group => Int(group.plan.requested_hours))
}

pub fn Proposal.redraft(edit self, draft: Draft) {
  @check_draft()
  self = Proposal(@round_id, @applicant_name, draft)
}

pub fn Proposal.submit(edit self, signature: Signature) {
  claim if succeeds {
    every group in @groups { group.stage is :in_review | :needs_trials }
  }

  claim if succeeds {
    every at, submitted in @groups {
      submitted.stage == group.stage_for((old @groups)[at].current_plan())
    }
  }

  claim succeeds == (old @submitted_at is none and (old @groups).all(it => it.stage is :draft))

  @check_draft()
  @submitted_at = signature.at
  for edit group in @groups { group.submit(signature) }
}

// A group's place in its proposal, counting from 1.
pub type GroupNumber = Int where 1 <= it <= max_groups

pub fn Proposal.change_group(
  edit self,
  number: GroupNumber,
  change: fn(edit Group) fails error.Error,
) {
  if number > @groups.size { fail error.not_found() }
  if @decision is not none {
    fail error.conflict("the panel has decided", code: "decided")
  }

  change(edit @groups[number - 1])
}

// The panel names each group that passed technical review once, to fund it or to say why not.
pub data Choices is Json {
  fund: List<GroupNumber> = [],
  decline: List<Declined> = [],
  comment: Note? = none,
  margin_percent: MarginPercent = 0,
}

pub data Declined { group: GroupNumber, reason: Note }

pub fn Proposal.decide(edit self, choices: Choices, signature: Signature) {
  claim if succeeds { are_decided_from(old @groups, @groups) }
  claim if succeeds { choices.are_followed(old @groups, @groups) }
  claim identical(self, Proposal { ..old self, groups: @groups, decision: @decision })
  claim if succeeds {
    old @decision is none
      and @decision is some(decision)
      and decision.comment == choices.comment
      and decision.margin_percent == choices.margin_percent
  }

  claim succeeds == ((old self).status() is :awaiting_panel and choices.suit(old @groups))

  if @status() is not :awaiting_panel {
    fail error.conflict("the proposal's status is {@status()}", code: "wrong_status")
  }

  numbers = choices.fund + choices.decline.map(declined => declined.group)
  var named = Set<Int>()
  for done, number in numbers {
    invariant every seen: Int {
      named.has(seen) == any i in 0..done { numbers[i] == seen }
    }

    invariant every i in 0..done {
      every j in 0..i { numbers[i] != numbers[j] }
    }

    error.check(number <= @groups.size, "there's no group {number}", code: "no_such_group")
    error.check(not named.has(number), "group {number} is named twice", code: "repeated_group")
    named.add(number)
  }

  for done, number in choices.fund {
    invariant are_decided_from(old @groups, @groups)
    invariant are_funded(choices.fund[..done], @groups)
    invariant every at, group in @groups {
      choices.fund[..done].any(it => it == at + 1) or group.stage == (old @groups)[at].stage
    }

    invariant every i in 0..done { (old @groups)[choices.fund[i] - 1].stage is :passed(_) }

    @groups[number - 1].fund(signature)
  }

  for done, declined in choices.decline {
    invariant are_decided_from(old @groups, @groups)
    invariant are_funded(choices.fund, @groups) and are_declined(choices.decline[..done], @groups)
    invariant every at, group in @groups {
      choices.fund.any(it => it == at + 1)
        or choices.decline[..done].any(it => it.group == at + 1)
        or group.stage == (old @groups)[at].stage
    }

    invariant every i in 0..done {
      (old @groups)[choices.decline[i].group - 1].stage is :passed(_)
    }

    @groups[declined.group - 1].leave_unfunded(declined.reason, signature)
  }

  if @groups.find_where(group => group.stage is :passed(_)) is some(at) {
    fail error.bad_request("fund group {at + 1}, or say why not", code: "undecided_group")
  }

  margin_percent = choices.margin_percent
  awarded_hours = @groups.sum(group => Int(group.awarded_hours(margin_percent)))
  @decision = Decision { at: signature.at, awarded_hours, comment: choices.comment, margin_percent }
}

spec fn Choices.names(self, number: Int) -> Bool {
  @fund.any(it => it == number) or @decline.any(it => it.group == number)
}

// They name each group that has passed, no other, and none twice.
spec fn Choices.suit(self, groups: [Group]) -> Bool {
  opaque

  numbers = @fund + @decline.map(declined => declined.group)
  numbers.all(number => number <= groups.size)
    and (every i in 0..numbers.size {
      every j in 0..i { numbers[i] != numbers[j] }
    })
    and every at, group in groups { (group.stage is :passed(_)) == @names(at + 1) }
}

// Each group gets what the panel chose for it, and one that it didn't name is left alone.
spec fn Choices.are_followed(self, before: [Group], after: [Group]) -> Bool {
  opaque

  after.size == before.size
    and are_funded(@fund, after)
    and are_declined(@decline, after)
    and every at, group in after { @names(at + 1) or group.stage == before[at].stage }
}

spec fn are_funded(numbers: [GroupNumber], groups: [Group]) -> Bool {
  every number in numbers {
    number <= groups.size and groups[number - 1].stage is :funded(_)
  }
}

spec fn are_declined(declines: [Declined], groups: [Group]) -> Bool {
  every declined in declines {
    declined.group <= groups.size
      and groups[declined.group - 1].stage is :not_funded(_, reason)
      and reason == declined.reason
  }
}

// Only groups that had passed have moved, and they've kept their plans, corrections and approvals.
spec fn are_decided_from(before: [Group], after: [Group]) -> Bool {
  after.size == before.size and every at, group in after {
    group.plan == before[at].plan
      and group.revised == before[at].revised
      and group.set_aside == before[at].set_aside
      and match group.stage {
        :funded(approval) | :not_funded(approval, _) if before[at].stage == :passed(approval) =>
          true
        else => group.stage == before[at].stage
      }
  }
}

pub fn Proposal.awarded_hours(self) -> Int { @decision?.awarded_hours else 0 }

// What the panel would award by funding every group that has passed so far, with no margin.
pub fn Proposal.fundable_hours(self) -> Int {
  @groups.sum(group => if group.stage is :passed(approval) { Int(approval.hours()) } else { 0 })
}
