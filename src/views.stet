// What callers are shown of a proposal. These have their own types, so that a field that's added to
// a stored row isn't sent by accident.
import format
import json { Json }
import ./approval { Setup }
import ./estimate
import ./estimate_views { EstimateView }
import ./group { Group }
import ./history { Entry }
import ./plan { Plan, Run }
import ./proposal { Proposal, Status }
import ./round { Machine }
import ./set_aside
import ./state { State }

pub data Summary is Json {
  id: Text,
  round_id: Text,
  applicant: Text,
  title: Text,
  status: Status,
  submitted_at: Moment?,
  requested_hours: Int,
  fundable_hours: Int,
  awarded_hours: Int,
}

pub fn summary(id: Str, proposal: Proposal) -> Summary {
  Summary {
    id,
    round_id: proposal.round_id,
    applicant: proposal.applicant_name,
    title: proposal.title,
    status: proposal.status(),
    submitted_at: proposal.submitted_at,
    requested_hours: proposal.requested_hours(),
    fundable_hours: proposal.fundable_hours(),
    awarded_hours: proposal.awarded_hours(),
  }
}

pub data ProposalView is Json {
  summary: format.Flat<Summary>,
  science_case: Text,
  groups: List<GroupView>,
}

pub fn of_proposal(state: State, id: Str, proposal: Proposal) -> ProposalView {
  ProposalView {
    summary: format.Flat(summary(id, proposal)),
    science_case: proposal.science_case,
    groups: List.filled_by(proposal.groups.size, at => of_group(state, proposal, at)),
  }
}

// A group has either an `estimate`, or `trials_needed` that say why it can't.
pub data GroupView is Json {
  number: Int,
  stage: Text,
  revision: Int,  // its `version`, which every step raises
  plan: format.Flat<Plan>,
  submitted_runs: List<Run>,
  set_aside: List<SetAsideView>,
  estimate: EstimateView? = none,
  trials_needed: List<Text> = [],
  leaner_setup: SetupView? = none,
  approved_hours: Int?,
  history: List<Entry>,
}

pub data SetAsideView is Json { trial: Int, reason: Text }

pub data SetupView is Json {
  reason: Text,
  processors: List<Int>,
  hours: Int,
  estimate: EstimateView? = none,
}

pub fn of_group(state: State, proposal: Proposal, at: Size) -> GroupView {
  group = proposal.groups[at]
  (plan, machine) = (group.current_plan(), state.round_of(proposal).machine)
  var view = GroupView {
    number: at + 1,
    stage: group.stage.label(),
    revision: group.version(),
    plan: format.Flat(Plan { ..plan, trials: group.plan.trials }),
    submitted_runs: group.plan.runs,
    set_aside: set_aside_trials(group),
    approved_hours: if group.stage.is_under_review() {
      none
    } else {
      group.stage.approval()?.hours()
    },
    history: group.history,
  }

  match estimate.assess(plan.trials, plan.runs) {
    :estimated(found) =>
      view.estimate = estimate_views.of_estimate(found, plan.trials, plan.runs, machine)
    :needs_trials(gaps) =>
      view.trials_needed = gaps.map(gap => estimate_views.describe_gap(gap, plan.runs))
  }

  if group.stage.approval()?.leaner is some(setup) {
    view.leaner_setup = of_setup(setup, plan, machine)
  }

  view
}

fn set_aside_trials(group: Group) -> List<SetAsideView> {
  var shown = List<SetAsideView>()
  for trial in 1..=group.plan.trials.size {
    verdict = set_aside.verdict_on(trial, group.set_aside) else continue
    shown.push(SetAsideView { trial, reason: verdict.reason })
  }

  shown
}

fn of_setup(setup: Setup, plan: Plan, machine: Machine) -> SetupView {
  processors = setup.runs.map(run => Int(run.processors))
  var view = SetupView { reason: setup.reason, processors, hours: setup.hours }
  if estimate.assess(plan.trials, setup.runs) is :estimated(found) {
    view.estimate = estimate_views.of_estimate(found, plan.trials, setup.runs, machine)
  }

  view
}
