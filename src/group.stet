// A group of calculations, which is reviewed and funded as a whole. This file has the rules that
// every step keeps, and what the steps share. The steps are in its parts, by who takes them.
part group/applicant_steps, group/support_steps, group/panel_steps

import error
import json { Json }
import server/store
import ./approval { Approval, is_leaner }
import ./estimate
import ./estimate_spec
import ./history { Entry, Event, Signature }
import ./plan { Plan, Run, Runs, Trial, Trials }
import ./pricing { Offer }
import ./reach
import ./revision { Revised, Revision }
import ./round { Machine, Round }
import ./set_aside { SetAside }
import ./stage { Stage }
import ./units { Hours, MarginPercent, Note }

// `plan` has the runs as they were submitted and every trial, whatever has been corrected since.
pub type Group {
  pub readonly plan: Plan,
  pub readonly stage: Stage = :draft,
  pub readonly history: List<Entry> = [],
  pub readonly set_aside: List<SetAside> = [],  // oldest first
  pub readonly revised: Revised? = none,        // none while the runs are as submitted
}
  // A leaner setup is still the whole group, so funding one leaves no work out.
  claim if @stage.approval()?.leaner is some(setup) {
    is_leaner(setup.runs, if @revised is some(revised) { revised.runs } else { @plan.runs })
  }

  claim if @revised is some(revised) {
    revision.adds_no_work(revised, @plan.runs) and revised.runs != @plan.runs
  }

  // Whatever the step, a group only comes before the staff with trials that support its runs.
  claim every method {
    if @stage is :in_review
        and (old @stage is not :in_review
          or @set_aside != old @set_aside
          or @revised != old @revised) {
      reach.supports(@counted_trials(), @runs())
    }
  }

  // Nor does it get a new approval without them.
  claim every method {
    if @stage.approval() is some(approval) and approval != (old @stage).approval() {
      reach.supports(@counted_trials(), @runs())
        and if approval.leaner is some(setup) { reach.supports(@counted_trials(), setup.runs) }
    }
  }

  // A new approval's hours are the estimate from the group's trials, less any that are set aside.
  claim every method {
    if @stage.approval() is some(approval) and approval != (old @stage).approval() {
      approval.estimated_hours == estimate_spec.needed_hours(@counted_trials(), @runs())
        and if approval.leaner is some(setup) {
          setup.hours == estimate_spec.needed_hours(@counted_trials(), setup.runs)
        }
    }
  }

  // So is the figure for the submitted runs, and there's none unless those trials support them.
  claim every method {
    if @stage.approval() is some(approval) and approval != (old @stage).approval() {
      match approval.submitted_hours {
        some(hours) => reach.supports(@counted_trials(), @plan.runs)
          and hours == estimate_spec.needed_hours(@counted_trials(), @plan.runs)
        none => @revised is none or not estimate_spec.can_estimate(@counted_trials(), @plan.runs)
      }
    }
  }

  // However it's priced, a new approval has the hours that its runs were timed to need.
  claim every method {
    if @stage.approval() is some(approval) and approval != (old @stage).approval() {
      approval.estimated_hours >= estimate_spec.measured_hours(@counted_trials(), @runs())
        and if approval.leaner is some(setup) {
          setup.hours >= estimate_spec.measured_hours(@counted_trials(), setup.runs)
        }
    }
  }

  // A group is only taken out of review for a trial that its applicant can add.
  claim every method {
    if old @stage is :in_review and @stage is :needs_trials { @plan.trials.size < 200 }
  }

  // It's only funded once it has passed, and then for just what was approved.
  claim every method {
    if @stage is :funded(approval) { old @stage == :passed(approval) or old @stage == @stage }
  }

  // So that holds over many steps too, a failure is as final as the panel's decision.
  claim every method {
    if old @stage is :failed(_) | :withdrawn | :funded(_) | :not_funded(_, _) {
      @stage == old @stage
    }
  }

  // The request that the letter is set against stays as it was submitted.
  claim every method {
    @plan.runs == old @plan.runs and @plan.requested_hours == old @plan.requested_hours
  }

  // Trials are never removed or replaced once they're submitted, so bad timings can't be hidden.
  // Nor are any added under a reviewer's eyes, or once the hours have been approved.
  claim every method {
    if old @stage is :needs_trials {
      identical(@plan.trials.first_items((old @plan.trials).size), old @plan.trials)
    } else {
      identical(@plan.trials, old @plan.trials)
    }
  }

  // A trial is set aside for good, and never once there's an offer or an approval.
  claim every method {
    @set_aside == old @set_aside
      or (old @stage is :needs_trials | :in_review
        and @stage is :needs_trials | :in_review
        and @set_aside.first_items((old @set_aside).size) == old @set_aside)
  }

  // No offer or approval outlasts the runs that it was for.
  claim every method {
    @revised == old @revised
      or (old @stage is :needs_trials | :in_review | :setup_proposed(_)
        and @stage is :needs_trials | :in_review)
  }

pub Group is store.Row

pub fn Group.new(take plan: Plan) -> Group { Group { plan } }

pub fn Group.runs(self) -> read Runs {
  claim if @revised is some(revised) { result == revised.runs } else { result == @plan.runs }

  if @revised is some(revised) { revised.runs } else { @plan.runs }
}

pub fn Group.counted_trials(self) -> Trials {
  claim identical(result[..], set_aside.remaining(@plan.trials, @set_aside))

  set_aside.counted(@plan.trials, @set_aside)
}

// The plan as it has been corrected, which is what every estimate goes by.
pub fn Group.current_plan(self) -> Plan {
  claim identical(result.trials, @counted_trials()) and result.runs == @runs()

  Plan { ..@plan, trials: @counted_trials(), runs: @runs() }
}

// This goes up with every step, so that a verdict can say which version of the group it's about.
// Requests and replies call it `revision`. In the code, a revision is only ever a change of runs.
pub fn Group.version(self) -> Int { @history.size }

// A margin can take this past the most that an `Hours` holds, and no round has room for it then.
pub fn Group.awarded_hours(self, margin_percent: MarginPercent) -> Size {
  claim result == match @stage {
    :funded(approval) if approval.leaner is some(setup) =>
      setup.hours + approval.margin_hours(margin_percent)
    :funded(approval) => approval.estimated_hours + approval.margin_hours(margin_percent)
    else => 0
  }

  :funded(approval) = @stage else return 0
  Int(approval.hours()) + approval.margin_hours(margin_percent)
}

// A group goes to the staff if its runs can be estimated, and otherwise back for another trial.
pub spec fn stage_for(planned: Plan) -> Stage {
  if estimate_spec.can_estimate(planned.trials, planned.runs) { :in_review } else { :needs_trials }
}

// This is the promise of every step after which the group's trials are judged afresh.
spec fn was_sent_on(group: Group) -> Bool {
  group.stage is :in_review | :needs_trials and stage_suits_trials(group)
}

// This is opaque to keep the trials' floats out of the proofs of the store's rules.
spec fn stage_suits_trials(group: Group) -> Bool {
  opaque

  group.stage == stage_for(group.current_plan())
    and if not reach.supports(group.counted_trials(), group.runs()) { group.stage is :needs_trials }
}

fn Group.send_on(edit self, now: Moment) {
  require @stage is :draft | :needs_trials | :setup_proposed(_)
  claim was_sent_on(self)

  @stage = next_stage(@counted_trials(), @runs())
  @record_if_sent_back(now)
}

// A correction mustn't leave a group waiting for a trial that its applicant can't add. So it's
// judged before anything changes, by the trials and runs that it would leave.
fn Group.stage_after_correction(self, trials: [Trial], runs: Runs) -> Stage {
  claim succeeds == (@plan.trials.size < 200 or estimate_spec.can_estimate(trials, runs))

  next = next_stage(trials, runs)
  if next is :needs_trials { @check_room_for(1) }
  next
}

fn next_stage(trials: [Trial], runs: Runs) -> Stage {
  match estimate.assess(trials, runs) {
    :estimated(_) => :in_review
    :needs_trials(_) => :needs_trials
  }
}

fn Group.check_room_for(self, more_trials: Size) {
  if @plan.trials.size + more_trials > plan.max_trials {
    fail error.conflict("a group can have {plan.max_trials} trials", code: "too_many_trials")
  }
}

fn Group.record(edit self, event: Event, signature: Signature, note: Note? = none) {
  @history.push(Entry { event, by: signature.by, at: signature.at, note })
}

fn Group.record_if_sent_back(edit self, now: Moment) {
  if @stage is :needs_trials {
    @history.push(Entry { event: :sent_back, by: none, at: now })
  }
}

fn wrong_stage(stage: Stage) -> error.Error {
  error.conflict(
    "that can't be done while the group's stage is {stage.label()}",
    code: "wrong_stage",
  )
}
