// A group of calculations, which is reviewed and funded as a whole. Its stage changes only through
// the methods here.
import error
import json { Json }
import server/store
import ./approval { Approval, is_leaner }
import ./estimate
import ./estimate_spec
import ./history { Entry, Event, Signature }
import ./plan { Plan, Run, Runs, Trial, Trials }
import ./pricing { Offer }
import ./reach
import ./revision { Revised, Revision }
import ./round { Machine, Round }
import ./set_aside { SetAside }
import ./stage { Stage }
import ./units { Hours, MarginPercent, Note }

pub type Verdict =
  | accept
  | request_trials(Reason)
  | propose_setup(Offer)
  | reject(Reason)
  | set_aside(SetAside)

pub data Reason is Json { reason: Note }
pub Verdict is Json { tag = :member("verdict") }

// `plan` has the runs as they were submitted and every trial, whatever has been corrected since.
pub type Group {
  pub readonly plan: Plan,
  pub readonly stage: Stage = :draft,
  pub readonly history: List<Entry> = [],
  pub readonly set_aside: List<SetAside> = [],  // oldest first
  pub readonly revised: Revised? = none,        // none while the runs are as submitted
}
  // A leaner setup is still the whole group, so funding one leaves no work out.
  claim if @stage.approval()?.leaner is some(setup) {
    is_leaner(setup.runs, if @revised is some(revised) { revised.runs } else { @plan.runs })
  }

  claim if @revised is some(revised) {
    revision.adds_no_work(revised, @plan.runs) and revised.runs != @plan.runs
  }

  // Whatever the step, a group only comes before the staff with trials that support its runs.
  claim every method {
    if @stage is :in_review
        and (old @stage is not :in_review
          or @set_aside != old @set_aside
          or @revised != old @revised) {
      reach.supports(@counted_trials(), @runs())
    }
  }

  // Nor does it get a new approval without them.
  claim every method {
    if @stage.approval() is some(approval) and approval != (old @stage).approval() {
      reach.supports(@counted_trials(), @runs())
        and if approval.leaner is some(setup) { reach.supports(@counted_trials(), setup.runs) }
    }
  }

  // A new approval's hours are the estimate from the group's trials, less any that are set aside.
  claim every method {
    if @stage.approval() is some(approval) and approval != (old @stage).approval() {
      approval.estimated_hours == estimate_spec.needed_hours(@counted_trials(), @runs())
        and if approval.leaner is some(setup) {
          setup.hours == estimate_spec.needed_hours(@counted_trials(), setup.runs)
        }
    }
  }

  // So is the figure for the submitted runs, and there's none unless those trials support them.
  claim every method {
    if @stage.approval() is some(approval) and approval != (old @stage).approval() {
      match approval.submitted_hours {
        some(hours) => reach.supports(@counted_trials(), @plan.runs)
          and hours == estimate_spec.needed_hours(@counted_trials(), @plan.runs)
        none => @revised is none or not estimate_spec.can_estimate(@counted_trials(), @plan.runs)
      }
    }
  }

  // However it's priced, a new approval has the hours that its runs were timed to need.
  claim every method {
    if @stage.approval() is some(approval) and approval != (old @stage).approval() {
      approval.estimated_hours >= estimate_spec.measured_hours(@counted_trials(), @runs())
        and if approval.leaner is some(setup) {
          setup.hours >= estimate_spec.measured_hours(@counted_trials(), setup.runs)
        }
    }
  }

  // A group is only taken out of review for a trial that its applicant can add.
  claim every method {
    if old @stage is :in_review and @stage is :needs_trials { @plan.trials.size < 200 }
  }

  // It's only funded once it has passed, and then for just what was approved.
  claim every method {
    if @stage is :funded(approval) { old @stage == :passed(approval) or old @stage == @stage }
  }

  // So that holds over many steps too, a failure is as final as the panel's decision.
  claim every method {
    if old @stage is :failed(_) | :withdrawn | :funded(_) | :not_funded(_, _) {
      @stage == old @stage
    }
  }

  // The request that the letter is set against stays as it was submitted.
  claim every method {
    @plan.runs == old @plan.runs and @plan.requested_hours == old @plan.requested_hours
  }

  // Trials are never removed or replaced once they're submitted, so bad timings can't be hidden.
  // Nor are any added under a reviewer's eyes, or once the hours have been approved.
  claim every method {
    if old @stage is :needs_trials {
      identical(@plan.trials.first_items((old @plan.trials).size), old @plan.trials)
    } else {
      identical(@plan.trials, old @plan.trials)
    }
  }

  // A trial is set aside for good, and never once there's an offer or an approval.
  claim every method {
    @set_aside == old @set_aside
      or (old @stage is :needs_trials | :in_review
        and @stage is :needs_trials | :in_review
        and @set_aside.first_items((old @set_aside).size) == old @set_aside)
  }

  // No offer or approval outlasts the runs that it was for.
  claim every method {
    @revised == old @revised
      or (old @stage is :needs_trials | :in_review | :setup_proposed(_)
        and @stage is :needs_trials | :in_review)
  }

pub Group is store.Row

pub fn Group.new(take plan: Plan) -> Group { Group { plan } }

pub fn Group.runs(self) -> read Runs {
  claim if @revised is some(revised) { result == revised.runs } else { result == @plan.runs }

  if @revised is some(revised) { revised.runs } else { @plan.runs }
}

pub fn Group.counted_trials(self) -> Trials {
  claim identical(result[..], set_aside.remaining(@plan.trials, @set_aside))

  set_aside.counted(@plan.trials, @set_aside)
}

// The plan as it has been corrected, which is what every estimate goes by.
pub fn Group.current_plan(self) -> Plan {
  claim identical(result.trials, @counted_trials()) and result.runs == @runs()

  Plan { ..@plan, trials: @counted_trials(), runs: @runs() }
}

pub fn Group.submit(edit self, signature: Signature) {
  claim succeeds == (old @stage is :draft)
  claim if succeeds { was_sent_on(self) }

  if @stage is not :draft { fail wrong_stage(@stage) }
  @record(:submitted, signature)
  @send_on(signature.at)
}

pub fn Group.add_trials(edit self, trials: [Trial], signature: Signature) {
  claim succeeds == (old @stage is :needs_trials and (old @plan.trials).size + trials.size <= 200)
  claim if succeeds { was_sent_on(self) }
  claim if succeeds { identical(@plan.trials, old @plan.trials + trials) }
  claim identical(@set_aside, old @set_aside) and identical(@revised, old @revised)

  if @stage is not :needs_trials { fail wrong_stage(@stage) }
  @check_room_for(trials.size)
  @plan.trials.extend(trials)
  @record(:trials_added, signature)
  @send_on(signature.at)
}

pub fn Group.revise(edit self, wanted: Revision, signature: Signature) {
  claim succeeds == may_revise(old self, wanted)
  claim if succeeds { was_sent_on(self) }
  claim if succeeds { @runs() == wanted.runs_from(@plan.runs) }
  claim if succeeds and @revised is some(revised) {
    revised.numbers == wanted.runs.map(kept => kept.run) and revised.reason == wanted.reason
  }

  claim if succeeds and @stage is :needs_trials { @plan.trials.size < 200 }
  claim identical(@plan, old @plan) and @set_aside == old @set_aside
  claim if fails { identical(self, old self) }

  if not @stage.is_under_review() { fail wrong_stage(@stage) }
  revised = wanted.apply_to(@plan.runs)
  if revised.runs == @runs() and (@revised is none or @revised?.numbers == revised.numbers) {
    fail error.conflict("those are the group's runs already", code: "unchanged")
  }

  @stage = @stage_after_correction(@counted_trials(), revised.runs)  // Any offer lapses.
  @revised = if revised.runs == @plan.runs { none } else { revised }
  @record(:revised, signature, wanted.reason)
  @record_if_sent_back(signature.at)
}

spec fn may_revise(group: Group, wanted: Revision) -> Bool {
  opaque

  if group.stage is not :needs_trials | :in_review | :setup_proposed(_) { return false }
  if not wanted.suits(group.plan.runs) { return false }
  (runs, numbers) = (wanted.runs_from(group.plan.runs), wanted.runs.map(kept => kept.run))
  is_unchanged = runs == group.runs()
    and if group.revised is some(revised) { revised.numbers == numbers }
  not is_unchanged
    and (group.plan.trials.size < 200 or estimate_spec.can_estimate(group.counted_trials(), runs))
}

fn Group.check_room_for(self, more_trials: Size) {
  if @plan.trials.size + more_trials > plan.max_trials {
    fail error.conflict("a group can have {plan.max_trials} trials", code: "too_many_trials")
  }
}

// A group goes to the staff if its runs can be estimated, and otherwise back for another trial.
pub spec fn stage_for(planned: Plan) -> Stage {
  if estimate_spec.can_estimate(planned.trials, planned.runs) { :in_review } else { :needs_trials }
}

// This is the promise of every step after which the group's trials are judged afresh.
spec fn was_sent_on(group: Group) -> Bool {
  group.stage is :in_review | :needs_trials and stage_suits_trials(group)
}

// This is opaque to keep the trials' floats out of the proofs of the store's rules.
spec fn stage_suits_trials(group: Group) -> Bool {
  opaque

  group.stage == stage_for(group.current_plan())
    and if not reach.supports(group.counted_trials(), group.runs()) { group.stage is :needs_trials }
}

fn Group.send_on(edit self, now: Moment) {
  require @stage is :draft | :needs_trials | :setup_proposed(_)
  claim was_sent_on(self)

  @stage = next_stage(@counted_trials(), @runs())
  @record_if_sent_back(now)
}

// A correction mustn't leave a group waiting for a trial that its applicant can't add. So it's
// judged before anything changes, by the trials and runs that it would leave.
fn Group.stage_after_correction(self, trials: [Trial], runs: Runs) -> Stage {
  claim succeeds == (@plan.trials.size < 200 or estimate_spec.can_estimate(trials, runs))

  next = next_stage(trials, runs)
  if next is :needs_trials { @check_room_for(1) }
  next
}

fn next_stage(trials: [Trial], runs: Runs) -> Stage {
  match estimate.assess(trials, runs) {
    :estimated(_) => :in_review
    :needs_trials(_) => :needs_trials
  }
}

// This goes up with every step, so that a verdict can say which version of the group it's about.
// Requests and replies call it `revision`. In the code, a revision is only ever a change of runs.
pub fn Group.version(self) -> Int { @history.size }

pub fn Group.check_version(self, seen: Int) {
  if seen != @version() {
    fail error.conflict("the group is now at revision {@version()}", code: "stale_revision")
  }
}

pub fn Group.review(edit self, verdict: Verdict, round: Round, signature: Signature) {
  claim if succeeds {
    match verdict {
      :accept => @stage is :passed(approval) and approval.leaner is none
      :request_trials(_) => @stage is :needs_trials
      :propose_setup(offer) =>
        @stage is :setup_proposed(approval) and pricing.is_offered(approval, offer)
      :reject(given) => @stage == :failed(given.reason)
      :set_aside(given) => @set_aside == old @set_aside + [given] and was_sent_on(self)
    }
  }

  // Whatever the verdict, nothing is approved that can't run.
  claim if succeeds {
    approves_only_what_fits(@stage, @current_plan(), round.machine)
  }

  // Nor, whatever the estimate, is a run that was measured to need more memory than there is.
  claim if succeeds {
    approves_no_known_overflow(@stage, @current_plan(), round.machine)
  }

  claim identical(@plan, old @plan)
  claim @revised == old @revised
  claim verdict is :set_aside(_) or @set_aside == old @set_aside
  claim if fails { identical(self, old self) }

  claim match verdict {
    :accept => succeeds
      == (old @stage is :in_review
        and stage_for(@current_plan()) is :in_review
        and estimate_spec.fits_machine(@counted_trials(), @runs(), round.machine))
    :request_trials(_) => succeeds == (old @stage is :in_review and @plan.trials.size < 200)
    :propose_setup(offer) => succeeds
      == (old @stage is :in_review and pricing.is_fair(offer, @current_plan(), round.machine))
    :reject(_) => succeeds
      == (old @stage is :in_review
        or (old @stage is :needs_trials | :setup_proposed(_) and not round.is_open))
    :set_aside(given) => succeeds == may_set_aside(old self, given)
  }

  match verdict {
    :accept => @accept(round.machine, signature)
    :request_trials(given) => @request_trials(given.reason, signature)
    :propose_setup(offer) => @propose_setup(offer, round.machine, signature)
    :reject(given) => @reject(given.reason, round, signature)
    :set_aside(given) => @set_trials_aside(given, signature)
  }
}

fn Group.accept(edit self, machine: Machine, signature: Signature) {
  if @stage is not :in_review { fail wrong_stage(@stage) }
  estimated_hours = pricing.price_plan(@counted_trials(), @runs(), machine)
  @stage = :passed(Approval { estimated_hours, submitted_hours: @submitted_hours() })
  @record(:accepted, signature)
}

fn Group.request_trials(edit self, reason: Note, signature: Signature) {
  if @stage is not :in_review { fail wrong_stage(@stage) }
  @check_room_for(1)
  @stage = :needs_trials
  @record(:trials_requested, signature, reason)
}

fn Group.propose_setup(edit self, offer: Offer, machine: Machine, signature: Signature) {
  if @stage is not :in_review { fail wrong_stage(@stage) }
  priced = pricing.price_offer(@current_plan(), offer, machine)
  @stage = :setup_proposed(Approval { ..priced, submitted_hours: @submitted_hours() })
  @record(:setup_proposed, signature, offer.reason)
}

fn Group.reject(edit self, reason: Note, round: Round, signature: Signature) {
  // An applicant who never answers mustn't hold up the panel, but has until the round closes.
  may_reject = if round.is_open { @stage is :in_review } else { @stage.is_under_review() }
  if not may_reject { fail wrong_stage(@stage) }
  @stage = :failed(reason)
  @record(:rejected, signature, reason)
}

fn Group.set_trials_aside(edit self, given: SetAside, signature: Signature) {
  if @stage is not :needs_trials | :in_review { fail wrong_stage(@stage) }
  set_aside.check_numbers(given.trials, @plan.trials.size, @set_aside)
  verdicts = @set_aside + [given]
  @stage = @stage_after_correction(set_aside.counted(@plan.trials, verdicts), @runs())
  @set_aside = verdicts
  @record(:trials_set_aside, signature, given.reason)
  @record_if_sent_back(signature.at)
}

// The submitted runs won't be run, so they needn't fit the machine.
fn Group.submitted_hours(self) -> Hours? {
  if @revised is none { return none }
  :estimated(found) = estimate.assess(@counted_trials(), @plan.runs) else return none
  found.hours
}

spec fn may_set_aside(group: Group, given: SetAside) -> Bool {
  left = set_aside.remaining(group.plan.trials, group.set_aside + [given])
  group.stage is :needs_trials | :in_review
    and set_aside.are_valid(given.trials, group.plan.trials.size, group.set_aside)
    and (group.plan.trials.size < 200 or estimate_spec.can_estimate(left, group.runs()))
}

spec fn approves_only_what_fits(stage: Stage, planned: Plan, machine: Machine) -> Bool {
  opaque

  approval = stage.approval() else return true
  estimate_spec.fits_machine(planned.trials, approval.runs(planned.runs), machine)
}

spec fn approves_no_known_overflow(stage: Stage, planned: Plan, machine: Machine) -> Bool {
  opaque

  approval = stage.approval() else return true
  every run in approval.runs(planned.runs) {
    estimate_spec.covers_measured_memory(machine.memory_mb_per_processor, planned.trials, run)
  }
}

pub fn Group.agree_to_setup(edit self, signature: Signature) {
  :setup_proposed(approval) = @stage else fail wrong_stage(@stage)
  @stage = :passed(approval)
  @record(:setup_agreed, signature)
}

pub fn Group.decline_setup(edit self, reason: Note, signature: Signature) {
  claim succeeds == (old @stage is :setup_proposed(_))
  claim if succeeds { was_sent_on(self) }
  claim identical(@plan, old @plan)

  if @stage is not :setup_proposed(_) { fail wrong_stage(@stage) }
  @record(:setup_declined, signature, reason)
  @send_on(signature.at)
}

pub fn Group.withdraw(edit self, signature: Signature) {
  if not @stage.is_under_review() and @stage is not :passed(_) { fail wrong_stage(@stage) }
  @stage = :withdrawn
  @record(:withdrawn, signature)
}

pub fn Group.fund(edit self, signature: Signature) {
  claim if old @stage is :passed(approval) {
    succeeds and @stage == :funded(approval)
  } else {
    fails
  }

  :passed(approval) = @stage else fail not_passed(@stage)
  @stage = :funded(approval)
  @record(:funded, signature)
}

pub fn Group.leave_unfunded(edit self, reason: Note, signature: Signature) {
  claim if old @stage is :passed(approval) {
    succeeds and @stage == :not_funded(approval, reason)
  } else {
    fails
  }

  :passed(approval) = @stage else fail not_passed(@stage)
  @stage = :not_funded(approval, reason)
  @record(:not_funded, signature, reason)
}

// A margin can take this past the most that an `Hours` holds, and no round has room for it then.
pub fn Group.awarded_hours(self, margin_percent: MarginPercent) -> Size {
  claim result == match @stage {
    :funded(approval) if approval.leaner is some(setup) =>
      setup.hours + approval.margin_hours(margin_percent)
    :funded(approval) => approval.estimated_hours + approval.margin_hours(margin_percent)
    else => 0
  }

  :funded(approval) = @stage else return 0
  Int(approval.hours()) + approval.margin_hours(margin_percent)
}

fn Group.record(edit self, event: Event, signature: Signature, note: Note? = none) {
  @history.push(Entry { event, by: signature.by, at: signature.at, note })
}

fn Group.record_if_sent_back(edit self, now: Moment) {
  if @stage is :needs_trials {
    @history.push(Entry { event: :sent_back, by: none, at: now })
  }
}

fn wrong_stage(stage: Stage) -> error.Error {
  error.conflict(
    "that can't be done while the group's stage is {stage.label()}",
    code: "wrong_stage",
  )
}

fn not_passed(stage: Stage) -> error.Error {
  error.conflict("a group that's {stage.label()} isn't the panel's to decide", code: "not_passed")
}
