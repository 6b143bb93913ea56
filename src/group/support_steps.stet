// The verdicts that support staff give on a group.
part of group

pub type Verdict =
  | accept
  | request_trials(Reason)
  | propose_setup(Offer)
  | reject(Reason)
  | set_aside(SetAside)

pub data Reason is Json { reason: Note }
pub Verdict is Json { tag = :member("verdict") }

pub fn Group.check_version(self, seen: Int) {
  if seen != @version() {
    fail error.conflict("the group is now at revision {@version()}", code: "stale_revision")
  }
}

pub fn Group.review(edit self, verdict: Verdict, round: Round, signature: Signature) {
  claim if succeeds {
    match verdict {
      :accept => @stage is :passed(approval) and approval.leaner is none
      :request_trials(_) => @stage is :needs_trials
      :propose_setup(offer) =>
        @stage is :setup_proposed(approval) and pricing.is_offered(approval, offer)
      :reject(given) => @stage == :failed(given.reason)
      :set_aside(given) => @set_aside == old @set_aside + [given] and was_sent_on(self)
    }
  }

  // Whatever the verdict, nothing is approved that can't run.
  claim if succeeds {
    approves_only_what_fits(@stage, @current_plan(), round.machine)
  }

  // Nor, whatever the estimate, is a run that was measured to need more memory than there is.
  claim if succeeds {
    approves_no_known_overflow(@stage, @current_plan(), round.machine)
  }

  claim identical(@plan, old @plan)
  claim @revised == old @revised
  claim verdict is :set_aside(_) or @set_aside == old @set_aside
  claim if fails { identical(self, old self) }

  claim match verdict {
    :accept => succeeds
      == (old @stage is :in_review
        and stage_for(@current_plan()) is :in_review
        and estimate_spec.fits_machine(@counted_trials(), @runs(), round.machine))
    :request_trials(_) => succeeds == (old @stage is :in_review and @plan.trials.size < 200)
    :propose_setup(offer) => succeeds
      == (old @stage is :in_review and pricing.is_fair(offer, @current_plan(), round.machine))
    :reject(_) => succeeds
      == (old @stage is :in_review
        or (old @stage is :needs_trials | :setup_proposed(_) and not round.is_open))
    :set_aside(given) => succeeds == may_set_aside(old self, given)
  }

  match verdict {
    :accept => @accept(round.machine, signature)
    :request_trials(given) => @request_trials(given.reason, signature)
    :propose_setup(offer) => @propose_setup(offer, round.machine, signature)
    :reject(given) => @reject(given.reason, round, signature)
    :set_aside(given) => @set_trials_aside(given, signature)
  }
}

fn Group.accept(edit self, machine: Machine, signature: Signature) {
  if @stage is not :in_review { fail wrong_stage(@stage) }
  estimated_hours = pricing.price_plan(@counted_trials(), @runs(), machine)
  @stage = :passed(Approval { estimated_hours, submitted_hours: @submitted_hours() })
  @record(:accepted, signature)
}

fn Group.request_trials(edit self, reason: Note, signature: Signature) {
  if @stage is not :in_review { fail wrong_stage(@stage) }
  @check_room_for(1)
  @stage = :needs_trials
  @record(:trials_requested, signature, reason)
}

fn Group.propose_setup(edit self, offer: Offer, machine: Machine, signature: Signature) {
  if @stage is not :in_review { fail wrong_stage(@stage) }
  priced = pricing.price_offer(@current_plan(), offer, machine)
  @stage = :setup_proposed(Approval { ..priced, submitted_hours: @submitted_hours() })
  @record(:setup_proposed, signature, offer.reason)
}

fn Group.reject(edit self, reason: Note, round: Round, signature: Signature) {
  // An applicant who never answers mustn't hold up the panel, but has until the round closes.
  may_reject = if round.is_open { @stage is :in_review } else { @stage.is_under_review() }
  if not may_reject { fail wrong_stage(@stage) }
  @stage = :failed(reason)
  @record(:rejected, signature, reason)
}

fn Group.set_trials_aside(edit self, given: SetAside, signature: Signature) {
  if @stage is not :needs_trials | :in_review { fail wrong_stage(@stage) }
  set_aside.check_numbers(given.trials, @plan.trials.size, @set_aside)
  verdicts = @set_aside + [given]
  @stage = @stage_after_correction(set_aside.counted(@plan.trials, verdicts), @runs())
  @set_aside = verdicts
  @record(:trials_set_aside, signature, given.reason)
  @record_if_sent_back(signature.at)
}

// The submitted runs won't be run, so they needn't fit the machine.
fn Group.submitted_hours(self) -> Hours? {
  if @revised is none { return none }
  :estimated(found) = estimate.assess(@counted_trials(), @plan.runs) else return none
  found.hours
}

spec fn may_set_aside(group: Group, given: SetAside) -> Bool {
  left = set_aside.remaining(group.plan.trials, group.set_aside + [given])
  group.stage is :needs_trials | :in_review
    and set_aside.are_valid(given.trials, group.plan.trials.size, group.set_aside)
    and (group.plan.trials.size < 200 or estimate_spec.can_estimate(left, group.runs()))
}

spec fn approves_only_what_fits(stage: Stage, planned: Plan, machine: Machine) -> Bool {
  opaque

  approval = stage.approval() else return true
  estimate_spec.fits_machine(planned.trials, approval.runs(planned.runs), machine)
}

spec fn approves_no_known_overflow(stage: Stage, planned: Plan, machine: Machine) -> Bool {
  opaque

  approval = stage.approval() else return true
  every run in approval.runs(planned.runs) {
    estimate_spec.covers_measured_memory(machine.memory_mb_per_processor, planned.trials, run)
  }
}
