// The steps that a group's applicant takes.
part of group

pub fn Group.submit(edit self, signature: Signature) {
  claim succeeds == (old @stage is :draft)
  claim if succeeds { was_sent_on(self) }

  if @stage is not :draft { fail wrong_stage(@stage) }
  @record(:submitted, signature)
  @send_on(signature.at)
}

pub fn Group.add_trials(edit self, trials: [Trial], signature: Signature) {
  claim succeeds == (old @stage is :needs_trials and (old @plan.trials).size + trials.size <= 200)
  claim if succeeds { was_sent_on(self) }
  claim if succeeds { identical(@plan.trials, old @plan.trials + trials) }
  claim identical(@set_aside, old @set_aside) and identical(@revised, old @revised)

  if @stage is not :needs_trials { fail wrong_stage(@stage) }
  @check_room_for(trials.size)
  @plan.trials.extend(trials)
  @record(:trials_added, signature)
  @send_on(signature.at)
}

pub fn Group.revise(edit self, wanted: Revision, signature: Signature) {
  claim succeeds == may_revise(old self, wanted)
  claim if succeeds { was_sent_on(self) }
  claim if succeeds { @runs() == wanted.runs_from(@plan.runs) }
  claim if succeeds and @revised is some(revised) {
    revised.numbers == wanted.runs.map(kept => kept.run) and revised.reason == wanted.reason
  }

  claim if succeeds and @stage is :needs_trials { @plan.trials.size < 200 }
  claim identical(@plan, old @plan) and @set_aside == old @set_aside
  claim if fails { identical(self, old self) }

  if not @stage.is_under_review() { fail wrong_stage(@stage) }
  revised = wanted.apply_to(@plan.runs)
  if revised.runs == @runs() and (@revised is none or @revised?.numbers == revised.numbers) {
    fail error.conflict("those are the group's runs already", code: "unchanged")
  }

  @stage = @stage_after_correction(@counted_trials(), revised.runs)  // Any offer lapses.
  @revised = if revised.runs == @plan.runs { none } else { revised }
  @record(:revised, signature, wanted.reason)
  @record_if_sent_back(signature.at)
}

spec fn may_revise(group: Group, wanted: Revision) -> Bool {
  opaque

  if group.stage is not :needs_trials | :in_review | :setup_proposed(_) { return false }
  if not wanted.suits(group.plan.runs) { return false }
  (runs, numbers) = (wanted.runs_from(group.plan.runs), wanted.runs.map(kept => kept.run))
  is_unchanged = runs == group.runs()
    and if group.revised is some(revised) { revised.numbers == numbers }
  not is_unchanged
    and (group.plan.trials.size < 200 or estimate_spec.can_estimate(group.counted_trials(), runs))
}

pub fn Group.agree_to_setup(edit self, signature: Signature) {
  :setup_proposed(approval) = @stage else fail wrong_stage(@stage)
  @stage = :passed(approval)
  @record(:setup_agreed, signature)
}

pub fn Group.decline_setup(edit self, reason: Note, signature: Signature) {
  claim succeeds == (old @stage is :setup_proposed(_))
  claim if succeeds { was_sent_on(self) }
  claim identical(@plan, old @plan)

  if @stage is not :setup_proposed(_) { fail wrong_stage(@stage) }
  @record(:setup_declined, signature, reason)
  @send_on(signature.at)
}

pub fn Group.withdraw(edit self, signature: Signature) {
  if not @stage.is_under_review() and @stage is not :passed(_) { fail wrong_stage(@stage) }
  @stage = :withdrawn
  @record(:withdrawn, signature)
}
