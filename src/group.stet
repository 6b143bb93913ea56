// A group of calculations, which is reviewed and funded as a whole. Its stage changes only through
// the methods here.
import error
import json { Json }
import server/store
import ./estimate
import ./plan { Plan, Trial }
import ./reach
import ./units { Note }

pub type Stage = draft | needs_trials | in_review | withdrawn

pub table Stage.label(self) -> Literal {
  :draft        => "draft"
  :needs_trials => "needs_trials"
  :in_review    => "in_review"
  :withdrawn    => "withdrawn"
}

// Who takes a step, by name, and when.
pub data Signature { by: Text, at: Moment }

pub type Event = submitted | trials_added | sent_back | withdrawn

// `by` is none if the service took the step by itself.
pub data Entry is Json { event: Event, by: Text?, at: Moment, note: Note? = none }

pub type Group {
  pub readonly plan: Plan,
  pub readonly stage: Stage = :draft,
  pub readonly history: List<Entry> = [],
}
  // Whatever the step, a group only comes before the staff with trials that support its runs.
  claim every method {
    if @stage is :in_review and old @stage is not :in_review {
      reach.supports(@plan.trials, @plan.runs)
    }
  }

pub Group is store.Row

pub fn Group.new(take plan: Plan) -> Group { Group { plan } }

pub fn Group.submit(edit self, signature: Signature) {
  if @stage is not :draft { fail wrong_stage(@stage) }
  @record(:submitted, signature)
  @send_on(signature.at)
}

// Trials are never removed or replaced once they're submitted, so bad timings can't be hidden.
pub fn Group.add_trials(edit self, trials: [Trial], signature: Signature) {
  if @stage is not :needs_trials { fail wrong_stage(@stage) }
  if @plan.trials.size + trials.size > plan.max_trials {
    fail error.conflict("a group can have {plan.max_trials} trials", code: "too_many_trials")
  }

  @plan.trials.extend(trials)
  @record(:trials_added, signature)
  @send_on(signature.at)
}

// Sends the group to the staff if its runs can be estimated, and otherwise back for another trial.
fn Group.send_on(edit self, now: Moment) {
  claim if not reach.supports(@plan.trials, @plan.runs) { @stage is :needs_trials }

  match estimate.assess(@plan.trials, @plan.runs) {
    :estimated(_) => @stage = :in_review
    :needs_trials(_) => {
      @stage = :needs_trials
      @history.push(Entry { event: :sent_back, by: none, at: now })
    }
  }
}

pub fn Group.withdraw(edit self, signature: Signature) {
  if @stage is not (:needs_trials | :in_review) { fail wrong_stage(@stage) }
  @stage = :withdrawn
  @record(:withdrawn, signature)
}

fn Group.record(edit self, event: Event, signature: Signature, note: Note? = none) {
  @history.push(Entry { event, by: signature.by, at: signature.at, note })
}

fn wrong_stage(stage: Stage) -> error.Error {
  error.conflict(
    "that can't be done while the group's stage is {stage.label()}",
    code: "wrong_stage",
  )
}
