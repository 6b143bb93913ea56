// Accounts for the gap between the hours that a group requested and those that it was awarded.
import ./group { Approval, Group, Setup }
import ./set_aside { SetAside }
import ./units { Hours, Note }

pub type Cause =
  | trials_set_aside(List<SetAside>)
  | benchmarks(estimated_hours: Hours)
  | leaner_setup(Setup)
  | failed_review(reason: Note)
  | withdrawn
  | not_funded(reason: Note)

// `hours` is what the cause adds to the request, so it's negative for a cut.
pub data Difference { cause: Cause, hours: Int }

pub fn differences(group: Group) -> List<Difference> {
  require group.stage.is_final()

  // No hour goes unexplained, and each explanation is true.
  claim group.plan.requested_hours + result.sum(it => it.hours) == group.awarded_hours()
  claim every difference in result { is_true(difference, group) }

  // Some differences matter even if they cost no hours.
  claim if group.stage is not :funded(_) { result.size == 1 }
  claim if group.stage is :funded(approval) and approval.leaner is not none {
    result.any(it => it.cause is :leaner_setup(_))
  }

  claim if group.stage is :funded(_) and not group.set_aside.is_empty() {
    result.any(it => it.cause is :trials_set_aside(_))
  }

  requested = Int(group.plan.requested_hours)
  match group.stage {
    :funded(approval) => differences_of_funded(group, approval)
    :not_funded(_, reason) => [Difference { cause: :not_funded(reason), hours: -requested }]
    :failed(reason) => [Difference { cause: :failed_review(reason), hours: -requested }]
    :withdrawn => [Difference { cause: :withdrawn, hours: -requested }]
    :draft | :needs_trials | :in_review | :setup_proposed(_) | :passed(_) =>
      panic("the stage is final")
  }
}

fn differences_of_funded(group: Group, approval: Approval) -> List<Difference> {
  var found = List<Difference>()
  if not group.set_aside.is_empty() {
    found.push(Difference { cause: :trials_set_aside(group.set_aside), hours: 0 })
  }

  (requested, estimated) = (Int(group.plan.requested_hours), approval.estimated_hours)
  if estimated != requested {
    found.push(Difference { cause: :benchmarks(estimated), hours: Int(estimated) - requested })
  }

  if approval.leaner is some(setup) {
    found.push(Difference { cause: :leaner_setup(setup), hours: Int(setup.hours) - estimated })
  }

  found
}

spec fn is_true(difference: Difference, group: Group) -> Bool {
  (requested, stage) = (group.plan.requested_hours, group.stage)
  match difference.cause {
    :trials_set_aside(verdicts) => verdicts == group.set_aside and difference.hours == 0
    :benchmarks(estimated) => stage is :funded(approval)
      and estimated == approval.estimated_hours
      and requested + difference.hours == estimated
    :leaner_setup(setup) => stage is :funded(approval)
      and approval.leaner == setup
      and approval.estimated_hours + difference.hours == setup.hours
    :failed_review(reason) => stage == :failed(reason)
    :withdrawn => stage is :withdrawn
    :not_funded(reason) => stage is :not_funded(_, given) and reason == given
  }
}
