// Accounts for the gap between the hours that a group requested and those that it was awarded.
import ./approval { Approval, Setup }
import ./group { Group }
import ./revision { Revised }
import ./set_aside { SetAside }
import ./units { Hours, MarginPercent, Note }

pub type Cause =
  | trials_set_aside(List<SetAside>)
  | benchmarks(estimated_hours: Hours)
  | revised(Revised, estimated_hours: Hours, is_from_request: Bool)
  | leaner_setup(Setup)
  | margin(MarginPercent)
  | failed_review(reason: Note)
  | withdrawn
  | not_funded(reason: Note)

// `hours` is what the cause adds to the request, so it's negative for a cut.
pub data Difference { cause: Cause, hours: Int }

pub fn differences(group: Group, margin_percent: MarginPercent) -> List<Difference> {
  require group.stage.is_final()

  // No hour goes unexplained, and each explanation is true.
  claim group.plan.requested_hours + result.sum(it => it.hours)
    == group.awarded_hours(margin_percent)
  claim every difference in result { is_true(difference, group, margin_percent) }

  // Some differences matter even if they cost no hours.
  claim if group.stage is not :funded(_) { result.size == 1 }
  claim if group.stage is :funded(approval) and approval.leaner is not none {
    result.any(it => it.cause is :leaner_setup(_))
  }

  claim if group.stage is :funded(_) and not group.set_aside.is_empty() {
    result.any(it => it.cause is :trials_set_aside(_))
  }

  claim if group.stage is :funded(_) and group.revised is not none {
    result.any(it => it.cause is :revised(_, _, _))
  }

  requested = Int(group.plan.requested_hours)
  match group.stage {
    :funded(approval) => differences_of_funded(group, approval, margin_percent)
    :not_funded(_, reason) => [Difference { cause: :not_funded(reason), hours: -requested }]
    :failed(reason) => [Difference { cause: :failed_review(reason), hours: -requested }]
    :withdrawn => [Difference { cause: :withdrawn, hours: -requested }]
    :draft | :needs_trials | :in_review | :setup_proposed(_) | :passed(_) =>
      panic("the stage is final")
  }
}

fn differences_of_funded(
  group: Group,
  approval: Approval,
  margin_percent: MarginPercent,
) -> List<Difference> {
  var found = List<Difference>()
  if not group.set_aside.is_empty() {
    found.push(Difference { cause: :trials_set_aside(group.set_aside), hours: 0 })
  }

  (requested, estimated) = (Int(group.plan.requested_hours), approval.estimated_hours)
  submitted = if group.revised is none { some(estimated) } else { approval.submitted_hours }
  if submitted is some(hours) and hours != requested {
    found.push(Difference { cause: :benchmarks(hours), hours: Int(hours) - requested })
  }

  if group.revised is some(revised) {
    found.push(Difference {
      cause: :revised(revised, estimated, submitted is none),
      hours: Int(estimated) - (submitted else group.plan.requested_hours),
    })
  }

  if approval.leaner is some(setup) {
    found.push(Difference { cause: :leaner_setup(setup), hours: Int(setup.hours) - estimated })
  }

  margin = approval.margin_hours(margin_percent)
  if margin > 0 {
    found.push(Difference { cause: :margin(margin_percent), hours: margin })
  }

  found
}

spec fn is_true(difference: Difference, group: Group, margin_percent: MarginPercent) -> Bool {
  (requested, stage) = (group.plan.requested_hours, group.stage)
  match difference.cause {
    :trials_set_aside(verdicts) => verdicts == group.set_aside and difference.hours == 0
    :benchmarks(estimated) => stage is :funded(approval)
      and (if group.revised is none {
        estimated == approval.estimated_hours
      } else {
        approval.submitted_hours == estimated
      })
      and requested + difference.hours == estimated
    :revised(revised, estimated, is_from_request) => stage is :funded(approval)
      and group.revised == revised
      and estimated == approval.estimated_hours
      and is_from_request == (approval.submitted_hours is none)
      and (approval.submitted_hours else requested) + difference.hours == estimated
    :leaner_setup(setup) => stage is :funded(approval)
      and approval.leaner == setup
      and approval.estimated_hours + difference.hours == setup.hours
    :margin(percent) => stage is :funded(approval)
      and percent == margin_percent
      and difference.hours == approval.margin_hours(percent)
    :failed_review(reason) => stage == :failed(reason)
    :withdrawn => stage is :withdrawn
    :not_funded(reason) => stage is :not_funded(_, given) and reason == given
  }
}
