// Where a group stands, from its draft to the panel's decision.
import ./approval { Approval }
import ./units { Note }

pub type Stage =
  | draft
  | needs_trials
  | in_review
  | setup_proposed(Approval)  // It passes if the applicant agrees.
  | passed(Approval)
  | failed(reason: Note)
  | withdrawn
  | funded(Approval)
  | not_funded(Approval, reason: Note)

pub fn Stage.is_under_review(self) -> Bool {
  self is :needs_trials | :in_review | :setup_proposed(_)
}

pub fn Stage.is_final(self) -> Bool {
  self is :failed(_) | :withdrawn | :funded(_) | :not_funded(_, _)
}

pub fn Stage.approval(self) -> Approval? {
  // The rules on approvals all go through this, so one that it missed would escape them.
  claim if self is :passed(approval) | :funded(approval) { result == approval }

  match self {
    :setup_proposed(approval) | :passed(approval) | :funded(approval) | :not_funded(approval, _) =>
      approval
    :draft | :needs_trials | :in_review | :failed(_) | :withdrawn => none
  }
}

pub table Stage.label(self) -> Literal {
  :draft             => "draft"
  :needs_trials      => "needs_trials"
  :in_review         => "in_review"
  :setup_proposed(_) => "setup_proposed"
  :passed(_)         => "passed"
  :failed(_)         => "failed"
  :withdrawn         => "withdrawn"
  :funded(_)         => "funded"
  :not_funded(_, _)  => "not_funded"
}
