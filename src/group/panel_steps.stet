// The panel's two choices for a group that has passed.
part of group

pub fn Group.fund(edit self, signature: Signature) {
  claim if old @stage is :passed(approval) {
    succeeds and @stage == :funded(approval)
  } else {
    fails
  }

  :passed(approval) = @stage else fail not_passed(@stage)
  @stage = :funded(approval)
  @record(:funded, signature)
}

pub fn Group.leave_unfunded(edit self, reason: Note, signature: Signature) {
  claim if old @stage is :passed(approval) {
    succeeds and @stage == :not_funded(approval, reason)
  } else {
    fails
  }

  :passed(approval) = @stage else fail not_passed(@stage)
  @stage = :not_funded(approval, reason)
  @record(:not_funded, signature, reason)
}

fn not_passed(stage: Stage) -> error.Error {
  error.conflict("a group that's {stage.label()} isn't the panel's to decide", code: "not_passed")
}
