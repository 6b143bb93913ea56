// These tests break each rule in `State.rules` on purpose, in the same order. The routes never do,
// so nothing else would notice if a rule were weakened or removed.
import error
import ./group { Reason, Verdict }
import ./plan { Plan, Trials }
import ./pricing { Offer }
import ./proposal { Choices, Declined }
import ./samples { closed, dft_plan, draft, far_plan, signed, spring, trial }
import ./set_aside { SetAside }
import ./units

// Returns the name of the rule that this edit breaks, or "" if it's allowed.
fn broken_rule(before: State, user_id: Str, make_edit: fn(edit State)) -> Text {
  role = if user_id == "admin" { admin_role } else { 0 }
  var after = copy before, tx = saved_state.fake_tx(user_id, Moment.epoch(), role)
  make_edit(edit after)
  saved_state.run_rules(before, after, edit tx)
  if tx.broken_rule is some(broken) { "{broken.text()}" } else { "" }
}

// Returns the rule that it breaks for this user to replace one of Ann's proposals with the other.
// With another `id`, it's saved beside the first.
fn broken_by_saving(user_id: Str, was: Proposal, now: Proposal, id: Str = "p") -> Text {
  broken_rule(with_proposal(was), user_id, state => save(edit state, now, id))
}

// The same for Ann herself, once she has been given this duty.
fn broken_by_ann_as(duty: Duty, was: Proposal, now: Proposal, id: Str = "p") -> Text {
  var before = with_proposal(was)
  before.duties.put("ann", duty)
  broken_rule(before, "ann", state => save(edit state, now, id))
}

// A State in which Ann has this proposal, under the id "p".
fn with_proposal(proposal: Proposal) -> State {
  var state = State {}
  for (name, duty) in [("sam", Duty.support), ("pat", Duty.panel)] { state.duties.put(name, duty) }
  state.rounds.put("spring", spring)
  save(edit state, proposal)
  state
}

fn save(edit state: State, proposal: Proposal, id: Str = "p") {
  state.proposals.put(id, Private("ann", proposal))
}

// Saves the proposal as funded, and sets its round's total.
fn fund(edit state: State, total: units.Hours, margin_percent: units.MarginPercent = 0) {
  var proposal = passed()
  proposal.decide(Choices { fund: [1], margin_percent }, signed("pat")) catch _ {
    panic("it has passed")
  }

  save(edit state, proposal)
  state.rounds.put("spring", Round { ..spring, awarded_hours: total })
}

// Ann's proposal at each stage

fn drafted() -> Proposal { Proposal("spring", "ann", draft([dft_plan()])) }
fn submitted() -> Proposal { after_submitting(drafted()) }
fn passed() -> Proposal { after_verdict(submitted(), :accept) }

fn failed() -> Proposal {
  after_verdict(submitted(), :reject(Reason { reason: "No." }))
}

fn submitted_with(planned: Plan, trials: Trials) -> Proposal {
  after_submitting(Proposal("spring", "ann", draft([Plan { ..planned, trials }])))
}

fn without_trial(take proposal: Proposal, number: Int) -> Proposal {
  after_verdict(proposal, :set_aside(SetAside { trials: [number], reason: "It's mistyped." }))
}

fn after_submitting(take proposal: Proposal) -> Proposal {
  proposal.submit(signed("ann"))
  proposal
}

fn after_verdict(take proposal: Proposal, verdict: Verdict) -> Proposal {
  after_step(proposal, group => group.review(verdict, spring, signed("sam")))
}

fn after_step(take proposal: Proposal, step: fn(edit Group) fails error.Error) -> Proposal {
  proposal.change_group(1, step)
  proposal
}

test "only the administrator appoints staff" {
  expect broken_rule(State {}, "admin", state => state.duties.put("ann", :panel)) == ""
  expect broken_rule(State {}, "ann", state => state.duties.put("ann", :panel))
    == "only the administrator appoints staff"
}

test "only the administrator sets up a round" {
  expect broken_rule(State {}, "admin", state => state.rounds.put("spring", spring)) == ""
  expect broken_rule(State {}, "ann", state => state.rounds.put("spring", spring))
    == "only the administrator sets up a round"
  richer = Round { ..spring, available_hours: 9000 }
  expect broken_rule(with_proposal(passed()), "pat", state => state.rounds.put("spring", richer))
    == "only the administrator sets up a round"
}

test "a round is never removed or reopened" {
  var before = with_proposal(drafted())
  rule = "a round is never removed or reopened"
  expect broken_rule(before, "admin", state => state.rounds.put("spring", closed)) == ""
  expect broken_rule(before, "admin", state => state.rounds.remove("spring")) == rule

  before.rounds.put("spring", closed)
  expect broken_rule(before, "admin", state => state.rounds.put("spring", spring)) == rule
}

test "an applicant can change only their own proposals" {
  (before, rule) = (with_proposal(drafted()), "an applicant can change only their own proposals")
  expect broken_rule(before, "ann", state => state.proposals.remove("p")) == ""
  expect broken_rule(before, "bo", state => state.proposals.remove("p")) == rule
  expect broken_rule(before, "bo", state => state.proposals.put("p", Private("bo", drafted())))
    == rule
  expect broken_by_saving("bo", drafted(), drafted(), id: "new") == rule
}

test "only its applicant can change a draft" {
  (staff, rule) = (each("sam", "pat"), "only its applicant can change a draft")
  for changed in [Proposal("spring", "ann", draft([far_plan()])), submitted()] {
    expect broken_by_saving("ann", drafted(), changed) == ""
    expect broken_by_saving(staff, drafted(), changed) == rule
  }
}

test "a proposal is only submitted to an open round" {
  var before = with_proposal(drafted())
  before.rounds.put("spring", closed)
  expect broken_rule(before, "ann", state => save(edit state, submitted(), each("p", "new")))
    == "a proposal is only submitted to an open round"

  save(edit before, submitted())
  expect broken_rule(before, "sam", state => save(edit state, passed())) == ""
}

test "a submitted request stays, and so does a failure or a withdrawal" {
  rule = "a submitted request stays, and so does a failure or a withdrawal"
  expect broken_rule(with_proposal(failed()), "ann", state => state.proposals.remove("p")) == rule
  for reset in [drafted(), submitted()] { expect broken_by_saving("ann", failed(), reset) == rule }

  other = submitted_with(far_plan(), far_plan().trials)
  expect broken_by_saving("ann", submitted(), other) == rule
}

test "a submitted proposal can't move to another round, nor a withdrawn group come back" {
  rule = "a submitted request stays, and so does a failure or a withdrawal"
  moved = after_submitting(Proposal("autumn", "ann", draft([dft_plan()])))
  expect broken_by_saving("ann", submitted(), moved) == rule

  withdrawn = after_step(submitted(), group => group.withdraw(signed("ann")))
  expect broken_by_saving("ann", withdrawn, submitted()) == rule
}

test "a decided proposal never changes" {
  var before = with_proposal(passed())
  fund(edit before, 1920)
  expect broken_rule(before, "ann", state => {
    save(edit state, passed())
    state.rounds.put("spring", spring)
  }) == "a decided proposal never changes"
}

test "trials are only added, by the applicant, to a group that's sent back" {
  rule = "trials are only added, by the applicant, to a group that's sent back"
  (trials, extra) = (far_plan().trials, trial(1000, 64))
  (sent_back, added) =
    (submitted_with(far_plan(), trials), submitted_with(far_plan(), trials + [extra]))
  expect broken_by_saving("ann", sent_back, added) == ""
  expect broken_by_saving("sam", sent_back, added) == rule
  expect broken_by_saving("ann", submitted(), submitted_with(dft_plan(), trials + [extra])) == rule

  var faster = copy trials
  faster[2].seconds = 1.0
  for forged in [faster, faster + [extra], copy trials[..2], trials.reversed()] {
    expect broken_by_saving("ann", sent_back, submitted_with(far_plan(), forged)) == rule
  }
}

test "only the applicant revises runs, and no approval outlasts that" {
  rule = "only the applicant revises runs, and no approval outlasts that"
  wanted = samples.revision_to([samples.kept(1, 100, 64)])
  revised = after_step(submitted(), group => group.revise(wanted, signed("ann")))
  for (was, now) in [(submitted(), revised), (revised, submitted())] {
    expect broken_by_saving("ann", was, now) == ""
    for staff in ["sam", "pat"] { expect broken_by_saving(staff, was, now) == rule }
  }

  expect broken_by_saving("ann", passed(), revised) == rule
}

test "only the applicant withdraws, or agrees to a setup" {
  rule = "only the applicant withdraws, or agrees to a setup"
  offer = Offer { processors: [32], reason: "Wasteful." }
  offered = after_verdict(submitted(), :propose_setup(offer))
  agreed = after_step(offered, group => group.agree_to_setup(signed("ann")))
  withdrawn = after_step(offered, group => group.withdraw(signed("ann")))
  for answered in [agreed, withdrawn] {
    expect broken_by_saving("ann", offered, answered) == ""
    for staff in ["sam", "pat"] { expect broken_by_saving(staff, offered, answered) == rule }
  }

  expect broken_by_saving("sam", submitted(), agreed) == rule
}

test "only support staff approve a group, and never their own" {
  rule = "only support staff approve a group, and never their own"
  expect broken_by_saving("sam", submitted(), passed()) == ""
  expect broken_by_saving("pat", submitted(), passed()) == rule
  expect broken_by_saving("ann", submitted(), passed(), id: "new") == rule
  expect broken_by_ann_as(:support, submitted(), passed()) == rule
}

test "only support staff reject a group, and never their own" {
  rule = "only support staff reject a group, and never their own"
  expect broken_by_saving("sam", submitted(), failed()) == ""
  expect broken_by_saving(each("ann", "pat"), submitted(), failed()) == rule
  expect broken_by_ann_as(:support, submitted(), failed()) == rule
}

test "only support staff set a trial aside, and never their own" {
  (corrected, rule) =
    (without_trial(submitted(), 3), "only support staff set a trial aside, and never their own")
  expect broken_by_saving("sam", submitted(), corrected) == ""
  expect broken_by_saving(each("ann", "pat"), submitted(), corrected) == rule
  expect broken_by_ann_as(:support, submitted(), corrected, id: each("p", "new")) == rule
}

test "a trial is set aside for good, and only before an approval" {
  (corrected, rule) =
    (without_trial(submitted(), 3), "a trial is set aside for good, and only before an approval")
  expect broken_by_saving("sam", corrected, without_trial(corrected, 1)) == ""
  expect broken_by_saving(each("ann", "sam"), corrected, submitted()) == rule
  expect broken_by_saving("sam", corrected, without_trial(submitted(), 1)) == rule

  accepted = after_verdict(corrected, :accept)
  expect broken_by_saving("sam", passed(), corrected) == rule
  expect broken_by_saving("sam", submitted(), accepted) == rule
}

test "only the panel funds, only work that passed, and never their own" {
  var before = with_proposal(passed())
  rule = "only the panel funds, only work that passed, and never their own"
  expect broken_rule(before, "pat", state => fund(edit state, 1920)) == ""
  expect broken_rule(before, "sam", state => fund(edit state, 1920)) == rule
  expect broken_rule(
    with_proposal(submitted()),
    each("sam", "pat"),
    state => fund(edit state, 1920),
  ) != ""

  before.duties.put("ann", :panel)
  expect broken_rule(before, "ann", state => fund(edit state, 1920)) == rule
}

test "only the panel decides, all at once, and never their own" {
  rule = "only the panel decides, all at once, and never their own"
  var declined = passed()
  declined.decide(Choices { decline: [Declined { group: 1, reason: "No." }] }, signed("pat"))
  expect broken_by_saving("pat", passed(), declined) == ""
  expect broken_by_saving(each("ann", "sam"), passed(), declined) == rule
  expect broken_by_ann_as(:panel, passed(), declined) == rule

  for early in [
    after_step(passed(), group => group.fund(signed("pat"))),
    after_step(passed(), group => group.leave_unfunded("No.", signed("pat"))),
  ] {
    expect broken_by_saving("pat", passed(), early) == rule
  }
}

test "a round's awarded hours are the sum of its awards" {
  expect broken_rule(with_proposal(passed()), "pat", state => fund(edit state, each(0, 1919, 1921)))
    == "a round's awarded hours are the sum of its awards"
}

test "a margin is counted in its round, and can't be added after the decision" {
  var before = with_proposal(passed())
  expect broken_rule(before, "pat", state => fund(edit state, 2112, margin_percent: 10)) == ""
  expect broken_rule(before, "pat", state => fund(edit state, 1920, margin_percent: 10))
    == "a round's awarded hours are the sum of its awards"

  fund(edit before, 1920)
  expect broken_rule(
    before,
    each("ann", "sam", "pat"),
    state => fund(edit state, 2112, margin_percent: 10),
  ) == "a decided proposal never changes"
}
