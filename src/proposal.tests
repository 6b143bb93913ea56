import ./group { Reason }
import ./pricing { Offer }
import ./samples { dft_plan, draft, signed, spring }

// Groups 1 and 2 have passed, for 1,920 and 960 hours. Group 3 has failed, and 4 is withdrawn.
fn reviewed() -> Proposal {
  var proposal = Proposal("spring", "ann", draft(List.filled(4, dft_plan())))
  proposal.submit(signed("ann"))
  proposal.change_group(1, group => group.review(:accept, spring, signed("sam")))
  proposal.change_group(2, group => {
    group.review(
      :propose_setup(Offer { processors: [32], reason: "Wasteful." }),
      spring,
      signed("sam"),
    )
    group.agree_to_setup(signed("ann"))
  })

  proposal.change_group(
    3,
    group => group.review(:reject(Reason { reason: "No." }), spring, signed("sam")),
  )
  proposal.change_group(4, group => group.withdraw(signed("ann")))
  proposal
}

fn choices(fund: List<GroupNumber>, decline: [GroupNumber]) -> Choices {
  Choices { fund, decline: decline.map(group => Declined { group, reason: "Less novel." }) }
}

// Returns the code that the choices are refused with, or else the hours that they award.
fn outcome(take proposal: Proposal, chosen: Choices) -> Text {
  proposal.decide(chosen, signed("pat")) catch e { return e.client_code() }
  "{proposal.awarded_hours()}"
}

test "the panel funds each group that passed in full, or not at all" {
  expect outcome(reviewed(), choices([2, 1], [])) == "2880"
  expect outcome(reviewed(), choices([2], [1])) == "960"
  expect outcome(reviewed(), choices([], [1, 2])) == "0"
}

test "a margin leaves each group as it would be without one" (margin_percent: MarginPercent) {
  chosen = each(choices([1, 2], []), choices([2], [1]), choices([], [1, 2]))
  var plain = reviewed(), with_margin = reviewed()
  plain.decide(chosen, signed("pat"))
  with_margin.decide(Choices { ..chosen, margin_percent }, signed("pat"))
  expect with_margin.groups == plain.groups
}

test "a margin adds nothing to a decision that funds no group" {
  expect outcome(reviewed(), Choices { ..choices([], [1, 2]), margin_percent: 50 }) == "0"
}

test "each group gets the panel's own choice and reason, in whatever order they're named" {
  var mixed = reviewed()
  mixed.decide(choices([2], [1]), signed("pat"))
  expect mixed.groups.map(it => "{it.stage.label()}")
    == ["not_funded", "funded", "failed", "withdrawn"]

  var declined = reviewed()
  decline: List<Declined> = [
    Declined { group: 2, reason: "Routine." },
    Declined { group: 1, reason: "Costly." },
  ]
  declined.decide(Choices { decline }, signed("pat"))
  expect declined.groups[0].stage is :not_funded(_, "Costly.")
  expect declined.groups[1].stage is :not_funded(_, "Routine.")
}

test "the panel can't fund a group that failed or was withdrawn" {
  expect outcome(reviewed(), choices([1, 2, each(3, 4)], [])) == "not_passed"
  expect outcome(reviewed(), choices([1, 2, 5], [])) == "no_such_group"
}

test "the panel has to decide each group that passed exactly once" {
  expect outcome(reviewed(), choices([1], [])) == "undecided_group"
  expect outcome(reviewed(), choices([1, 1, 2], [])) == "repeated_group"
  expect outcome(reviewed(), choices([1, 2], [2])) == "repeated_group"
}

test "the panel decides once, and only after the technical review" {
  var early = Proposal("spring", "ann", draft([dft_plan()]))
  expect outcome(early, choices([], [])) == "wrong_status"
  early.submit(signed("ann"))
  expect outcome(early, choices([1], [])) == "wrong_status"

  var decided = reviewed()
  decided.decide(choices([1], [2]), signed("pat"))
  expect outcome(decided, choices([2], [])) == "wrong_status"
  expect decided.change_group(
    each(1, 2),
    group => group.withdraw(signed("ann")),
  ) fails error.Error { status: 409, .. }
}
