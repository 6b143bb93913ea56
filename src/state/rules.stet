// The rules that every change to the stored data has to pass. If it breaks several, the log names
// the first.
//
// Each rule ends in the same two lines. `tx.keeps_rule` checks it as the server runs, and
// `proved require` has the prover show that no route can break it. A `proved require` never runs,
// so the call can't go inside one, and its result needs a `kept_` name.
part of state

// What the administrator alone may do.
fn keep_admin_rules(before: State, after: State, edit tx: Tx) {
  is_admin = tx.role >= admin_role
  admin_appoints = is_admin or after.duties.all_changes(before.duties, (_, _, _) => false)
  kept_admin_appoints = tx.keeps_rule("only the administrator appoints staff", admin_appoints)
  proved require kept_admin_appoints

  only_admin = is_admin or after.rounds.all_changes(before.rounds, (_, was, now) => {
    was is some(old_round) and now is some(round) and round.terms() == old_round.terms()
  })

  kept_only_admin = tx.keeps_rule("only the administrator sets up a round", only_admin)
  proved require kept_only_admin

  rounds_stay = after.rounds.all_changes(before.rounds, (_, was, now) => {
    old_round = was else return true
    now is some(round) and (old_round.is_open or not round.is_open)
  })

  kept_rounds_stay = tx.keeps_rule("a round is never removed or reopened", rounds_stay)
  proved require kept_rounds_stay
}

// Who may change a proposal at all, and what's fixed once it's submitted or decided.
fn keep_proposal_rules(before: State, after: State, edit tx: Tx) {
  duty = before.duties.get(tx.user_id)
  only_own = after.proposals.all_changes(
    before.proposals,
    (_, was, now) => match (was?.owner, now?.owner) {
      (some(owner), some(new_owner)) =>
        new_owner == owner and (owner == tx.user_id or duty is not none)
      (some(owner), none) | (none, some(owner)) => owner == tx.user_id
      (none, none) => true
    },
  )

  kept_only_own = tx.keeps_rule("an applicant can change only their own proposals", only_own)
  proved require kept_only_own

  own_draft = after.proposals.all_old_rows(
    before.proposals,
    row => row.owner == tx.user_id or not contents(row).is_draft(),
  )
  kept_own_draft = tx.keeps_rule("only its applicant can change a draft", own_draft)
  proved require kept_own_draft

  in_time = after.proposals.all_changes(before.proposals, (_, was, now) => {
    row = now else return true
    contents(row).is_draft()
      or is_submitted(was)
      or (after.rounds.get(contents(row).round_id) is some(round) and round.is_open)
  })

  kept_in_time = tx.keeps_rule("a proposal is only submitted to an open round", in_time)
  proved require kept_in_time

  request_is_fixed = after.proposals.all_changes(before.proposals, (_, was, now) => {
    old_row = was else return true
    if contents(old_row).is_draft() { return true }
    now is some(row)
      and not contents(row).is_draft()
      and contents(row).round_id == contents(old_row).round_id
      and contents(row).groups.size == contents(old_row).groups.size
      and every_group(
        was,
        now,
        (old_group, group) => old_group is some(earlier) and keeps_request(earlier, group),
      )
  })

  kept_request_is_fixed = tx.keeps_rule(
    "a submitted request stays, and so does a failure or a withdrawal",
    request_is_fixed,
  )
  proved require kept_request_is_fixed

  is_final = after.proposals.all_old_rows(before.proposals, row => contents(row).decision is none)
  kept_is_final = tx.keeps_rule("a decided proposal never changes", is_final)
  proved require kept_is_final
}

fn keeps_request(earlier: Group, group: Group) -> Bool {
  group.plan.runs == earlier.plan.runs
    and group.plan.requested_hours == earlier.plan.requested_hours
    and (earlier.stage is not :failed(_) | :withdrawn or group.stage == earlier.stage)
}

// The steps of a group that are for its applicant alone.
fn keep_applicant_rules(before: State, after: State, edit tx: Tx) {
  trials_stay = after.proposals.all_changes(before.proposals, (_, was, now) => {
    every_submitted_group(was, now, (earlier, group) => {
      may_add = earlier.stage is :needs_trials and was?.owner == tx.user_id
      keeps_trials(earlier.plan.trials, group.plan.trials, may_add)
    })
  })

  kept_trials_stay = tx.keeps_rule(
    "trials are only added, by the applicant, to a group that's sent back",
    trials_stay,
  )
  proved require kept_trials_stay

  applicant_revises = after.proposals.all_changes(before.proposals, (_, was, now) => {
    may_revise = was?.owner == tx.user_id
    every_submitted_group(was, now, (earlier, group) => keeps_runs(earlier, group, may_revise))
  })

  kept_applicant_revises = tx.keeps_rule(
    "only the applicant revises runs, and no approval outlasts that",
    applicant_revises,
  )
  proved require kept_applicant_revises

  // This makes a letter's "you withdrew it" and "you agreed" true.
  applicant_consents = after.proposals.all_changes(before.proposals, (_, was, now) => {
    every_group(was, now, (old_group, group) => {
      old_group?.stage == group.stage or match group.stage {
        :withdrawn => now?.owner == tx.user_id
        :passed(approval) if approval.leaner is not none =>
          now?.owner == tx.user_id and old_group?.stage == :setup_proposed(approval)
        else => true
      }
    })
  })

  kept_applicant_consents =
    tx.keeps_rule("only the applicant withdraws, or agrees to a setup", applicant_consents)
  proved require kept_applicant_consents
}

fn keeps_trials(earlier: [Trial], trials: [Trial], may_add: Bool) -> Bool {
  // These spare the rule's proof from comparing floats.
  claim if identical(trials, earlier) { result }
  claim if may_add and identical(trials.first_items(earlier.size), earlier) { result }

  if may_add { trials.first_items(earlier.size) == earlier } else { trials == earlier }
}

fn keeps_runs(earlier: Group, group: Group, may_revise: Bool) -> Bool {
  group.revised == earlier.revised
    or (may_revise
      and earlier.stage.is_under_review()
      and group.stage is :needs_trials | :in_review)
}

// The verdicts that are for support staff alone.
fn keep_support_rules(before: State, after: State, edit tx: Tx) {
  staff_approve = needs_support_unless(before, after, tx, (old_group, group) => {
    group.stage.approval() is none
      or (group.stage.approval() == old_group?.stage.approval()
        and group.plan.runs == old_group?.plan.runs)
  })

  kept_staff_approve =
    tx.keeps_rule("only support staff approve a group, and never their own", staff_approve)
  proved require kept_staff_approve

  // This makes a letter's "support staff wrote" true.
  staff_reject = needs_support_unless(before, after, tx, (old_group, group) => {
    group.stage is not :failed(_) or old_group?.stage == group.stage
  })

  kept_staff_reject =
    tx.keeps_rule("only support staff reject a group, and never their own", staff_reject)
  proved require kept_staff_reject

  staff_set_aside = needs_support_unless(before, after, tx, (old_group, group) => {
    group.set_aside.is_empty() or old_group?.set_aside == group.set_aside
  })

  kept_staff_set_aside =
    tx.keeps_rule("only support staff set a trial aside, and never their own", staff_set_aside)
  proved require kept_staff_set_aside

  aside_for_good = after.proposals.all_changes(before.proposals, (_, was, now) => {
    every_submitted_group(was, now, (earlier, group) => keeps_set_aside(earlier, group))
  })

  kept_aside_for_good =
    tx.keeps_rule("a trial is set aside for good, and only before an approval", aside_for_good)
  proved require kept_aside_for_good
}

// Unless each of its groups passes this test, a changed proposal has to have been changed by
// support staff, and can't be their own.
fn needs_support_unless(
  before: State,
  after: State,
  tx: Tx,
  has_no_new_verdict: fn(Group?, Group) -> Bool,
) -> Bool {
  is_support = before.duties.get(tx.user_id) == :support
  after.proposals.all_changes(before.proposals, (_, was, now) => {
    (is_support and now?.owner != tx.user_id) or every_group(was, now, has_no_new_verdict)
  })
}

fn keeps_set_aside(earlier: Group, group: Group) -> Bool {
  group.set_aside == earlier.set_aside
    or (earlier.stage is :needs_trials | :in_review
      and group.stage is :needs_trials | :in_review
      and group.set_aside.first_items(earlier.set_aside.size) == earlier.set_aside)
}

// The decisions that are for the panel alone.
fn keep_panel_rules(before: State, after: State, edit tx: Tx) {
  is_panel = before.duties.get(tx.user_id) == :panel
  panel_funds = after.proposals.all_changes(before.proposals, (_, was, now) => {
    every_group(was, now, (old_group, group) => {
      :funded(approval) = group.stage else return true
      old_group?.stage == group.stage
        or (is_panel and now?.owner != tx.user_id and old_group?.stage == :passed(approval))
    })
  })

  kept_panel_funds =
    tx.keeps_rule("only the panel funds, only work that passed, and never their own", panel_funds)
  proved require kept_panel_funds

  // This makes a letter's "the panel chose" true. A group that was funded with no decision wouldn't
  // be in its round's total either.
  panel_decides = after.proposals.all_changes(before.proposals, (_, was, now) => {
    row = now else return true
    if contents(row).decision is not none { return is_panel and row.owner != tx.user_id }
    every_group(was, now, (old_group, group) => {
      group.stage is not :funded(_) | :not_funded(_, _) or old_group?.stage == group.stage
    })
  })

  kept_panel_decides =
    tx.keeps_rule("only the panel decides, all at once, and never their own", panel_decides)
  proved require kept_panel_decides
}

// Only the rules may call this, which a claim in main.stet sees to.
fn contents(stored: Private<Proposal>) -> read Proposal {
  stored.read(private_rows.read_as(stored.owner)) else panic("that's its owner")
}

fn is_submitted(stored: Private<Proposal>?) -> Bool {
  stored is some(row) and not contents(row).is_draft()
}

// Tests each group that a proposal has now, beside the same group as it was.
fn every_group(
  was: Private<Proposal>?,
  now: Private<Proposal>?,
  rule: fn(Group?, Group) -> Bool,
) -> Bool {
  stored = now else return true
  old_groups = if was is some(old_row) { contents(old_row).groups } else { [] }
  every at, group in contents(stored).groups { rule(old_groups.get(at), group) }
}

// Does the same for a proposal that had already been submitted, and passes any other.
fn every_submitted_group(
  was: Private<Proposal>?,
  now: Private<Proposal>?,
  rule: fn(Group, Group) -> Bool,
) -> Bool {
  old_row = was else return true
  row = now else return true
  earlier = contents(old_row)
  earlier.is_draft() or every at, group in contents(row).groups {
    at < earlier.groups.size and rule(earlier.groups[at], group)
  }
}
