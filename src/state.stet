// The stored data, and the rules that it follows. Rows are kept in memory, and each change is
// synced to a log on disk before its response is sent.
import json { Json }
import server/private_rows { Private }
import server/saved_state { Tx }
import server/store
import ./group { Group }
import ./plan { Trial }
import ./proposal { Proposal }
import ./round { Round }

// The role that server/members gives the administrator.
pub const admin_role = 1

// Support staff give technical verdicts, and the panel funds. Nobody holds both duties at once.
pub type Duty = support | panel
pub Duty is Json

// Drafts aren't in the indexes by round, which the staff use.
pub data ProposalIndexes {
  applicant: store.Index<Text>,
  applicant_and_round: store.Index<(Text, Text)>,
  round: store.Index<Text>,
  round_and_status: store.Index<(Text, Text)>,
}

pub ProposalIndexes is store.Indexes<Text, Private<Proposal>> {
  fn add_keys(edit self, _id: Text, stored: Private<Proposal>) {
    proposal = stored.read_for_index(@applicant_and_round)
    @applicant.add(stored.owner)
    @applicant_and_round.add((stored.owner, proposal.round_id))
    if proposal.is_draft() { return }
    @round.add(proposal.round_id)
    @round_and_status.add((proposal.round_id, proposal.status().name))
  }
}

// A proposal's owner is its applicant. Any module can find and save one, but can only look inside
// it through access.stet.
pub type State {
  pub duties: store.Table<Text, Duty> = store.Table(),  // by member id
  pub rounds: store.Table<Text, Round> = store.Table(),
  pub proposals: store.Table<Text, Private<Proposal>, store.InMemory, ProposalIndexes> =
    store.Table(),
}

pub State is store.Tables

pub const database = saved_state.Database<State>.new()

pub fn State.round_of(self, proposal: Proposal) -> Round {
  @rounds.get(proposal.round_id) else panic("a round is never removed")
}

pub State is saved_state.Stored {
  keeps_members = true

  // This runs after every change, whichever route made it. If a rule is broken, nothing is saved.
  fn rules(before: State, after: State, edit tx: Tx) {
    // A new table won't compile until it's listed here.
    State { duties, rounds, proposals } = after

    admin_appoints = tx.role >= admin_role or duties.all_changes(before.duties, (_, _, _) => false)
    kept_admin_appoints = tx.keeps_rule("only the administrator appoints staff", admin_appoints)
    proved require kept_admin_appoints

    only_admin = tx.role >= admin_role or rounds.all_changes(before.rounds, (_, was, now) => {
      was is some(old_round) and now is some(round) and round.terms() == old_round.terms()
    })

    kept_only_admin = tx.keeps_rule("only the administrator sets up a round", only_admin)
    proved require kept_only_admin

    rounds_stay = rounds.all_changes(before.rounds, (_, was, now) => {
      old_round = was else return true
      now is some(round) and (old_round.is_open or not round.is_open)
    })

    kept_rounds_stay = tx.keeps_rule("a round is never removed or reopened", rounds_stay)
    proved require kept_rounds_stay

    in_time = proposals.all_changes(before.proposals, (_, was, now) => {
      row = now else return true
      contents(row).is_draft()
        or (was is some(old_row) and not contents(old_row).is_draft())
        or (rounds.get(contents(row).round_id) is some(round) and round.is_open)
    })

    kept_in_time = tx.keeps_rule("a proposal is only submitted to an open round", in_time)
    proved require kept_in_time

    duty = before.duties.get(tx.user_id)
    only_own = proposals.all_changes(
      before.proposals,
      (_, was, now) => match (was?.owner, now?.owner) {
        (some(owner), some(new_owner)) =>
          new_owner == owner and (owner == tx.user_id or duty is not none)
        (some(owner), none) | (none, some(owner)) => owner == tx.user_id
        (none, none) => true
      },
    )

    kept_only_own = tx.keeps_rule("an applicant can change only their own proposals", only_own)
    proved require kept_only_own

    staff_approve = proposals.all_changes(before.proposals, (_, was, now) => {
      (duty == :support and now?.owner != tx.user_id)
        or every_group(was, now, (old_group, group) => {
          group.stage.approval() is none
            or (group.stage.approval() == old_group?.stage.approval()
              and group.plan.runs == old_group?.plan.runs)
        })
    })

    kept_staff_approve =
      tx.keeps_rule("only support staff approve a group, and never their own", staff_approve)
    proved require kept_staff_approve

    panel_funds = proposals.all_changes(before.proposals, (_, was, now) => {
      every_group(was, now, (old_group, group) => {
        :funded(approval) = group.stage else return true
        old_group?.stage == group.stage
          or (duty == :panel and now?.owner != tx.user_id and old_group?.stage == :passed(approval))
      })
    })

    kept_panel_funds =
      tx.keeps_rule("only the panel funds, only work that passed, and never their own", panel_funds)
    proved require kept_panel_funds

    request_is_fixed = proposals.all_changes(before.proposals, (_, was, now) => {
      old_row = was else return true
      if contents(old_row).is_draft() { return true }
      now is some(row)
        and not contents(row).is_draft()
        and contents(row).round_id == contents(old_row).round_id
        and contents(row).groups.size == contents(old_row).groups.size
        and every_group(
          was,
          now,
          (old_group, group) => old_group is some(earlier) and keeps_request(earlier, group),
        )
    })

    kept_request_is_fixed = tx.keeps_rule(
      "a submitted request stays, and so does a failure or a withdrawal",
      request_is_fixed,
    )
    proved require kept_request_is_fixed

    trials_stay = proposals.all_changes(before.proposals, (_, was, now) => {
      old_row = was else return true
      contents(old_row).is_draft() or every_group(was, now, (old_group, group) => {
        earlier = old_group else return false
        may_add = earlier.stage is :needs_trials and old_row.owner == tx.user_id
        keeps_trials(earlier.plan.trials, group.plan.trials, may_add)
      })
    })

    kept_trials_stay = tx.keeps_rule(
      "trials are only added, by the applicant, to a group that's sent back",
      trials_stay,
    )
    proved require kept_trials_stay

    applicant_revises = proposals.all_changes(before.proposals, (_, was, now) => {
      old_row = was else return true
      contents(old_row).is_draft() or every_group(was, now, (old_group, group) => {
        old_group is some(earlier) and keeps_runs(earlier, group, old_row.owner == tx.user_id)
      })
    })

    kept_applicant_revises = tx.keeps_rule(
      "only the applicant revises runs, and no approval outlasts that",
      applicant_revises,
    )
    proved require kept_applicant_revises

    staff_set_aside = proposals.all_changes(before.proposals, (_, was, now) => {
      (duty == :support and now?.owner != tx.user_id)
        or every_group(was, now, (old_group, group) => {
          group.set_aside.is_empty() or old_group?.set_aside == group.set_aside
        })
    })

    kept_staff_set_aside =
      tx.keeps_rule("only support staff set a trial aside, and never their own", staff_set_aside)
    proved require kept_staff_set_aside

    aside_for_good = proposals.all_changes(before.proposals, (_, was, now) => {
      old_row = was else return true
      contents(old_row).is_draft() or every_group(was, now, (old_group, group) => {
        old_group is some(earlier) and keeps_set_aside(earlier, group)
      })
    })

    kept_aside_for_good =
      tx.keeps_rule("a trial is set aside for good, and only before an approval", aside_for_good)
    proved require kept_aside_for_good

    is_final = proposals.all_old_rows(before.proposals, row => contents(row).decision is none)
    kept_is_final = tx.keeps_rule("a decided proposal never changes", is_final)
    proved require kept_is_final

    own_draft = proposals.all_old_rows(
      before.proposals,
      row => row.owner == tx.user_id or not contents(row).is_draft(),
    )
    kept_own_draft = tx.keeps_rule("only its applicant can change a draft", own_draft)
    proved require kept_own_draft

    // A letter says "you withdrew it", "you agreed", "support staff wrote" and "the panel chose".
    // The next three rules make those true.
    applicant_consents = proposals.all_changes(before.proposals, (_, was, now) => {
      every_group(was, now, (old_group, group) => {
        old_group?.stage == group.stage or match group.stage {
          :withdrawn => now?.owner == tx.user_id
          :passed(approval) if approval.leaner is not none =>
            now?.owner == tx.user_id and old_group?.stage == :setup_proposed(approval)
          else => true
        }
      })
    })

    kept_applicant_consents =
      tx.keeps_rule("only the applicant withdraws, or agrees to a setup", applicant_consents)
    proved require kept_applicant_consents

    staff_reject = proposals.all_changes(before.proposals, (_, was, now) => {
      (duty == :support and now?.owner != tx.user_id)
        or every_group(was, now, (old_group, group) => {
          group.stage is not :failed(_) or old_group?.stage == group.stage
        })
    })

    kept_staff_reject =
      tx.keeps_rule("only support staff reject a group, and never their own", staff_reject)
    proved require kept_staff_reject

    // A group that was funded with no decision wouldn't be in its round's total either.
    panel_decides = proposals.all_changes(before.proposals, (_, was, now) => {
      row = now else return true
      if contents(row).decision is not none { return duty == :panel and row.owner != tx.user_id }
      every_group(was, now, (old_group, group) => {
        group.stage is not :funded(_) | :not_funded(_, _) or old_group?.stage == group.stage
      })
    })

    kept_panel_decides =
      tx.keeps_rule("only the panel decides, all at once, and never their own", panel_decides)
    proved require kept_panel_decides

    // A Round can't hold a total that's over what it has available. A row can always be read as its
    // owner, but the proof of a total can't follow the `panic` in `contents`, so this reads it
    // here.
    awards_add_up = proposals.totals_match(
      before.proposals,
      key: row => row.read(private_rows.read_as(row.owner))?.round_id else "",
      amount: row => row.read(private_rows.read_as(row.owner))?.awarded_hours() else 0,
      totals: rounds,
      totals_before: before.rounds,
      total: round => round.awarded_hours,
    )
    kept_awards_add_up =
      tx.keeps_rule("a round's awarded hours are the sum of its awards", awards_add_up)
    proved require kept_awards_add_up
  }
}

// Only the rules may call this, which a claim in main.stet sees to.
fn contents(stored: Private<Proposal>) -> read Proposal {
  stored.read(private_rows.read_as(stored.owner)) else panic("that's its owner")
}

fn keeps_request(earlier: Group, group: Group) -> Bool {
  group.plan.runs == earlier.plan.runs
    and group.plan.requested_hours == earlier.plan.requested_hours
    and (earlier.stage is not :failed(_) | :withdrawn or group.stage == earlier.stage)
}

fn keeps_trials(earlier: [Trial], trials: [Trial], may_add: Bool) -> Bool {
  // These spare the rule's proof from comparing floats.
  claim if identical(trials, earlier) { result }
  claim if may_add and identical(trials.first_items(earlier.size), earlier) { result }

  if may_add { trials.first_items(earlier.size) == earlier } else { trials == earlier }
}

fn keeps_runs(earlier: Group, group: Group, may_revise: Bool) -> Bool {
  group.revised == earlier.revised
    or (may_revise
      and earlier.stage.is_under_review()
      and group.stage is :needs_trials | :in_review)
}

fn keeps_set_aside(earlier: Group, group: Group) -> Bool {
  group.set_aside == earlier.set_aside
    or (earlier.stage is :needs_trials | :in_review
      and group.stage is :needs_trials | :in_review
      and group.set_aside.first_items(earlier.set_aside.size) == earlier.set_aside)
}

// Tests each group that a proposal has now, beside the same group as it was.
fn every_group(
  was: Private<Proposal>?,
  now: Private<Proposal>?,
  rule: fn(Group?, Group) -> Bool,
) -> Bool {
  stored = now else return true
  old_groups = if was is some(old_row) { contents(old_row).groups } else { [] }
  for at, group in contents(stored).groups {
    if not rule(old_groups.get(at), group) { return false }
  }

  true
}
