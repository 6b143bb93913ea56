// The stored data, and the rules that it follows. Rows are kept in memory, and each change is
// synced to a log on disk before its response is sent.
part state/rules

import json { Json }
import server/private_rows { Private }
import server/saved_state { Tx }
import server/store
import ./group { Group }
import ./plan { Trial }
import ./proposal { Proposal }
import ./round { Round }

// The role that server/members gives the administrator.
pub const admin_role = 1

// Support staff give technical verdicts, and the panel funds. Nobody holds both duties at once.
pub type Duty = support | panel
pub Duty is Json

// Drafts aren't in the indexes by round, which the staff use.
pub data ProposalIndexes {
  applicant: store.Index<Text>,
  applicant_and_round: store.Index<(Text, Text)>,
  round: store.Index<Text>,
  round_and_status: store.Index<(Text, Text)>,
}

pub ProposalIndexes is store.Indexes<Text, Private<Proposal>> {
  fn add_keys(edit self, _id: Text, stored: Private<Proposal>) {
    proposal = stored.read_for_index(@applicant_and_round)
    @applicant.add(stored.owner)
    @applicant_and_round.add((stored.owner, proposal.round_id))
    if proposal.is_draft() { return }
    @round.add(proposal.round_id)
    @round_and_status.add((proposal.round_id, proposal.status().name))
  }
}

// A proposal's owner is its applicant. Any module can find and save one, but can only look inside
// it through access.stet.
pub type State {
  pub duties: store.Table<Text, Duty> = store.Table(),  // by member id
  pub rounds: store.Table<Text, Round> = store.Table(),
  pub proposals: store.Table<Text, Private<Proposal>, store.InMemory, ProposalIndexes> =
    store.Table(),
}

pub State is store.Tables

pub const database = saved_state.Database<State>.new()

pub fn State.round_of(self, proposal: Proposal) -> Round {
  @rounds.get(proposal.round_id) else panic("a round is never removed")
}

pub State is saved_state.Stored {
  keeps_members = true

  // This runs after every change, whichever route made it. If a rule is broken, nothing is saved.
  fn rules(before: State, after: State, edit tx: Tx) {
    // A new table won't compile until it's listed here, as a reminder to give it rules.
    State { duties: _, rounds: _, proposals: _ } = after

    keep_admin_rules(before, after, edit tx)
    keep_proposal_rules(before, after, edit tx)
    keep_applicant_rules(before, after, edit tx)
    keep_support_rules(before, after, edit tx)
    keep_panel_rules(before, after, edit tx)

    // One rule has to stay here. With no `proved require` of its own, this function would have to
    // prove the others for any change at all, and couldn't leave them to each route.
    //
    // A Round can't hold a total that's over what it has available. A row can always be read as its
    // owner, but the proof of a total can't follow the `panic` in `contents`, so it's read here.
    awards_add_up = after.proposals.totals_match(
      before.proposals,
      key: row => row.read(private_rows.read_as(row.owner))?.round_id else "",
      amount: row => row.read(private_rows.read_as(row.owner))?.awarded_hours() else 0,
      totals: after.rounds,
      totals_before: before.rounds,
      total: round => round.awarded_hours,
    )
    kept_awards_add_up =
      tx.keeps_rule("a round's awarded hours are the sum of its awards", awards_add_up)
    proved require kept_awards_add_up
  }
}
