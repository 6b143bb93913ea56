// The stored data, and the rules that it follows. Rows are kept in memory, and each change is
// synced to a log on disk before its response is sent.
import json { Json }
import server/private_rows { Private }
import server/saved_state { Tx }
import server/store
import ./proposal { Proposal }
import ./round { Round }

// The role that server/members gives the administrator.
pub const admin_role = 1

// Support staff give technical verdicts, and the panel funds. Nobody holds both duties at once.
pub type Duty = support | panel
pub Duty is Json

// Drafts aren't in the indexes by round, which the staff use.
pub data ProposalIndexes {
  applicant: store.Index<Text>,
  applicant_and_round: store.Index<(Text, Text)>,
  round: store.Index<Text>,
  round_and_status: store.Index<(Text, Text)>,
}

pub ProposalIndexes is store.Indexes<Text, Private<Proposal>> {
  fn add_keys(edit self, _id: Text, stored: Private<Proposal>) {
    proposal = stored.read_for_index(@applicant_and_round)
    @applicant.add(stored.owner)
    @applicant_and_round.add((stored.owner, proposal.round_id))
    if proposal.is_draft() { return }
    @round.add(proposal.round_id)
    @round_and_status.add((proposal.round_id, proposal.status().name))
  }
}

// A proposal's owner is its applicant. Any module can find and save one, but can only look inside
// it through access.stet.
pub type State {
  pub duties: store.Table<Text, Duty> = store.Table(),  // by member id
  pub rounds: store.Table<Text, Round> = store.Table(),
  pub proposals: store.Table<Text, Private<Proposal>, store.InMemory, ProposalIndexes> =
    store.Table(),
}

pub State is store.Tables

pub const database = saved_state.Database<State>.new()

pub fn State.round_of(self, proposal: Proposal) -> Round {
  @rounds.get(proposal.round_id) else panic("a round is never removed")
}

pub State is saved_state.Stored {
  keeps_members = true

  // This runs after every change, whichever route made it. If a rule is broken, nothing is saved.
  fn rules(before: State, after: State, edit tx: Tx) {
    // A new table won't compile until it's listed here.
    State { duties, rounds, proposals } = after

    admin_appoints = tx.role >= admin_role or duties.all_changes(before.duties, (_, _, _) => false)
    tx.guard_rule("only the administrator appoints staff", admin_appoints)

    only_admin = tx.role >= admin_role or rounds.all_changes(before.rounds, (_, _, _) => false)
    tx.guard_rule("only the administrator sets up a round", only_admin)

    only_own = proposals.all_old_rows(before.proposals, row => row.owner == tx.user_id)
      and proposals.all_new_values(before.proposals, row => row.owner, id => id == tx.user_id)
    tx.guard_rule("an applicant can change only their own proposals", only_own)
  }
}
