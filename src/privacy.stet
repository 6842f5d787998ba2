// Proves that what a caller is told of a round's proposals or a result, even in a refusal, doesn't
// depend on any proposal that's sealed from them. Nothing calls this code.
import error
import server/http { SignedIn }
import server/private_rows { Private }
import ./access
import ./proposals
import ./results
import ./state { Proposal, ProposalKey, State }

type Reply<T> = sent(T) | refused(error.Error)

fn reply<T>(make: fn() -> T fails error.Error) -> Reply<T> {
  :sent(make() catch refusal { return :refused(refusal) })
}

// Rewrites a proposal, if it's sealed from the caller. This has its own copy of the rule, so that a
// slip in access.stet wouldn't change it too.
fn rewrite(edit state: State, caller: SignedIn<Text>, key: ProposalKey, other: Proposal) {
  stored = state.proposals.get(key) else return
  round = state.rounds.get(key.0) else return
  is_reviewing = round.stage is :reviewing and round.reviewers.any(it => it.id == caller.id)
  is_judge = caller.role >= access.curator_role or is_reviewing
  if stored.owner != caller.id and (round.stage is :open or not is_judge) {
    state.proposals.put(key, Private(stored.owner, other))
  }
}

pub fn sealed_in_show(
  edit state: State,
  caller: SignedIn<Text>,
  round: Str,
  id: Str,
  key: ProposalKey,
  other: Proposal,
) -> ProofOnly<Bool> fails nothing {
  claim result

  before = reply(() => proposals.shown(state, caller, round, id))
  rewrite(edit state, caller, key, other)
  after = reply(() => proposals.shown(state, caller, round, id))
  proof_only(identical(before, after))
}

pub fn sealed_in_list(
  edit state: State,
  caller: SignedIn<Text>,
  round: Str,
  key: ProposalKey,
  other: Proposal,
) -> ProofOnly<Bool> fails nothing {
  claim result

  before = proposals.listed(state, caller, round)
  spec earlier = state
  keys = state.proposals.all().under(round).keys()
  rewrite(edit state, caller, key, other)

  // The round has the same proposals as before, and each looks the same to the caller.
  later_keys = state.proposals.all().under(round).keys()
  proof same_members_sorted(keys, later_keys, (a, b) => a.1 < b.1)
  prove every id: Text {
    identical(proposals.view(earlier, caller, round, id), proposals.view(state, caller, round, id))
  }

  prove identical(
    keys.filter_map(((_, id)) => proposals.view(earlier, caller, round, id)),
    keys.filter_map(((_, id)) => proposals.view(state, caller, round, id)),
  )
  after = proposals.listed(state, caller, round)
  proof_only(identical(before, after))
}

pub fn sealed_in_result(
  edit state: State,
  caller: SignedIn<Text>,
  round: Str,
  id: Str,
  key: ProposalKey,
  other: Proposal,
) -> ProofOnly<Bool> fails nothing {
  claim result

  before = reply(() => results.result_of(state, caller, round, id))
  rewrite(edit state, caller, key, other)
  after = reply(() => results.result_of(state, caller, round, id))
  proof_only(identical(before, after))
}
