// The voting rules: all that a replica remembers and checks before it signs a vote.
import ./block { Block, BlockId, ReplicaId, Vote, genesis_id }
import ./notary { Notary }

pub type Voter {
  pub readonly id: ReplicaId,
  pub readonly last_vote: BlockId = genesis_id,
  pub readonly lock: BlockId = genesis_id,
}
  // A lock only ever moves to a later round.
  claim every method { @lock == old @lock or @lock.round > (old @lock).round }

// A voter knows nothing of commits, so its replica finds `ruled_out` without asking it.
pub table Refusal | reason: Str {
  malformed       | "it isn't well formed"
  already_voted   | "it has already voted in that round"
  locked          | "the certificate is no newer than its lock"
  ruled_out       | "a commit has ruled out that branch"
}

pub fn Voter.new(id: ReplicaId) -> Voter { Voter { id } }

// Why this voter won't vote for a block, if it won't.
pub fn Voter.refusal(self, block: Block, parent: Block, notary: Notary) -> Refusal? {
  claim notary.committee.rules.lock or result != :locked

  if not (notary.is_well_formed(block)
      and notary.is_genuine(parent)
      and block.parent() == parent.id) {
    return :malformed
  }

  if block.round() <= @last_vote.round { return :already_voted }
  if notary.committee.rules.lock and @is_locked_against(block) { return :locked }
  none
}

// A block further up the locked branch has a newer certificate too, so there's no need to walk.
pub fn Voter.is_locked_against(self, block: Block) -> Bool {
  block.parent() != @lock and block.parent().round <= @lock.round
}

// A certified block makes two certificates in a row with its parent's, which locks that parent.
pub fn Voter.lock_parent_of(edit self, certified: Block) {
  if certified.parent().round > @lock.round { @lock = certified.parent() }
}

pub fn Voter.vote(edit self, block: Block, parent: Block, edit notary: Notary) fails Refusal {
  require notary.committee.has(@id)

  // Each vote is for a later round than the one before.
  claim if succeeds {
    block.round() > (old @last_vote).round and @last_vote == block.id
  }

  // A vote is for a child of the locked block, or else for a block with a newer certificate.
  claim if succeeds and notary.committee.rules.lock {
    block.parent() == old @lock or block.parent().round > (old @lock).round
  }

  claim if (old self).agrees_with(old notary) { @agrees_with(notary) }
  claim notary.grew_from(old notary) and notary.has_same_votes_except(@id, old notary)

  // It votes unless it has a reason not to, and then nothing changes.
  claim succeeds == ((old self).refusal(block, parent, old notary) is none)
  claim if succeeds { notary.is_signed(@id, block.id) }
  claim if fails { self == old self and identical(notary, old notary) }

  if @refusal(block, parent, notary) is some(refusal) { fail refusal }
  @lock_parent_of(parent)
  @last_vote = block.id
  notary.sign(Vote { voter: @id, block: block.id })
}

// The voting rules again, this time as facts about everything that a replica has ever signed.
pub spec fn has_voted_honestly(voter: Int, notary: Notary) -> Bool {
  votes_on_certificates(voter, notary)
    and votes_once_a_round(voter, notary)
    and if notary.committee.rules.lock { respects_locks(voter, notary) }
}

spec fn votes_on_certificates(voter: Int, notary: Notary) -> Bool {
  every block: BlockId {
    if notary.has_voted(voter, block) {
      notary.knows(block)
        and notary.knows(notary.parent_of(block))
        and notary.is_certified(notary.parent_of(block))
    }
  }
}

spec fn votes_once_a_round(voter: Int, notary: Notary) -> Bool {
  every a: BlockId {
    every b: BlockId {
      if notary.has_voted(voter, a) and notary.has_voted(voter, b) and a.round == b.round { a == b }
    }
  }
}

// A vote locks its block's grandparent, and no later vote is on a certificate older than that.
spec fn respects_locks(voter: Int, notary: Notary) -> Bool {
  every earlier: BlockId {
    every later: BlockId {
      if notary.has_voted(voter, earlier)
          and notary.has_voted(voter, later)
          and earlier.round < later.round {
        notary.parent_of(later).round >= notary.grandparent_of(earlier).round
      }
    }
  }
}

// The voter has been honest so far, and its last vote and its lock cover all that it has signed.
pub spec fn Voter.agrees_with(self, notary: Notary) -> Bool {
  has_voted_honestly(@id, notary) and every block: BlockId {
    if notary.has_voted(@id, block) {
      block.round <= @last_vote.round and notary.grandparent_of(block).round <= @lock.round
    }
  }
}

// Nothing that others do can spoil a voter's record.
pub proof fn voter_still_agrees(voter: Voter, earlier: Notary, later: Notary) {
  require later.grew_from(earlier)
  claim if voter.agrees_with(earlier) and later.has_same_votes(voter.id, earlier) {
    voter.agrees_with(later)
  }
}
