// The terms that a replica's claims use, and the lemmas about them. None of this runs.
part of replica

pub spec fn Replica.agrees_with(self, notary: Notary) -> Bool {
  @voter.agrees_with(notary) and @ledger.agrees_with(notary)
}

// It's one of the notary's committee, and nothing that's forged or malformed has got into it. This
// is true of a liar's replica too.
pub spec fn Replica.is_sound(self, notary: Notary) -> Bool {
  opaque
  notary.committee.has(@voter.id)
    and @pacemaker.committee == notary.committee
    and @tally.fits(notary.committee)
    and notary.is_valid_certificate(@tally.highest)
    and (every _, certificate in @tally.unfollowed { notary.is_valid_certificate(certificate) })
    and (every id: BlockId {
      if @tree.get(id) is some(block) { notary.is_valid_block(block) }
    })
    and (every round, block in @proposals {
      block.round() == round and notary.is_valid_block(block)
    })
}

// The request is pending, and neither the block of the highest certificate nor any ancestor has it.
// This goes by the real ancestors, and not by what the tree has of them.
pub spec fn Replica.should_wait(self, request: Request, notary: Notary) -> Bool {
  @pool.pending.has(request) and not notary.carries(@tally.highest.block, request)
}

// The block extends the highest certificate in the current round, with just the requests that wait.
pub spec fn Replica.should_propose(self, block: Block, notary: Notary) -> Bool {
  block.round() == @round()
    and block.certificate == @tally.highest
    and every request: Request { block.requests.has(request) == @should_wait(request, notary) }
}

// Each vote that it has signed since `earlier` is in its current round. While locks are in force,
// it's either for a child of `lock` or for a block with a newer certificate.
pub spec fn Replica.has_voted_under(self, lock: BlockId, earlier: Notary, notary: Notary) -> Bool {
  every block: BlockId {
    if notary.has_voted(@voter.id, block) and not earlier.has_voted(@voter.id, block) {
      block.round == @round()
        and notary.knows(block)
        and if notary.committee.rules.lock {
          notary.parent_of(block) == lock or notary.parent_of(block).round > lock.round
        }
    }
  }
}

// It has the same commits, requests, last vote, lock and round, and no other block or certificate.
pub spec fn Replica.has_restarted_from(self, earlier: Replica) -> Bool {
  identical(@ledger, earlier.ledger)
    and identical(@pool, earlier.pool)
    and @voter == earlier.voter
    and @round() == earlier.round()
    and (every id: BlockId { @tree.get(id) is none })
    and @proposals.is_empty()
    and @tally.highest.block == genesis_id
    and @tally.unfollowed.is_empty()
}

pub proof fn still_agrees(replica: Replica, earlier: Notary, later: Notary) {
  require later.grew_from(earlier)
  claim if replica.agrees_with(earlier) and later.has_same_votes(replica.voter.id, earlier) {
    replica.agrees_with(later)
  }

  claim if replica.is_sound(earlier) { replica.is_sound(later) }

  voter_still_agrees(replica.voter, earlier, later)
  ledger_still_agrees(replica.ledger, earlier, later)
}

// A request waits as soon as the replica has left every branch that has it. No other request does,
// once the replica holds the whole branch that it follows.
pub proof fn abandoned_requests_wait(replica: Replica, notary: Notary, request: Request) {
  require replica.is_sound(notary) and replica.agrees_with(notary)
  claim if replica.should_wait(request, notary) { replica.waiting().has(request) }
  claim if replica.tree.ancestry(replica.tally.highest.block) is :rooted(_) {
    replica.waiting().has(request) == replica.should_wait(request, notary)
  }

  top = replica.tally.highest.block
  path_carries(notary, replica.tree.branch(top), top)
  if replica.tree.ancestry(top) is :rooted(branch) { branch_is_enough(replica, notary, branch) }
}

// What's below the root has been executed, so only the branch above it can hold a request back.
proof fn branch_is_enough(replica: Replica, notary: Notary, branch: [Block]) {
  require replica.is_sound(notary) and replica.ledger.agrees_with(notary)

  spec top = replica.tally.highest.block

  require replica.tree.has_path(branch, top) and base_of(branch, top) == replica.tree.root

  claim every request in replica.pool.pending {
    notary.carries(top, request) == any block in branch { block.requests.has(request) }
  }

  path_carries(notary, branch, top)
  path_carries(notary, replica.ledger.blocks[1..], replica.ledger.tip())
  prove every request in replica.pool.pending { not log_of(replica.ledger.blocks).has(request) }
  prove every request in replica.pool.pending { not notary.carries(replica.ledger.tip(), request) }
}
