// Judges a finished run: what became of each block and request, and which replicas have stalled.
// It goes by every proposal and vote, which is more than any replica knows.
import ./block { Block, BlockId, ReplicaId, Request, genesis_id }
import ./chronicle { Chronicle }
import ./cluster { Cluster }

pub type Fate = committed | certified | proposed | abandoned

pub type Findings {
  pub readonly blocks: List<Block>,  // Every proposal, oldest first.
  pub readonly stalled: List<ReplicaId>,
  fates: Map<BlockId, Fate>,
  carriers: Map<Request, BlockId>,
  decided_by_full_rules: Set<BlockId>,
}

pub fn Findings.new(cluster: Cluster, chronicle: Chronicle) -> Findings {
  blocks = chronicle.proposals.values().sorted_by(block => (block.round(), block.id.face))
  fates = fates_of(blocks, cluster)
  carriers = carriers_of(blocks, fates)
  decided = decided_by_full_rules(blocks, chronicle, cluster)
  stalled = cluster.honest().filter(id => is_stalled(id, chronicle, cluster))
  Findings { blocks, stalled, fates, carriers, decided_by_full_rules: decided }
}

pub fn Findings.fate(self, block: BlockId) -> Fate { @fates[block] }

// The block that got furthest with a request, unless only abandoned blocks have it.
pub fn Findings.carrier(self, request: Request) -> BlockId? { @carriers.get(request) }

// Whether a block is committed only because a rule was switched off.
pub fn Findings.is_too_soon(self, block: BlockId) -> Bool {
  @fate(block) == :committed and not @decided_by_full_rules.has(block)
}

// A block counts as committed if any honest replica has committed it, and as certified if a quorum
// has voted for it, even if nobody has collected those votes.
fn fates_of(blocks: [Block], cluster: Cluster) -> Map<BlockId, Fate> {
  var committed = Set.of([genesis_id]), has_committed_child = Set<BlockId>()
  for id in cluster.honest() {
    for block in cluster.replicas[id].ledger.blocks[1..] {
      committed.add(block.id)
      has_committed_child.add(block.parent())
    }
  }

  var fates = Map.of_pairs([(genesis_id, Fate.committed)])
  for block in blocks {
    fates[block.id] = if committed.has(block.id) {
      :committed
    } else if has_committed_child.has(block.parent()) or fates[block.parent()] == :abandoned {
      :abandoned
    } else if cluster.has_quorum(block.id) {
      :certified
    } else {
      :proposed
    }
  }

  fates
}

// A committed carrier beats a certified one, which beats one that's only proposed, and the newest
// beats its equals. Each block overwrites those before it, so they're visited from worst to best.
fn carriers_of(blocks: [Block], fates: Map<BlockId, Fate>) -> Map<Request, BlockId> {
  worst_first = [Fate.proposed, :certified, :committed]
  var carriers = Map<Request, BlockId>()
  for fate in worst_first {
    for block in blocks {
      if fates[block.id] != fate { continue }
      for request in block.requests { carriers[request] = block.id }
    }
  }

  carriers
}

// Genesis, each first of three certified blocks in consecutive rounds, and the ancestors of those.
fn decided_by_full_rules(blocks: [Block], chronicle: Chronicle, cluster: Cluster) -> Set<BlockId> {
  var decided = Set.of([genesis_id])
  for block in reverse blocks {
    if decided.has(block.id) {
      decided.add(block.parent())
    } else if chronicle.proposals.get(block.parent()) is some(parent) {
      // A block's ancestors are all certified, and each is from an earlier round than the next.
      first = parent.parent()
      if first.round == block.round() - 2 and cluster.has_quorum(block.id) { decided.add(first) }
    }
  }

  decided
}

// Whether a replica's own commit has ruled out the block of its highest certificate. This goes by
// every proposal, since the replica may have pruned that branch, or have yet to fetch it.
fn is_stalled(id: ReplicaId, chronicle: Chronicle, cluster: Cluster) -> Bool {
  ledger = cluster.replicas[id].ledger
  var block = cluster.replicas[id].tally.highest.block
  if ledger.get(block) is not none { return false }
  while block.round > ledger.tip().round { block = chronicle.proposals[block].parent() }
  block != ledger.tip()
}
