// The words of the protocol: rounds, requests, blocks, votes and certificates.

pub type Round = Int
pub type ReplicaId = Int

pub fn next_round(round: Round) -> Round {
  round.checked_add(1) else panic("the round numbers have run out")
}

// Something that a client wants done. The model only orders requests, so a number is enough.
pub data Request { number: Int }

pub Request is Shown {
  fn text(self) -> Text { "r{@number}" }
}

// Stands for a block's hash. `face` counts the blocks that were made for this round before it.
pub data BlockId { round: Round, face: Size = 0 }

pub BlockId is Shown {
  fn text(self) -> Text { "b{@round}" + "'".repeat(@face) }
}

pub data Vote { voter: ReplicaId, block: BlockId }

// Says that a quorum voted for a block. Like an aggregate signature, it has a flag for each
// replica. Anyone can write one, so it means nothing until the notary has verified it.
pub data Certificate { block: BlockId, signers: List<Bool> }

// A block extends the one that its certificate is for.
pub data Block { id: BlockId, certificate: Certificate, requests: List<Request> }

pub fn Block.round(self) -> Round { @id.round }
pub fn Block.parent(self) -> BlockId { @certificate.block }

// The root of every tree is its own parent, and is certified and committed without any votes.
pub const genesis_id = BlockId { round: 0 }
pub const genesis_certificate = Certificate { block: genesis_id, signers: [] }
pub const genesis = Block { id: genesis_id, certificate: genesis_certificate, requests: [] }

// Each block extends the one before it, and the last is `top`.
pub spec fn is_path(branch: [Block], top: BlockId) -> Bool {
  (every i in 1..branch.size { branch[i].parent() == branch[i - 1].id })
    and (branch.size == 0 or branch[branch.size - 1].id == top)
}

// The block that a branch grows from, where `top` is the branch's end.
pub spec fn base_of(branch: [Block], top: BlockId) -> BlockId {
  if branch.size == 0 { top } else { branch[0].parent() }
}
