// The words of the protocol: rounds, requests, blocks, votes and certificates.

pub type Round = Int
pub type ReplicaId = Int

// Something that a client wants done. The model only orders requests, so a number is enough.
pub data Request { number: Int }

pub Request is Shown {
  fn text(self) -> Text { "r{@number}" }
}

// Stands for a block's hash. `face` counts the blocks that were made for this round before it.
pub data BlockId { round: Round, face: Size = 0 }

pub BlockId is Shown {
  fn text(self) -> Text { "b{@round}" + "'".repeat(@face) }
}

pub data Vote { voter: ReplicaId, block: BlockId }

// Says that a quorum voted for a block. Like an aggregate signature, it has a flag for each
// replica. Anyone can write one, so it means nothing until the notary has verified it.
pub data Certificate { block: BlockId, signers: List<Bool> }

// A block extends the one that its certificate is for.
pub data Block { id: BlockId, certificate: Certificate, requests: List<Request> }

pub fn Block.round(self) -> Round { @id.round }
pub fn Block.parent(self) -> BlockId { @certificate.block }

// The root of every tree is its own parent, and is certified and committed without any votes.
pub const genesis_id = BlockId { round: 0 }
pub const genesis_certificate = Certificate { block: genesis_id, signers: [] }
pub const genesis = Block { id: genesis_id, certificate: genesis_certificate, requests: [] }
