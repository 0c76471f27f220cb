// Ideal cryptography. The notary remembers each block that was hashed and each vote that was
// signed, so hashes never collide and signatures can't be forged.
//
// All replicas share it, but it's no back channel: like real cryptography, it only says whether
// something that a replica already holds is genuine.
import ./block { Block, BlockId, Certificate, ReplicaId, Request, Round, Vote, genesis, genesis_id }
import ./committee { Committee }

pub type Notary { pub readonly committee: Committee, blocks: Map<BlockId, Block>, votes: Set<Vote> }

pub fn Notary.new(committee: Committee) -> Notary {
  var blocks = Map<BlockId, Block>()
  blocks[genesis_id] = genesis
  Notary { committee, blocks, votes: Set() }
}

// Makes a block, with an id that no other block has.
pub fn Notary.make_block(
  edit self,
  round: Round,
  take certificate: Certificate,
  take requests: List<Request>,
) -> Block {
  var id = BlockId { round }
  while @blocks.has(id) { id.face += 1 }
  made = Block { id, certificate, requests }
  @blocks[id] = made
  made
}

pub fn Notary.sign(edit self, vote: Vote) { @votes.add(vote) }

// Whether the block's contents match its id.
pub fn Notary.is_genuine(self, block: Block) -> Bool {
  @blocks.get(block.id) is some(made) and made == block
}

pub fn Notary.is_signed(self, voter: ReplicaId, block: BlockId) -> Bool {
  @votes.has(Vote { voter, block })
}

// Whether a quorum of the certificate's signers really voted for its block.
pub fn Notary.verifies(self, certificate: Certificate) -> Bool {
  if certificate.block == genesis_id { return true }
  if certificate.signers.size != @committee.size { return false }
  var signatures = 0
  for voter, is_named in certificate.signers {
    if is_named and @is_signed(voter, certificate.block) { signatures += 1 }
  }

  signatures >= @committee.quorum()
}

// Whether the block is genuine, and has a true certificate for a block of an earlier round.
pub fn Notary.is_well_formed(self, block: Block) -> Bool {
  @is_genuine(block) and block.parent().round < block.round() and @verifies(block.certificate)
}
