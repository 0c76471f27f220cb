// Ideal cryptography. The notary remembers each block that was hashed and each vote that was
// signed, so hashes never collide and signatures can't be forged.
//
// All replicas share it, but it's no back channel: like real cryptography, it only says whether
// something that a replica already holds is genuine.
import ./block {
  Block, BlockId, Certificate, ReplicaId, Request, Round, Vote, base_of, genesis, genesis_id,
  is_path,
}
import ./committee { Committee }

pub type Notary {
  pub readonly committee: Committee,
  blocks: Map<BlockId, Block>,
  votes: List<Set<BlockId>>,  // What each replica has signed.
}
  claim @votes.size == @committee.size

pub fn Notary.new(committee: Committee) -> Notary {
  var blocks = Map<BlockId, Block>()
  blocks[genesis_id] = genesis
  Notary { committee, blocks, votes: List.filled(committee.size, Set<BlockId>()) }
}

// Makes a block, with an id that no other block has.
pub fn Notary.make_block(
  edit self,
  round: Round,
  take certificate: Certificate,
  take requests: List<Request>,
) -> Block {
  claim result.round() == round
    and result.certificate == old certificate
    and result.requests == old requests
  claim @grew_from(old self)
  claim every voter in 0..@committee.size { @has_same_votes(voter, old self) }

  var id = BlockId { round }
  while @blocks.has(id) { id.face = next_face(id.face) }
  made = Block { id, certificate, requests }
  @blocks[id] = made
  made
}

pub fn next_face(face: Size) -> Size {
  Size.of(face + 1) else panic("a round's block ids have run out")
}

pub fn Notary.sign(edit self, vote: Vote) {
  require @committee.has(vote.voter)
  claim @grew_from(old self) and @has_same_votes_except(vote.voter, old self)
  claim every block: BlockId {
    @has_voted(vote.voter, block)
      == (block == vote.block or (old self).has_voted(vote.voter, block))
  }

  @votes[vote.voter].add(vote.block)
}

// Whether the block's contents match its id.
pub fn Notary.is_genuine(self, block: Block) -> Bool {
  @blocks.get(block.id) is some(made) and made == block
}

pub fn Notary.is_signed(self, voter: ReplicaId, block: BlockId) -> Bool {
  claim result == @has_voted(voter, block)

  @votes.get(voter) is some(signed) and signed.has(block)
}

// Whether a quorum of the certificate's signers really voted for its block.
pub fn Notary.verifies(self, certificate: Certificate) -> Bool {
  claim result == @is_valid_certificate(certificate)
  claim if result { @is_certified(certificate.block) }

  if certificate.block == genesis_id { return true }
  if certificate.signers.size != @committee.size { return false }
  var signatures = 0
  for voter, is_named in certificate.signers {
    if is_named and @is_signed(voter, certificate.block) { signatures += 1 }
  }

  signatures >= @committee.quorum()
}

// Whether the block is genuine, and has a true certificate for a block of an earlier round.
pub fn Notary.is_well_formed(self, block: Block) -> Bool {
  claim result == @is_valid_block(block)
  claim if result {
    @block_of(block.id) == block and @is_certified(block.parent())
  }

  @is_genuine(block) and block.parent().round < block.round() and @verifies(block.certificate)
}

// The rest is what proofs can see, and replicas can't.

pub spec fn Notary.block_of(self, id: BlockId) -> Block? { @blocks.get(id) }
pub spec fn Notary.knows(self, id: BlockId) -> Bool { @block_of(id) is not none }

pub spec fn Notary.parent_of(self, id: BlockId) -> BlockId {
  if @block_of(id) is some(block) { block.certificate.block } else { genesis_id }
}

pub spec fn Notary.grandparent_of(self, id: BlockId) -> BlockId { @parent_of(@parent_of(id)) }

// The request is in the block `top`, or in one of its ancestors.
pub spec fn Notary.carries(self, top: BlockId, request: Request) -> Bool {
  decreases max(top.round, 0)

  if top.round <= 0 { return false }
  block = @block_of(top) else return false
  block.requests.has(request)
    or (block.parent().round < top.round and @carries(block.parent(), request))
}

pub spec fn Notary.has_voted(self, voter: Int, block: BlockId) -> Bool {
  0 <= voter < @votes.size and @votes[voter].has(block)
}

// How many of the first `among` replicas have voted for a block.
pub spec fn Notary.votes_for(self, block: BlockId, among: Int) -> Int {
  if among <= 0 {
    0
  } else {
    @votes_for(block, among - 1) + Int(@has_voted(among - 1, block))
  }
}

// More than two thirds have voted for the block, whether or not anyone holds a certificate.
pub spec fn Notary.is_certified(self, block: BlockId) -> Bool {
  opaque
  block == genesis_id or 3 * @votes_for(block, @committee.size) > 2 * @committee.size
}

// How many of the first `among` replicas are named in a certificate, and did vote for its block.
spec fn Notary.signatures_in(self, certificate: Certificate, among: Int) -> Int {
  if among <= 0 { return 0 }
  is_real = certificate.signers.get(among - 1) == true and @has_voted(among - 1, certificate.block)
  @signatures_in(certificate, among - 1) + Int(is_real)
}

pub spec fn Notary.is_valid_certificate(self, certificate: Certificate) -> Bool {
  opaque
  size = @committee.size
  certificate.block == genesis_id
    or (certificate.signers.size == size and 3 * @signatures_in(certificate, size) > 2 * size)
}

pub spec fn Notary.is_valid_block(self, block: Block) -> Bool {
  @block_of(block.id) == block
    and block.parent().round < block.round()
    and @is_valid_certificate(block.certificate)
}

// Blocks never change, they stay certified, and certificates stay valid.
pub spec fn Notary.grew_from(self, earlier: Notary) -> Bool {
  @committee == earlier.committee
    and (every id: BlockId {
      if earlier.knows(id) { @block_of(id) == earlier.block_of(id) }
    })
    and (every id: BlockId {
      if earlier.is_certified(id) { @is_certified(id) }
    })
    and (every certificate: Certificate {
      if earlier.is_valid_certificate(certificate) { @is_valid_certificate(certificate) }
    })
}

pub spec fn Notary.has_same_votes(self, voter: Int, earlier: Notary) -> Bool {
  every block: BlockId { @has_voted(voter, block) == earlier.has_voted(voter, block) }
}

pub spec fn Notary.has_same_votes_except(self, signer: Int, earlier: Notary) -> Bool {
  every voter in 0..@committee.size { voter == signer or @has_same_votes(voter, earlier) }
}

// A branch that a replica has put together carries what the real one does.
pub proof fn path_carries(notary: Notary, branch: [Block], top: BlockId) {
  require is_path(branch, top)
  require every block in branch {
    notary.block_of(block.id) == block and block.round() > max(block.parent().round, 0)
  }

  claim every request: Request {
    notary.carries(top, request)
      == (notary.carries(base_of(branch, top), request)
        or any block in branch { block.requests.has(request) })
  }

  if branch.last() is some(last) {
    path_carries(notary, branch[..branch.size - 1], last.parent())
  }
}
