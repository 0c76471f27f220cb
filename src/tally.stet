// Turns votes into certificates, and keeps the highest, and any that a replica has yet to follow.
import ./block { BlockId, Certificate, Vote, genesis_certificate }
import ./committee { Committee }
import ./notary { Notary }

pub type Tally {
  pub readonly highest: Certificate = genesis_certificate,
  pub readonly unfollowed: Map<BlockId, Certificate> = Map(),
  certified: Set<BlockId> = Set(),  // Each block that it has had a certificate for.
  signers: Map<BlockId, List<Bool>> = Map(),
}
  claim every block in @certified { block.round <= @highest.block.round }
  claim @highest.block.round >= 0
  claim every method { @highest.block.round >= (old @highest).block.round }

pub fn Tally.new() -> Tally { Tally {} }

// Each certificate that it's collecting has a flag for every replica.
pub spec fn Tally.fits(self, committee: Committee) -> Bool {
  every _, flags in @signers { flags.size == committee.size }
}

pub fn Tally.add_certificate(edit self, certificate: Certificate, notary: Notary) {
  spec is_newer = certificate.block.round > (old @highest).block.round
  claim @highest
    == if is_newer and notary.is_valid_certificate(certificate) {
      certificate
    } else {
      old @highest
    }

  if @certified.has(certificate.block) or not notary.verifies(certificate) { return }
  if @is_news(certificate.block) {
    @highest = certificate
    @signers.retain((block, _) => block.round > certificate.block.round)
  }

  @certified.add(certificate.block)
  @unfollowed[certificate.block] = certificate
}

pub fn Tally.mark_followed(edit self, block: BlockId) { _ = @unfollowed.swap_remove(block) }

pub fn Tally.add_vote(edit self, vote: Vote, notary: Notary) {
  require notary.committee.has(vote.voter)
  proved require @fits(notary.committee)
  claim @fits(notary.committee)

  if not @is_news(vote.block) or not notary.is_signed(vote.voter, vote.block) { return }
  edit signers =
    @signers.get_or_insert_by(vote.block, () => List.filled(notary.committee.size, false))
  signers[vote.voter] = true
  if signers.count(has_signed => has_signed) >= notary.committee.quorum() {
    @add_certificate(Certificate { block: vote.block, signers }, notary)
  }
}

fn Tally.is_news(self, block: BlockId) -> Bool { block.round > @highest.block.round }
