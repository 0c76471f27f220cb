import ./fixtures { certify, four }

test "three different voters make a certificate, and repeats and forgeries don't count" {
  var notary = Notary(four), tally = Tally()
  block = BlockId { round: 1 }
  certificate = certify(edit notary, block)
  for voter in [0, 1, 1, 2, 2] { tally.add_vote(Vote { voter, block }, notary) }
  expect tally.highest == genesis_certificate
  tally.add_vote(Vote { voter: 3, block }, notary)
  expect tally.highest == certificate
}

test "only a true certificate of a later round replaces the highest" {
  var notary = Notary(four), tally = Tally()
  newer = certify(edit notary, BlockId { round: 2 })
  older = certify(edit notary, BlockId { round: 1 })
  forged = Certificate { ..newer, block: BlockId { round: 3 } }
  for certificate in [newer, older, forged] { tally.add_certificate(certificate, notary) }
  expect tally.highest == newer
}
