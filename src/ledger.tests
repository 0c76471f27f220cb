import ./fixtures { certify, four, four_without, grow, requests }
import ./rules { Rule }

// The rounds that are committed by a certified branch with blocks in these rounds.
fn committed_by(rounds: [Int], without: [Rule] = []) -> List<Int> {
  var notary = Notary(four_without(without)), ledger = Ledger()
  branch = grow(edit notary, rounds)
  certificate = certify(edit notary, branch[branch.size - 1].id)
  _ = ledger.commit(branch, certificate, notary)
  ledger.blocks[1..].map(block => block.round())
}

expect committed_by([1, 2]) == []
expect committed_by([1, 2, 3]) == [1]
expect committed_by([1, 2, 4, 5, 7]) == []
expect committed_by([1, 3, 5, 6, 7]) == [1, 3, 5]
expect committed_by([1, 2, 3, 4, 6, 7]) == [1, 2]

expect committed_by([1, 3, 5], without: [:third]) == []
expect committed_by([1, 2], without: [:third]) == [1]
expect committed_by([1, 2, 4, 5, 7], without: [:third]) == [1, 2, 4]
expect committed_by([1, 2], without: [:consecutive]) == []
expect committed_by([1, 2, 4, 5, 7], without: [:consecutive]) == [1, 2, 4]
expect committed_by([1, 3, 5], without: [:consecutive]) == [1]
expect committed_by([1], without: [:third, :consecutive]) == []
expect committed_by([1, 3, 5], without: [:third, :consecutive]) == [1, 3]
expect committed_by([1, 2, 4, 5, 7], without: [:lock]) == []

test "nothing is committed on bad evidence" {
  var notary = Notary(four), ledger = Ledger()
  branch = grow(edit notary, [1, 2, 3, 4])
  certificate = Certificate { block: branch[3].id, signers: [false, true, true, true] }
  expect ledger.commit(branch, certificate, notary) fails BadEvidence {}

  expect certify(edit notary, branch[3].id) == certificate
  var altered = copy branch
  altered[0].requests = requests([9])
  expect ledger.commit(altered, certificate, notary) fails BadEvidence {}
  expect ledger.commit(branch[1..], certificate, notary) fails BadEvidence {}
  expect ledger.commit(branch[..3], certificate, notary) fails BadEvidence {}
  expect ledger.tip() == genesis_id

  expect ledger.commit(branch, certificate, notary) == 2
  expect ledger.get(branch[1].id) == branch[1]
  expect ledger.get(branch[2].id) is none and ledger.get(BlockId { round: 1, face: 1 }) is none
}
