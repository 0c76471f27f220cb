import ./fixtures { certify, extend, four, requests }

test "two blocks of one round have different ids" {
  var notary = Notary(four)
  faces = [extend(edit notary, genesis, 1), extend(edit notary, genesis, 1)]
  expect faces.map(face => "{face.id}") == ["b1", "b1'"]
  expect faces.all(face => notary.is_well_formed(face))
}

test "a block that was altered doesn't match its id" {
  var notary = Notary(four)
  made = extend(edit notary, genesis, 1)
  expect not notary.is_well_formed(Block { ..made, requests: requests([9]) })
}

test "a block has to be of a later round than its parent" {
  var notary = Notary(four)
  parent = extend(edit notary, genesis, 2)
  child = extend(edit notary, parent, each(1, 2))
  expect not notary.is_well_formed(child)
}

test "a certificate needs a quorum of real signatures" {
  var notary = Notary(four)
  real = certify(edit notary, BlockId { round: 1 })
  expect notary.verifies(real)
  expect not notary.verifies(Certificate { ..real, signers: [false, false, true, true] })
  expect not notary.verifies(Certificate { ..real, signers: [true, false, true, true] })
  expect not notary.verifies(Certificate { ..real, signers: [] })
  expect not notary.verifies(Certificate { ..real, block: BlockId { round: 1, face: 1 } })
}
