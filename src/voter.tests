import ./block { genesis }
import ./fixtures { extend, four, four_without, grow }

test "a voter votes for only one of a round's blocks, and never goes back a round" {
  var notary = Notary(four), voter = Voter(0)
  first = extend(edit notary, genesis, 2)
  second = extend(edit notary, genesis, each(1, 2))
  voter.vote(first, genesis, edit notary)
  expect voter.vote(second, genesis, edit notary) fails :already_voted
  expect notary.is_signed(0, first.id) and not notary.is_signed(0, second.id)
}

// Returns a voter that has voted for the top of b2 <- b3 <- b4, and the block that it's locked on.
fn locked_voter(edit notary: Notary) -> (Voter, Block) {
  var voter = Voter(0)
  branch = grow(edit notary, [2, 3, 4])
  voter.vote(branch[2], branch[1], edit notary)
  (voter, branch[0])
}

test "a vote locks the grandparent, and a later child of that is welcome" {
  var notary = Notary(four)
  var (voter, locked) = locked_voter(edit notary)
  expect voter.lock == locked.id
  child = extend(edit notary, locked, 5)
  voter.vote(child, locked, edit notary)
  expect voter.last_vote == child.id and voter.lock == locked.id
}

test "a certificate that's older than the lock, or ties with it, doesn't open it" {
  var notary = Notary(four)
  var (voter, _) = locked_voter(edit notary)
  rival = grow(edit notary, [each(1, 2), 5])
  expect voter.vote(rival[1], rival[0], edit notary) fails :locked
}

test "a newer certificate takes a voter to another branch" {
  var notary = Notary(four)
  var (voter, locked) = locked_voter(edit notary)
  rival = grow(edit notary, [5, 6, 7])
  voter.vote(rival[1], rival[0], edit notary)
  expect voter.lock == locked.id
  voter.vote(rival[2], rival[1], edit notary)
  expect voter.lock == rival[0].id
}

test "a block gets no vote with the wrong parent" {
  var notary = Notary(four), voter = Voter(0)
  branch = grow(edit notary, [1, 2])
  expect voter.vote(branch[1], genesis, edit notary) fails :malformed
}

test "without locks, a voter still has one, and still votes once a round" {
  var notary = Notary(four_without([:lock]))
  var (voter, locked) = locked_voter(edit notary)
  voter.vote(extend(edit notary, genesis, 5), genesis, edit notary)
  expect voter.last_vote.round == 5 and voter.lock == locked.id
  expect voter.vote(extend(edit notary, genesis, 5), genesis, edit notary) fails :already_voted
}
