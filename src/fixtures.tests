// Helpers that build blocks and certificates for a committee of four.
import ./block { Block, BlockId, Certificate, Request, Round, Vote, genesis }
import ./committee { Committee }
import ./notary { Notary }

pub const four = Committee { size: 4 }

// Has replicas 1 to 3 vote for a block. Replica 0 is left for the test.
pub fn certify(edit notary: Notary, block: BlockId) -> Certificate {
  for voter in 1..4 { notary.sign(Vote { voter, block }) }
  Certificate { block, signers: [false, true, true, true] }
}

pub fn requests(numbers: [Int]) -> List<Request> { numbers.map(number => Request { number }) }

// Certifies the parent, and makes a child whose one request has the round's number.
pub fn extend(edit notary: Notary, parent: Block, round: Round) -> Block {
  certificate = certify(edit notary, parent.id)
  notary.make_block(round, certificate, requests([round]))
}

// Makes a branch from genesis, with a block in each of the rounds.
pub fn grow(edit notary: Notary, rounds: [Round]) -> List<Block> {
  var branch = List<Block>()
  for round in rounds {
    branch.push(extend(edit notary, branch.last() else genesis, round))
  }

  branch
}
