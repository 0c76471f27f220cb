// Helpers that build blocks and certificates for a committee of four, and fixed scripts.
// Generated scripts come from storm.tests.
import cli
import ./block {
  Block, BlockId, Certificate, ReplicaId, Request, Round, Vote, genesis, genesis_certificate,
  genesis_id,
}
import ./cluster { Cluster }
import ./committee { Committee }
import ./message { Message, Timeout }
import ./notary { Notary }
import ./options { Options }
import ./rules { Rule, Rules }
import ./script { Script }

pub const four = Committee { size: 4 }

pub const rule_subsets: List<List<Rule>> =
  List.filled_by(8, bits => Rule.all.filter(rule => (bits >> Int(rule)) & 1 == 1))

pub fn four_without(dropped: [Rule]) -> Committee {
  Committee { size: 4, rules: Rules.without(dropped) }
}

// Has replicas 1 to 3 vote for a block. Replica 0 is left for the test.
pub fn certify(edit notary: Notary, block: BlockId) -> Certificate {
  for voter in 1..4 { notary.sign(Vote { voter, block }) }
  Certificate { block, signers: [false, true, true, true] }
}

pub fn requests(numbers: [Int]) -> List<Request> { numbers.map(number => Request { number }) }

// Certifies the parent, and makes a child whose one request has the round's number.
pub fn extend(edit notary: Notary, parent: Block, round: Round) -> Block {
  certificate = certify(edit notary, parent.id)
  notary.make_block(round, certificate, requests([round]))
}

// Makes a branch from genesis, with a block in each of the rounds.
pub fn grow(edit notary: Notary, rounds: [Round]) -> List<Block> {
  var branch = List<Block>()
  for round in rounds {
    branch.push(extend(edit notary, branch.last() else genesis, round))
  }

  branch
}

// Gives up on a round, with no certificate or vote to pass on.
pub fn timeout_in(round: Round) -> Message {
  :timeout(Timeout { round, highest: genesis_certificate, last_vote: genesis_id })
}

// The blocks that a replica has committed after genesis, such as "b1 b2'".
pub fn chain(cluster: Cluster, id: ReplicaId) -> Text {
  cluster.replicas[id].ledger.blocks[1..].map(block => block.id.text()).join(" ")
}

// A test writes a fixed script as its command line, so that a reader can run it too.
pub fn script_for(line: Str) -> Script {
  words = line.words().list()
  cli.parse<Options>("hotstuff", words).script(words)
}

// These split the honest replicas without `lock`, `third` and `consecutive`, in that order.
pub const attacks: List<Text> = [
  "-r 7 --withhold 3 --cut D:4-7 --propose 5:b0",
  "-r 5 --withhold 2 --cut C:3-5 --propose 4:b0",
  "-r 9 --propose 4:b2:B,C --withhold 4-6 --cut C:7-9 --propose 8:b4'",
]
