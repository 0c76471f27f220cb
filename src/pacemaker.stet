// Decides which round a replica is in. Progress depends on this, but safety doesn't.
import cost
import ./block { ReplicaId, Round, next_round }
import ./committee { Committee }

pub type Pacemaker {
  pub readonly committee: Committee,
  pub readonly round: Round = 0,
  timed_out: List<Round>,  // The latest round that each replica has given up on.
}
  claim @timed_out.size == @committee.size
  claim every method { @round >= old @round }

pub fn Pacemaker.new(committee: Committee) -> Pacemaker {
  Pacemaker { committee, timed_out: List.filled(committee.size, 0) }
}

pub fn Pacemaker.add_timeout(edit self, from: ReplicaId, round: Round) {
  require @committee.has(from)

  @timed_out[from] = max(@timed_out[from], round)
}

// Moves past each round that's certified or that a quorum has given up on, and says if it moved.
pub fn Pacemaker.advance(edit self, certified: Round) -> Bool {
  claim result == (@round > old @round) and @round > certified

  // This runs after every message, so its work mustn't grow with the committee.
  claim cost.steps() <= 100

  finished = max(certified, @given_up_by(@committee.quorum()))
  next = max(next_round(finished), @witnessed())
  if next <= @round { return false }
  @round = next
  true
}

// More replicas than may lie have given up on this round, so a straggler can skip to it, and give
// up on it too.
pub fn Pacemaker.witnessed(self) -> Round { @given_up_by(@committee.tolerated() + 1) }

// The latest round that `count` replicas have given up on or gone beyond.
fn Pacemaker.given_up_by(self, count: Size) -> Round {
  @timed_out.sorted()[@timed_out.size - count]
}
