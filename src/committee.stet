// Who the replicas are, which rules they follow, who leads each round, and how many make a quorum.
import ./block { ReplicaId, Round }
import ./rules { Rules }

pub type Headcount = Int where it >= 1
pub data Committee { size: Headcount, rules: Rules = Rules {} }

pub fn Committee.has(self, replica: ReplicaId) -> Bool { 0 <= replica < @size }
pub fn Committee.ids(self) -> List<ReplicaId> { List.filled_by(@size, id => id) }

// The most liars that are still fewer than a third.
pub fn Committee.tolerated(self) -> Int {
  claim 3 * result < @size <= 3 * (result + 1)

  (@size - 1) / 3
}

pub fn Committee.quorum(self) -> Int {
  // Any two quorums share more replicas than may lie, and the honest ones alone make a quorum.
  claim 2 * result - @size > @tolerated()
  claim result + @tolerated() <= @size

  @size - @tolerated()
}

pub fn Committee.leader(self, round: Round) -> ReplicaId {
  require round >= 1
  claim @has(result)

  (round - 1) % @size
}

test "a quorum is more than two thirds" {
  for (size, quorum) in [(1, 1), (2, 2), (3, 3), (4, 3), (5, 4), (6, 5), (7, 5), (100, 67)] {
    expect Committee { size }.quorum() == quorum
  }
}

expect [1, 2, 3, 4, 5].map(round => Committee { size: 4 }.leader(round)) == [0, 1, 2, 3, 0]
