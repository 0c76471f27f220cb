// Decides which round a replica is in. Progress depends on this, but safety doesn't.
import ./block { ReplicaId, Round, next_round }
import ./committee { Committee }

pub type Pacemaker {
  pub readonly committee: Committee,
  pub readonly round: Round,
  timed_out: List<Round>,  // The latest round that each replica has given up on.
  ranked: List<Round>,     // The same rounds in order, so that no message has to sort them.
}
  claim @timed_out.size == @committee.size and @ranked.size == @committee.size
  claim @ranked.is_sorted() and is_permutation(@ranked, @timed_out)
  claim every method { @round >= old @round }

pub fn Pacemaker.new(committee: Committee, round: Round = 0) -> Pacemaker {
  none_yet = List.filled(committee.size, 0)
  Pacemaker { committee, round, timed_out: none_yet, ranked: none_yet }
}

pub fn Pacemaker.add_timeout(edit self, from: ReplicaId, round: Round) {
  require @committee.has(from)

  earlier = @timed_out[from]
  if round <= earlier { return }
  @timed_out[from] = round
  raise(edit @ranked, earlier, round)
}

// Replaces a round with a later one, and keeps the order. Only the rounds between them move.
fn raise(edit ranked: List<Round>, earlier: Round, later: Round) {
  proved require ranked.is_sorted() and ranked.has(earlier) and earlier < later
  claim ranked.is_sorted() and ranked.size == old ranked.size
  claim every round: Round {
    ranked.count_of(round) + Int(round == earlier)
      == (old ranked).count_of(round) + Int(round == later)
  }

  var at = ranked.partition_point(round => round <= earlier) - 1
  prove ranked[at] == earlier
  ranked[at] = later
  spec unsorted = ranked
  while at + 1 < ranked.size and ranked[at + 1] < later {
    invariant 0 <= at < ranked.size and ranked[at] == later and is_permutation(ranked, unsorted)
    invariant ranked[..at + 1].is_sorted() and ranked[at + 1..].is_sorted()
    invariant if 0 < at < ranked.size - 1 { ranked[at - 1] <= ranked[at + 1] }

    ranked.swap(at, at + 1)
    at += 1
  }
}

// Moves past each round that's certified or that a quorum has given up on, and says if it moved.
pub fn Pacemaker.advance(edit self, certified: Round) -> Bool {
  claim result == (@round > old @round) and @round > certified

  finished = max(certified, @given_up_by(@committee.quorum()))
  next = max(next_round(finished), @witnessed())
  if next <= @round { return false }
  @round = next
  true
}

// More replicas than may lie have given up on this round, so a straggler can skip to it, and give
// up on it too.
pub fn Pacemaker.witnessed(self) -> Round { @given_up_by(@committee.tolerated() + 1) }

// The latest round that `count` replicas have given up on or gone beyond.
fn Pacemaker.given_up_by(self, count: Size) -> Round { @ranked[@ranked.size - count] }
