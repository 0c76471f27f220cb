// What a run should do: how long it lasts, and what goes wrong in which rounds.
import ./block { ReplicaId, Round }
import ./committee { Committee }

pub type Percent = Int where 0 <= it <= 100
pub type RoundCount = Size where it >= 1, "must be at least 1"

pub data Span { first: Round, last: Round } where 1 <= first <= last

pub fn Span.has(self, round: Round) -> Bool { @first <= round <= @last }

// For some rounds, a group of replicas can reach each other but nobody else.
pub data Cut { group: List<ReplicaId>, rounds: Span }

// What a leader does with its round. Silence isn't a lie, since a network can cause it too.
pub table Conduct | label: Str  | is_lie: Bool {
  honest          | "honest"    | false
  silent          | "silent"    | false
  two_faced       | "two-faced" | true
  stale           | "stale"     | true
}

pub data Script {
  committee: Committee,
  rounds: RoundCount,
  requests_per_round: Size = 1,
  misconduct: Map<Round, Conduct> = Map(),
  cuts: List<Cut> = [],
  loss: Percent = 0,
  late: Percent = 0,
  seed: Int = 1,
}

pub fn Script.separates(self, a: ReplicaId, b: ReplicaId, round: Round) -> Bool {
  @cuts.any(cut => cut.rounds.has(round) and cut.group.has(a) != cut.group.has(b))
}

pub fn Script.conduct(self, round: Round) -> Conduct { @misconduct.get(round) else :honest }

// One lie makes a replica a liar for the whole run.
pub fn Script.liars(self) -> List<ReplicaId> {
  var liars = Set<ReplicaId>()
  for round, conduct in @misconduct {
    if conduct.is_lie { liars.add(@committee.leader(round)) }
  }

  liars.keys()
}
