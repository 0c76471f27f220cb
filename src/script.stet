// What a run should do: how long it lasts, and what goes wrong in which rounds.
import ./block { BlockId, ReplicaId, Round }
import ./committee { Committee }
import ./names

pub type Percent = Int where 0 <= it <= 100
pub type RoundCount = Int where it >= 1

pub data Span { first: Round, last: Round } where 1 <= first <= last

pub fn Span.has(self, round: Round) -> Bool { @first <= round <= @last }

pub Span is Shown {
  fn text(self) -> Text { "{@first}-{@last}" }
}

// Reads "3" or "3-5".
pub fn Span.read(text: Str) -> Span? {
  (start, end) = text.cut('-')
  first = try start.to_int()
  last = try (end else start).to_int()
  if 1 <= first <= last { Span { first, last } } else { none }
}

// For some rounds, a group of replicas can reach each other but nobody else. The group has each
// replica once. It's a list because every message searches it, and a small Set is slower.
pub data Cut { group: List<ReplicaId>, rounds: Span } where Set.of(group).size == group.size

pub Cut is Shown {
  fn text(self) -> Text { "{names.group(@group)}:{@rounds}" }
}

pub Cut is FromText {
  misfit = "must be replicas and rounds, such as A,B:3-5"

  fn read(text: Str) -> Cut? {
    (who, rounds) = text.cut(':')
    group = Set.of(try names.read_group(who)).keys()  // A repeated name counts once.
    Cut { group, rounds: try Span.read(try rounds) }
  }
}

// An empty block that a scripted leader sends. With no audience, it goes to everyone.
pub data Proposal { round: Round, parent: BlockId, audience: List<ReplicaId>? = none }

pub Proposal is Shown {
  fn text(self) -> Text {
    "{@round}:{@parent}" + if @audience is some(ids) { ":{names.group(ids)}" } else { "" }
  }
}

pub Proposal is FromText {
  misfit = "must be a round, a parent and perhaps replicas, such as 4:b2 or 4:b2:B,C"

  fn read(text: Str) -> Proposal? {
    (number, rest) = text.cut(':')
    (parent, who) = (try rest).cut(':')
    var proposal = Proposal { round: try number.to_int(), parent: try names.read_block(parent) }
    if who is some(group) { proposal.audience = try names.read_group(group) }
    if proposal.round >= 1 { proposal } else { none }
  }
}

// A replica restarts just after it has voted for a block of this round.
pub data Restart { replica: ReplicaId, round: Round }

pub Restart is Shown {
  fn text(self) -> Text { "{names.replica(@replica)}:{@round}" }
}

pub Restart is FromText {
  misfit = "must be one replica and one round, such as B:5"

  fn read(text: Str) -> Restart? {
    (who, number) = text.cut(':')
    restart = Restart { replica: try names.read_replica(who), round: try (try number).to_int() }
    if restart.round >= 1 { restart } else { none }
  }
}

// What a leader does with its round. Silence isn't a lie, since a network can cause it too.
pub table Conduct | label: Str  | is_lie: Bool {
  honest          | "honest"    | false
  silent          | "silent"    | false
  two_faced       | "two-faced" | true
  stale           | "stale"     | true
  scripted        | "scripted"  | true
}

pub data Script {
  committee: Committee,
  rounds: RoundCount,
  requests_per_round: Size = 1,
  misconduct: Map<Round, Conduct> = Map(),
  proposals: Map<Round, List<Proposal>> = Map(),  // For each round whose leader is scripted.
  withheld: Set<Round> = Set(),  // The liars send nobody their votes for these rounds' blocks.
  cuts: List<Cut> = [],
  restart: Restart? = none,
  loss: Percent = 0,
  late: Percent = 0,
  seed: Int = 1,
}

pub fn Script.separates(self, a: ReplicaId, b: ReplicaId, round: Round) -> Bool {
  @cuts.any(cut => cut.rounds.has(round) and cut.group.has(a) != cut.group.has(b))
}

pub fn Script.conduct(self, round: Round) -> Conduct { @misconduct.get(round) else :honest }

spec fn Script.has_lie(self, round: Round, liar: ReplicaId) -> Bool {
  @conduct(round).is_lie and (round - 1) % @committee.size == liar
}

// One lie makes a replica a liar for the whole run.
pub fn Script.liars(self) -> List<ReplicaId> {
  claim every id: ReplicaId {
    result.has(id) == any round, _ in @misconduct { @has_lie(round, id) }
  }

  var liars = Set<ReplicaId>()
  for round, conduct in @misconduct {
    invariant every id: ReplicaId {
      liars.has(id) == any done, _ in @misconduct { not _rest.has(done) and @has_lie(done, id) }
    }

    if conduct.is_lie { liars.add(@committee.leader(round)) }
  }

  liars.keys()
}
