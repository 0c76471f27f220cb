// The command line, and the script that it describes.
import cli
import ./block { BlockId, ReplicaId, Round }
import ./committee { Committee, Headcount }
import ./names
import ./rules { Rule, Rules }
import ./script { Conduct, Cut, Percent, Proposal, Restart, RoundCount, Script, Span }

// Runs chained HotStuff on a simulated network, and draws the tree with its locks and commits.
// Replicas A, B, C and so on lead in turn. WHEN is a round (4), a range of rounds (4-6), or a
// replica (D), for every round that it leads.
pub data Options {
  replicas: Headcount = 4,  // how many replicas there are
  rounds: RoundCount = 12,  // how many rounds to run
  requests: Size = 1,       // how many requests the clients send for each round
  silent: List<Turns>,      // the leader sends nothing
  two_faced: List<Turns>,   // the leader sends different blocks to two halves of the others
  stale: List<Turns>,       // the leader extends an old certificate, to test the locks
  // the leader sends WHO, or everyone, an empty block on PARENT, as in 4:b2:B,C
  propose: List<Proposal>,
  withhold: List<Turns>,  // the liars send nobody their votes for those rounds' blocks
  without: List<Rule>,    // take a rule from every replica
  cut: List<Cut>,         // cut some replicas off from the rest for some rounds, as in A,B:3-5
  restart: Restart?,      // restart an honest replica just after its vote in that round, as in B:5
  loss: Percent = 0,      // how many messages in 100 are lost
  late: Percent = 0,      // how many messages in 100 may take up to three timeouts
  seed: Int = 1,          // decides the network's delays and losses
  trace: Bool,            // first print every message, lock and commit
}

pub Options is cli.Cli {
  replicas as "-n --replicas N",
  rounds as "-r --rounds N",
  silent as "--silent WHEN",
  two_faced as "--two-faced WHEN",
  stale as "--stale WHEN",
  propose as "--propose ROUND:PARENT:WHO",
  withhold as "--withhold WHEN",
  without as "--without RULE",
  cut as "--cut WHO:ROUNDS",
  restart as "--restart WHO:ROUND"
}

pub type Turns = rounds(Span) | led_by(ReplicaId)

pub Turns is Shown {
  fn text(self) -> Text {
    match self {
      :rounds(span) => "{span}"
      :led_by(id) => names.replica(id)
    }
  }
}

pub Turns is FromText {
  misfit = "must be a round, a range or a replica, such as 4, 4-6 or D"

  fn read(text: Str) -> Turns? {
    if names.read_replica(text) is some(id) { :led_by(id) } else { :rounds(try Span.read(text)) }
  }
}

// The ways that options can disagree with each other.
pub type Mismatch =
  | no_such_replica(ReplicaId)
  | no_such_round(Round)
  | clash(Round, Conduct, Conduct)
  | late_parent(Round, BlockId)
  | cut_of_everyone
  | no_liar
  | second_restart
  | liar_restarts(ReplicaId)
  | lone_restart

pub fn Mismatch.message(self) -> Text {
  match self {
    :no_such_replica(id) => "there's no replica {names.replica(id)}, unless you raise --replicas"
    :no_such_round(round) => "there's no round {round}, unless you raise --rounds"
    :clash(round, a, b) => "round {round}'s leader can't be both {a.label} and {b.label}"
    :late_parent(round, parent) => "the parent {parent} must be from a round before {round}"
    :cut_of_everyone =>
      "a cut that names every replica cuts nothing; a separate --cut for each would part them all"
    :no_liar => "--withhold needs a liar, from --two-faced, --stale or --propose"
    :second_restart => "--restart can be given only once"
    :liar_restarts(id) => "--restart needs an honest replica, and {names.replica(id)} is a liar"
    :lone_restart => "--restart needs another replica to fetch from, so raise --replicas"
  }
}

// `words` is the command line that these options were read from.
pub fn Options.script(self, words: [Str]) -> Script {
  // Nothing but --without takes a rule away.
  claim if succeeds {
    every rule: Rule { result.committee.rules.has(rule) == not @without.has(rule) }
  }

  check_single_restart(words)
  for cut in @cut { @check_cut(cut) }

  var misconduct = Map<Round, Conduct>()
  @assign(@silent, :silent, edit misconduct)
  @assign(@two_faced, :two_faced, edit misconduct)
  @assign(@stale, :stale, edit misconduct)
  for proposal in @propose {
    @check_proposal(proposal)
    assign_round(proposal.round, :scripted, edit misconduct)
  }

  script = Script {
    committee: Committee { size: @replicas, rules: Rules.without(@without) },
    rounds: @rounds,
    requests_per_round: @requests,
    misconduct,
    proposals: @propose.group_by(proposal => proposal.round),
    withheld: Set.of(@withhold.flat_map(turns => @rounds_of(turns))),
    cuts: @cut,
    restart: @restart,
    loss: @loss,
    late: @late,
    seed: @seed,
  }

  if not @withhold.is_empty() and script.liars().is_empty() { fail Mismatch.no_liar }
  if @restart is some(restart) { @check_restart(restart, script.liars()) }
  script
}

fn Options.assign(self, list: [Turns], conduct: Conduct, edit misconduct: Map<Round, Conduct>) {
  for turns in list {
    for round in @rounds_of(turns) { assign_round(round, conduct, edit misconduct) }
  }
}

fn assign_round(round: Round, conduct: Conduct, edit misconduct: Map<Round, Conduct>) {
  if misconduct.put(round, conduct) is some(other) and other != conduct {
    fail Mismatch.clash(round, other, conduct)
  }
}

fn Options.rounds_of(self, turns: Turns) -> List<Round> {
  var rounds = List<Round>()
  match turns {
    :rounds(span) => {
      @check_round(span.last)
      for round in span.first..=span.last { rounds.push(round) }
    }
    :led_by(id) => {
      @check_replica(id)
      committee = Committee { size: @replicas }
      for round in 1..=@rounds {
        if committee.leader(round) == id { rounds.push(round) }
      }
    }
  }

  rounds
}

fn Options.check_cut(self, cut: Cut) {
  @check_round(cut.rounds.last)
  for id in cut.group { @check_replica(id) }

  // A Cut has no repeats, so it has this many replicas only if it has them all.
  if cut.group.size == @replicas { fail Mismatch.cut_of_everyone }
}

fn Options.check_proposal(self, proposal: Proposal) {
  @check_round(proposal.round)
  for id in proposal.audience else [] { @check_replica(id) }
  if proposal.parent.round >= proposal.round {
    fail Mismatch.late_parent(proposal.round, proposal.parent)
  }
}

// This needs the words, since cli keeps just the last use of an option. It would keep each use in a
// List, but then the help would say that --restart can be repeated.
fn check_single_restart(words: [Str]) {
  if words.count(word => word.cut('=').0 == "--restart") > 1 { fail Mismatch.second_restart }
}

fn Options.check_restart(self, restart: Restart, liars: [ReplicaId]) {
  @check_replica(restart.replica)
  @check_round(restart.round)
  if @replicas == 1 { fail Mismatch.lone_restart }
  if liars.has(restart.replica) { fail Mismatch.liar_restarts(restart.replica) }
}

fn Options.check_round(self, round: Round) {
  if round > @rounds { fail Mismatch.no_such_round(round) }
}

fn Options.check_replica(self, id: ReplicaId) {
  if id >= @replicas { fail Mismatch.no_such_replica(id) }
}
