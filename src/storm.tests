// Generates scripts. A storm may have any fault at all, so a test that needs less takes it away in
// plain sight.
import ./block { BlockId, ReplicaId, Round }
import ./committee { Committee }
import ./script { Conduct, Cut, Percent, Proposal, Restart, RoundCount, Script, Span }

pub type Seats = Int where 1 <= it <= 10
pub const stormy_rounds = 12

pub type Storm {
  size: Seats,
  leaders: [Conduct; stormy_rounds],
  picks: [Picks; stormy_rounds],
  cuts: [Group?; stormy_rounds],
  loss: Percent,
  late: Percent,
  seed: Int,
}

// Any rounds after the stormy ones have honest leaders and no cuts.
pub fn Storm.script(self, rounds: RoundCount = stormy_rounds) -> Script {
  committee = Committee { size: @size }
  var script = Script { committee, rounds, loss: @loss, late: @late, seed: @seed }
  for round in 1..=min(rounds, stormy_rounds) {
    set_leader(edit script, round, @leaders[round - 1], @picks[round - 1])
    if @cuts[round - 1] is some(group) {
      during = Span { first: round, last: round }
      script.cuts.push(Cut { group: members(group, @size), rounds: during })
    }
  }

  script
}

// Makes a leader honest wherever its lie would bring the liars to a third.
pub fn with_few_liars(script: Script) -> Script {
  var tamed = Script { ..script, misconduct: Map() }
  for round, conduct in script.misconduct {
    tamed.misconduct[round] = conduct
    if 3 * tamed.liars().size >= script.committee.size { tamed.misconduct[round] = :honest }
  }

  tamed
}

// Heavy loss and cuts leave few blocks certified, and so few commits and conflicts to draw.
pub fn on_mild_network(script: Script) -> Script {
  Script { ..script, cuts: [], loss: script.loss % 24 }
}

// This is apart from Storm, so that a test can run the same script with and without it.
pub type RestartPick { who: u8, when: u8 }

// Restarts an honest replica in a stormy round, if the options would allow that.
pub fn RestartPick.added_to(self, script: Script, liars: [ReplicaId]) -> Script {
  honest = script.committee.ids().filter(id => not liars.has(id))
  if script.committee.size == 1 or honest.is_empty() { return script }
  restart = Restart { replica: honest[Int(@who) % honest.size], round: 1 + @when % stormy_rounds }
  Script { ..script, restart }
}

// A set of replicas, with a bit for each.
type Group = u16

fn members(group: Group, size: Int) -> List<ReplicaId> {
  Committee { size }.ids().filter(id => (group >> id) & 1 == 1)
}

// The choices for a round: a scripted leader's one or two blocks, and whether the liars withhold
// their votes.
pub type Picks { first: Pick, second: Pick?, withholds: Bool }
type Pick { parent: u8, audience: Group }

pub fn set_leader(edit script: Script, round: Round, conduct: Conduct, picks: Picks) {
  script.misconduct[round] = conduct
  if picks.withholds { script.withheld.add(round) }
  if conduct != :scripted { return }
  size = script.committee.size
  script.proposals[round] = [picks.first.proposal(round, size)]
  if picks.second is some(pick) { script.proposals[round].push(pick.proposal(round, size)) }
}

// Most parents are recent, so that they often have a certificate.
fn Pick.proposal(self, round: Round, size: Int) -> Proposal {
  earlier = max(round - [1, 1, 2, 2, 3, 4, round][@parent % 7], 0)
  face = if earlier == 0 { 0 } else { [0, 0, 1, 1, 2][@parent % 5] }
  ids = members(@audience, size)
  Proposal {
    round,
    parent: BlockId { round: earlier, face },
    audience: if ids.is_empty() { none } else { ids },
  }
}
