// The scripted liars, who all work together. Each runs the honest rules, and the adversary
// rewrites its proposals and its votes. The adversary hears every vote, but can only sign for the
// liars.
import ./block { Block, BlockId, Certificate, ReplicaId, Round, Vote, genesis_id }
import ./cluster { Cluster }
import ./message { Action, Timeout }
import ./script { Script }

// A two-faced leader's blocks. The smaller half of the honest replicas sees the front one.
data Faces { front: BlockId, back: BlockId }

pub type Adversary {
  last_faces: Faces? = none,
  endorsements: Set<Vote> = Set(),  // The votes that it has cast for the liars.
}

pub fn Adversary.new() -> Adversary { Adversary {} }

// One replica's action.
pub data Deed { actor: ReplicaId, action: Action }

// A liar's turn to lead.
pub data Turn {
  leader: ReplicaId,
  real: read Block,            // What the honest rules would have it propose.
  endorsers: List<ReplicaId>,  // The liars who will vote for whatever it proposes.
}

// Why a scripted leader proposed nothing.
pub data NoCertificate { round: Round, parent: BlockId }

// What a lying leader and its endorsers send, in place of its real proposal.
pub fn Adversary.lie(edit self, turn: Turn, script: Script, edit cluster: Cluster) -> List<Deed> {
  match script.conduct(turn.real.round()) {
    :two_faced => @show_two_faces(turn, script, edit cluster)
    :stale => @propose_stale(turn, script, edit cluster)
    :scripted => @propose_scripted(turn, script, edit cluster)
    :honest | :silent => panic("the script has a lie for this round")
  }
}

// Keeps a replica's answers and timeouts in line with what the liars have endorsed and withheld.
pub fn Adversary.rewrite(self, take deed: Deed, script: Script, cluster: Cluster) -> List<Deed> {
  match deed.action {
    // The liars voted for their own blocks when they made them, whatever the honest rules say.
    :send(_, :vote(block)) | :report(:refused(block, _))
      if @endorsements.has(Vote { voter: deed.actor, block }) => []

    :send(_, :vote(block)) if withholds(deed.actor, block, script, cluster) => []
    :broadcast(:timeout(timeout)) if withholds(deed.actor, timeout.last_vote, script, cluster) => [
      Deed { ..deed, action: :broadcast(:timeout(Timeout { ..timeout, last_vote: genesis_id })) },
    ]
    else => [deed]
  }
}

// A withheld vote is signed all the same, so a lying leader can put it in a certificate later.
fn withholds(voter: ReplicaId, block: BlockId, script: Script, cluster: Cluster) -> Bool {
  cluster.is_liar[voter] and script.withheld.has(block.round)
}

// Sends the real block to half of the honest replicas, and an empty one to the rest. If the
// leader before got both of its faces certified, this one extends both.
fn Adversary.show_two_faces(
  edit self,
  turn: Turn,
  script: Script,
  edit cluster: Cluster,
) -> List<Deed> {
  Turn { leader, real, endorsers } = turn
  var certificate = real.certificate, is_real_in_front = true
  if @last_faces is some(faces) and faces.front.round == real.parent().round {
    rival = if real.parent() == faces.front { faces.back } else { faces.front }
    if overheard_certificate(rival, cluster) is some(overheard) {
      (certificate, is_real_in_front) = (overheard, rival == faces.back)
    }
  }

  empty = cluster.forge_block(real.round(), certificate, [])
  front = if is_real_in_front { real } else { empty }
  back = if is_real_in_front { empty } else { real }
  @last_faces = Faces { front: front.id, back: back.id }

  // The leader keeps both, or a face that only liars certified could be fetched from nobody.
  honest = cluster.honest()
  half = honest.size / 2
  show(leader, front, honest[..half] + [leader])
    + show(leader, back, honest[half..] + cluster.liars())
    + @endorse(front.id, endorsers, script, edit cluster)
    + @endorse(back.id, endorsers, script, edit cluster)
}

// Proposes an empty block that would throw away the last two certified ones.
fn Adversary.propose_stale(
  edit self,
  turn: Turn,
  script: Script,
  edit cluster: Cluster,
) -> List<Deed> {
  Turn { leader, real, endorsers } = turn
  var certificate = real.certificate
  for _ in 0..2 {
    skipped = cluster.replicas[leader].block(certificate.block)
      else panic("a leader holds its whole branch")
    certificate = skipped.certificate
  }

  stale = cluster.forge_block(real.round(), certificate, [])
  show(leader, stale, script.committee.ids()) + @endorse(stale.id, endorsers, script, edit cluster)
}

// Proposes all of the script's blocks for a round, or none if any parent lacks a certificate.
fn Adversary.propose_scripted(
  edit self,
  turn: Turn,
  script: Script,
  edit cluster: Cluster,
) -> List<Deed> {
  Turn { leader, real, endorsers } = turn
  round = real.round()
  proposals = script.proposals[round]
  var certificates = List<Certificate>()
  for proposal in proposals {
    certificate = overheard_certificate(proposal.parent, cluster)
      else fail NoCertificate { round, parent: proposal.parent }

    certificates.push(certificate)
  }

  var deeds = List<Deed>()
  for at, proposal in proposals {
    block = cluster.forge_block(round, certificates[at], [])
    audience = Set.of((proposal.audience else script.committee.ids()) + [leader])
    deeds += show(leader, block, audience.keys())
      + @endorse(block.id, endorsers, script, edit cluster)
  }

  deeds
}

fn show(leader: ReplicaId, block: Block, audience: [ReplicaId]) -> List<Deed> {
  audience.map(to => Deed { actor: leader, action: :send(to, :proposal(block)) })
}

// Has these liars vote for a block, whatever else they have voted for.
fn Adversary.endorse(
  edit self,
  block: BlockId,
  liars: [ReplicaId],
  script: Script,
  edit cluster: Cluster,
) -> List<Deed> {
  collector = script.committee.leader(block.round + 1)
  for voter in liars {
    vote = Vote { voter, block }
    cluster.sign_as_liar(vote)
    @endorsements.add(vote)
  }

  senders = liars.filter(voter => not withholds(voter, block, script, cluster))
  senders.map(actor => Deed { actor, action: :send(collector, :vote(block)) })
}

fn overheard_certificate(block: BlockId, cluster: Cluster) -> Certificate? {
  certificate = Certificate { block, signers: cluster.signers(block) }
  if cluster.notary.verifies(certificate) { certificate } else { none }
}
