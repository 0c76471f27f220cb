// The scripted liars, who all work together. Each runs the honest rules, and the adversary
// rewrites its proposals and its votes. The adversary hears every vote, but can only sign for the
// liars.
import ./block { Block, BlockId, Certificate, ReplicaId, Round, Vote, genesis_id }
import ./cluster { Cluster }
import ./message { Action, Timeout }
import ./script { Script }

// A two-faced leader's blocks. The smaller half of the honest replicas sees the front one.
data Faces { front: BlockId, back: BlockId }

pub type Adversary {
  last_faces: Faces? = none,
  endorsements: Set<Vote> = Set(),  // The votes that it has cast for the liars.
}

pub fn Adversary.new() -> Adversary { Adversary {} }

// One replica's action.
pub data Deed { actor: ReplicaId, action: Action }

// What's really done in place of what the honest rules asked for.
pub fn Adversary.rewrite(
  edit self,
  take deed: Deed,
  script: Script,
  edit cluster: Cluster,
) -> List<Deed> {
  match deed.action {
    :broadcast(:proposal(block)) => match script.conduct(block.round()) {
      :honest => [deed]
      :silent => []
      :two_faced => @show_two_faces(deed.actor, block, script, edit cluster)
      :stale => @propose_stale(deed.actor, block, script, edit cluster)
      :scripted => @propose_scripted(deed.actor, block.round(), script, edit cluster)
    }

    // The liars voted for their own blocks when they made them, whatever the honest rules say.
    :send(_, :vote(block)) | :report(:refused(block, _)) | :report(:ignored(block))
      if @endorsements.has(Vote { voter: deed.actor, block }) => []

    :send(_, :vote(block)) if withholds(deed.actor, block, script, cluster) => []
    :broadcast(:timeout(timeout)) if withholds(deed.actor, timeout.last_vote, script, cluster) => [
      Deed { ..deed, action: :broadcast(:timeout(Timeout { ..timeout, last_vote: genesis_id })) },
    ]
    else => [deed]
  }
}

// A withheld vote is signed all the same, so a lying leader can put it in a certificate later.
fn withholds(voter: ReplicaId, block: BlockId, script: Script, cluster: Cluster) -> Bool {
  cluster.is_liar[voter] and script.withheld.has(block.round)
}

// Sends the real block to half of the honest replicas, and an empty one to the rest. If the
// leader before got both of its faces certified, this one extends both.
fn Adversary.show_two_faces(
  edit self,
  leader: ReplicaId,
  real: Block,
  script: Script,
  edit cluster: Cluster,
) -> List<Deed> {
  var certificate = real.certificate, is_real_in_front = true
  if @last_faces is some(faces) and faces.front.round == real.parent().round {
    rival = if real.parent() == faces.front { faces.back } else { faces.front }
    if overheard_certificate(rival, cluster) is some(overheard) {
      (certificate, is_real_in_front) = (overheard, rival == faces.back)
    }
  }

  empty = cluster.forge_block(real.round(), certificate, [])
  front = if is_real_in_front { real } else { empty }
  back = if is_real_in_front { empty } else { real }
  @last_faces = Faces { front: front.id, back: back.id }

  // The leader keeps both, or a face that only liars certified could be fetched from nobody.
  honest = cluster.honest()
  half = honest.size / 2
  show(leader, front, honest[..half] + [leader])
    + show(leader, back, honest[half..] + cluster.liars())
    + @endorse(front.id, script, edit cluster)
    + @endorse(back.id, script, edit cluster)
}

// Proposes an empty block that would throw away the last two certified ones.
fn Adversary.propose_stale(
  edit self,
  leader: ReplicaId,
  real: Block,
  script: Script,
  edit cluster: Cluster,
) -> List<Deed> {
  var certificate = real.certificate
  for _ in 0..2 {
    skipped = cluster.replicas[leader].block(certificate.block)
      else panic("a leader holds its whole branch")
    certificate = skipped.certificate
  }

  stale = cluster.forge_block(real.round(), certificate, [])
  show(leader, stale, cluster.notary.committee.ids()) + @endorse(stale.id, script, edit cluster)
}

// Proposes all of the script's blocks for a round, or none if any parent lacks a certificate.
fn Adversary.propose_scripted(
  edit self,
  leader: ReplicaId,
  round: Round,
  script: Script,
  edit cluster: Cluster,
) -> List<Deed> {
  proposals = script.proposals[round]
  var certificates = List<Certificate>()
  for proposal in proposals {
    certificate = overheard_certificate(proposal.parent, cluster)
      else return [Deed { actor: leader, action: :report(:no_certificate(round, proposal.parent)) }]

    certificates.push(certificate)
  }

  var deeds = List<Deed>()
  for at, proposal in proposals {
    block = cluster.forge_block(round, certificates[at], [])
    audience = Set.of((proposal.audience else script.committee.ids()) + [leader])
    deeds += show(leader, block, audience.keys()) + @endorse(block.id, script, edit cluster)
  }

  deeds
}

fn show(leader: ReplicaId, block: Block, audience: [ReplicaId]) -> List<Deed> {
  audience.map(to => Deed { actor: leader, action: :send(to, :proposal(block)) })
}

// Has every liar vote for a block, whatever else it has voted for, unless it's being silent.
fn Adversary.endorse(
  edit self,
  block: BlockId,
  script: Script,
  edit cluster: Cluster,
) -> List<Deed> {
  collector = cluster.notary.committee.leader(block.round + 1)
  liars = cluster.liars().filter(id => not script.silences(id, cluster.replicas[id].round()))
  for voter in liars {
    vote = Vote { voter, block }
    cluster.sign_as_liar(vote)
    @endorsements.add(vote)
  }

  senders = liars.filter(voter => not withholds(voter, block, script, cluster))
  senders.map(actor => Deed { actor, action: :send(collector, :vote(block)) })
}

fn overheard_certificate(block: BlockId, cluster: Cluster) -> Certificate? {
  notary = cluster.notary
  signers = notary.committee.ids().map(voter => notary.is_signed(voter, block))
  certificate = Certificate { block, signers }
  if notary.verifies(certificate) { certificate } else { none }
}
