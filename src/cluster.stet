// All the replicas together. Whoever drives a cluster may hand any event to any replica, in any
// order, so this covers every network and every kind of liar.
import ./block { Block, BlockId, Certificate, ReplicaId, Request, Round, Vote }
import ./committee { Committee }
import ./message { Action, Event }
import ./notary { Notary }
import ./replica { Replica, still_agrees }

// A liar has a replica too, to follow along with. What sets it apart is that it signs anything.
pub type Cluster {
  pub readonly notary: Notary,
  pub readonly replicas: List<Replica>,
  pub readonly is_liar: List<Bool>,
}
  claim @replicas.size == @notary.committee.size and @is_liar.size == @replicas.size
  claim every id, replica in @replicas { replica.voter.id == id }
  claim every replica in @replicas { replica.is_sound(@notary) }
  // No honest replica has ever voted or committed against the rules.
  claim every id, replica in @replicas { @is_liar[id] or replica.agrees_with(@notary) }
  // Nobody is let off those rules by being called a liar afterward, or by a change of rules.
  claim every method { @is_liar == old @is_liar }
  claim every method { @notary.committee == old @notary.committee }

pub fn Cluster.new(committee: Committee, liars: [ReplicaId]) -> Cluster {
  claim result.notary.committee == committee
  claim every id, lies in result.is_liar { lies == liars.has(id) }

  Cluster {
    notary: Notary(committee),
    replicas: List.filled_by(committee.size, id => Replica(id, committee)),
    is_liar: List.filled_by(committee.size, id => liars.has(id)),
  }
}

pub fn Cluster.handle(edit self, id: ReplicaId, event: Event) -> List<Action> {
  spec earlier = @notary
  actions = @replicas[id].handle(event, edit @notary)

  // A replica signs only for itself, so the others' records still stand.
  prove every other, replica in @replicas { @is_liar[other] or replica.agrees_with(@notary) } by {
    still_agrees(replica, earlier, @notary)
  }

  prove every replica in @replicas { replica.is_sound(@notary) }

  actions
}

pub fn Cluster.forge_block(
  edit self,
  round: Round,
  take certificate: Certificate,
  take requests: List<Request>,
) -> Block {
  spec earlier = @notary
  block = @notary.make_block(round, certificate, requests)
  prove every id, replica in @replicas { @is_liar[id] or replica.agrees_with(@notary) } by {
    still_agrees(replica, earlier, @notary)
  }

  block
}

pub fn Cluster.sign_as_liar(edit self, vote: Vote) {
  require 0 <= vote.voter < @is_liar.size and @is_liar[vote.voter]

  spec earlier = @notary
  @notary.sign(vote)
  prove every id, replica in @replicas { @is_liar[id] or replica.agrees_with(@notary) } by {
    still_agrees(replica, earlier, @notary)
  }
}

// A flag for each replica, as in a certificate, that says if it has voted for a block. This counts
// votes that were never sent, so it's for the adversary and observers. No replica can ask it.
pub fn Cluster.signers(self, block: BlockId) -> List<Bool> {
  List.filled_by(@replicas.size, voter => @notary.is_signed(voter, block))
}

pub fn Cluster.vote_count(self, block: BlockId) -> Int {
  @signers(block).count(has_signed => has_signed)
}

pub fn Cluster.has_quorum(self, block: BlockId) -> Bool {
  @vote_count(block) >= @notary.committee.quorum()
}

pub fn Cluster.liars(self) -> List<ReplicaId> { @notary.committee.ids().filter(id => @is_liar[id]) }

pub spec fn Cluster.is_honest(self, id: Int) -> Bool {
  0 <= id < @is_liar.size and not @is_liar[id]
}

// Both replicas are honest, and neither's committed chain begins the other's.
pub spec fn Cluster.are_split(self, a: Int, b: Int) -> Bool {
  @is_honest(a)
    and @is_honest(b)
    and not @replicas[a].ledger.blocks.is_prefix_of(@replicas[b].ledger.blocks)
    and not @replicas[b].ledger.blocks.is_prefix_of(@replicas[a].ledger.blocks)
}

pub fn Cluster.honest(self) -> List<ReplicaId> {
  claim every id: ReplicaId { result.has(id) == @is_honest(id) }

  @notary.committee.ids().filter(id => not @is_liar[id])
}

// Two honest replicas whose committed chains conflict, if there are any.
pub fn Cluster.conflict(self) -> (ReplicaId, ReplicaId)? {
  claim if result is some((a, b)) { a < b and @are_split(a, b) }
  claim if result is none {
    every a in 0..@replicas.size {
      every b in 0..@replicas.size { not @are_split(a, b) }
    }
  }

  honest = @honest()
  furthest = try honest.max_by(id => @replicas[id].ledger.blocks.size)
  longest = @replicas[furthest].ledger.blocks
  other = try honest.first_where(id => {
    chain = @replicas[id].ledger.blocks
    chain != longest[..chain.size]
  })

  (min(furthest, other), max(furthest, other))
}
