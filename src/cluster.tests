import ./block { BlockId, genesis_certificate, genesis_id }
import ./fixtures { chain, four, requests, timeout_in }

// Claims every signature. It verifies if enough of them are real.
fn certificate_for(block: BlockId) -> Certificate {
  Certificate { block, signers: List.filled(4, true) }
}

// Gives a replica all that the others have of a branch.
fn Cluster.supply(edit self, id: ReplicaId, top: BlockId) {
  for from in 0..4 {
    for action in @handle(from, :message(id, :fetch(top, 0))) {
      if action is :send(_, :blocks(blocks)) { _ = @handle(id, :message(from, :blocks(blocks))) }
    }
  }
}

// Makes a block, has the liars sign it, hurries the audience to its round, and shows it to them
// in the leader's name. That's more than a real attacker could do, who can't pose as others.
fn Cluster.show(edit self, round: Round, parent: BlockId, audience: [ReplicaId]) -> BlockId {
  block = @forge_block(round, certificate_for(parent), requests([round]))
  for voter in @liars() { @sign_as_liar(Vote { voter, block: block.id }) }
  for id in audience {
    for from in 0..4 { _ = @handle(id, :message(from, timeout_in(round - 1))) }
    _ = @handle(id, :message(four.leader(round), :proposal(block)))
    @supply(id, parent)
  }

  block.id
}

// Shows one branch to replica 0, and a rival to replica 1. Replica 2 sees both.
fn split_brain(liars: [ReplicaId]) -> Cluster {
  var cluster = Cluster(four, liars)
  for victim in 0..2 {
    var top = genesis_id
    for round in 1..=4 { top = cluster.show(round, top, [victim, 2]) }
  }

  cluster
}

test "the attack that splits four replicas with two liars fails with one" {
  expect split_brain([2, 3]).conflict() == (0, 1)
  cluster = split_brain([3])
  expect cluster.conflict() is none
  expect cluster.replicas[..3].map(replica => replica.ledger.tip().round) == [1, 0, 1]
}

// Grows a branch in these rounds, and returns its top.
fn Cluster.grow(edit self, root: BlockId, rounds: [Round], audience: [ReplicaId]) -> BlockId {
  var top = root
  for round in rounds { top = @show(round, top, audience) }
  top
}

test "a fork after a shared start is a conflict, and lagging behind isn't" {
  var cluster = Cluster(four, [2, 3])
  (first, second) = each((0, 1), (1, 0))
  shared = cluster.grow(genesis_id, [1, 2], [0, 1])
  _ = cluster.grow(shared, [3, 4, 5, 6], [first])
  var rival = cluster.grow(shared, [3, 4, 5], [second])
  expect chain(cluster, first) == "b1 b2 b3" and chain(cluster, second) == "b1 b2"
  expect cluster.conflict() is none

  rival = cluster.grow(rival, [6], [second])
  expect chain(cluster, second) == "b1 b2 b3'" and cluster.conflict() == (0, 1)
  _ = cluster.grow(rival, [7], [second])
  expect chain(cluster, second) == "b1 b2 b3' b4'" and cluster.conflict() == (0, 1)
}

type Few = Int where 0 <= it <= 3
data Move { is_next_round: Bool, parent_age: Few, left_out: Few }

test "one liar can't cause a conflict or a double vote, whatever tree it grows" (
  moves: List<Move>,
) {
  var cluster = Cluster(four, [3]), round = 1
  var shown: List<BlockId> = [genesis_id]
  for move in moves {
    if move.is_next_round { round += 1 }
    certified = shown.filter(id => cluster.notary.verifies(certificate_for(id)))
    parent = certified[max(certified.size - 1 - move.parent_age, 0)]
    shown.push(cluster.show(round, parent, four.ids().filter(id => id != move.left_out)))
    expect cluster.conflict() is none
  }

  for voter in cluster.honest() {
    rounds = shown.filter(id => cluster.notary.is_signed(voter, id)).map(id => id.round)
    expect Set.of(rounds).size == rounds.size
  }
}
