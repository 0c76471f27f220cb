// Plays a script for a test, and checks the rules against what happened.
import ./block { Block, ReplicaId, Request }
import ./cluster { Cluster }
import ./fixtures { rule_subsets }
import ./rules { Rules }
import ./script { Restart, Script }
import ./simulation { Observation, run }

pub data Outcome { cluster: Cluster, seen: List<Observation> }

pub fn play(script: Script) -> Outcome {
  var seen = List<Observation>()
  cluster = run(script, (_, observation) => seen.push(observation))
  Outcome { cluster, seen }
}

pub fn Outcome.executed(self, id: ReplicaId) -> List<Request> {
  @cluster.replicas[id].pool.executed.keys()
}

// Checks the rules on what was sent and committed, without the replicas' own bookkeeping.
pub fn Outcome.check_rules(self, script: Script) {
  expect not @has_fork()
  @check_each_replica(script)
  @check_restart(script)
}

fn Outcome.has_fork(self) -> Bool {
  chains = @cluster.honest().map(id => @cluster.replicas[id].ledger.blocks)
  for ours in chains {
    for theirs in chains {
      for height, block in theirs {
        if ours.get(height) is some(own) and own != block { return true }
      }
    }
  }

  false
}

// These hold whichever rules are switched off.
fn Outcome.check_each_replica(self, script: Script) {
  for id in @cluster.honest() {
    replica = @cluster.replicas[id]
    var last_voted = 0
    for seen in @seen {
      if seen is :acted(actor, :send(_, :vote(block))) and actor == id {
        expect block.round > last_voted
        last_voted = block.round
      }
    }

    committed = replica.ledger.blocks.flat_map(block => block.requests)
    expect committed == @executed(id)
    known = (committed + replica.pool.pending.keys()).map(request => request.number)
    expect known.sorted() == List.filled_by(script.rounds, i => i + 1)
  }
}

// It restarts once if it votes in that round, and it never commits, locks or enters anything twice.
fn Outcome.check_restart(self, script: Script) {
  restart = script.restart else return
  var restarts = 0, has_voted = false, committed = List<Block>(), lock = 0, round = 0
  for seen in @seen {
    :acted(actor, action) = seen else continue
    if action is :report(:restarted(during)) {
      expect has_voted and restart == Restart { replica: actor, round: during }
      restarts += 1
    }

    if actor != restart.replica { continue }
    if action is :send(_, :vote(block)) and block.round == restart.round { has_voted = true }
    if action is :report(:committed(block)) { committed.push(block) }
    if action is :report(:locked(block)) { expect replace(edit lock, block.round) < block.round }
    if action is :report(:entered(next)) { expect replace(edit round, next) < next }
  }

  expect restarts == Int(has_voted)
  expect committed == @cluster.replicas[restart.replica].ledger.blocks[1..]
}

pub fn check_under_any_rules(take script: Script) {
  for dropped in rule_subsets {
    script.committee.rules = Rules.without(dropped)
    outcome = play(script)
    outcome.check_each_replica(script)
    expect (outcome.cluster.conflict() is not none) == outcome.has_fork()
    if dropped.is_empty() { expect not outcome.has_fork() }
  }
}
