import ./committee { Committee }
import ./fixtures { four, requests }
import ./script { Cut, Span }

data Outcome { cluster: Cluster, seen: List<Observation> }

fn play(script: Script) -> Outcome {
  var seen = List<Observation>()
  cluster = run(script, (_, observation) => seen.push(observation))
  Outcome { cluster, seen }
}

fn Outcome.chain(self, id: ReplicaId) -> Text {
  @cluster.replicas[id].ledger.blocks[1..].map(block => "{block.id}").join(" ")
}

fn Outcome.executed(self, id: ReplicaId) -> List<Request> {
  @cluster.replicas[id].pool.executed.keys()
}

fn cut(group: [ReplicaId], first: Round, last: Round) -> Cut {
  Cut { group, rounds: Span { first, last } }
}

test "with no faults, each certificate commits the block two rounds before it" {
  outcome = play(Script { committee: four, rounds: 6, requests_per_round: 2 })

  // Only round 7's leader has the last certificate.
  expect outcome.chain(2) == "b1 b2 b3 b4" and outcome.chain(each(0, 1, 3)) == "b1 b2 b3"
  expect outcome.executed(0) == requests([1, 2, 3, 4, 5, 6])
  expect not outcome.seen.any(seen => seen is :acted(_, :broadcast(:timeout(_))))
}

test "a replica that was cut off fetches what it missed" {
  script = Script { committee: four, rounds: 9, cuts: [cut([3], 1, 9)] }
  expect play(script).chain(3) == ""
  outcome = play(Script { ..script, rounds: 12 })
  expect outcome.chain(3) == "b1 b2 b3 b5 b6 b7 b9"
  expect outcome.seen.any(seen => seen is :acted(3, :report(:fetched(_))))
}

test "a cut that leaves no quorum heals in the end" {
  outcome = play(Script { committee: four, rounds: 7, cuts: [cut([0, 1], 2, 2)] })
  expect outcome.seen.filter(seen => seen is :stuck(_)) == [:stuck(2)]
  expect outcome.chain(0) == "b1 b3 b4"
}

test "a run ends even if every message is lost" {
  outcome = play(Script { committee: Committee { size: each(2..6) }, rounds: 5, loss: 100 })
  expect outcome.chain(0) == ""
}

test "the seed decides the run" {
  script = Script { committee: four, rounds: 8, loss: 20, late: 20 }
  expect play(script).seen == play(script).seen
  expect play(script).seen != play(Script { ..script, seed: 2 }).seen
}
