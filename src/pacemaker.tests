// The round that one replica of four is in, after these timeouts.
fn round_after(certified: Round, timeouts: [(ReplicaId, Round)]) -> Round {
  var pacemaker = Pacemaker(Committee { size: 4 })
  for (from, round) in timeouts { pacemaker.add_timeout(from, round) }
  _ = pacemaker.advance(certified)
  pacemaker.round
}

test "a round ends with a certificate, or with a quorum of timeouts" {
  expect round_after(0, []) == 1
  expect round_after(5, []) == 6
  expect round_after(0, [(0, 1), (1, 1), (1, 1)]) == 1
  expect round_after(0, [(0, 1), (1, 1), (2, 1)]) == 2
  expect round_after(0, [(0, 1), (1, 1), (2, 2), (2, 0)]) == 2
}

test "one liar can't pull a replica ahead, but two witnesses can" {
  expect round_after(0, [(3, Int.max_value())]) == 1
  expect round_after(0, [(3, Int.max_value()), (2, 7)]) == 7
}

test "a large committee's round of timeouts is quick" {
  var pacemaker = Pacemaker(Committee { size: 30_000 })
  for from in 0..30_000 {
    pacemaker.add_timeout(from, 1)
    _ = pacemaker.advance(0)
    expect pacemaker.round == if from < 20_000 { 1 } else { 2 }
  }
}
