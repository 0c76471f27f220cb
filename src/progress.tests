// Commits keep coming under scripted faults, and a replica that fell behind catches up.
import ./fixtures { chain, requests, script_for }
import ./outcome { play }
import ./script { Conduct, Script }
import ./storm { Picks, RestartPick, Seats, Storm, set_leader, stormy_rounds, with_few_liars }

test "with no faults, each certificate commits the block two rounds before it" {
  outcome = play(script_for("-r 6 --requests 2"))

  // Only round 7's leader has the last certificate.
  expect chain(outcome.cluster, 2) == "b1 b2 b3 b4"
    and chain(outcome.cluster, each(0, 1, 3)) == "b1 b2 b3"
  expect outcome.executed(0) == requests([1, 2, 3, 4, 5, 6])
  expect not outcome.seen.any(seen => seen is :acted(_, :broadcast(:timeout(_))))
}

test "a replica that was cut off fetches what it missed" {
  script = script_for("-r 9 --cut D:1-9")
  expect chain(play(script).cluster, 3) == ""
  outcome = play(Script { ..script, rounds: 12 })
  expect chain(outcome.cluster, 3) == "b1 b2 b3 b5 b6 b7 b9"
  expect outcome.seen.any(seen => seen is :acted(3, :report(:fetched(_))))
}

test "a replica that a scripted leader leaves out catches up in the next round" {
  script = script_for("-r 8 --silent 4 --propose 8:b7:A,C")
  expect chain(play(script).cluster, 1) == "b1"
  expect chain(play(Script { ..script, rounds: 9 }).cluster, 1) == "b1 b2 b3 b5 b6 b7"
}

test "soon after a storm, everyone has committed all of its requests, with or without a restart" (
  storm: Storm,
  restart: RestartPick,
) {
  // Loss and lateness would outlast the storm.
  stormy = Script { ..with_few_liars(storm.script(stormy_rounds + 6)), loss: 0, late: 0 }
  for script in [stormy, restart.added_to(stormy, stormy.liars())] {
    outcome = play(script)
    outcome.check_rules(script)
    for id in outcome.cluster.honest() { expect outcome.executed(id).size >= stormy_rounds }
  }
}

// A Storm won't do here, since the same few replicas have to misbehave in every turn.
test "requests keep committing while fewer than a third are faulty" (
  size: Seats,
  faulty: [u8; 3],
  habits: [Conduct; 3],
  picks: [Picks; 3],
  withheld: u32,
  seed: Int,
) {
  var script = script_for("-n {size} -r 30 --seed {seed}")
  culprits = faulty[..(size - 1) / 3].map(pick => Int(pick) % size)
  for round in 1..=30 {
    if (withheld >> round) & 1 == 1 { script.withheld.add(round) }
    if culprits.has((round - 1) % size) {
      set_leader(edit script, round, habits[round % 3], picks[round % 3])
    }
  }

  outcome = play(script)
  outcome.check_rules(script)
  expect not outcome.seen.any(seen => seen is :stuck(_))

  // Each turn of the leaders has three honest ones in a row, and the last three rounds are open.
  // A scripted leader of the last round can keep one more certificate from a replica.
  open = if script.conduct(30) == :scripted { 4 } else { 3 }
  for id in outcome.cluster.honest() { expect outcome.executed(id).size >= 30 - open - (size - 1) }
}
