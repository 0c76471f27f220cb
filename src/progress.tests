// Commits keep coming under scripted faults, and a replica that fell behind catches up.
import server/scenarios
import ./fixtures { chain, requests, script_for }
import ./main { expect_run }
import ./outcome { play }
import ./script { Conduct, Script }
import ./storm { Picks, RestartPick, Seats, Storm, set_leader, stormy_rounds, with_few_liars }

// With no faults.

test "with no faults, each certificate commits the block two rounds before it" {
  outcome = play(script_for("-r 6 --requests 2"))

  // Only round 7's leader has the last certificate.
  expect chain(outcome.cluster, 2) == "b1 b2 b3 b4"
    and chain(outcome.cluster, each(0, 1, 3)) == "b1 b2 b3"
  expect outcome.executed(0) == requests([1, 2, 3, 4, 5, 6])
  expect not outcome.seen.any(seen => seen is :acted(_, :broadcast(:timeout(_))))
}

test "with no faults, the next leader ends a step ahead" with scenarios {
  drawn = """
    round  leader  tree  votes  requests
                   ■ b0
        1  A       ■ b1      4  r1
        2  B       ■ b2      4  r2
        3  C       ■ b3      4  r3        ◀ commit A B D
        4  D       ■ b4      4  r4        ◀ commit C  ◁ lock A B D
        5  A       ● b5      4  r5        ◁ lock C
        6  B       ● b6      4  r6

    ■ committed   ● certified   ○ proposed   ✕ abandoned

    replica  lock  commit  round  executed  waiting  fetched  pruned
    A        b4    b3          6         3        1        0       0
    B        b4    b3          6         3        1        0       0
    C        b5    b4          7         4        0        0       0
    D        b4    b3          6         3        1        0       0

    0 of 4 lied, which is fewer than a third. A quorum is 3.
    The honest replicas' committed chains agree.
    """
  expect_run("-r 6", 0, drawn)
}

test "a lone replica is its own quorum, and commits with no requests" with scenarios {
  drawn = """
    round  leader  tree  votes  requests
                   ■ b0
        1  A       ■ b1      1
        2  A       ■ b2      1
        3  A       ■ b3      1            ◀ commit A
        4  A       ● b4      1            ◁ lock A
        5  A       ● b5      1

    ■ committed   ● certified   ○ proposed   ✕ abandoned

    replica  lock  commit  round  executed  waiting  fetched  pruned
    A        b4    b3          6         0        0        0       0

    0 of 1 lied, which is fewer than a third. A quorum is 1.
    The honest replicas' committed chains agree.
    """
  expect_run("-n 1 -r 5 --requests 0", 0, drawn)
}

// Catching up.

test "a replica that was cut off fetches what it missed" {
  script = script_for("-r 9 --cut D:1-9")
  expect chain(play(script).cluster, 3) == ""
  outcome = play(Script { ..script, rounds: 12 })
  expect chain(outcome.cluster, 3) == "b1 b2 b3 b5 b6 b7 b9"
  expect outcome.seen.any(seen => seen is :acted(3, :report(:fetched(_))))
}

test "a replica that was cut off executes all that it missed" with scenarios {
  drawn = """
    round  leader         tree   votes  requests
                          ■ b0
        1  A (D cut off)  ■ b1       3  r1..r300
        2  B (D cut off)  ■ b2       3  r301..r600
        3  C (D cut off)  ■ b3       3  r601..r900
        4  D (D cut off)  │
        5  A (D cut off)  ■ b5       3  r901..r1500
        6  B (D cut off)  ■ b6       3  r1501..r1800
        7  C (D cut off)  ■ b7       3  r1801..r2100
        8  D (D cut off)  │
        9  A (D cut off)  ■ b9       3  r2101..r2700  ◀ commit B C D
       10  B              ■ b10      4  r2701..r3000  ◀ commit A  ◁ lock B C D
       11  C              ● b11      4  r3001..r3300  ◁ lock A
       12  D              ● b12      4  r3301..r3600

    ■ committed   ● certified   ○ proposed   ✕ abandoned

    replica  lock  commit  round  executed  waiting  fetched  pruned
    A        b11   b10        13      3000        0        0       0
    B        b10   b9         12      2700      300        0       0
    C        b10   b9         12      2700      300        0       0
    D        b10   b9         12      2700      300        7       0

    0 of 4 lied, which is fewer than a third. A quorum is 3.
    The honest replicas' committed chains agree.
    """
  expect_run("-r 12 --requests 300 --cut D:1-9", 0, drawn)
}

test "a replica that a scripted leader leaves out catches up in the next round" {
  script = script_for("-r 8 --silent 4 --propose 8:b7:A,C")
  expect chain(play(script).cluster, 1) == "b1"
  expect chain(play(Script { ..script, rounds: 9 }).cluster, 1) == "b1 b2 b3 b5 b6 b7"
}

// Under generated faults.

test "soon after a storm, everyone has committed all of its requests, with or without a restart" (
  storm: Storm,
  restart: RestartPick,
) {
  // Loss and lateness would outlast the storm.
  stormy = Script { ..with_few_liars(storm.script(stormy_rounds + 6)), loss: 0, late: 0 }
  for script in [stormy, restart.added_to(stormy, stormy.liars())] {
    outcome = play(script)
    outcome.check_rules(script)
    for id in outcome.cluster.honest() { expect outcome.executed(id).size >= stormy_rounds }
  }
}

// A Storm won't do here, since the same few replicas have to misbehave in every turn.
test "requests keep committing while fewer than a third are faulty" (
  size: Seats,
  faulty: [u8; 3],
  habits: [Conduct; 3],
  picks: [Picks; 3],
  withheld: u32,
  seed: Int,
) {
  var script = script_for("-n {size} -r 30 --seed {seed}")
  culprits = faulty[..(size - 1) / 3].map(pick => Int(pick) % size)
  for round in 1..=30 {
    if (withheld >> round) & 1 == 1 { script.withheld.add(round) }
    if culprits.has((round - 1) % size) {
      set_leader(edit script, round, habits[round % 3], picks[round % 3])
    }
  }

  outcome = play(script)
  outcome.check_rules(script)
  expect not outcome.seen.any(seen => seen is :stuck(_))

  // Each turn of the leaders has three honest ones in a row, and the last three rounds are open.
  // A scripted leader of the last round can keep one more certificate from a replica.
  open = if script.conduct(30) == :scripted { 4 } else { 3 }
  for id in outcome.cluster.honest() { expect outcome.executed(id).size >= 30 - open - (size - 1) }
}
