// What a silent leader sends, and what its silence costs.
import server/scenarios
import ./block { Round }
import ./fixtures { chain, script_for }
import ./main { expect_run }
import ./outcome { Outcome, play }
import ./script { Script }
import ./simulation { Observation }
import ./storm { Storm }

test "a silent leader costs only its own round" {
  outcome = play(script_for("-r 12 --silent 4 --silent 8"))
  expect chain(outcome.cluster, 1) == "b1 b2 b3 b5 b6 b7 b9"
}

test "nothing commits while every third leader is silent" {
  outcome = play(script_for("-r 11 --silent 3 --silent 6 --silent 9"))
  expect chain(outcome.cluster, each(0..4)) == ""
}

test "a silent leader's round gets stuck where a quorum needs everyone" with scenarios {
  drawn = """
    round  leader            tree  votes  requests
                             ■ b0
        1  A                 ■ b1      3  r1
        2  B                 ■ b2      3  r2
        3  C silent (stuck)  │
        4  A                 ■ b4      3  r3 r4     ◀ commit A C
        5  B                 ■ b5      3  r5        ◀ commit B  ◁ lock A C
        6  C                 ● b6      3  r6        ◁ lock B
        7  A                 ● b7      3  r7

    ■ committed   ● certified   ○ proposed   ✕ abandoned

    replica  lock  commit  round  executed  waiting  fetched  pruned
    A        b5    b4          7         4        1        0       0
    B        b6    b5          8         5        0        0       0
    C        b5    b4          7         4        1        0       0

    0 of 3 lied, which is fewer than a third. A quorum is 3.
    The honest replicas' committed chains agree.
    """
  expect_run("-n 3 -r 7 --silent 3", 0, drawn)
}

test "a silent leader sends nothing until it leaves its round" {
  var round = 0, spoke_in = Set<Round>()
  for seen in play(script_for("-r 4 --silent 2")).seen {
    if seen is :acted(1, :report(:entered(entered))) { round = entered }
    if seen is :acted(1, :send(_, _) | :broadcast(_)) { spoke_in.add(round) }
  }

  expect spoke_in.keys() == [1, 3, 4]
}

// What leaders sent while they were in a round that they were to be silent in. A stuck round lets
// them speak until it ends.
fn Outcome.broken_silences(self, script: Script) -> List<Observation> {
  var rounds = List.filled(script.committee.size, 0), stuck = 0, broken = List<Observation>()
  for seen in @seen {
    if seen is :stuck(round) { stuck = round }
    if seen is :acted(id, :report(:entered(round))) { rounds[id] = round }
    :acted(sender, :send(_, _) | :broadcast(_)) = seen else continue
    own = rounds[sender]
    is_silent = script.conduct(own) == :silent and script.committee.leader(own) == sender
    if is_silent and rounds.max() != stuck { broken.push(seen) }
  }

  broken
}

test "a liar that's silent in its round sends no votes for the next liar's blocks" {
  script = script_for("-n 7 -r 9 --two-faced 1 --silent 8 --two-faced 9 --seed {each(1..=5)}")
  expect play(script).broken_silences(script) == []
}

test "under any leaders, a silent one sends nothing" (storm: Storm) {
  // When every message arrives, most leaders get to propose.
  script = Script { ..storm.script(), cuts: [], loss: 0 }
  expect play(script).broken_silences(script) == []
}
