import ./committee { Committee }
import ./script { Conduct }
import ./simulation

fn drawing(size: Int, rounds: Int, misconduct: [(Round, Conduct)]) -> Text {
  script = Script { committee: Committee { size }, rounds, misconduct: Map.of_pairs(misconduct) }
  var chronicle = Chronicle {}
  cluster = simulation.run(script, (_, observation) => chronicle.record(observation))
  draw(script, cluster, chronicle)
}

test "the picture shows a fork, its locks and commits, and where its requests went" {
  expected = """
    round  leader       tree    votes  requests
                        ■ b0
        1  A            ■ b1        4  r1
        2  B two-faced  ├─✕ b2      2  r2        r2 moved to b3
                        ■ b2'       3            ◀ commit A C D
        3  C            ● b3        4  r2 r3     ◁ lock A D
        4  D            ● b4        4  r4        ◁ lock C
        5  A silent     │
        6  B            ● b6        4  r5 r6

    ■ committed   ● certified   ○ proposed   ✕ abandoned

    replica   lock  commit  round  executed  waiting  fetched  pruned
    A         b3    b2'         6         1        2        1       1
    B (liar)  b3    b2'         6         1        2        0       1
    C         b4    b2'         7         1        0        0       0
    D         b3    b2'         6         1        2        0       0

    1 of 4 lied, which is fewer than a third. A quorum is 3.
    The honest replicas' committed chains agree.
    """
  expect drawing(4, 6, [(2, :two_faced), (5, :silent)]) == expected
}

test "the picture says who refused a block" {
  expect drawing(4, 4, [(4, :stale)]).contains("refused by A B C\n")
}

test "the picture reports a conflict" {
  drawn = drawing(6, 4, [1, 2, 3, 4].map(round => (round, Conduct.two_faced)))
  expect drawn.contains("4 of 6 lied, which is a third or more.")
  expect drawn.ends_with("CONFLICT: E and F have committed different chains.")
}
