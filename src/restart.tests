// Restarts in whole runs. replica.tests has what a restart keeps and loses, and the generated runs
// in safety.tests, progress.tests and conspiracy.tests are tried with one too.
import server/scenarios
import ./block { BlockId }
import ./fixtures { attacks, chain, four, script_for }
import ./main { expect_run }
import ./outcome { check_under_any_rules, play }
import ./script { Restart, Script }

test "a replica that restarts between two faces votes for only the first" {
  line = "-r 5 --propose 4:b3:B --propose 4:b3:B --restart B:4 --seed {each(1..=5)}"
  outcome = play(script_for(line))
  expect outcome.seen.has(:acted(1, :report(:restarted(4))))
  expect [1, 2].count(face => outcome.cluster.notary.is_signed(1, BlockId { round: 4, face })) == 1
}

test "a restart costs no round, even if every quorum needs that replica" {
  script = script_for("-r 16 {each("-n 2", "-n 3", "--two-faced D --withhold 1-16")}")
  restart = Restart { replica: each(0..2), round: each(1..=12) }
  expect chain(play(Script { ..script, restart }).cluster, 0) == chain(play(script).cluster, 0)
}

test "no restart lets an attack through the full rules, or breaks another rule without them" {
  attack = Script { ..script_for(each(attacks)), rounds: 12 }
  honest = four.ids().filter(id => not attack.liars().has(id))
  restart = Restart { replica: honest[each(0..3)], round: each(1..=9) }
  check_under_any_rules(Script { ..attack, restart })
}

// How a restart is drawn and counted.

test "a replica that restarts fetches its uncommitted blocks again, and counts none as pruned"
    with scenarios {
  drawn = """
    round  leader          tree  votes  requests
                           ■ b0
        1  A               ■ b1      4  r1
        2  B               ■ b2      4  r2
        3  C               ■ b3      4  r3
        4  D               ■ b4      4  r4
        5  A (B restarts)  ■ b5      4  r5        ◀ commit B C D
        6  B               ■ b6      4  r6        ◀ commit A  ◁ lock B C D
        7  C               ● b7      4  r7        ◁ lock A
        8  D               ● b8      4  r8

    ■ committed   ● certified   ○ proposed   ✕ abandoned

    replica  lock  commit  round  executed  waiting  fetched  pruned
    A        b7    b6          9         6        0        0       0
    B        b6    b5          8         5        1        3       0
    C        b6    b5          8         5        1        0       0
    D        b6    b5          8         5        1        0       0

    0 of 4 lied, which is fewer than a third. A quorum is 3.
    The honest replicas' committed chains agree.
    """
  expect_run("-r 8 --restart B:5", 0, drawn)
}

test "a leader restarts after voting for its own block, where a quorum needs everyone"
    with scenarios {
  drawn = """
    round  leader          tree  votes  requests
                           ■ b0
        1  A               ■ b1      3  r1
        2  B (B restarts)  ■ b2      3  r2        ◀ commit A B
        3  C               ■ b3      3  r3        ◀ commit C  ◁ lock A B
        4  A               ● b4      3  r4        ◁ lock C
        5  B               ● b5      3  r5

    ■ committed   ● certified   ○ proposed   ✕ abandoned

    replica  lock  commit  round  executed  waiting  fetched  pruned
    A        b3    b2          5         2        1        0       0
    B        b3    b2          5         2        1        2       0
    C        b4    b3          6         3        0        0       0

    0 of 3 lied, which is fewer than a third. A quorum is 3.
    The honest replicas' committed chains agree.
    """
  expect_run("-n 3 -r 5 --restart B:2", 0, drawn)
}

test "a restart's label follows a cut's" with scenarios {
  drawn = """
    round  leader                      tree  votes  requests
                                       ■ b0
        1  A                           ■ b1      4  r1
        2  B                           ■ b2      4  r2
        3  C                           ■ b3      4  r3
        4  D                           ■ b4      4  r4
        5  A (D cut off) (A restarts)  ■ b5      3  r5
        6  B (D cut off)               ■ b6      3  r6        ◀ commit A C D
        7  C (D cut off)               ■ b7      3  r7        ◀ commit B  ◁ lock A C D
        8  D                           ● b8      4  r8        ◁ lock B
        9  A                           ● b9      4  r9

    ■ committed   ● certified   ○ proposed   ✕ abandoned

    replica  lock  commit  round  executed  waiting  fetched  pruned
    A        b7    b6          9         6        1        3       0
    B        b8    b7         10         7        0        0       0
    C        b7    b6          9         6        1        0       0
    D        b7    b6          9         6        1        3       0

    0 of 4 lied, which is fewer than a third. A quorum is 3.
    The honest replicas' committed chains agree.
    """
  expect_run("-r 9 --restart A:5 --cut D:5-7", 0, drawn)
}

test "a replica restarts after a two-faced round" with scenarios {
  drawn = """
    round  leader          tree    votes  requests
                           ■ b0
        1  A               ■ b1        4  r1
        2  B two-faced     ├─✕ b2      2  r2        r2 moved to b3
                           ■ b2'       3
        3  C (D restarts)  ■ b3        4  r2 r3
        4  D               ■ b4        4  r4        ◀ commit A C
        5  A               ■ b5        4  r5        ◀ commit D  ◁ lock A C
        6  B               ● b6        4  r6        ◁ lock D
        7  C               ● b7        4  r7

    ■ committed   ● certified   ○ proposed   ✕ abandoned

    replica   lock  commit  round  executed  waiting  fetched  pruned
    A         b5    b4          7         4        1        1       1
    B (liar)  b5    b4          7         4        1        0       1
    C         b5    b4          7         4        1        0       0
    D         b6    b5          8         5        0        3       0

    1 of 4 lied, which is fewer than a third. A quorum is 3.
    The honest replicas' committed chains agree.
    """
  expect_run("-r 7 --two-faced 2 --restart D:3", 0, drawn)
}

test "a replica that casts no vote in the round doesn't restart" with scenarios {
  drawn = """
    round  leader    tree  votes  requests
                     ■ b0
        1  A         ■ b1      4  r1
        2  B         ■ b2      4  r2        ◀ commit B C D
        3  C         ■ b3      4  r3
        4  D         ■ b4      4  r4
        5  A silent  │
        6  B         ■ b6      4  r5 r6     ◀ commit A  ◁ lock B C D
        7  C         ● b7      4  r7        ◁ lock A
        8  D         ● b8      4  r8

    ■ committed   ● certified   ○ proposed   ✕ abandoned

    replica  lock  commit  round  executed  waiting  fetched  pruned
    A        b7    b6          9         6        0        0       0
    B        b6    b2          8         2        1        0       0
    C        b6    b2          8         2        1        0       0
    D        b6    b2          8         2        1        0       0

    0 of 4 lied, which is fewer than a third. A quorum is 3.
    The honest replicas' committed chains agree.
    """
  expect_run("-r 8 --silent 5 --restart B:5", 0, drawn)
}
