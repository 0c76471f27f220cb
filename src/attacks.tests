// README.md's three attacks, with and without the rules that stop them.
import server/scenarios { run_command }
import ./fixtures { attacks }
import ./main { escaped, expect_run, with_tool }

test "the full rules stop each of the three attacks" with scenarios {
  with_tool(() => {
    ran = run_command(escaped(each(attacks)))
    expect ran.stdout.ends_with("A quorum is 3.\nThe honest replicas' committed chains agree.\n")
    expect ran.exit_code == 0 and not ran.stdout.contains("too soon")
  })
}

test "the locks refuse a fork from below a hidden commit" with scenarios {
  drawn = """
    round  leader                  tree      votes  requests
                                   ■ b0                          ◀ commit B C
                                   ├─╮
        1  A                       ■ │ b1        4  r1           ◀ commit D
        2  B                       ● │ b2        4  r2           ◁ lock D
        3  C (liars withhold)      ├─┼─● b3      4  r3
        4  D (D cut off)           │ │ ○ b4      1  r4
        5  A scripted (D cut off)  │ ✕ b5'       1               refused by B C
        6  B (D cut off)           ● b6          3  r3 r4 r5 r6  ◁ lock B C
        7  C (D cut off)           ● b7          3  r7

    ■ committed   ● certified   ○ proposed   ✕ abandoned

    replica   lock  commit  round  executed  waiting  fetched  pruned
    A (liar)  b6    b0          8         0        0        0       0
    B         b6    b0          8         0        0        0       0
    C         b6    b0          8         0        0        0       0
    D         b2    b1          4         1        4        0       0

    1 of 4 lied, which is fewer than a third. A quorum is 3.
    The honest replicas' committed chains agree.
    """
  expect_run("-r 7 --withhold 3 --cut D:4-7 --propose 5:b0", 0, drawn)
}

test "without locks, that fork splits the honest replicas" with scenarios {
  drawn = """
    round  leader                  tree    votes  requests
                                   ■ b0
        1  A                       ├─■ b1      4  r1        ◀ commit D
        2  B                       │ ● b2      4  r2        ◁ lock D
        3  C (liars withhold)      │ ● b3      4  r3
        4  D (D cut off)           │ ○ b4      1  r4
        5  A scripted (D cut off)  ■ b5'       3            ◀ commit B C  lock ignored by B C
        6  B (D cut off)           ● b6        3  r1..r6    ◁ lock B C
        7  C (D cut off)           ● b7        3  r7

    ■ committed   ● certified   ○ proposed   ✕ abandoned

    replica   lock  commit  round  executed  waiting  fetched  pruned
    A (liar)  b6    b5'         8         0        0        0       3
    B         b6    b5'         8         0        0        0       3
    C         b6    b5'         8         0        0        0       3
    D         b2    b1          4         1        4        0       0

    1 of 4 lied, which is fewer than a third. A quorum is 3.
    Rules switched off: lock.
    CONFLICT: B and D have committed different chains.
    """
  expect_run("-r 7 --withhold 3 --cut D:4-7 --propose 5:b0 --without lock", 1, drawn)
}

test "without the third certificate, a replica commits before the others have locked"
    with scenarios {
  drawn = """
    round  leader                  tree    votes  requests
                                   ■ b0                     ◀ commit A  ◁ lock A
        1  A                       ├─■ b1      4  r1        ◀ commit C  ◁ lock C  too soon
        2  B (liars withhold)      │ ● b2      4  r2
        3  C (C cut off)           │ ○ b3      1  r3
        4  D scripted (C cut off)  ■ b4'       3            ◀ commit B  ◁ lock B  too soon
        5  A (C cut off)           ● b5        3  r1..r5

    ■ committed   ● certified   ○ proposed   ✕ abandoned

    replica   lock  commit  round  executed  waiting  fetched  pruned
    A         b0    b0          5         0        5        0       0
    B         b4'   b4'         6         0        0        0       2
    C         b1    b1          3         1        3        0       0
    D (liar)  b0    b0          5         0        5        0       0

    1 of 4 lied, which is fewer than a third. A quorum is 3.
    Rules switched off: third.
    CONFLICT: B and C have committed different chains.
    """
  expect_run("-r 5 --withhold 2 --cut C:3-5 --propose 4:b0 --without third", 1, drawn)
}

test "without consecutive rounds, a certificate from the gap opens the locks" with scenarios {
  drawn = """
    round  leader                       tree     votes  requests
                                        ■ b0
        1  A                            ■ b1         4  r1
        2  B                            ■ b2         4  r2        ◀ commit A  too soon
        3  C                            ├─■ b3       4  r3        ◀ commit C  too soon
        4  D scripted (liars withhold)  ■ │ b4'      3            ◀ commit B  ◁ lock A  too soon
        5  A (liars withhold)           │ ● b5       4  r4 r5     ◁ lock C
        6  B (liars withhold)           │ ● b6       4  r6
        7  C (C cut off)                │ ○ b7       1  r7
        8  D scripted (C cut off)       ● b8'        3            ◁ lock B
        9  A (C cut off)                ● b9         3  r3..r9

    ■ committed   ● certified   ○ proposed   ✕ abandoned

    replica   lock  commit  round  executed  waiting  fetched  pruned
    A         b4'   b2          9         2        7        1       0
    B         b8'   b4'        10         2        0        0       3
    C         b5    b3          7         3        3        0       1
    D (liar)  b4'   b2          9         2        7        0       0

    1 of 4 lied, which is fewer than a third. A quorum is 3.
    Rules switched off: consecutive.
    CONFLICT: B and C have committed different chains.
    """
  expect_run(
    "-r 9 --propose 4:b2:B,C --withhold 4-6 --cut C:7-9 --propose 8:b4' --without consecutive",
    1,
    drawn,
  )
}
