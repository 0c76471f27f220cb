// What --trace prints.
import server/scenarios { run_command }
import ./main { escaped, expect_run, with_tool }

test "the trace tells how a replica that saw the losing face recovers" with scenarios {
  steps: List<Text> = [
    "D → A: propose b4 [r4] on b3",
    "A → A: vote for b4",
    "A → all: fetch b4'",
    "A stores b4'",
    "A → all: propose b5 [r4 r5] on b4'",
    "A locks b4'",
    "A commits b4' []",
    "A prunes b4 [r4]",
  ]

  with_tool(() => {
    ran = run_command("--two-faced 4 --trace")
    sentences = ran.stdout.lines().filter_map(line => line.cut_text(" ms  ").1)
    expect sentences.filter(sentence => steps.has(sentence)).join("\n") == steps.join("\n")
  })
}

test "the trace has a restart once, after the vote and the lock that came with it" with scenarios {
  with_tool(() => {
    ran = run_command("-r 8 --restart B:5 --trace")
    sentences = ran.stdout.lines().filter_map(line => line.cut_text(" ms  ").1).join("\n")
    expect sentences.contains("B → B: vote for b5\nB locks b3\nB restarts\n")
    expect sentences.count("restarts") == 1
  })
}

test "the trace says why a block is refused, and when a round is stuck" with scenarios {
  (arguments, sentence) = each(
    ("-r 4 --stale 4", "A refuses b4': the certificate is no newer than its lock"),
    ("-r 5 --propose 5:b0", "B refuses b5': a commit has ruled out that branch"),
    ("-r 4 --propose 4:b3:B --propose 4:b3:B", ": it has already voted in that round"),
    ("-r 2 --cut A,B:2", "round 2 is stuck, so every message gets through until it ends"),
  )

  with_tool(() => {
    expect run_command(escaped("{arguments} --trace")).stdout.contains("{sentence}\n")
  })
}

test "the trace calls no round stuck while the last messages are late" with scenarios {
  drawn = """
         0 ms  A enters round 1
         0 ms  A → all: propose b1 [r1] on b0
         0 ms  B enters round 1
         0 ms  C enters round 1
         0 ms  D enters round 1
         0 ms  E enters round 1
         0 ms  F enters round 1
         0 ms  G enters round 1
         7 ms  A → B: vote for b1
       100 ms  A → all: time out in round 1 (highest b0, last vote b1)
       100 ms  B → all: time out in round 1 (highest b0, last vote b0)
       100 ms  C → all: time out in round 1 (highest b0, last vote b0)
       100 ms  D → all: time out in round 1 (highest b0, last vote b0)
       100 ms  E → all: time out in round 1 (highest b0, last vote b0)
       100 ms  F → all: time out in round 1 (highest b0, last vote b0)
       100 ms  G → all: time out in round 1 (highest b0, last vote b0)
       160 ms  F → B: vote for b1
       200 ms  A → all: time out in round 1 (highest b0, last vote b1)
       200 ms  B → all: time out in round 1 (highest b0, last vote b0)
       200 ms  C → all: time out in round 1 (highest b0, last vote b0)
       200 ms  D → all: time out in round 1 (highest b0, last vote b0)
       200 ms  E → all: time out in round 1 (highest b0, last vote b0)
       200 ms  F → all: time out in round 1 (highest b0, last vote b1)
       200 ms  G → all: time out in round 1 (highest b0, last vote b0)
       234 ms  D enters round 2
       244 ms  B → B: vote for b1
       260 ms  G → B: vote for b1
       263 ms  A enters round 2
       263 ms  C enters round 2
       292 ms  G enters round 2
       300 ms  B → all: time out in round 1 (highest b0, last vote b1)
       300 ms  E → all: time out in round 1 (highest b0, last vote b0)
       300 ms  F → all: time out in round 1 (highest b0, last vote b1)
       303 ms  F enters round 2
       308 ms  B enters round 2
       308 ms  B → all: propose b2 [r1 r2] on b0
       314 ms  B → C: vote for b2
       334 ms  D → all: time out in round 2 (highest b0, last vote b0)
       363 ms  A → all: time out in round 2 (highest b0, last vote b1)
       363 ms  C → all: time out in round 2 (highest b0, last vote b0)
       378 ms  C → C: vote for b2
       392 ms  G → all: time out in round 2 (highest b0, last vote b1)
       398 ms  G → C: vote for b2
       400 ms  E → all: time out in round 1 (highest b0, last vote b0)
       403 ms  F → all: time out in round 2 (highest b0, last vote b1)
       408 ms  B → all: time out in round 2 (highest b0, last vote b2)
       434 ms  D → all: time out in round 2 (highest b0, last vote b0)
       463 ms  A → all: time out in round 2 (highest b0, last vote b1)
       463 ms  C → all: time out in round 2 (highest b0, last vote b2)
       492 ms  G → all: time out in round 2 (highest b0, last vote b2)
       500 ms  E → all: time out in round 1 (highest b0, last vote b0)
       503 ms  F → all: time out in round 2 (highest b0, last vote b1)
       508 ms  B → all: time out in round 2 (highest b0, last vote b2)
       534 ms  D → all: time out in round 2 (highest b0, last vote b0)
       538 ms  A → C: vote for b2
       563 ms  A → all: time out in round 2 (highest b0, last vote b2)
       563 ms  C → all: time out in round 2 (highest b0, last vote b2)
       572 ms  F → C: vote for b2
       573 ms  A enters round 3
       580 ms  C enters round 3
       580 ms  C → all: propose b3 [r1 r2 r3] on b0
       590 ms  C → D: vote for b3
       592 ms  G → all: time out in round 2 (highest b0, last vote b2)
       595 ms  F enters round 3
       600 ms  E → all: time out in round 1 (highest b0, last vote b0)
       600 ms  A → D: vote for b3
       608 ms  B → all: time out in round 2 (highest b0, last vote b2)
       610 ms  F → D: vote for b3
       633 ms  G enters round 3
       633 ms  G → D: vote for b3
       634 ms  D → all: time out in round 2 (highest b0, last vote b0)
       643 ms  D enters round 3
       662 ms  D → D: vote for b3
       673 ms  A → all: time out in round 3 (highest b0, last vote b3)
       680 ms  C → all: time out in round 3 (highest b0, last vote b3)
       695 ms  F → all: time out in round 3 (highest b0, last vote b3)
       700 ms  E → all: time out in round 1 (highest b0, last vote b0)
       708 ms  B → all: time out in round 2 (highest b0, last vote b2)
       711 ms  B enters round 3
       733 ms  G → all: time out in round 3 (highest b0, last vote b3)
       743 ms  D → all: time out in round 3 (highest b0, last vote b3)
       773 ms  A → all: time out in round 3 (highest b0, last vote b3)
       780 ms  C → all: time out in round 3 (highest b2, last vote b3)
       795 ms  F → all: time out in round 3 (highest b0, last vote b3)
       800 ms  E → all: time out in round 1 (highest b0, last vote b0)
       811 ms  B → all: time out in round 3 (highest b0, last vote b2)
       833 ms  G → all: time out in round 3 (highest b0, last vote b3)
       843 ms  D → all: time out in round 3 (highest b0, last vote b3)
       854 ms  D enters round 4
       858 ms  C enters round 4
       936 ms  G enters round 4
       947 ms  F enters round 4
       947 ms  F → all: pass on the certificate for b3
      1061 ms  B enters round 4
      1139 ms  A enters round 4
      1139 ms  A → all: pass on the certificate for b3
      1434 ms  B → all: fetch b3
      1454 ms  G → B: supply b3
      1456 ms  D → B: supply b3
      1555 ms  C → B: supply b3
      1633 ms  B stores b3
      1710 ms  F → B: supply b3
    round  leader         tree    votes  requests
                          ■ b0                     ◀ commit A..G  ◁ lock A..G
        1  A (E cut off)  ├─○ b1      4  r1
        2  B (E cut off)  ├─● b2      5  r1 r2
        3  C (E cut off)  ● b3        5  r1 r2 r3

    ■ committed   ● certified   ○ proposed   ✕ abandoned

    replica  lock  commit  round  executed  waiting  fetched  pruned
    A        b0    b0          4         0        0        0       0
    B        b0    b0          4         0        0        1       0
    C        b0    b0          4         0        0        0       0
    D        b0    b0          4         0        0        0       0
    E        b0    b0          1         0        3        0       0
    F        b0    b0          4         0        0        0       0
    G        b0    b0          4         0        0        0       0

    0 of 7 lied, which is fewer than a third. A quorum is 5.
    The honest replicas' committed chains agree.
    """
  expect_run("-n 7 -r 3 --late 100 --loss 20 --cut E:1-3 --seed 484 --trace", 0, drawn)
}
