import server/scenarios { run_command }
import ./fixtures { attacks, script_for }
import ./names
import ./rules { Rule }
import ./script { Script }
import ./storm { Seats, Storm, on_mild_network }

fn with_tool(scene: fn()) { scenarios.run(main, autostart: false, scene) }

// A command line is read as a shell would, so a name such as b4' needs escaping.
fn escaped(arguments: Str) -> Text { arguments.replace("'", `\'`) }

test "agreement exits with 0, and a conflict with 1" with scenarios {
  with_tool(() => {
    expect run_command("").stdout.ends_with("committed chains agree.\n")
    expect run_command("--two-faced D").exit_code == 0
    expect run_command("-n 6 -r 4 --two-faced 1-4").exit_code == 1
  })
}

test "the trace tells how a replica that saw the losing face recovers" with scenarios {
  steps: List<Text> = [
    "D → A: propose b4 [r4] on b3",
    "A → A: vote for b4",
    "A → all: fetch b4'",
    "A stores b4'",
    "A → all: propose b5 [r4 r5] on b4'",
    "A locks b4'",
    "A commits b4' []",
    "A prunes b4 [r4]",
  ]

  with_tool(() => {
    ran = run_command("--two-faced 4 --trace")
    sentences = ran.stdout.lines().filter_map(line => line.cut_text(" ms  ").1)
    expect sentences.filter(sentence => steps.has(sentence)).join("\n") == steps.join("\n")
  })
}

test "the trace has a restart once, after the vote and the lock that came with it" with scenarios {
  with_tool(() => {
    ran = run_command("-r 8 --restart B:5 --trace")
    sentences = ran.stdout.lines().filter_map(line => line.cut_text(" ms  ").1).join("\n")
    expect sentences.contains("B → B: vote for b5\nB locks b3\nB restarts\n")
    expect sentences.count("restarts") == 1
  })
}

test "the trace says why a block is refused, and when a round is stuck" with scenarios {
  (arguments, sentence) = each(
    ("-r 4 --stale 4", "A refuses b4': the certificate is no newer than its lock"),
    ("-r 5 --propose 5:b0", "B refuses b5': a commit has ruled out that branch"),
    ("-r 4 --propose 4:b3:B --propose 4:b3:B", ": it has already voted in that round"),
    ("-r 2 --cut A,B:2", "round 2 is stuck, so every message gets through until it ends"),
  )

  with_tool(() => {
    expect run_command(escaped("{arguments} --trace")).stdout.contains("{sentence}\n")
  })
}

test "the help gives --restart, and only it is refused for being repeated" with scenarios {
  with_tool(() => {
    help = run_command("--help").stdout
    expect help.lines().any(line => line.contains("--restart WHO:ROUND") and line.ends_with("B:5"))
    expect run_command("-r 3 -r 5 --restart B:5") == run_command("-r 5 --restart B:5")
  })
}

test "the picture says who was cut off, who restarted, and which round got stuck" with scenarios {
  with_tool(() => {
    expect run_command("--cut A,B:3").stdout.contains("3  C (A B cut off) (stuck)")
    ran = run_command("--cut A,B:5 --restart B:5")
    expect ran.stdout.contains("5  A (A B cut off) (B restarts) (stuck)")
  })
}

test "a separate cut for each replica parts them all" with scenarios {
  with_tool(() => {
    ran = run_command("--cut A:2 --cut B:2 --cut C:2 --cut D:2")
    expect ran.stdout.contains("2  B (A cut off) (B cut off) (C cut off) (D cut off) (stuck)")
  })
}

table Mistake    | arguments: Str                 | complaint: Str {
  no_replicas    | "-n 0"                         | "at least 1"
  no_rounds      | "-r 0"                         | "at least 1"
  too_lossy      | "--loss 101"                   | "--loss"
  unreadable     | "--silent 3-"                  | "must be a round, a range or a replica"
  unreadable_cut | "--cut A"                      | "such as A,B:3-5"
  stranger       | "--silent E"                   | "there's no replica E"
  stranger_cut   | "--cut A,E:2"                  | "there's no replica E"
  whole_cut      | "--cut A,B,C,D,A:2-3"          | "every replica"
  lone_cut       | "-n 1 --cut A:2"               | "every replica"
  meant_blackout | "--cut D,C,B,A:2-3"            | "a separate --cut for each would part them all"
  past_the_end   | "--stale 9-13"                 | "there's no round 13"
  clash          | "--silent D --two-faced 8"     | "round 8's leader can't be both silent and two-faced"
  no_parent      | "--propose 4"                  | "such as 4:b2 or 4:b2:B,C"
  late_proposal  | "--propose 13:b2"              | "there's no round 13"
  stranger_shown | "--propose 4:b2:B,E"           | "there's no replica E"
  late_parent    | "--propose 4:b4'"              | "the parent b4' must be from a round before 4"
  scripted_clash | "--propose 4:b2 --stale D"     | "round 4's leader can't be both stale and scripted"
  late_withhold  | "--stale 4 --withhold 13"      | "there's no round 13"
  no_liar        | "--silent 2 --withhold 3"      | "--withhold needs a liar"
  no_turn_to_lie | "-r 3 --stale D --withhold D"  | "--withhold needs a liar"
  unknown_rule   | "--without quorum"             | "--without"
  no_round       | "--restart B"                  | "such as B:5"
  stranger_back  | "--restart E:5"                | "there's no replica E"
  late_restart   | "--restart B:13"               | "there's no round 13"
  two_restarts   | "--restart A:3 --restart B:5"  | "only once"
  same_restart   | "--restart=B:5 --restart=B:5"  | "only once"
  two_mistakes   | "--restart A:3 --restart E:5"  | "only once"
  liar_restart   | "--two-faced 3 --restart C:5"  | "C is a liar"
  early_restart  | "--propose 8:b7 --restart D:2" | "D is a liar"
  lone_restart   | "-n 1 --restart A:2"           | "another replica to fetch from"
}

test "a mistake in the options is explained, and exits with 2" with scenarios {
  with_tool(
    () => for mistake in Mistake.all {
      ran = run_command(escaped(mistake.arguments))
      expect ran.exit_code == 2 and ran.stdout == ""
      expect ran.stderr.contains(mistake.complaint)
    }
  )
}

test "a cut is refused unless it parts someone, and its label names its side once each" (
  size: Seats,
  first: u8,
  others: List<u8>,
) with scenarios {
  named = (others + [first]).map(pick => Int(pick) % size)
  arguments = "-n {size} -r 1 --cut {names.group(named)}:1"
  with_tool(() => {
    ran = run_command(arguments)
    if every id in 0..size { named.has(id) } {
      expect ran.exit_code == 2 and ran.stdout == "" and ran.stderr.contains("every replica")
    } else {
      script = script_for(arguments)
      side = script.committee.ids().filter(id => not script.separates(Int(first) % size, id, 1))
      expect side.size < size and every id in 0..size { side.has(id) == named.has(id) }
      expect ran.exit_code == 0 and ran.stdout.contains("1  A ({names.replicas(side)} cut off)")
    }
  })
}

// Spells a script that has no cuts or restart. The options refuse --withhold if nobody lies.
fn command_line(script: Script) -> Text {
  var line = "-n {script.committee.size} -r {script.rounds} --seed={script.seed}"
  line.add(" --loss {script.loss} --late {script.late}")
  for round, conduct in script.misconduct {
    match conduct {
      :honest => {}
      :scripted => for proposal in script.proposals[round] { line.add(" --propose {proposal}") }
      else => line.add(" --{conduct.label} {round}")
    }
  }

  if not script.liars().is_empty() {
    for round in script.withheld { line.add(" --withhold {round}") }
  }

  line
}

test "any script can be run and drawn, however many lie" (storm: Storm, dropped: [Rule?; 3])
    with scenarios {
  arguments = command_line(on_mild_network(storm.script(10)))
  switches = dropped.filter_map(rule => " --without {try rule}").join("")
  with_tool(
    () => for extra in ["", switches[..]] {
      ran = run_command(escaped(arguments + extra))
      is_split = ran.stdout.contains("CONFLICT")
      expect ran.stderr == "" and ran.exit_code == if is_split { 1 } else { 0 }
      if is_split and extra == "" { expect ran.stdout.contains("a third or more") }
    }
  )
}

fn expect_run(arguments: Str, exit_code: Int, drawn: Str) {
  with_tool(() => {
    ran = run_command(escaped(arguments))
    expect ran.stdout == "{drawn}\n"
    expect ran.stderr == "" and ran.exit_code == exit_code
  })
}

test "a scripted leader makes several blocks, or none if a parent has no certificate"
    with scenarios {
  drawn = """
    round  leader                                tree       votes  requests
                                                 ■ b0
        1  A                                     ■ b1           4  r1
        2  B                                     ■ b2           4  r2
                                                 ├─╮
        3  C                                     ■ │ b3         4  r3
        4  D scripted                            ├─┼─✕ b4'      2
                                                 │ ✕ b4''       2
        5  A                                     ■ b5           4  r4 r5     ◀ commit A B C
        6  B                                     ● b6           4  r6        ◁ lock A C
        7  C                                     ● b7           4  r7        ◁ lock B
        8  D scripted (no certificate for b4'')  │
        9  A                                     ● b9           4  r8 r9

    ■ committed   ● certified   ○ proposed   ✕ abandoned

    replica   lock  commit  round  executed  waiting  fetched  pruned
    A         b6    b5          9         5        2        0       1
    B         b7    b5         10         5        0        0       1
    C         b6    b5          9         5        2        0       0
    D (liar)  b6    b5          9         5        2        0       2

    1 of 4 lied, which is fewer than a third. A quorum is 3.
    The honest replicas' committed chains agree.
    """
  expect_run(
    "-r 9 --propose 4:b3:A --propose 4:b2:B --propose 8:b7:A --propose 8:b4'':B,C",
    0,
    drawn,
  )
}

test "the locks refuse a fork from below a hidden commit" with scenarios {
  drawn = """
    round  leader                  tree      votes  requests
                                   ■ b0                          ◀ commit B C
                                   ├─╮
        1  A                       ■ │ b1        4  r1           ◀ commit D
        2  B                       ● │ b2        4  r2           ◁ lock D
        3  C (liars withhold)      ├─┼─● b3      4  r3
        4  D (D cut off)           │ │ ○ b4      1  r4
        5  A scripted (D cut off)  │ ✕ b5'       1               refused by B C
        6  B (D cut off)           ● b6          3  r3 r4 r5 r6  ◁ lock B C
        7  C (D cut off)           ● b7          3  r7

    ■ committed   ● certified   ○ proposed   ✕ abandoned

    replica   lock  commit  round  executed  waiting  fetched  pruned
    A (liar)  b6    b0          8         0        0        0       0
    B         b6    b0          8         0        0        0       0
    C         b6    b0          8         0        0        0       0
    D         b2    b1          4         1        4        0       0

    1 of 4 lied, which is fewer than a third. A quorum is 3.
    The honest replicas' committed chains agree.
    """
  expect_run("-r 7 --withhold 3 --cut D:4-7 --propose 5:b0", 0, drawn)
}

test "without locks, that fork splits the honest replicas" with scenarios {
  drawn = """
    round  leader                  tree    votes  requests
                                   ■ b0
        1  A                       ├─■ b1      4  r1        ◀ commit D
        2  B                       │ ● b2      4  r2        ◁ lock D
        3  C (liars withhold)      │ ● b3      4  r3
        4  D (D cut off)           │ ○ b4      1  r4
        5  A scripted (D cut off)  ■ b5'       3            ◀ commit B C  lock ignored by B C
        6  B (D cut off)           ● b6        3  r1..r6    ◁ lock B C
        7  C (D cut off)           ● b7        3  r7

    ■ committed   ● certified   ○ proposed   ✕ abandoned

    replica   lock  commit  round  executed  waiting  fetched  pruned
    A (liar)  b6    b5'         8         0        0        0       3
    B         b6    b5'         8         0        0        0       3
    C         b6    b5'         8         0        0        0       3
    D         b2    b1          4         1        4        0       0

    1 of 4 lied, which is fewer than a third. A quorum is 3.
    Rules switched off: lock.
    CONFLICT: B and D have committed different chains.
    """
  expect_run("-r 7 --withhold 3 --cut D:4-7 --propose 5:b0 --without lock", 1, drawn)
}

test "without the third certificate, a replica commits before the others have locked"
    with scenarios {
  drawn = """
    round  leader                  tree    votes  requests
                                   ■ b0                     ◀ commit A  ◁ lock A
        1  A                       ├─■ b1      4  r1        ◀ commit C  ◁ lock C  too soon
        2  B (liars withhold)      │ ● b2      4  r2
        3  C (C cut off)           │ ○ b3      1  r3
        4  D scripted (C cut off)  ■ b4'       3            ◀ commit B  ◁ lock B  too soon
        5  A (C cut off)           ● b5        3  r1..r5

    ■ committed   ● certified   ○ proposed   ✕ abandoned

    replica   lock  commit  round  executed  waiting  fetched  pruned
    A         b0    b0          5         0        5        0       0
    B         b4'   b4'         6         0        0        0       2
    C         b1    b1          3         1        3        0       0
    D (liar)  b0    b0          5         0        5        0       0

    1 of 4 lied, which is fewer than a third. A quorum is 3.
    Rules switched off: third.
    CONFLICT: B and C have committed different chains.
    """
  expect_run("-r 5 --withhold 2 --cut C:3-5 --propose 4:b0 --without third", 1, drawn)
}

test "without consecutive rounds, a certificate from the gap opens the locks" with scenarios {
  drawn = """
    round  leader                       tree     votes  requests
                                        ■ b0
        1  A                            ■ b1         4  r1
        2  B                            ■ b2         4  r2        ◀ commit A  too soon
        3  C                            ├─■ b3       4  r3        ◀ commit C  too soon
        4  D scripted (liars withhold)  ■ │ b4'      3            ◀ commit B  ◁ lock A  too soon
        5  A (liars withhold)           │ ● b5       4  r4 r5     ◁ lock C
        6  B (liars withhold)           │ ● b6       4  r6
        7  C (C cut off)                │ ○ b7       1  r7
        8  D scripted (C cut off)       ● b8'        3            ◁ lock B
        9  A (C cut off)                ● b9         3  r3..r9

    ■ committed   ● certified   ○ proposed   ✕ abandoned

    replica   lock  commit  round  executed  waiting  fetched  pruned
    A         b4'   b2          9         2        7        1       0
    B         b8'   b4'        10         2        0        0       3
    C         b5    b3          7         3        3        0       1
    D (liar)  b4'   b2          9         2        7        0       0

    1 of 4 lied, which is fewer than a third. A quorum is 3.
    Rules switched off: consecutive.
    CONFLICT: B and C have committed different chains.
    """
  expect_run(
    "-r 9 --propose 4:b2:B,C --withhold 4-6 --cut C:7-9 --propose 8:b4' --without consecutive",
    1,
    drawn,
  )
}

test "each rule that's off is named once, and a commit may be too soon with no conflict"
    with scenarios {
  drawn = """
    round  leader    tree  votes  requests
                     ■ b0
        1  A         ■ b1      4  r1        ◀ commit B C D  ◁ lock B C D  too soon
        2  B         ■ b2      4  r2        ◀ commit A  ◁ lock A  too soon
        3  C silent  │
        4  D         ● b4      4  r3 r4

    ■ committed   ● certified   ○ proposed   ✕ abandoned

    replica  lock  commit  round  executed  waiting  fetched  pruned
    A        b2    b2          5         2        0        0       0
    B        b1    b1          4         1        2        0       0
    C        b1    b1          4         1        2        0       0
    D        b1    b1          4         1        2        0       0

    0 of 4 lied, which is fewer than a third. A quorum is 3.
    Rules switched off: third, consecutive.
    The honest replicas' committed chains agree.
    """
  expect_run("-r 4 --silent 3 --without consecutive --without third --without third", 0, drawn)
}

test "the full rules stop each of the three attacks" with scenarios {
  with_tool(() => {
    ran = run_command(escaped(each(attacks)))
    expect ran.stdout.ends_with("A quorum is 3.\nThe honest replicas' committed chains agree.\n")
    expect ran.exit_code == 0 and not ran.stdout.contains("too soon")
  })
}

test "a replica that restarts fetches its uncommitted blocks again, and counts none as pruned"
    with scenarios {
  drawn = """
    round  leader          tree  votes  requests
                           ■ b0
        1  A               ■ b1      4  r1
        2  B               ■ b2      4  r2
        3  C               ■ b3      4  r3
        4  D               ■ b4      4  r4
        5  A (B restarts)  ■ b5      4  r5        ◀ commit B C D
        6  B               ■ b6      4  r6        ◀ commit A  ◁ lock B C D
        7  C               ● b7      4  r7        ◁ lock A
        8  D               ● b8      4  r8

    ■ committed   ● certified   ○ proposed   ✕ abandoned

    replica  lock  commit  round  executed  waiting  fetched  pruned
    A        b7    b6          9         6        0        0       0
    B        b6    b5          8         5        1        3       0
    C        b6    b5          8         5        1        0       0
    D        b6    b5          8         5        1        0       0

    0 of 4 lied, which is fewer than a third. A quorum is 3.
    The honest replicas' committed chains agree.
    """
  expect_run("-r 8 --restart B:5", 0, drawn)
}

test "a leader restarts after voting for its own block, where a quorum needs everyone"
    with scenarios {
  drawn = """
    round  leader          tree  votes  requests
                           ■ b0
        1  A               ■ b1      3  r1
        2  B (B restarts)  ■ b2      3  r2        ◀ commit A B
        3  C               ■ b3      3  r3        ◀ commit C  ◁ lock A B
        4  A               ● b4      3  r4        ◁ lock C
        5  B               ● b5      3  r5

    ■ committed   ● certified   ○ proposed   ✕ abandoned

    replica  lock  commit  round  executed  waiting  fetched  pruned
    A        b3    b2          5         2        1        0       0
    B        b3    b2          5         2        1        2       0
    C        b4    b3          6         3        0        0       0

    0 of 3 lied, which is fewer than a third. A quorum is 3.
    The honest replicas' committed chains agree.
    """
  expect_run("-n 3 -r 5 --restart B:2", 0, drawn)
}

test "a restart's label follows a cut's" with scenarios {
  drawn = """
    round  leader                      tree  votes  requests
                                       ■ b0
        1  A                           ■ b1      4  r1
        2  B                           ■ b2      4  r2
        3  C                           ■ b3      4  r3
        4  D                           ■ b4      4  r4
        5  A (D cut off) (A restarts)  ■ b5      3  r5
        6  B (D cut off)               ■ b6      3  r6        ◀ commit A C D
        7  C (D cut off)               ■ b7      3  r7        ◀ commit B  ◁ lock A C D
        8  D                           ● b8      4  r8        ◁ lock B
        9  A                           ● b9      4  r9

    ■ committed   ● certified   ○ proposed   ✕ abandoned

    replica  lock  commit  round  executed  waiting  fetched  pruned
    A        b7    b6          9         6        1        3       0
    B        b8    b7         10         7        0        0       0
    C        b7    b6          9         6        1        0       0
    D        b7    b6          9         6        1        3       0

    0 of 4 lied, which is fewer than a third. A quorum is 3.
    The honest replicas' committed chains agree.
    """
  expect_run("-r 9 --restart A:5 --cut D:5-7", 0, drawn)
}

test "a replica restarts after a two-faced round" with scenarios {
  drawn = """
    round  leader          tree    votes  requests
                           ■ b0
        1  A               ■ b1        4  r1
        2  B two-faced     ├─✕ b2      2  r2        r2 moved to b3
                           ■ b2'       3
        3  C (D restarts)  ■ b3        4  r2 r3
        4  D               ■ b4        4  r4        ◀ commit A C
        5  A               ■ b5        4  r5        ◀ commit D  ◁ lock A C
        6  B               ● b6        4  r6        ◁ lock D
        7  C               ● b7        4  r7

    ■ committed   ● certified   ○ proposed   ✕ abandoned

    replica   lock  commit  round  executed  waiting  fetched  pruned
    A         b5    b4          7         4        1        1       1
    B (liar)  b5    b4          7         4        1        0       1
    C         b5    b4          7         4        1        0       0
    D         b6    b5          8         5        0        3       0

    1 of 4 lied, which is fewer than a third. A quorum is 3.
    The honest replicas' committed chains agree.
    """
  expect_run("-r 7 --two-faced 2 --restart D:3", 0, drawn)
}

test "a replica that casts no vote in the round doesn't restart" with scenarios {
  drawn = """
    round  leader    tree  votes  requests
                     ■ b0
        1  A         ■ b1      4  r1
        2  B         ■ b2      4  r2        ◀ commit B C D
        3  C         ■ b3      4  r3
        4  D         ■ b4      4  r4
        5  A silent  │
        6  B         ■ b6      4  r5 r6     ◀ commit A  ◁ lock B C D
        7  C         ● b7      4  r7        ◁ lock A
        8  D         ● b8      4  r8

    ■ committed   ● certified   ○ proposed   ✕ abandoned

    replica  lock  commit  round  executed  waiting  fetched  pruned
    A        b7    b6          9         6        0        0       0
    B        b6    b2          8         2        1        0       0
    C        b6    b2          8         2        1        0       0
    D        b6    b2          8         2        1        0       0

    0 of 4 lied, which is fewer than a third. A quorum is 3.
    The honest replicas' committed chains agree.
    """
  expect_run("-r 8 --silent 5 --restart B:5", 0, drawn)
}

test "a replica that was cut off executes all that it missed" with scenarios {
  drawn = """
    round  leader         tree   votes  requests
                          ■ b0
        1  A (D cut off)  ■ b1       3  r1..r300
        2  B (D cut off)  ■ b2       3  r301..r600
        3  C (D cut off)  ■ b3       3  r601..r900
        4  D (D cut off)  │
        5  A (D cut off)  ■ b5       3  r901..r1500
        6  B (D cut off)  ■ b6       3  r1501..r1800
        7  C (D cut off)  ■ b7       3  r1801..r2100
        8  D (D cut off)  │
        9  A (D cut off)  ■ b9       3  r2101..r2700  ◀ commit B C D
       10  B              ■ b10      4  r2701..r3000  ◀ commit A  ◁ lock B C D
       11  C              ● b11      4  r3001..r3300  ◁ lock A
       12  D              ● b12      4  r3301..r3600

    ■ committed   ● certified   ○ proposed   ✕ abandoned

    replica  lock  commit  round  executed  waiting  fetched  pruned
    A        b11   b10        13      3000        0        0       0
    B        b10   b9         12      2700      300        0       0
    C        b10   b9         12      2700      300        0       0
    D        b10   b9         12      2700      300        7       0

    0 of 4 lied, which is fewer than a third. A quorum is 3.
    The honest replicas' committed chains agree.
    """
  expect_run("-r 12 --requests 300 --cut D:1-9", 0, drawn)
}

test "a run that has stalled on a ruled-out branch says so, though the chains agree"
    with scenarios {
  drawn = """
    round  leader       tree      votes  requests
                        ■ b0
        1  A            ├─■ b1        7  r1           ◀ commit A D E F G  ◁ lock A D E F G  too soon
        2  B two-faced  │ ├─○ b2      4  r2
                        │ ● b2'       5
        3  C stale      ✕ b3'         7
        4  D            ✕ b4          2  r1 r2 r3 r4  refused by B C E F G  r1 moved to b1  r2 moved to b2  r3 r4 waiting again
        5  E
        6  F

    ■ committed   ● certified   ○ proposed   ✕ abandoned

    replica   lock  commit  round  executed  waiting  fetched  pruned
    A         b1    b1          7         1        5        1       2
    B (liar)  b1    b1          7         1        5        1       1
    C (liar)  b1    b1          7         1        5        0       0
    D         b1    b1          7         1        5        1       2
    E         b1    b1          7         1        5        1       1
    F         b1    b1          7         1        5        1       1
    G         b1    b1          7         1        5        1       1

    2 of 7 lied, which is fewer than a third. A quorum is 5.
    Rules switched off: third.
    Stalled on a ruled-out branch: A D E F G.
    The honest replicas' committed chains agree.
    """
  expect_run("-n 7 -r 6 --two-faced 2 --stale 3 --without third", 0, drawn)
}

test "the losing side of a conflict is stalled, and liars aren't named" with scenarios {
  drawn = """
    round  leader       tree     votes  requests
                        ■ b0
                        ├─╮
        1  A two-faced  ■ │ b1       5  r1
                        │ ■ b1'      5            ◀ commit F
        2  B two-faced  │ ● b2       5  r1 r2     ◁ lock F
                        ■ │ b2'      5            ◀ commit E
        3  C two-faced  ● │ b3       5  r2 r3     ◁ lock E
                        │ ● b3'      5
        4  D two-faced  │ ● b4       5  r3 r4
                        ● b4'        5
        5  E            ○ b5         1  r4 r5     refused by A B C D F
        6  F
        7  A
        8  B

    ■ committed   ● certified   ○ proposed   ✕ abandoned

    replica   lock  commit  round  executed  waiting  fetched  pruned
    A (liar)  b2    b1'         9         0        8        3       1
    B (liar)  b2    b1'         9         0        8        4       2
    C (liar)  b2    b1'         9         0        8        5       3
    D (liar)  b2    b1'         9         0        8        2       0
    E         b3    b2'         9         1        5        0       0
    F         b2    b1'         9         0        8        3       0

    4 of 6 lied, which is a third or more. A quorum is 5.
    Stalled on a ruled-out branch: F.
    CONFLICT: E and F have committed different chains.
    """
  expect_run("-n 6 -r 8 --two-faced 1-4", 1, drawn)
}

test "a replica whose restart took its certificate back to b0's isn't stalled" with scenarios {
  drawn = """
    round  leader          tree  votes  requests
                           ■ b0
        1  A               ■ b1      4  r1
        2  B               ■ b2      4  r2        ◀ commit A C D
        3  C               ■ b3      4  r3        ◀ commit B  ◁ lock A C D
        4  D               ● b4      4  r4        ◁ lock B
        5  A (A restarts)  ● b5      4  r5

    ■ committed   ● certified   ○ proposed   ✕ abandoned

    replica  lock  commit  round  executed  waiting  fetched  pruned
    A        b3    b2          5         2        3        0       0
    B        b4    b3          6         3        0        0       0
    C        b3    b2          5         2        1        0       0
    D        b3    b2          5         2        1        0       0

    0 of 4 lied, which is fewer than a third. A quorum is 3.
    The honest replicas' committed chains agree.
    """
  expect_run("-r 5 --restart A:5", 0, drawn)
}

test "a name that's repeated in a cut counts once" with scenarios {
  drawn = """
    round  leader         tree  votes  requests
                          ■ b0
        1  A              ■ b1      4  r1
        2  B (A cut off)  ■ b2      3  r2        ◀ commit A C D
        3  C              ■ b3      4  r3        ◀ commit B  ◁ lock A C D
        4  D              ● b4      4  r4        ◁ lock B
        5  A              ● b5      4  r5

    ■ committed   ● certified   ○ proposed   ✕ abandoned

    replica  lock  commit  round  executed  waiting  fetched  pruned
    A        b3    b2          5         2        1        1       0
    B        b4    b3          6         3        0        0       0
    C        b3    b2          5         2        1        0       0
    D        b3    b2          5         2        1        0       0

    0 of 4 lied, which is fewer than a third. A quorum is 3.
    The honest replicas' committed chains agree.
    """
  expect_run("-r 5 --cut A,A,A,A:2", 0, drawn)
}

test "a request has moved to a certified block, and not to a later one that was refused"
    with scenarios {
  drawn = """
    round  leader   tree     votes  requests
                    ■ b0
        1  A stale  ├─✕ b1'      2
        2  B        ├─✕ b2       2  r1 r2 r3     r1 r2 r3 moved to b6
        3  C        ├─✕ b3       2  r1 r2 r3     r1 r2 r3 moved to b6
        4  D        ├─✕ b4       4  r1 r2 r3 r4  r1 r2 r3 r4 moved to b6
        5  A stale  ■ b5'        4               ◀ commit B C D
        6  B        ├─● b6       3  r1..r6       ◁ lock B C D
        7  C        │ ● b7       3  r7 r8
        8  D        ├─○ b8       1  r1..r8       refused by A B
        9  A stale  ○ b9'        1               refused by D

    ■ committed   ● certified   ○ proposed   ✕ abandoned

    replica   lock  commit  round  executed  waiting  fetched  pruned
    A (liar)  b6    b5'        10         0        1        0       4
    B         b6    b5'        10         0        1        0       4
    C         b6    b5'        10         0        1        0       4
    D         b6    b5'        10         0        1        1       4

    1 of 4 lied, which is fewer than a third. A quorum is 3.
    The honest replicas' committed chains agree.
    """
  expect_run("-r 9 --late 75 --seed 6921 --stale A", 0, drawn)
}

test "the trace calls no round stuck while the last messages are late" with scenarios {
  drawn = """
         0 ms  A enters round 1
         0 ms  A → all: propose b1 [r1] on b0
         0 ms  B enters round 1
         0 ms  C enters round 1
         0 ms  D enters round 1
         0 ms  E enters round 1
         0 ms  F enters round 1
         0 ms  G enters round 1
         7 ms  A → B: vote for b1
       100 ms  A → all: time out in round 1 (highest b0, last vote b1)
       100 ms  B → all: time out in round 1 (highest b0, last vote b0)
       100 ms  C → all: time out in round 1 (highest b0, last vote b0)
       100 ms  D → all: time out in round 1 (highest b0, last vote b0)
       100 ms  E → all: time out in round 1 (highest b0, last vote b0)
       100 ms  F → all: time out in round 1 (highest b0, last vote b0)
       100 ms  G → all: time out in round 1 (highest b0, last vote b0)
       160 ms  F → B: vote for b1
       200 ms  A → all: time out in round 1 (highest b0, last vote b1)
       200 ms  B → all: time out in round 1 (highest b0, last vote b0)
       200 ms  C → all: time out in round 1 (highest b0, last vote b0)
       200 ms  D → all: time out in round 1 (highest b0, last vote b0)
       200 ms  E → all: time out in round 1 (highest b0, last vote b0)
       200 ms  F → all: time out in round 1 (highest b0, last vote b1)
       200 ms  G → all: time out in round 1 (highest b0, last vote b0)
       234 ms  D enters round 2
       244 ms  B → B: vote for b1
       260 ms  G → B: vote for b1
       263 ms  A enters round 2
       263 ms  C enters round 2
       292 ms  G enters round 2
       300 ms  B → all: time out in round 1 (highest b0, last vote b1)
       300 ms  E → all: time out in round 1 (highest b0, last vote b0)
       300 ms  F → all: time out in round 1 (highest b0, last vote b1)
       303 ms  F enters round 2
       308 ms  B enters round 2
       308 ms  B → all: propose b2 [r1 r2] on b0
       314 ms  B → C: vote for b2
       334 ms  D → all: time out in round 2 (highest b0, last vote b0)
       363 ms  A → all: time out in round 2 (highest b0, last vote b1)
       363 ms  C → all: time out in round 2 (highest b0, last vote b0)
       378 ms  C → C: vote for b2
       392 ms  G → all: time out in round 2 (highest b0, last vote b1)
       398 ms  G → C: vote for b2
       400 ms  E → all: time out in round 1 (highest b0, last vote b0)
       403 ms  F → all: time out in round 2 (highest b0, last vote b1)
       408 ms  B → all: time out in round 2 (highest b0, last vote b2)
       434 ms  D → all: time out in round 2 (highest b0, last vote b0)
       463 ms  A → all: time out in round 2 (highest b0, last vote b1)
       463 ms  C → all: time out in round 2 (highest b0, last vote b2)
       492 ms  G → all: time out in round 2 (highest b0, last vote b2)
       500 ms  E → all: time out in round 1 (highest b0, last vote b0)
       503 ms  F → all: time out in round 2 (highest b0, last vote b1)
       508 ms  B → all: time out in round 2 (highest b0, last vote b2)
       534 ms  D → all: time out in round 2 (highest b0, last vote b0)
       538 ms  A → C: vote for b2
       563 ms  A → all: time out in round 2 (highest b0, last vote b2)
       563 ms  C → all: time out in round 2 (highest b0, last vote b2)
       572 ms  F → C: vote for b2
       573 ms  A enters round 3
       580 ms  C enters round 3
       580 ms  C → all: propose b3 [r1 r2 r3] on b0
       590 ms  C → D: vote for b3
       592 ms  G → all: time out in round 2 (highest b0, last vote b2)
       595 ms  F enters round 3
       600 ms  E → all: time out in round 1 (highest b0, last vote b0)
       600 ms  A → D: vote for b3
       608 ms  B → all: time out in round 2 (highest b0, last vote b2)
       610 ms  F → D: vote for b3
       633 ms  G enters round 3
       633 ms  G → D: vote for b3
       634 ms  D → all: time out in round 2 (highest b0, last vote b0)
       643 ms  D enters round 3
       662 ms  D → D: vote for b3
       673 ms  A → all: time out in round 3 (highest b0, last vote b3)
       680 ms  C → all: time out in round 3 (highest b0, last vote b3)
       695 ms  F → all: time out in round 3 (highest b0, last vote b3)
       700 ms  E → all: time out in round 1 (highest b0, last vote b0)
       708 ms  B → all: time out in round 2 (highest b0, last vote b2)
       711 ms  B enters round 3
       733 ms  G → all: time out in round 3 (highest b0, last vote b3)
       743 ms  D → all: time out in round 3 (highest b0, last vote b3)
       773 ms  A → all: time out in round 3 (highest b0, last vote b3)
       780 ms  C → all: time out in round 3 (highest b2, last vote b3)
       795 ms  F → all: time out in round 3 (highest b0, last vote b3)
       800 ms  E → all: time out in round 1 (highest b0, last vote b0)
       811 ms  B → all: time out in round 3 (highest b0, last vote b2)
       833 ms  G → all: time out in round 3 (highest b0, last vote b3)
       843 ms  D → all: time out in round 3 (highest b0, last vote b3)
       854 ms  D enters round 4
       858 ms  C enters round 4
       936 ms  G enters round 4
       947 ms  F enters round 4
       947 ms  F → all: pass on the certificate for b3
      1061 ms  B enters round 4
      1139 ms  A enters round 4
      1139 ms  A → all: pass on the certificate for b3
      1434 ms  B → all: fetch b3
      1454 ms  G → B: supply b3
      1456 ms  D → B: supply b3
      1555 ms  C → B: supply b3
      1633 ms  B stores b3
      1710 ms  F → B: supply b3
    round  leader         tree    votes  requests
                          ■ b0                     ◀ commit A..G  ◁ lock A..G
        1  A (E cut off)  ├─○ b1      4  r1
        2  B (E cut off)  ├─● b2      5  r1 r2
        3  C (E cut off)  ● b3        5  r1 r2 r3

    ■ committed   ● certified   ○ proposed   ✕ abandoned

    replica  lock  commit  round  executed  waiting  fetched  pruned
    A        b0    b0          4         0        0        0       0
    B        b0    b0          4         0        0        1       0
    C        b0    b0          4         0        0        0       0
    D        b0    b0          4         0        0        0       0
    E        b0    b0          1         0        3        0       0
    F        b0    b0          4         0        0        0       0
    G        b0    b0          4         0        0        0       0

    0 of 7 lied, which is fewer than a third. A quorum is 5.
    The honest replicas' committed chains agree.
    """
  expect_run("-n 7 -r 3 --late 100 --loss 20 --cut E:1-3 --seed 484 --trace", 0, drawn)
}

test "with no faults, the next leader ends a step ahead" with scenarios {
  drawn = """
    round  leader  tree  votes  requests
                   ■ b0
        1  A       ■ b1      4  r1
        2  B       ■ b2      4  r2
        3  C       ■ b3      4  r3        ◀ commit A B D
        4  D       ■ b4      4  r4        ◀ commit C  ◁ lock A B D
        5  A       ● b5      4  r5        ◁ lock C
        6  B       ● b6      4  r6

    ■ committed   ● certified   ○ proposed   ✕ abandoned

    replica  lock  commit  round  executed  waiting  fetched  pruned
    A        b4    b3          6         3        1        0       0
    B        b4    b3          6         3        1        0       0
    C        b5    b4          7         4        0        0       0
    D        b4    b3          6         3        1        0       0

    0 of 4 lied, which is fewer than a third. A quorum is 3.
    The honest replicas' committed chains agree.
    """
  expect_run("-r 6", 0, drawn)
}

test "a lone replica is its own quorum, and commits with no requests" with scenarios {
  drawn = """
    round  leader  tree  votes  requests
                   ■ b0
        1  A       ■ b1      1
        2  A       ■ b2      1
        3  A       ■ b3      1            ◀ commit A
        4  A       ● b4      1            ◁ lock A
        5  A       ● b5      1

    ■ committed   ● certified   ○ proposed   ✕ abandoned

    replica  lock  commit  round  executed  waiting  fetched  pruned
    A        b4    b3          6         0        0        0       0

    0 of 1 lied, which is fewer than a third. A quorum is 1.
    The honest replicas' committed chains agree.
    """
  expect_run("-n 1 -r 5 --requests 0", 0, drawn)
}

test "the locks refuse a stale leader's block" with scenarios {
  drawn = """
    round  leader   tree     votes  requests
                    ■ b0
        1  A        ■ b1         4  r1
                    ├─╮
        2  B        ■ │ b2       4  r2
        3  C        ■ │ b3       4  r3
        4  D stale  │ ✕ b4'      1            refused by A B C
        5  A        ■ b5         4  r4 r5     ◀ commit B C
        6  B        ■ b6         4  r6        ◀ commit A  ◁ lock B C
        7  C        ● b7         4  r7        ◁ lock A
        8  D        ● b8         4  r8

    ■ committed   ● certified   ○ proposed   ✕ abandoned

    replica   lock  commit  round  executed  waiting  fetched  pruned
    A         b7    b6          9         6        0        0       1
    B         b6    b5          8         5        1        0       1
    C         b6    b5          8         5        1        0       1
    D (liar)  b6    b5          8         5        1        0       1

    1 of 4 lied, which is fewer than a third. A quorum is 3.
    The honest replicas' committed chains agree.
    """
  expect_run("-r 8 --stale 4", 0, drawn)
}

test "a leader that's two-faced in every turn delays requests, and loses none" with scenarios {
  drawn = """
    round  leader       tree    votes  requests
                        ■ b0
        1  A            ■ b1        4  r1
        2  B            ■ b2        4  r2
        3  C            ■ b3        4  r3
        4  D two-faced  ├─✕ b4      2  r4        r4 moved to b5
                        ■ b4'       3
        5  A            ■ b5        4  r4 r5
        6  B            ■ b6        4  r6        ◀ commit A C
        7  C            ■ b7        4  r7        ◀ commit B  ◁ lock A C
        8  D two-faced  ├─○ b8      2  r8
                        ● b8'       3            ◁ lock B
        9  A            ● b9        4  r8 r9

    ■ committed   ● certified   ○ proposed   ✕ abandoned

    replica   lock  commit  round  executed  waiting  fetched  pruned
    A         b7    b6          9         6        2        2       1
    B         b8'   b7         10         7        0        0       0
    C         b7    b6          9         6        2        0       0
    D (liar)  b7    b6          9         6        2        0       1

    1 of 4 lied, which is fewer than a third. A quorum is 3.
    The honest replicas' committed chains agree.
    """
  expect_run("-r 9 --two-faced D", 0, drawn)
}

test "an even split is stuck until the network lets everything through" with scenarios {
  drawn = """
    round  leader                   tree    votes  requests
                                    ■ b0
        1  A                        ■ b1        4  r1
        2  B (A B cut off) (stuck)  ├─✕ b2      2  r2        r2 moved to b3
        3  C                        ■ b3        4  r2 r3
        4  D                        ■ b4        4  r4        ◀ commit A B C
        5  A                        ■ b5        4  r5        ◀ commit D  ◁ lock A B C
        6  B                        ● b6        4  r6        ◁ lock D
        7  C                        ● b7        4  r7

    ■ committed   ● certified   ○ proposed   ✕ abandoned

    replica  lock  commit  round  executed  waiting  fetched  pruned
    A        b5    b4          7         4        1        0       1
    B        b5    b4          7         4        1        0       1
    C        b5    b4          7         4        1        0       0
    D        b6    b5          8         5        0        0       0

    0 of 4 lied, which is fewer than a third. A quorum is 3.
    The honest replicas' committed chains agree.
    """
  expect_run("-r 7 --cut A,B:2", 0, drawn)
}

test "a silent leader's round gets stuck where a quorum needs everyone" with scenarios {
  drawn = """
    round  leader            tree  votes  requests
                             ■ b0
        1  A                 ■ b1      3  r1
        2  B                 ■ b2      3  r2
        3  C silent (stuck)  │
        4  A                 ■ b4      3  r3 r4     ◀ commit A C
        5  B                 ■ b5      3  r5        ◀ commit B  ◁ lock A C
        6  C                 ● b6      3  r6        ◁ lock B
        7  A                 ● b7      3  r7

    ■ committed   ● certified   ○ proposed   ✕ abandoned

    replica  lock  commit  round  executed  waiting  fetched  pruned
    A        b5    b4          7         4        1        0       0
    B        b6    b5          8         5        0        0       0
    C        b5    b4          7         4        1        0       0

    0 of 3 lied, which is fewer than a third. A quorum is 3.
    The honest replicas' committed chains agree.
    """
  expect_run("-n 3 -r 7 --silent 3", 0, drawn)
}

test "a repeated option's last value counts, beside a single --restart=" with scenarios {
  drawn = """
    round  leader          tree  votes  requests
                           ■ b0
        1  A               ■ b1      4  r1
        2  B               ■ b2      4  r2
        3  C               ■ b3      4  r3        ◀ commit A B D
        4  D (A restarts)  ■ b4      4  r4        ◀ commit C  ◁ lock A B D
        5  A               ● b5      4  r5        ◁ lock C
        6  B               ● b6      4  r6

    ■ committed   ● certified   ○ proposed   ✕ abandoned

    replica  lock  commit  round  executed  waiting  fetched  pruned
    A        b4    b3          6         3        1        3       0
    B        b4    b3          6         3        1        0       0
    C        b5    b4          7         4        0        0       0
    D        b4    b3          6         3        1        0       0

    0 of 4 lied, which is fewer than a third. A quorum is 3.
    The honest replicas' committed chains agree.
    """
  expect_run("-r 3 -r 6 --restart=A:4", 0, drawn)
}
