// The command line, and helpers for the other tests that run the whole command.
import server/scenarios { run_command }
import ./fixtures { attacks, script_for }
import ./names
import ./rules { Rule }
import ./script { Script }
import ./storm { Seats, Storm, on_mild_network }

pub fn with_tool(scene: fn()) { scenarios.run(main, autostart: false, scene) }

// A command line is read as a shell would, so a name such as b4' needs escaping.
pub fn escaped(arguments: Str) -> Text { arguments.replace("'", `\'`) }

// Compares all that a command prints. The tests that use this are filed under their subjects.
pub fn expect_run(arguments: Str, exit_code: Int, drawn: Str) {
  with_tool(() => {
    ran = run_command(escaped(arguments))
    expect ran.stdout == "{drawn}\n"
    expect ran.stderr == "" and ran.exit_code == exit_code
  })
}

// Exit codes and refusals.

test "agreement exits with 0, and a conflict with 1" with scenarios {
  with_tool(() => {
    expect run_command("").stdout.ends_with("committed chains agree.\n")
    expect run_command("--two-faced D").exit_code == 0
    expect run_command("-n 6 -r 4 --two-faced 1-4").exit_code == 1
  })
}

table Mistake    | arguments: Str                 | complaint: Str {
  no_replicas    | "-n 0"                         | "at least 1"
  no_rounds      | "-r 0"                         | "at least 1"
  too_lossy      | "--loss 101"                   | "--loss"
  unreadable     | "--silent 3-"                  | "must be a round, a range or a replica"
  unreadable_cut | "--cut A"                      | "such as A,B:3-5"
  stranger       | "--silent E"                   | "there's no replica E"
  stranger_cut   | "--cut A,E:2"                  | "there's no replica E"
  whole_cut      | "--cut A,B,C,D,A:2-3"          | "every replica"
  lone_cut       | "-n 1 --cut A:2"               | "every replica"
  meant_blackout | "--cut D,C,B,A:2-3"            | "a separate --cut for each would part them all"
  past_the_end   | "--stale 9-13"                 | "there's no round 13"
  clash          | "--silent D --two-faced 8"     | "round 8's leader can't be both silent and two-faced"
  no_parent      | "--propose 4"                  | "such as 4:b2 or 4:b2:B,C"
  late_proposal  | "--propose 13:b2"              | "there's no round 13"
  stranger_shown | "--propose 4:b2:B,E"           | "there's no replica E"
  late_parent    | "--propose 4:b4'"              | "the parent b4' must be from a round before 4"
  scripted_clash | "--propose 4:b2 --stale D"     | "round 4's leader can't be both stale and scripted"
  late_withhold  | "--stale 4 --withhold 13"      | "there's no round 13"
  no_liar        | "--silent 2 --withhold 3"      | "--withhold needs a liar"
  no_turn_to_lie | "-r 3 --stale D --withhold D"  | "--withhold needs a liar"
  unknown_rule   | "--without quorum"             | "--without"
  no_round       | "--restart B"                  | "such as B:5"
  stranger_back  | "--restart E:5"                | "there's no replica E"
  late_restart   | "--restart B:13"               | "there's no round 13"
  two_restarts   | "--restart A:3 --restart B:5"  | "only once"
  same_restart   | "--restart=B:5 --restart=B:5"  | "only once"
  two_mistakes   | "--restart A:3 --restart E:5"  | "only once"
  liar_restart   | "--two-faced 3 --restart C:5"  | "C is a liar"
  early_restart  | "--propose 8:b7 --restart D:2" | "D is a liar"
  lone_restart   | "-n 1 --restart A:2"           | "another replica to fetch from"
}

test "a mistake in the options is explained, and exits with 2" with scenarios {
  with_tool(
    () => for mistake in Mistake.all {
      ran = run_command(escaped(mistake.arguments))
      expect ran.exit_code == 2 and ran.stdout == ""
      expect ran.stderr.contains(mistake.complaint)
    }
  )
}

// Repeated options.

test "the help gives --restart, and only it is refused for being repeated" with scenarios {
  with_tool(() => {
    help = run_command("--help").stdout
    expect help.lines().any(line => line.contains("--restart WHO:ROUND") and line.ends_with("B:5"))
    expect run_command("-r 3 -r 5 --restart B:5") == run_command("-r 5 --restart B:5")
  })
}

test "a repeated option's last value counts, beside a single --restart=" with scenarios {
  drawn = """
    round  leader          tree  votes  requests
                           ■ b0
        1  A               ■ b1      4  r1
        2  B               ■ b2      4  r2
        3  C               ■ b3      4  r3        ◀ commit A B D
        4  D (A restarts)  ■ b4      4  r4        ◀ commit C  ◁ lock A B D
        5  A               ● b5      4  r5        ◁ lock C
        6  B               ● b6      4  r6

    ■ committed   ● certified   ○ proposed   ✕ abandoned

    replica  lock  commit  round  executed  waiting  fetched  pruned
    A        b4    b3          6         3        1        3       0
    B        b4    b3          6         3        1        0       0
    C        b5    b4          7         4        0        0       0
    D        b4    b3          6         3        1        0       0

    0 of 4 lied, which is fewer than a third. A quorum is 3.
    The honest replicas' committed chains agree.
    """
  expect_run("-r 3 -r 6 --restart=A:4", 0, drawn)
}

// Cuts.

test "the picture says who was cut off, who restarted, and which round got stuck" with scenarios {
  with_tool(() => {
    expect run_command("--cut A,B:3").stdout.contains("3  C (A B cut off) (stuck)")
    ran = run_command("--cut A,B:5 --restart B:5")
    expect ran.stdout.contains("5  A (A B cut off) (B restarts) (stuck)")
  })
}

test "a separate cut for each replica parts them all" with scenarios {
  with_tool(() => {
    ran = run_command("--cut A:2 --cut B:2 --cut C:2 --cut D:2")
    expect ran.stdout.contains("2  B (A cut off) (B cut off) (C cut off) (D cut off) (stuck)")
  })
}

test "a name that's repeated in a cut counts once" with scenarios {
  drawn = """
    round  leader         tree  votes  requests
                          ■ b0
        1  A              ■ b1      4  r1
        2  B (A cut off)  ■ b2      3  r2        ◀ commit A C D
        3  C              ■ b3      4  r3        ◀ commit B  ◁ lock A C D
        4  D              ● b4      4  r4        ◁ lock B
        5  A              ● b5      4  r5

    ■ committed   ● certified   ○ proposed   ✕ abandoned

    replica  lock  commit  round  executed  waiting  fetched  pruned
    A        b3    b2          5         2        1        1       0
    B        b4    b3          6         3        0        0       0
    C        b3    b2          5         2        1        0       0
    D        b3    b2          5         2        1        0       0

    0 of 4 lied, which is fewer than a third. A quorum is 3.
    The honest replicas' committed chains agree.
    """
  expect_run("-r 5 --cut A,A,A,A:2", 0, drawn)
}

test "a cut is refused unless it parts someone, and its label names its side once each" (
  size: Seats,
  first: u8,
  others: List<u8>,
) with scenarios {
  named = (others + [first]).map(pick => Int(pick) % size)
  arguments = "-n {size} -r 1 --cut {names.group(named)}:1"
  with_tool(() => {
    ran = run_command(arguments)
    if every id in 0..size { named.has(id) } {
      expect ran.exit_code == 2 and ran.stdout == "" and ran.stderr.contains("every replica")
    } else {
      script = script_for(arguments)
      side = script.committee.ids().filter(id => not script.separates(Int(first) % size, id, 1))
      expect side.size < size and every id in 0..size { side.has(id) == named.has(id) }
      expect ran.exit_code == 0 and ran.stdout.contains("1  A ({names.replicas(side)} cut off)")
    }
  })
}

// Generated command lines.

// Spells a script that has no cuts or restart. The options refuse --withhold if nobody lies.
fn command_line(script: Script) -> Text {
  var line = "-n {script.committee.size} -r {script.rounds} --seed={script.seed}"
  line.add(" --loss {script.loss} --late {script.late}")
  for round, conduct in script.misconduct {
    match conduct {
      :honest => {}
      :scripted => for proposal in script.proposals[round] { line.add(" --propose {proposal}") }
      else => line.add(" --{conduct.label} {round}")
    }
  }

  if not script.liars().is_empty() {
    for round in script.withheld { line.add(" --withhold {round}") }
  }

  line
}

test "any script can be run and drawn, however many lie" (storm: Storm, dropped: [Rule?; 3])
    with scenarios {
  arguments = command_line(on_mild_network(storm.script(10)))
  switches = dropped.filter_map(rule => " --without {try rule}").join("")
  with_tool(
    () => for extra in ["", switches[..]] {
      ran = run_command(escaped(arguments + extra))
      is_split = ran.stdout.contains("CONFLICT")
      expect ran.stderr == "" and ran.exit_code == if is_split { 1 } else { 0 }
      if is_split and extra == "" { expect ran.stdout.contains("a third or more") }
    }
  )
}
