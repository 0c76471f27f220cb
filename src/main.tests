import server/scenarios { run_command }
import ./script { Conduct }

fn with_tool(scene: fn()) { scenarios.run(main, autostart: false, scene) }

test "agreement exits with 0, and a conflict with 1" with scenarios {
  with_tool(() => {
    expect run_command("").stdout.ends_with("committed chains agree.\n")
    expect run_command("--two-faced D").exit_code == 0
    expect run_command("-n 6 -r 4 --two-faced 1-4").exit_code == 1
  })
}

test "the trace tells how a replica that saw the losing face recovers" with scenarios {
  steps: List<Text> = [
    "D → A: propose b4 [r4] on b3",
    "A → A: vote for b4",
    "A → all: fetch b4'",
    "A stores b4'",
    "A → all: propose b5 [r4 r5] on b4'",
    "A locks b4'",
    "A commits b4' []",
    "A prunes b4 [r4]",
  ]

  with_tool(() => {
    ran = run_command("--two-faced 4 --trace")
    sentences = ran.stdout.lines().filter_map(line => line.cut_text(" ms  ").1)
    expect sentences.filter(sentence => steps.has(sentence)).join("\n") == steps.join("\n")
  })
}

test "the picture says who was cut off, and which round got stuck" with scenarios {
  with_tool(() => {
    expect run_command("--cut A,B:3").stdout.contains("3  C (A B cut off) (stuck)")
  })
}

table Mistake    | arguments: Str             | complaint: Str {
  no_replicas    | "-n 0"                     | "at least 1"
  no_rounds      | "-r 0"                     | "at least 1"
  too_lossy      | "--loss 101"               | "--loss"
  unreadable     | "--silent 3-"              | "must be a round, a range or a replica"
  unreadable_cut | "--cut A"                  | "such as A,B:3-5"
  stranger       | "--silent E"               | "there's no replica E"
  stranger_cut   | "--cut A,E:2"              | "there's no replica E"
  past_the_end   | "--stale 9-13"             | "there's no round 13"
  clash          | "--silent D --two-faced 8" | "round 8's leader can't be both silent and two-faced"
}

test "a mistake in the options is explained, and exits with 2" with scenarios {
  with_tool(
    () => for mistake in Mistake.all {
      ran = run_command(mistake.arguments)
      expect ran.exit_code == 2 and ran.stdout == ""
      expect ran.stderr.contains(mistake.complaint)
    }
  )
}

type Seats = Int where 1 <= it <= 7

test "any script can be run and drawn, however many lie" (
  size: Seats,
  leaders: [Conduct; 10],
  trouble: u8,
  seed: Int,
) with scenarios {
  var arguments = "-n {size} -r 10 --loss {trouble % 16} --late {trouble / 16} --seed={seed}"
  for at, conduct in leaders {
    if conduct != :honest { arguments.add(" --{conduct.label} {at + 1}") }
  }

  with_tool(() => {
    ran = run_command(arguments)
    is_split = ran.stdout.contains("CONFLICT")
    expect ran.stderr == "" and ran.exit_code == if is_split { 1 } else { 0 }
    if is_split { expect ran.stdout.contains("a third or more") }
  })
}
