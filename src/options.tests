fn script_for(line: Str) -> Script { cli.parse<Options>("hotstuff", line.words().list()).script() }

test "leaders are scripted by round, by range or by name" {
  script = script_for("-r 9 --silent 2-3 --two-faced D --stale 5 --two-faced 4")
  expect List.filled_by(9, i => script.conduct(i + 1).label).join(" ")
    == "honest silent silent two-faced stale honest honest two-faced honest"
  expect script.liars().sorted() == [0, 3]
}

expect script_for("--cut A,C:3-5").cuts
  == [Cut { group: [0, 2], rounds: Span { first: 3, last: 5 } }]

test "what isn't a round, a range or a replica is refused" {
  expect Turns.read(
    each("", "0", "3-2", "3-", "-3", "1-2-3", "d", "A1", "9".repeat(20), "Z".repeat(20))
  ) is none
}

test "a cut needs replicas and rounds" {
  expect Cut.read(each("", "A", "A:", ":3", "A,:3", "3:A", "A:0")) is none
}

test "a replica's name reads back" (id: Size) { expect names.read_replica(names.replica(id)) == id }
