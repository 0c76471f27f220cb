import ./fixtures { script_for }

test "leaders are scripted by round, by range or by name" {
  script = script_for("-r 9 --silent 2-3 --two-faced D --stale 5 --two-faced 4")
  expect List.filled_by(9, i => script.conduct(i + 1).label).join(" ")
    == "honest silent silent two-faced stale honest honest two-faced honest"
  expect script.liars().sorted() == [0, 3]
}

expect script_for("--cut A,C:3-5").cuts
  == [Cut { group: [0, 2], rounds: Span { first: 3, last: 5 } }]

test "what isn't a round, a range or a replica is refused" {
  expect Turns.read(
    each("", "0", "3-2", "3-", "-3", "1-2-3", "d", "A1", "9".repeat(20), "Z".repeat(20))
  ) is none
}

test "a cut needs replicas and rounds" {
  expect Cut.read(each("", "A", "A:", ":3", "A,:3", "3:A", "A:0")) is none
}

test "a replica's name reads back" (id: Size) { expect names.read_replica(names.replica(id)) == id }

test "a block's name reads back" (round: Size, face: u8) {
  id = BlockId { round, face }
  expect names.read_block(id.text()) == id
}

test "proposals make their leader a liar, and keep their order" {
  script = script_for("--propose 4:b3'':C,A --propose 5:b0 --propose 4:b2")
  expect script.proposals[4].map(proposal => proposal.text()) == ["4:b3'':C,A", "4:b2"]
  expect script.conduct(each(4, 5)) == :scripted and script.liars().sorted() == [0, 3]
}

test "a proposal needs a round and a parent, and replicas after a second colon" {
  expect Proposal.read(
    each("", "4", "4:", ":b2", "0:b0", "D:b2", "4-5:b2", "4:b2:", "4:b2:B,", "4:b2:b", "4:b2:B:C")
  ) is none
}

test "a parent is named only as it's drawn" {
  expect names.read_block(each("", "2", "b", "B2", "b'", "b-1", "b+1", "b02", "b'2", "b2'x"))
    is none
}

expect script_for("-r 9 --stale 4 --withhold 2-3 --withhold A").withheld == Set.of([1, 2, 3, 5, 9])

expect script_for("--silent B --restart B:12").restart == Restart { replica: 1, round: 12 }

test "a restart needs one replica and one round" {
  expect Restart.read(
    each("", "B", "B:", ":5", "5:B", "b:5", "B:0", "B:-1", "A,B:5", "B:5-6", "B:5:6", "B:C")
  ) is none
}
