// What the scripted liars send. heckle.tests and conspiracy.tests lie in ways that no script can.
import server/scenarios
import ./fixtures { chain, requests, script_for }
import ./main { expect_run }
import ./names
import ./outcome { Outcome, play }
import ./storm { Storm }

// Two-faced and stale leaders.

test "one face wins, and the other's request is committed later" {
  outcome = play(script_for("-r 8 --two-faced 4"))
  expect chain(outcome.cluster, 1) == "b1 b2 b3 b4' b5"
  expect outcome.cluster.replicas[1].ledger.blocks[5].requests == requests([4, 5])
  expect outcome.seen.any(seen => seen is :acted(0, :report(:pruned(lost))) and "{lost.id}" == "b4")
}

test "neither face wins an even split" {
  expect chain(play(script_for("-n 7 -r 6 --two-faced 2")).cluster, 0) == "b1 b3"
}

test "too many two-faced leaders can split the honest replicas" {
  script = script_for("-n 6 -r 4 --two-faced 1-4 --seed {each(1..=10)}")
  expect play(script).cluster.conflict() == (4, 5)
}

test "the tree keeps growing even if everyone is two-faced" {
  outcome = play(script_for("-r 4 --two-faced 1-4"))
  expect outcome.seen.any(seen => seen is :acted(3, :send(_, :proposal(_))))
}

test "locks stop a stale leader" {
  outcome = play(script_for("-r 8 --stale 4"))
  expect outcome.seen.has(
    :acted(each(0..3), :report(:refused(BlockId { round: 4, face: 1 }, :locked)))
  )
  expect chain(outcome.cluster, 1) == "b1 b2 b3 b5"
}

test "a leader that's two-faced in every turn delays requests, and loses none" with scenarios {
  drawn = """
    round  leader       tree    votes  requests
                        ■ b0
        1  A            ■ b1        4  r1
        2  B            ■ b2        4  r2
        3  C            ■ b3        4  r3
        4  D two-faced  ├─✕ b4      2  r4        r4 moved to b5
                        ■ b4'       3
        5  A            ■ b5        4  r4 r5
        6  B            ■ b6        4  r6        ◀ commit A C
        7  C            ■ b7        4  r7        ◀ commit B  ◁ lock A C
        8  D two-faced  ├─○ b8      2  r8
                        ● b8'       3            ◁ lock B
        9  A            ● b9        4  r8 r9

    ■ committed   ● certified   ○ proposed   ✕ abandoned

    replica   lock  commit  round  executed  waiting  fetched  pruned
    A         b7    b6          9         6        2        2       1
    B         b8'   b7         10         7        0        0       0
    C         b7    b6          9         6        2        0       0
    D (liar)  b7    b6          9         6        2        0       1

    1 of 4 lied, which is fewer than a third. A quorum is 3.
    The honest replicas' committed chains agree.
    """
  expect_run("-r 9 --two-faced D", 0, drawn)
}

test "the locks refuse a stale leader's block" with scenarios {
  drawn = """
    round  leader   tree     votes  requests
                    ■ b0
        1  A        ■ b1         4  r1
                    ├─╮
        2  B        ■ │ b2       4  r2
        3  C        ■ │ b3       4  r3
        4  D stale  │ ✕ b4'      1            refused by A B C
        5  A        ■ b5         4  r4 r5     ◀ commit B C
        6  B        ■ b6         4  r6        ◀ commit A  ◁ lock B C
        7  C        ● b7         4  r7        ◁ lock A
        8  D        ● b8         4  r8

    ■ committed   ● certified   ○ proposed   ✕ abandoned

    replica   lock  commit  round  executed  waiting  fetched  pruned
    A         b7    b6          9         6        0        0       1
    B         b6    b5          8         5        1        0       1
    C         b6    b5          8         5        1        0       1
    D (liar)  b6    b5          8         5        1        0       1

    1 of 4 lied, which is fewer than a third. A quorum is 3.
    The honest replicas' committed chains agree.
    """
  expect_run("-r 8 --stale 4", 0, drawn)
}

// Scripted leaders.

// Each block of a round that a liar sent, with its parent and its recipient.
fn Outcome.shown(self, round: Round) -> List<Text> {
  @seen.filter_map(seen => {
    :acted(_, :send(to, :proposal(block))) = seen else return none
    if block.round() == round { "{block.id}:{block.parent()}:{names.replica(to)}" } else { none }
  })
}

test "a scripted leader sends each block once to its audience and to itself" {
  outcome = play(script_for("--propose 4:b3:B,B,D --propose 4:b0:C --propose 8:b7"))
  expect outcome.shown(4) == ["b4':b3:B", "b4':b3:D", "b4'':b0:C", "b4'':b0:D"]
  expect outcome.shown(8) == ["b8':b7:A", "b8':b7:B", "b8':b7:C", "b8':b7:D"]
}

test "a scripted leader proposes nothing if a parent is uncertified, unsent or never made" {
  parent = each("b4'", "b4", "b4''", "b0'")
  line = "--propose 4:b3:A --propose 8:b7 --propose 8:{parent} --propose 8:b1'"
  outcome = play(script_for(line))
  expect outcome.shown(8) == []
  expect outcome.seen.filter(seen => seen is :no_certificate(_)) is [:no_certificate(lack)]
    and lack.round == 8
    and lack.parent.text() == parent
  expect not outcome.cluster.notary.is_signed(3, BlockId { round: 8, face: 1 })
}

test "a scripted leader makes several blocks, or none if a parent has no certificate"
    with scenarios {
  drawn = """
    round  leader                                tree       votes  requests
                                                 ■ b0
        1  A                                     ■ b1           4  r1
        2  B                                     ■ b2           4  r2
                                                 ├─╮
        3  C                                     ■ │ b3         4  r3
        4  D scripted                            ├─┼─✕ b4'      2
                                                 │ ✕ b4''       2
        5  A                                     ■ b5           4  r4 r5     ◀ commit A B C
        6  B                                     ● b6           4  r6        ◁ lock A C
        7  C                                     ● b7           4  r7        ◁ lock B
        8  D scripted (no certificate for b4'')  │
        9  A                                     ● b9           4  r8 r9

    ■ committed   ● certified   ○ proposed   ✕ abandoned

    replica   lock  commit  round  executed  waiting  fetched  pruned
    A         b6    b5          9         5        2        0       1
    B         b7    b5         10         5        0        0       1
    C         b6    b5          9         5        2        0       0
    D (liar)  b6    b5          9         5        2        0       2

    1 of 4 lied, which is fewer than a third. A quorum is 3.
    The honest replicas' committed chains agree.
    """
  expect_run(
    "-r 9 --propose 4:b3:A --propose 4:b2:B --propose 8:b7:A --propose 8:b4'':B,C",
    0,
    drawn,
  )
}

// Withheld votes.

// The blocks that a replica has told anyone it voted for, in a vote or a timeout.
fn Outcome.votes_told(self, id: ReplicaId) -> Set<BlockId> {
  var told = Set<BlockId>()
  for seen in @seen {
    :acted(actor, :send(_, message) | :broadcast(message)) = seen else continue
    if actor != id { continue }
    if message is :vote(block) { told.add(block) }
    if message is :timeout(timeout) { told.add(timeout.last_vote) }
  }

  told
}

test "a liar signs a withheld vote, but not even its timeouts in a stuck round give it away" {
  outcome = play(script_for("-r 4 --stale 4 --withhold 2 --silent 3 --cut A,B:3"))
  b2 = BlockId { round: 2 }
  expect outcome.seen.has(:stuck(3)) and outcome.cluster.notary.is_signed(3, b2)
  expect outcome.votes_told(3).map(id => id.text()) == ["b1", "b0", "b4'"]
  expect outcome.votes_told(each(0..3)).has(b2)
}

test "withheld votes make a certificate that only a lying leader has" {
  outcome = play(script_for("-r 8 --propose 4:b3:B,C --withhold D --propose 8:b4':A"))
  expect chain(outcome.cluster, 0) == "b1 b2 b3 b5"
  expect outcome.shown(8) == ["b8':b4':A", "b8':b4':D"]
}

test "under any leaders, each vote is sent once unless it's withheld" (storm: Storm) {
  // When every message arrives, most leaders get to propose.
  script = Script { ..storm.script(), cuts: [], loss: 0 }
  outcome = play(script)
  var sent = Map<Vote, Int>()
  for seen in outcome.seen {
    if seen is :acted(voter, :send(_, :vote(block))) { sent.increment(Vote { voter, block }) }
  }

  for seen in outcome.seen {
    :acted(_, :send(_, :proposal(block)) | :broadcast(:proposal(block))) = seen else continue
    for voter in script.committee.ids() {
      times = sent.get(Vote { voter, block: block.id }) else 0
      is_withheld = outcome.cluster.is_liar[voter] and script.withheld.has(block.round())
      expect times == Int(outcome.cluster.notary.is_signed(voter, block.id) and not is_withheld)
    }
  }

  for liar in outcome.cluster.liars() {
    expect not outcome.votes_told(liar).any(block => script.withheld.has(block.round))
  }
}
