// The findings, as a reader sees them in the picture.
import server/scenarios
import ./block { genesis }
import ./committee { Committee }
import ./fixtures { rule_subsets, script_for }
import ./main { expect_run }
import ./names
import ./picture { Drawn, Row }
import ./rules { Rules }
import ./script { Script }
import ./storm { RestartPick, Storm, on_mild_network }

// The slow models below hold however many lie, and whatever is switched off.
fn under_each_rule_set(storm: Storm, restart: RestartPick?) -> List<Script> {
  var script = on_mild_network(storm.script())
  if restart is some(pick) { script = pick.added_to(script, script.liars()) }
  rule_subsets.map(dropped => {
    Script { ..script, committee: Committee { ..script.committee, rules: Rules.without(dropped) } }
  })
}

// Each block's fate.

test "a block is marked as certified with a quorum of votes, and not with one less" {
  expect Drawn(script_for("-r 3 --two-faced 3")).marks() == "■b0 ■b1 ●b2 ○b3 ●b3'"
}

test "a block that only a liar has committed isn't marked as committed" {
  drawn = Drawn(script_for("-r 4 --two-faced 1"))
  expect drawn.text.contains("A (liar)  b3    b2 ")
  expect drawn.marks() == "■b0 ✕b1 ■b1' ●b2 ●b3 ●b4"
}

test "a commit abandons a whole branch, even a certified one, and its requests move" {
  drawn = Drawn(script_for("-r 4 --two-faced 1-3"))
  expect drawn.marks() == "■b0 ■b1 ✕b1' ✕b2 ●b2' ●b3 ✕b3' ●b4"
  expect drawn.text.contains("r1 moved to b1  r2 moved to b3\n")
}

// "too soon".

test "each rule that's off is named once, and a commit may be too soon with no conflict"
    with scenarios {
  drawn = """
    round  leader    tree  votes  requests
                     ■ b0
        1  A         ■ b1      4  r1        ◀ commit B C D  ◁ lock B C D  too soon
        2  B         ■ b2      4  r2        ◀ commit A  ◁ lock A  too soon
        3  C silent  │
        4  D         ● b4      4  r3 r4

    ■ committed   ● certified   ○ proposed   ✕ abandoned

    replica  lock  commit  round  executed  waiting  fetched  pruned
    A        b2    b2          5         2        0        0       0
    B        b1    b1          4         1        2        0       0
    C        b1    b1          4         1        2        0       0
    D        b1    b1          4         1        2        0       0

    0 of 4 lied, which is fewer than a third. A quorum is 3.
    Rules switched off: third, consecutive.
    The honest replicas' committed chains agree.
    """
  expect_run("-r 4 --silent 3 --without consecutive --without third --without third", 0, drawn)
}

// Whether the block, or a descendant, is the first of three certified ones in consecutive rounds.
fn has_three_chain(id: BlockId, blocks: [Block], certified: [BlockId]) -> Bool {
  for second in blocks {
    if second.parent() != id { continue }
    if has_three_chain(second.id, blocks, certified) { return true }
    for third in blocks {
      is_chain = third.parent() == second.id
        and second.round() == id.round + 1
        and third.round() == id.round + 2
      if is_chain and [id, second.id, third.id].all(link => certified.has(link)) { return true }
    }
  }

  false
}

test "a commit is marked too soon just when no three in a row decide it" (
  storm: Storm,
  restart: RestartPick?,
) {
  for script in under_each_rule_set(storm, restart) {
    drawn = Drawn(script)
    blocks = drawn.chronicle.proposals.values()
    certified = drawn.chronicle.proposals.keys().filter(id => {
      votes = script.committee.ids().count(voter => drawn.cluster.notary.is_signed(voter, id))
      3 * votes > 2 * script.committee.size
    })

    rows = drawn.rows()
    expect rows[0].block == genesis and not rows[0].line.contains("too soon")
    for block in blocks {
      row = rows.first_where(found => found.block == block) else panic("every block is drawn")
      is_early = row.mark == "■" and not has_three_chain(block.id, blocks, certified)
      expect row.line.ends_with("too soon") == is_early
      if is_early {
        expect not (script.committee.rules.third and script.committee.rules.consecutive)
      }
    }
  }
}

// "Stalled on a ruled-out branch".

test "a run that has stalled on a ruled-out branch says so, though the chains agree"
    with scenarios {
  drawn = """
    round  leader       tree      votes  requests
                        ■ b0
        1  A            ├─■ b1        7  r1           ◀ commit A D E F G  ◁ lock A D E F G  too soon
        2  B two-faced  │ ├─○ b2      4  r2
                        │ ● b2'       5
        3  C stale      ✕ b3'         7
        4  D            ✕ b4          2  r1 r2 r3 r4  refused by B C E F G  r1 moved to b1  r2 moved to b2  r3 r4 waiting again
        5  E
        6  F

    ■ committed   ● certified   ○ proposed   ✕ abandoned

    replica   lock  commit  round  executed  waiting  fetched  pruned
    A         b1    b1          7         1        5        1       2
    B (liar)  b1    b1          7         1        5        1       1
    C (liar)  b1    b1          7         1        5        0       0
    D         b1    b1          7         1        5        1       2
    E         b1    b1          7         1        5        1       1
    F         b1    b1          7         1        5        1       1
    G         b1    b1          7         1        5        1       1

    2 of 7 lied, which is fewer than a third. A quorum is 5.
    Rules switched off: third.
    Stalled on a ruled-out branch: A D E F G.
    The honest replicas' committed chains agree.
    """
  expect_run("-n 7 -r 6 --two-faced 2 --stale 3 --without third", 0, drawn)
}

test "the losing side of a conflict is stalled, and liars aren't named" with scenarios {
  drawn = """
    round  leader       tree     votes  requests
                        ■ b0
                        ├─╮
        1  A two-faced  ■ │ b1       5  r1
                        │ ■ b1'      5            ◀ commit F
        2  B two-faced  │ ● b2       5  r1 r2     ◁ lock F
                        ■ │ b2'      5            ◀ commit E
        3  C two-faced  ● │ b3       5  r2 r3     ◁ lock E
                        │ ● b3'      5
        4  D two-faced  │ ● b4       5  r3 r4
                        ● b4'        5
        5  E            ○ b5         1  r4 r5     refused by A B C D F
        6  F
        7  A
        8  B

    ■ committed   ● certified   ○ proposed   ✕ abandoned

    replica   lock  commit  round  executed  waiting  fetched  pruned
    A (liar)  b2    b1'         9         0        8        3       1
    B (liar)  b2    b1'         9         0        8        4       2
    C (liar)  b2    b1'         9         0        8        5       3
    D (liar)  b2    b1'         9         0        8        2       0
    E         b3    b2'         9         1        5        0       0
    F         b2    b1'         9         0        8        3       0

    4 of 6 lied, which is a third or more. A quorum is 5.
    Stalled on a ruled-out branch: F.
    CONFLICT: E and F have committed different chains.
    """
  expect_run("-n 6 -r 8 --two-faced 1-4", 1, drawn)
}

test "a replica whose restart took its certificate back to b0's isn't stalled" with scenarios {
  drawn = """
    round  leader          tree  votes  requests
                           ■ b0
        1  A               ■ b1      4  r1
        2  B               ■ b2      4  r2        ◀ commit A C D
        3  C               ■ b3      4  r3        ◀ commit B  ◁ lock A C D
        4  D               ● b4      4  r4        ◁ lock B
        5  A (A restarts)  ● b5      4  r5

    ■ committed   ● certified   ○ proposed   ✕ abandoned

    replica  lock  commit  round  executed  waiting  fetched  pruned
    A        b3    b2          5         2        3        0       0
    B        b4    b3          6         3        0        0       0
    C        b3    b2          5         2        1        0       0
    D        b3    b2          5         2        1        0       0

    0 of 4 lied, which is fewer than a third. A quorum is 3.
    The honest replicas' committed chains agree.
    """
  expect_run("-r 5 --restart A:5", 0, drawn)
}

// A block and all of its ancestors.
fn lineage(id: BlockId, chronicle: Chronicle) -> List<BlockId> {
  var ids: List<BlockId> = [id]
  if id != genesis_id { ids += lineage(chronicle.proposals[id].parent(), chronicle) }
  ids
}

test "the stalled are the honest replicas whose highest certificate forks from their commit" (
  storm: Storm,
  restart: RestartPick?,
) {
  for script in under_each_rule_set(storm, restart) {
    Drawn { cluster, chronicle, text } = Drawn(script)
    stalled = cluster.honest().filter(id => {
      top = cluster.replicas[id].tally.highest.block
      tip = cluster.replicas[id].ledger.tip()
      not lineage(top, chronicle).has(tip) and not lineage(tip, chronicle).has(top)
    })

    expect text.count("Stalled") == Int(not stalled.is_empty())
    if not stalled.is_empty() {
      expect text.lines().reversed()[1]
        == "Stalled on a ruled-out branch: {names.replicas(stalled)}."
    }
  }
}

// "moved to" and "waiting again".

test "a request that no live block has taken up is shown as waiting again" {
  expect Drawn(script_for("-r 3 --two-faced 1-3 --seed 5")).text.contains("r3 waiting again\n")
}

test "a request has moved to a certified block, and not to a later one that was refused"
    with scenarios {
  drawn = """
    round  leader   tree     votes  requests
                    ■ b0
        1  A stale  ├─✕ b1'      2
        2  B        ├─✕ b2       2  r1 r2 r3     r1 r2 r3 moved to b6
        3  C        ├─✕ b3       2  r1 r2 r3     r1 r2 r3 moved to b6
        4  D        ├─✕ b4       4  r1 r2 r3 r4  r1 r2 r3 r4 moved to b6
        5  A stale  ■ b5'        4               ◀ commit B C D
        6  B        ├─● b6       3  r1..r6       ◁ lock B C D
        7  C        │ ● b7       3  r7 r8
        8  D        ├─○ b8       1  r1..r8       refused by A B
        9  A stale  ○ b9'        1               refused by D

    ■ committed   ● certified   ○ proposed   ✕ abandoned

    replica   lock  commit  round  executed  waiting  fetched  pruned
    A (liar)  b6    b5'        10         0        1        0       4
    B         b6    b5'        10         0        1        0       4
    C         b6    b5'        10         0        1        0       4
    D         b6    b5'        10         0        1        1       4

    1 of 4 lied, which is fewer than a third. A quorum is 3.
    The honest replicas' committed chains agree.
    """
  expect_run("-r 9 --late 75 --seed 6921 --stale A", 0, drawn)
}

// Where a reader should look for a request whose block was abandoned.
fn whereabouts(request: Request, rows: [Row]) -> Text {
  for mark in ["■", "●", "○"] {
    found = rows.last_where(row => row.mark == mark and row.block.requests.has(request))
    if found is some(row) { return "moved to {row.block.id}" }
  }

  "waiting again"
}

test "an abandoned request has moved to the block that got furthest with it" (
  storm: Storm,
  restart: RestartPick?,
) {
  for script in under_each_rule_set(storm, restart) {
    drawn = Drawn(script)
    rows = drawn.rows()
    expect rows.size == 1 + drawn.chronicle.proposals.size
    for row in rows.filter(row => row.mark == "✕") {
      for group in row.block.requests.chunks_by(request => whereabouts(request, rows)) {
        remark = "{names.requests(group)} {whereabouts(group[0], rows)}"
        expect "{row.line}  ".contains("  {remark}  ")
      }
    }
  }
}
