import ./committee { Committee }
import ./fixtures { Picks, four_without, rule_subsets, script_for, set_leader }
import ./rules { Rules }
import ./script { Conduct, Restart }
import ./simulation

fn play(script: Script) -> (Cluster, Chronicle) {
  var chronicle = Chronicle {}
  cluster = simulation.run(script, (_, observation) => chronicle.record(observation))
  (cluster, chronicle)
}

fn drawing(arguments: Str) -> Text {
  script = script_for(arguments)
  (cluster, chronicle) = play(script)
  draw(script, cluster, chronicle)
}

// Each block's mark and name, from top to bottom.
fn marks(drawn: Str) -> Text {
  var found = List<Text>()
  for line in drawn.lines() {
    words = line.words().list()
    name = words.first_where(word => word.starts_with("b")) else continue
    for fate in Fate.all {
      if line.contains("{fate.mark} ") { found.push("{fate.mark}{name}") }
    }
  }

  found.join(" ")
}

test "the picture shows a fork, its locks and commits, and where its requests went" {
  expected = """
    round  leader       tree    votes  requests
                        ■ b0
        1  A            ■ b1        4  r1
        2  B two-faced  ├─✕ b2      2  r2        r2 moved to b3
                        ■ b2'       3            ◀ commit A C D
        3  C            ● b3        4  r2 r3     ◁ lock A D
        4  D            ● b4        4  r4        ◁ lock C
        5  A silent     │
        6  B            ● b6        4  r5 r6

    ■ committed   ● certified   ○ proposed   ✕ abandoned

    replica   lock  commit  round  executed  waiting  fetched  pruned
    A         b3    b2'         6         1        2        1       1
    B (liar)  b3    b2'         6         1        2        0       1
    C         b4    b2'         7         1        0        0       0
    D         b3    b2'         6         1        2        0       0

    1 of 4 lied, which is fewer than a third. A quorum is 3.
    The honest replicas' committed chains agree.
    """
  expect drawing("-r 6 --two-faced 2 --silent 5") == expected
}

test "the picture says who refused a block" {
  expect drawing("-r 4 --stale 4").contains("refused by A B C\n")
}

test "the picture reports a conflict" {
  drawn = drawing("-n 6 -r 4 --two-faced 1-4")
  expect drawn.contains("4 of 6 lied, which is a third or more.")
  expect drawn.ends_with("CONFLICT: E and F have committed different chains.")
}

test "exactly a third isn't fewer than a third" {
  expect drawing("-n 6 -r 2 --two-faced 1-2").contains("2 of 6 lied, which is a third or more.")
  expect drawing("-n 7 -r 2 --two-faced 1-2").contains("2 of 7 lied, which is fewer than a third.")
}

test "a block is marked as certified with a quorum of votes, and not with one less" {
  expect marks(drawing("-r 3 --two-faced 3")) == "■b0 ■b1 ●b2 ○b3 ●b3'"
}

test "a block that only a liar has committed isn't marked as committed" {
  drawn = drawing("-r 4 --two-faced 1")
  expect drawn.contains("A (liar)  b3    b2 ")
  expect marks(drawn) == "■b0 ✕b1 ■b1' ●b2 ●b3 ●b4"
}

test "a commit abandons a whole branch, even a certified one, and its requests move" {
  drawn = drawing("-r 4 --two-faced 1-3")
  expect marks(drawn) == "■b0 ■b1 ✕b1' ✕b2 ●b2' ●b3 ✕b3' ●b4"
  expect drawn.contains("r1 moved to b1  r2 moved to b3\n")
}

test "a request that no live block has taken up is shown as waiting again" {
  expect drawing("-r 3 --two-faced 1-3 --seed 5").contains("r3 waiting again\n")
}

test "a replica counts requests as waiting while the highest certificate is on a ruled-out branch" {
  drawn = drawing("-n 6 -r 5 --two-faced 1-4")

  // F has committed b1', which rules out b4'. It has executed none of the five, and all five wait.
  expect drawn.contains("F         b2    b1'         6         0        5 ")
}

test "a round's labels come in order" {
  drawn = drawing("--cut A,B:4 --withhold 4 --propose 4:b3'")
  expect drawn.contains(
    "D scripted (no certificate for b3') (liars withhold) (A B cut off) (stuck)"
  )
}

test "the remarks on rules that are off follow the others, and leave the liars out" {
  drawn = drawing("-r 6 --silent 2 --silent 4 --stale 5 --without lock --without third")
  expect drawn.contains("◀ commit C  ◁ lock C  lock ignored by B C D  too soon\n")
}

test "the rules that are off are named in a fixed order" {
  drawn = drawing("--without consecutive --without third --without lock")
  expect drawn.contains("\nRules switched off: lock, third, consecutive.\n")
}

// Whether the block, or a descendant, is the first of three certified ones in consecutive rounds.
fn has_three_chain(id: BlockId, blocks: [Block], certified: [BlockId]) -> Bool {
  for second in blocks {
    if second.parent() != id { continue }
    if has_three_chain(second.id, blocks, certified) { return true }
    for third in blocks {
      is_chain = third.parent() == second.id
        and second.round() == id.round + 1
        and third.round() == id.round + 2
      if is_chain and [id, second.id, third.id].all(link => certified.has(link)) { return true }
    }
  }

  false
}

test "a commit is marked too soon just when no three in a row decide it" (
  leaders: [Conduct?; 12],
  picks: [Picks; 12],
  trouble: u8,
) {
  for dropped in rule_subsets {
    var script = Script { committee: four_without(dropped), rounds: 12, late: trouble % 32 }
    for at, conduct in leaders {
      set_leader(edit script, at + 1, conduct else :honest, picks[at])
    }

    (cluster, chronicle) = play(script)
    blocks = chronicle.proposals.values()
    certified = chronicle.proposals.keys().filter(id => vote_count(id, cluster) >= 3)
    rows = draw(script, cluster, chronicle).lines()
    expect not rows[1].contains("too soon")
    for block in blocks {
      row = rows.first_where(
        line => line.words().first_where(word => word.starts_with("b")) == block.id.text()
      ) else panic("every block is drawn")
      is_early = row.contains("■") and not has_three_chain(block.id, blocks, certified)
      expect row.ends_with("too soon") == is_early
      if is_early { expect dropped.has(:third) or dropped.has(:consecutive) }
    }
  }
}

type Seats = Int where 2 <= it <= 7

// A script in which any number may lie, on a network that may be bad.
data Brawl {
  size: Seats,
  leaders: [Conduct?; 12],
  picks: [Picks; 12],
  restart: (u8, u8)?,
  loss: u8,
  late: u8,
  seed: Int,
}

fn Brawl.script(self, dropped: [Rule]) -> Script {
  committee = Committee { size: @size, rules: Rules.without(dropped) }
  var script = Script { committee, rounds: 12, loss: @loss % 24, late: @late % 101, seed: @seed }
  for at, conduct in @leaders {
    set_leader(edit script, at + 1, conduct else :honest, @picks[at])
  }

  if @restart is some((who, when)) and not script.liars().has(Int(who) % @size) {
    script.restart = Restart { replica: Int(who) % @size, round: 1 + when % 12 }
  }

  script
}

// A block and all of its ancestors.
fn lineage(id: BlockId, chronicle: Chronicle) -> List<BlockId> {
  var ids: List<BlockId> = [id]
  if id != genesis_id { ids += lineage(chronicle.proposals[id].parent(), chronicle) }
  ids
}

test "the stalled are the honest replicas whose highest certificate forks from their commit" (
  brawl: Brawl,
) {
  for dropped in rule_subsets {
    script = brawl.script(dropped)
    (cluster, chronicle) = play(script)
    stalled = cluster.honest().filter(id => {
      top = cluster.replicas[id].tally.highest.block
      tip = cluster.replicas[id].ledger.tip()
      not lineage(top, chronicle).has(tip) and not lineage(tip, chronicle).has(top)
    })

    drawn = draw(script, cluster, chronicle)
    expect drawn.count("Stalled") == Int(not stalled.is_empty())
    if not stalled.is_empty() {
      expect drawn.lines().reversed()[1]
        == "Stalled on a ruled-out branch: {names.replicas(stalled)}."
    }
  }
}

// A block's row, as a reader sees it.
data Row { block: Block, mark: Text, line: Text }

fn rows_of(drawn: Str, chronicle: Chronicle) -> List<Row> {
  by_name = Map.of(chronicle.proposals.values(), block => (block.id.text(), block))
  drawn.cut_text("\n\n").0.lines().filter_map(line => {
    block = try by_name.get(try line.words().first_where(word => word.starts_with("b")))
    fate = try Fate.all.first_where(fate => line.contains(fate.mark))
    Row { block, mark: fate.mark, line }
  })
}

// Where a reader should look for a request whose block was abandoned.
fn whereabouts(request: Request, rows: [Row]) -> Text {
  for mark in ["■", "●", "○"] {
    found = rows.last_where(row => row.mark == mark and row.block.requests.has(request))
    if found is some(row) { return "moved to {row.block.id}" }
  }

  "waiting again"
}

test "an abandoned request has moved to the block that got furthest with it" (brawl: Brawl) {
  for dropped in rule_subsets {
    script = brawl.script(dropped)
    (cluster, chronicle) = play(script)
    rows = rows_of(draw(script, cluster, chronicle), chronicle)
    expect rows.size == chronicle.proposals.size
    for row in rows.filter(row => row.mark == "✕") {
      for group in row.block.requests.chunks_by(request => whereabouts(request, rows)) {
        remark = "{names.requests(group)} {whereabouts(group[0], rows)}"
        expect "{row.line}  ".contains("  {remark}  ")
      }
    }
  }
}
