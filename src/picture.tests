import server/scenarios

// How a run is laid out and labelled. findings.tests has what the picture concludes.
import ./fixtures { script_for }
import ./simulation

// A finished run, and its picture.
pub data Drawn { cluster: Cluster, chronicle: Chronicle, text: Text }

pub fn Drawn.new(script: Script) -> Drawn {
  var chronicle = Chronicle {}
  cluster = simulation.run(script, (_, observation) => chronicle.record(observation))
  text = draw(script, cluster, chronicle)
  Drawn { cluster, chronicle, text }
}

// A block's row, as a reader sees it.
pub data Row { block: Block, mark: Text, line: Text }

// The tree's rows that have a block, from genesis down.
pub fn Drawn.rows(self) -> List<Row> {
  by_name = Map.of(@chronicle.proposals.values() + [genesis], block => (block.id.text(), block))
  @text.cut_text("\n\n").0.lines().filter_map(line => {
    marks = ["■", "●", "○", "✕"].filter(mark => line.contains("{mark} "))
    if marks.is_empty() { return none }
    [mark] = marks else panic("a row has one mark")
    name = line.words().first_where(word => word.starts_with("b")) else panic("a mark has a name")
    Row { block: by_name[name], mark, line }
  })
}

pub fn Drawn.marks(self) -> Text { @rows().map(row => "{row.mark}{row.block.id}").join(" ") }

test "the picture shows a fork, its locks and commits, and where its requests went" {
  expected = """
    round  leader       tree    votes  requests
                        ■ b0
        1  A            ■ b1        4  r1
        2  B two-faced  ├─✕ b2      2  r2        r2 moved to b3
                        ■ b2'       3            ◀ commit A C D
        3  C            ● b3        4  r2 r3     ◁ lock A D
        4  D            ● b4        4  r4        ◁ lock C
        5  A silent     │
        6  B            ● b6        4  r5 r6

    ■ committed   ● certified   ○ proposed   ✕ abandoned

    replica   lock  commit  round  executed  waiting  fetched  pruned
    A         b3    b2'         6         1        2        1       1
    B (liar)  b3    b2'         6         1        2        0       1
    C         b4    b2'         7         1        0        0       0
    D         b3    b2'         6         1        2        0       0

    1 of 4 lied, which is fewer than a third. A quorum is 3.
    The honest replicas' committed chains agree.
    """
  expect Drawn(script_for("-r 6 --two-faced 2 --silent 5")).text == expected
}

test "the picture says who refused a block" {
  expect Drawn(script_for("-r 4 --stale 4")).text.contains("refused by A B C\n")
}

test "the picture reports a conflict" {
  drawn = Drawn(script_for("-n 6 -r 4 --two-faced 1-4"))
  expect drawn.text.contains("4 of 6 lied, which is a third or more.")
  expect drawn.text.ends_with("CONFLICT: E and F have committed different chains.")
}

test "exactly a third isn't fewer than a third" {
  expect Drawn(script_for("-n 6 -r 2 --two-faced 1-2")).text
    .contains("2 of 6 lied, which is a third or more.")
  expect Drawn(script_for("-n 7 -r 2 --two-faced 1-2")).text
    .contains("2 of 7 lied, which is fewer than a third.")
}

test "a replica counts requests as waiting while the highest certificate is on a ruled-out branch" {
  drawn = Drawn(script_for("-n 6 -r 5 --two-faced 1-4"))

  // F has committed b1', which rules out b4'. It has executed none of the five, and all five wait.
  expect drawn.text.contains("F         b2    b1'         6         0        5 ")
}

test "a round's labels come in order" {
  drawn = Drawn(script_for("--cut A,B:4 --withhold 4 --propose 4:b3'"))
  expect drawn.text.contains(
    "D scripted (no certificate for b3') (liars withhold) (A B cut off) (stuck)"
  )
}

test "the remarks on rules that are off follow the others, and leave the liars out" {
  drawn = Drawn(script_for("-r 6 --silent 2 --silent 4 --stale 5 --without lock --without third"))
  expect drawn.text.contains("◀ commit C  ◁ lock C  lock ignored by B C D  too soon\n")
}

test "the rules that are off are named in a fixed order" {
  drawn = Drawn(script_for("--without consecutive --without third --without lock"))
  expect drawn.text.contains("\nRules switched off: lock, third, consecutive.\n")
}
