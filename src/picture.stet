// Draws a finished run: the tree with its locks and commits, each replica, and the verdict.
import unicode
import ./block { Block, BlockId, ReplicaId, Round, genesis, genesis_id }
import ./chronicle { Chronicle }
import ./cluster { Cluster }
import ./findings { Fate, Findings }
import ./graph { Graph }
import ./names
import ./rules { Rule }
import ./script { Script }

table mark(fate: Fate) -> Str {
  :committed => "■"
  :certified => "●"
  :proposed  => "○"
  :abandoned => "✕"
}

type Picture {
  script: read Script,
  cluster: read Cluster,
  chronicle: read Chronicle,
  findings: Findings,
  honest: List<ReplicaId>,
}

pub fn draw(script: Script, cluster: Cluster, chronicle: Chronicle) -> Text {
  findings = Findings(cluster, chronicle)
  picture = Picture { script, cluster, chronicle, findings, honest: cluster.honest() }
  legend = Fate.all.map(fate => "{mark(fate)} {fate.name}").join("   ")
  "{picture.tree()}\n{legend}\n\n{picture.replicas()}\n{picture.summary()}"
}

fn Picture.tree(self) -> Text {
  var graph = Graph(@findings.blocks)
  var rows: List<List<Text>> = [["round", "leader", "tree", "votes", "requests"]]
  rows += @block_rows(genesis, ["", ""], edit graph)
  by_round = @findings.blocks.group_by(block => block.round())
  for round in 1..=@script.rounds {
    heading: List<Text> = ["{round}", @leader_label(round)]
    blocks = by_round.get(round) else {
      rows.push(heading + [graph.gap()])
      continue
    }

    for at, block in blocks {
      rows += @block_rows(block, if at == 0 { heading } else { ["", ""] }, edit graph)
    }
  }

  unicode.format_table(rows, [:right, :left, :left, :right])
}

fn Picture.leader_label(self, round: Round) -> Text {
  var label = names.replica(@script.committee.leader(round))
  if @script.conduct(round) != :honest { label.add(" {@script.conduct(round).label}") }
  if @chronicle.uncertified_parents.get(round) is some(parent) {
    label.add(" (no certificate for {parent})")
  }

  if @script.withheld.has(round) { label.add(" (liars withhold)") }
  for cut in @script.cuts {
    if cut.rounds.has(round) { label.add(" ({names.replicas(cut.group)} cut off)") }
  }

  if @chronicle.restarted.get(round) is some(id) { label.add(" ({names.replica(id)} restarts)") }
  if @chronicle.stuck_rounds.has(round) { label.add(" (stuck)") }
  label
}

fn Picture.block_rows(self, block: Block, heading: [Text], edit graph: Graph) -> List<List<Text>> {
  drawn = graph.draw(block.id, mark(@findings.fate(block.id)))
  votes = if block.id == genesis_id { "" } else { "{@cluster.vote_count(block.id)}" }
  cells = ["{drawn.block} {block.id}", votes, names.requests(block.requests), @remarks(block)]
  var rows: List<List<Text>> = [heading + cells]
  if drawn.fork is some(fork) { rows.push(["", "", fork]) }
  rows
}

fn Picture.remarks(self, block: Block) -> Text {
  var remarks = List<Text>()
  committers = @honest.filter(id => @cluster.replicas[id].ledger.tip() == block.id)
  if not committers.is_empty() { remarks.push("◀ commit {names.replicas(committers)}") }
  lockers = @honest.filter(id => @cluster.replicas[id].voter.lock == block.id)
  if not lockers.is_empty() { remarks.push("◁ lock {names.replicas(lockers)}") }
  if @chronicle.refusers.get(block.id) is some(refusers) {
    remarks.push("refused by {names.replicas(refusers)}")
  }

  if @findings.fate(block.id) == :abandoned {
    for moved in block.requests.chunks_by(request => @findings.carrier(request)) {
      place = if @findings.carrier(moved[0]) is some(id) {
        "moved to {id}"
      } else {
        "waiting again"
      }

      remarks.push("{names.requests(moved)} {place}")
    }
  }

  against_lock = @chronicle.voters_against_lock.get(block.id) else []
  ignorers = against_lock.filter(id => not @cluster.is_liar[id])
  if not ignorers.is_empty() { remarks.push("lock ignored by {names.replicas(ignorers)}") }
  if @findings.is_too_soon(block.id) { remarks.push("too soon") }
  remarks.join("  ")
}

fn Picture.replicas(self) -> Text {
  var rows: List<List<Text>> = [
    ["replica", "lock", "commit", "round", "executed", "waiting", "fetched", "pruned"],
  ]

  for id in @script.committee.ids() { rows.push(@replica_row(id)) }
  unicode.format_table(rows, [:left, :left, :left, :right, :right, :right, :right, :right])
}

fn Picture.replica_row(self, id: ReplicaId) -> List<Text> {
  replica = @cluster.replicas[id]
  [
    names.replica(id) + if @cluster.is_liar[id] { " (liar)" } else { "" },
    "{replica.voter.lock}",
    "{replica.ledger.tip()}",
    "{replica.round()}",
    "{replica.pool.executed.size}",
    "{replica.waiting().size}",
    "{@chronicle.fetched.get(id) else 0}",
    "{@chronicle.pruned.get(id) else 0}",
  ]
}

fn Picture.summary(self) -> Text {
  var lines: List<Text> = [@liars_line()]
  if @rules_line() is some(line) { lines.push(line) }
  if @stall_line() is some(line) { lines.push(line) }
  lines.push(@verdict())
  lines.join("\n")
}

fn Picture.liars_line(self) -> Text {
  committee = @script.committee
  liars = @cluster.liars().size
  share = if liars <= committee.tolerated() { "fewer than a third" } else { "a third or more" }
  "{liars} of {committee.size} lied, which is {share}. A quorum is {committee.quorum()}."
}

fn Picture.rules_line(self) -> Text? {
  dropped = Rule.all.filter(rule => not @script.committee.rules.has(rule)).map(rule => rule.name)
  if dropped.is_empty() { return none }
  "Rules switched off: {dropped.join(", ")}."
}

fn Picture.stall_line(self) -> Text? {
  if @findings.stalled.is_empty() { return none }
  "Stalled on a ruled-out branch: {names.replicas(@findings.stalled)}."
}

fn Picture.verdict(self) -> Text {
  (a, b) = @cluster.conflict() else return "The honest replicas' committed chains agree."
  "CONFLICT: {names.replica(a)} and {names.replica(b)} have committed different chains."
}
