// Draws a finished run: the tree with its locks and commits, each replica, and the verdict.
import unicode
import ./block { Block, BlockId, ReplicaId, Request, Round, genesis, genesis_id }
import ./chronicle { Chronicle }
import ./cluster { Cluster }
import ./graph { Graph }
import ./names
import ./rules { Rule }
import ./script { Script }

table Fate  | mark: Str {
  committed | "■"
  certified | "●"
  proposed  | "○"
  abandoned | "✕"
}

type Picture {
  script: read Script,
  cluster: read Cluster,
  chronicle: read Chronicle,
  blocks: List<Block>,  // Every proposal, oldest first.
  fates: Map<BlockId, Fate>,
  decided: Set<BlockId>,
  carriers: Map<Request, BlockId>,
}

pub fn draw(script: Script, cluster: Cluster, chronicle: Chronicle) -> Text {
  blocks = chronicle.proposals.values().sorted_by(block => (block.round(), block.id.face))
  fates = fates_of(blocks, cluster)
  carriers = carriers_of(blocks, fates)
  decided = decided_by_full_rules(blocks, chronicle, cluster)
  picture = Picture { script, cluster, chronicle, blocks, fates, decided, carriers }
  legend = Fate.all.map(fate => "{fate.mark} {fate.name}").join("   ")
  "{picture.tree()}\n{legend}\n\n{picture.replicas()}\n{picture.verdict()}"
}

// A block counts as committed if any honest replica has committed it, and as certified if a quorum
// has voted for it, even if nobody has collected those votes.
fn fates_of(blocks: [Block], cluster: Cluster) -> Map<BlockId, Fate> {
  var committed = Set.of([genesis_id]), has_committed_child = Set<BlockId>()
  for id in cluster.honest() {
    for block in cluster.replicas[id].ledger.blocks[1..] {
      committed.add(block.id)
      has_committed_child.add(block.parent())
    }
  }

  var fates = Map.of_pairs([(genesis_id, Fate.committed)])
  for block in blocks {
    fates[block.id] = if committed.has(block.id) {
      :committed
    } else if has_committed_child.has(block.parent()) or fates[block.parent()] == :abandoned {
      :abandoned
    } else if has_quorum(block.id, cluster) {
      :certified
    } else {
      :proposed
    }
  }

  fates
}

// Of the blocks that have each request and aren't abandoned, the one that got furthest. Among
// equals, it's the last drawn.
fn carriers_of(blocks: [Block], fates: Map<BlockId, Fate>) -> Map<Request, BlockId> {
  var carriers = Map<Request, BlockId>()
  for fate in [Fate.proposed, :certified, :committed] {
    for block in blocks {
      if fates[block.id] != fate { continue }
      for request in block.requests { carriers[request] = block.id }
    }
  }

  carriers
}

// Genesis, each first of three certified blocks in consecutive rounds, and the ancestors of those.
fn decided_by_full_rules(blocks: [Block], chronicle: Chronicle, cluster: Cluster) -> Set<BlockId> {
  var decided = Set.of([genesis_id])
  for block in reverse blocks {
    if decided.has(block.id) {
      decided.add(block.parent())
    } else if chronicle.proposals.get(block.parent()) is some(parent) {
      // A block's ancestors are all certified, and each is from an earlier round than the next.
      first = parent.parent()
      if first.round == block.round() - 2 and has_quorum(block.id, cluster) { decided.add(first) }
    }
  }

  decided
}

fn has_quorum(block: BlockId, cluster: Cluster) -> Bool {
  vote_count(block, cluster) >= cluster.notary.committee.quorum()
}

fn vote_count(block: BlockId, cluster: Cluster) -> Int {
  cluster.notary.committee.ids().count(voter => cluster.notary.is_signed(voter, block))
}

fn Picture.tree(self) -> Text {
  var graph = Graph(@blocks)
  var rows: List<List<Text>> = [["round", "leader", "tree", "votes", "requests"]]
  rows += @block_rows(genesis, ["", ""], edit graph)
  by_round = @blocks.group_by(block => block.round())
  for round in 1..=@script.rounds {
    heading: List<Text> = ["{round}", @leader_label(round)]
    blocks = by_round.get(round) else {
      rows.push(heading + [graph.gap()])
      continue
    }

    for at, block in blocks {
      rows += @block_rows(block, if at == 0 { heading } else { ["", ""] }, edit graph)
    }
  }

  unicode.format_table(rows, [:right, :left, :left, :right])
}

fn Picture.leader_label(self, round: Round) -> Text {
  var label = names.replica(@script.committee.leader(round))
  if @script.conduct(round) != :honest { label.add(" {@script.conduct(round).label}") }
  if @chronicle.uncertified_parents.get(round) is some(parent) {
    label.add(" (no certificate for {parent})")
  }

  if @script.withheld.has(round) { label.add(" (liars withhold)") }
  for cut in @script.cuts {
    if cut.rounds.has(round) { label.add(" ({names.replicas(cut.group)} cut off)") }
  }

  if @chronicle.restarted.get(round) is some(id) { label.add(" ({names.replica(id)} restarts)") }
  if @chronicle.stuck_rounds.has(round) { label.add(" (stuck)") }
  label
}

fn Picture.block_rows(self, block: Block, heading: [Text], edit graph: Graph) -> List<List<Text>> {
  drawn = graph.draw(block.id, @fates[block.id].mark)
  votes = if block.id == genesis_id { "" } else { "{vote_count(block.id, @cluster)}" }
  cells = ["{drawn.block} {block.id}", votes, names.requests(block.requests), @remarks(block)]
  var rows: List<List<Text>> = [heading + cells]
  if drawn.fork is some(fork) { rows.push(["", "", fork]) }
  rows
}

fn Picture.remarks(self, block: Block) -> Text {
  var remarks = List<Text>()
  honest = @cluster.honest()
  committers = honest.filter(id => @cluster.replicas[id].ledger.tip() == block.id)
  if not committers.is_empty() { remarks.push("◀ commit {names.replicas(committers)}") }
  lockers = honest.filter(id => @cluster.replicas[id].voter.lock == block.id)
  if not lockers.is_empty() { remarks.push("◁ lock {names.replicas(lockers)}") }
  if @chronicle.refusers.get(block.id) is some(refusers) {
    remarks.push("refused by {names.replicas(refusers)}")
  }

  if @fates[block.id] == :abandoned {
    for moved in block.requests.chunks_by(request => @carrier(request)) {
      place = if @carrier(moved[0]) is some(id) { "moved to {id}" } else { "waiting again" }
      remarks.push("{names.requests(moved)} {place}")
    }
  }

  ignorers = (@chronicle.lock_ignorers.get(block.id) else []).filter(id => not @cluster.is_liar[id])
  if not ignorers.is_empty() { remarks.push("lock ignored by {names.replicas(ignorers)}") }
  if @fates[block.id] == :committed and not @decided.has(block.id) { remarks.push("too soon") }
  remarks.join("  ")
}

fn Picture.carrier(self, request: Request) -> BlockId? { @carriers.get(request) }

fn Picture.replicas(self) -> Text {
  var rows: List<List<Text>> = [
    ["replica", "lock", "commit", "round", "executed", "waiting", "fetched", "pruned"],
  ]

  for id in @script.committee.ids() { rows.push(@replica_row(id)) }
  unicode.format_table(rows, [:left, :left, :left, :right, :right, :right, :right, :right])
}

fn Picture.replica_row(self, id: ReplicaId) -> List<Text> {
  replica = @cluster.replicas[id]
  [
    names.replica(id) + if @cluster.is_liar[id] { " (liar)" } else { "" },
    "{replica.voter.lock}",
    "{replica.ledger.tip()}",
    "{replica.round()}",
    "{replica.pool.executed.size}",
    "{replica.waiting().size}",
    "{@chronicle.fetched.get(id) else 0}",
    "{@chronicle.pruned.get(id) else 0}",
  ]
}

fn Picture.verdict(self) -> Text {
  committee = @cluster.notary.committee
  liars = @cluster.liars().size
  share = if liars <= committee.tolerated() { "fewer than a third" } else { "a third or more" }
  finding = if @cluster.conflict() is some((a, b)) {
    "CONFLICT: {names.replica(a)} and {names.replica(b)} have committed different chains."
  } else {
    "The honest replicas' committed chains agree."
  }

  dropped = Rule.all.filter(rule => not committee.rules.has(rule)).map(rule => rule.name)
  caveat = if dropped.is_empty() { "" } else { "Rules switched off: {dropped.join(", ")}.\n" }
  stalled = @cluster.honest().filter(id => @is_stalled(id))
  stall = if stalled.is_empty() {
    ""
  } else {
    "Stalled on a ruled-out branch: {names.replicas(stalled)}.\n"
  }

  "{liars} of {committee.size} lied, which is {share}. A quorum is {committee.quorum()}.\n"
    + caveat
    + stall
    + finding
}

// Whether a replica's own commit has ruled out the block of its highest certificate. This goes by
// the tree as drawn, since the replica may have pruned that branch, or have yet to fetch it.
fn Picture.is_stalled(self, id: ReplicaId) -> Bool {
  ledger = @cluster.replicas[id].ledger
  var block = @cluster.replicas[id].tally.highest.block
  if ledger.get(block) is not none { return false }
  while block.round > ledger.tip().round { block = @chronicle.proposals[block].parent() }
  block != ledger.tip()
}
