// The safety theorem of HotStuff, proved of the replicas that the command runs. None of this runs.
import ./block { Block, BlockId }
import ./cluster { Cluster }
import ./ledger { Ledger, decides }
import ./notary { Notary }
import ./pool { log_of }
import ./voter { has_voted_honestly }

// With fewer than a third lying, one honest replica's committed chain always begins the other's.
// This is about every Cluster with the full rules, so it holds for any number of replicas and after
// any events.
pub proof fn honest_chains_never_conflict(cluster: Cluster, a: Size, b: Size) {
  require cluster.notary.committee.rules.are_full()
  require 3 * cluster.is_liar.count(lies => lies) < cluster.replicas.size
  require a < cluster.replicas.size and not cluster.is_liar[a]
  require b < cluster.replicas.size and not cluster.is_liar[b]
  claim cluster.replicas[a].ledger.blocks.is_prefix_of(cluster.replicas[b].ledger.blocks)
    or cluster.replicas[b].ledger.blocks.is_prefix_of(cluster.replicas[a].ledger.blocks)

  ours = cluster.replicas[a].ledger
  theirs = cluster.replicas[b].ledger
  if ours.tip().round <= theirs.tip().round {
    earlier_is_prefix(cluster.notary, cluster.is_liar, ours, theirs)
  } else {
    earlier_is_prefix(cluster.notary, cluster.is_liar, theirs, ours)
  }
}

// So with fewer than a third lying, the verdict is always that they agree.
pub proof fn no_conflict_is_found(cluster: Cluster) {
  require cluster.notary.committee.rules.are_full()
  require 3 * cluster.is_liar.count(lies => lies) < cluster.replicas.size
  claim cluster.conflict() is none

  if cluster.conflict() is some((a, b)) { honest_chains_never_conflict(cluster, a, b) }
}

// What a client would notice: honest replicas execute the same requests in the same order.
pub proof fn honest_logs_never_differ(cluster: Cluster, a: Size, b: Size) {
  require cluster.notary.committee.rules.are_full()
  require 3 * cluster.is_liar.count(lies => lies) < cluster.replicas.size
  require cluster.is_honest(a) and cluster.is_honest(b)

  spec ours = cluster.replicas[a]
  spec theirs = cluster.replicas[b]
  claim ours.pool.executed.keys().is_prefix_of(theirs.pool.executed.keys())
    or theirs.pool.executed.keys().is_prefix_of(ours.pool.executed.keys())

  honest_chains_never_conflict(cluster, a, b)
  log_grows_with_chain(ours.ledger.blocks, theirs.ledger.blocks)
  log_grows_with_chain(theirs.ledger.blocks, ours.ledger.blocks)  // Either may be the shorter.
}

// Under any rules, however many others lie, an honest replica never signs two blocks of one round.
pub proof fn nobody_honest_votes_twice(cluster: Cluster, voter: Size, a: BlockId, b: BlockId) {
  require voter < cluster.replicas.size and not cluster.is_liar[voter]
  require cluster.notary.has_voted(voter, a) and cluster.notary.has_voted(voter, b)
  claim a == b or a.round != b.round
}

// Taking locks away leaves the commit rule whole, however many lie.
pub proof fn commits_take_three_in_a_row(cluster: Cluster, id: Size) {
  require cluster.notary.committee.rules.third and cluster.notary.committee.rules.consecutive
  require cluster.is_honest(id) and cluster.replicas[id].ledger.blocks.size > 1

  spec notary = cluster.notary
  spec first = cluster.replicas[id].ledger.tip()
  claim any third: BlockId {
    notary.grandparent_of(third) == first
      and notary.is_certified(first)
      and notary.is_certified(notary.parent_of(third))
      and notary.is_certified(third)
      and notary.parent_of(third).round == first.round + 1
      and third.round == first.round + 2
  }
}

// More than two thirds have kept to the full rules.
spec fn is_mostly_honest(notary: Notary, is_liar: [Bool]) -> Bool {
  notary.committee.rules.are_full()
    and is_liar.size == notary.committee.size
    and 3 * is_liar.count(lies => lies) < is_liar.size
    and every voter, lies in is_liar { lies or has_voted_honestly(voter, notary) }
}

// Unless someone honest voted for both blocks, only liars are counted twice.
proof fn count_votes(notary: Notary, is_liar: [Bool], a: BlockId, b: BlockId, among: Int) {
  require 0 <= among <= is_liar.size
  claim notary.votes_for(a, among) + notary.votes_for(b, among)
      <= among + is_liar[..among].count(lies => lies)
    or any voter in 0..among {
      not is_liar[voter] and notary.has_voted(voter, a) and notary.has_voted(voter, b)
    }

  if among > 0 { count_votes(notary, is_liar, a, b, among - 1) }
}

// Two quorums share an honest voter, so the voting rules hold between any two certified blocks.
proof fn quorums_overlap(notary: Notary, is_liar: [Bool], a: BlockId, b: BlockId) {
  require is_mostly_honest(notary, is_liar)
  require a.round > 0 and b.round > 0 and notary.is_certified(a) and notary.is_certified(b)
  claim if a.round == b.round { a == b }
  claim if a.round < b.round { notary.parent_of(b).round >= notary.grandparent_of(a).round }

  count_votes(notary, is_liar, a, b, is_liar.size)
}

// A certified chain that reaches the round of a decided block has that block in it.
proof fn chain_has_decided(
  notary: Notary,
  is_liar: [Bool],
  first: BlockId,
  third: BlockId,
  chain: Ledger,
  height: Size,
) {
  require is_mostly_honest(notary, is_liar) and first.round > 0 and decides(third, first, notary)
  require chain.agrees_with(notary)
  require height < chain.blocks.size and chain.blocks[height].round() >= first.round
  claim any block in chain.blocks { block.id == first }
  decreases height

  top = chain.blocks[height].id
  second = notary.parent_of(third)
  if top.round == first.round {
    quorums_overlap(notary, is_liar, first, top)
  } else {
    // Either `top` is one of the other two, or a lock kept its parent from being before `first`.
    quorums_overlap(notary, is_liar, second, top)
    quorums_overlap(notary, is_liar, third, top)
    chain_has_decided(notary, is_liar, first, third, chain, height - 1)
  }
}

// Two chains that share a block share all that's below it.
proof fn same_below(notary: Notary, ours: Ledger, theirs: Ledger, i: Size, j: Size) {
  require ours.agrees_with(notary) and theirs.agrees_with(notary)
  require i < ours.blocks.size
    and j < theirs.blocks.size
    and ours.blocks[i].id == theirs.blocks[j].id
  claim i == j and every k in 0..=i { ours.blocks[k] == theirs.blocks[k] }
  decreases i

  if i > 0 { same_below(notary, ours, theirs, i - 1, j - 1) }
}

proof fn earlier_is_prefix(notary: Notary, is_liar: [Bool], earlier: Ledger, later: Ledger) {
  require is_mostly_honest(notary, is_liar) and earlier.tip().round <= later.tip().round
  require earlier.agrees_with(notary) and later.agrees_with(notary)
  claim earlier.blocks.is_prefix_of(later.blocks)

  height = earlier.blocks.size - 1
  tip = earlier.tip()
  prove every third: BlockId {
    if height > 0 and decides(third, tip, notary) {
      any block in later.blocks { block.id == tip }
    }
  } by {
    chain_has_decided(notary, is_liar, tip, third, later, later.blocks.size - 1)
  }

  prove every at, block in later.blocks {
    if block.id == tip { earlier.blocks.is_prefix_of(later.blocks) }
  } by {
    same_below(notary, earlier, later, height, at)
  }
}

proof fn log_grows_with_chain(shorter: [Block], longer: [Block]) {
  claim if shorter.is_prefix_of(longer) { log_of(shorter).is_prefix_of(log_of(longer)) }

  if shorter.size < longer.size { log_grows_with_chain(shorter, longer[..longer.size - 1]) }
}
