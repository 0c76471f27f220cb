import ./block { Certificate, genesis, genesis_certificate }
import ./fixtures { certify, extend, four, four_without, grow, requests, rule_subsets, timeout_in }
import ./rules { Rule }

// Replica 0, which leads rounds 1, 5 and 9, with the test playing the other three.
data Bench { notary: Notary = Notary(four), replica: Replica = Replica(0, four) }

fn Bench.without(dropped: [Rule]) -> Bench {
  committee = four_without(dropped)
  Bench { notary: Notary(committee), replica: Replica(0, committee) }
}

fn Bench.new() -> Bench {
  var bench = Bench {}
  _ = bench.handle(:start)
  bench
}

fn Bench.handle(edit self, event: Event) -> List<Action> { @replica.handle(event, edit @notary) }

fn Bench.offer(edit self, block: Block) -> List<Action> {
  @handle(:message(four.leader(block.round()), :proposal(block)))
}

test "only a round's leader gets a vote, which goes to the next leader, and only once" {
  var bench = Bench()
  branch = grow(edit bench.notary, [1, 2])
  other_face = extend(edit bench.notary, branch[0], 2)
  expect bench.handle(:message(3, :proposal(branch[0]))) == []
  expect bench.offer(branch[0]) == [:send(1, :vote(branch[0].id))]
  expect bench.offer(branch[1]).has(:send(2, :vote(branch[1].id)))
  expect bench.offer(other_face) == [:report(:refused(other_face.id, :already_voted))]
}

test "a replica fetches missing ancestors, asks again, and then locks, commits and votes" {
  var bench = Bench()
  branch = grow(edit bench.notary, [1, 2, 3, 4])
  asking: Action = :broadcast(:fetch(branch[2].id, 0))
  expect bench.offer(branch[3]).has(asking)
  expect bench.offer(branch[3]) == []
  expect bench.handle(:timer(4)).has(asking)
  expect bench.replica.voter.last_vote == genesis_id

  expect bench.handle(:message(1, :blocks(branch[..3]))).has(:send(0, :vote(branch[3].id)))
  expect bench.replica.voter.lock == branch[1].id and bench.replica.ledger.tip() == branch[0].id

  // It can now answer others, from its ledger as well as its tree.
  expect bench.handle(:message(2, :fetch(branch[3].id, -1))) == [:send(2, :blocks(branch))]
  expect bench.handle(:message(2, :fetch(branch[3].id, 2))) == [:send(2, :blocks(branch[2..]))]
}

test "a proposal off the highest certificate's branch has its ancestors fetched too" {
  var bench = Bench()
  branch = grow(edit bench.notary, [1, 2, 3, 5, 6])
  _ = bench.handle(:message(1, :blocks(branch)))
  expect bench.replica.round() == 6 and bench.replica.ledger.tip() == branch[0].id

  // It asks only for what's above its last commit.
  unseen = extend(edit bench.notary, branch[2], 4)
  first = extend(edit bench.notary, unseen, 6)
  expect bench.offer(first) == [:broadcast(:fetch(unseen.id, 1))]
  expect bench.offer(branch[4]) == []
  expect bench.handle(:message(2, :blocks([unseen]))).has(:send(2, :vote(first.id)))
}

test "a certificate that comes after a higher one still locks and commits" {
  var bench = Bench()
  branch = grow(edit bench.notary, [2, 3, 4, 5])
  fork = extend(edit bench.notary, branch[0], 6)
  for block in [branch[0], branch[1], branch[2], fork, extend(edit bench.notary, fork, 7)] {
    _ = bench.offer(block)
  }

  expect bench.replica.voter.lock == branch[0].id and bench.replica.ledger.tip() == genesis_id
  _ = bench.offer(branch[3])
  expect bench.replica.voter.lock == branch[1].id and bench.replica.ledger.tip() == branch[0].id
}

// Certifies a block in each round, on the latest but `age` of those that the locks allow.
fn grow_forks(edit notary: Notary, ages: [u8]) -> List<Block> {
  var blocks: List<Block> = [genesis], locked = 0
  for age in ages {
    parent = blocks[max(blocks.size - 1 - Int(age % 3), locked)]
    locked = max(locked, parent.parent().round)
    blocks.push(extend(edit notary, parent, blocks.size))
  }

  blocks
}

// What a replica has been shown of a tree, in which each block goes by its round.
data Evidence { blocks: Set<Round> = Set(), certificates: Set<Round> = Set() }

// The rounds that the spec has a replica lock and commit, given all that it has seen.
fn Evidence.lock_and_commit(self, tree: [Block]) -> (Round, Round) {
  var lock = 0, commit = 0
  for third in @certificates {
    var oldest = third
    while @blocks.has(oldest) { oldest = tree[oldest].parent().round }
    if oldest != 0 { continue }
    second = tree[third].parent().round
    first = tree[second].parent().round
    lock = max(lock, second)
    if third == first + 2 { commit = max(commit, first) }
  }

  (lock, commit)
}

type Route = proposed | supplied | certified_in_timeout

fn Bench.show(edit self, block: Block, route: Route, edit seen: Evidence) {
  highest = certify(edit @notary, block.id)
  message: Message = match route {
    :proposed => :proposal(block)
    :supplied => :blocks([block])
    :certified_in_timeout => :timeout(Timeout { round: 0, highest, last_vote: genesis_id })
  }

  if route == :certified_in_timeout {
    seen.certificates.add(block.round())
  } else {
    seen.blocks.add(block.round())
    seen.certificates.add(block.parent().round)
  }

  _ = @handle(:message(four.leader(block.round()), message))
}

test "its lock and its commit depend on what it has seen, and not on the order" (
  ages: [u8; 8],
  arrivals: [(u8, Route); 24],
) {
  var bench = Bench {}, seen = Evidence {}
  tree = grow_forks(edit bench.notary, ages)
  for (pick, route) in arrivals {
    bench.show(tree[1 + Int(pick) % ages.size], route, edit seen)
    expect (bench.replica.voter.lock.round, bench.replica.ledger.tip().round)
      == seen.lock_and_commit(tree)
  }
}

// The round that's committed next. Weaker rules may decide rival blocks, and then an earlier commit
// wins, or else the newest certificate's branch does.
fn Evidence.commit_after(self, earlier: Round, tree: [Block], dropped: [Rule]) -> Round {
  var commit = earlier
  links = if dropped.has(:third) { 1 } else { 2 }
  for top in reverse @certificates.keys().sorted() {
    var path: List<Round> = [top]
    while path.last() is some(oldest) and @blocks.has(oldest) {
      path.push(tree[oldest].parent().round)
    }

    for at in links..path.size {
      is_decided = dropped.has(:consecutive) or path[at] == path[at - links] - links
      if is_decided and path[at..].has(commit) { commit = path[at] }
    }
  }

  commit
}

test "under any rules, it commits just what they decide, and never undoes that" (
  ages: [u8; 8],
  arrivals: [(u8, Route); 24],
) {
  for dropped in rule_subsets {
    var bench = Bench.without(dropped), seen = Evidence {}, commit = 0
    tree = grow_forks(edit bench.notary, ages)
    for (pick, route) in arrivals {
      bench.show(tree[1 + Int(pick) % ages.size], route, edit seen)
      commit = seen.commit_after(commit, tree, dropped)
      expect bench.replica.ledger.tip().round == commit
    }
  }
}

test "of two rivals that are decided at once, it commits the one that it will build on" {
  var bench = Bench.without([:third])
  newest = grow(edit bench.notary, [1, 2, 3, 7, 8])
  rival = grow(edit bench.notary, [4, 5, 6])
  _ = bench.handle(:message(1, :blocks(rival + newest)))
  expect bench.replica.ledger.tip() == newest[1].id
}

test "votes that are repeated in timeouts make a certificate" {
  var bench = Bench()
  block = extend(edit bench.notary, genesis, 1)
  certificate = certify(edit bench.notary, block.id)
  timeout = Timeout { round: 1, highest: genesis_certificate, last_vote: block.id }
  for from in 1..4 { _ = bench.handle(:message(from, :timeout(timeout))) }
  expect bench.replica.tally.highest == certificate and bench.replica.round() == 2
  expect bench.handle(:timer(1)) == []
}

test "a replica joins two timeouts at once, but not one, and only its timer repeats that" {
  var bench = Bench()
  timeout = timeout_in(1)
  expect bench.handle(:message(1, timeout)) == []
  expect bench.handle(:message(2, timeout)) == [:broadcast(timeout)]
  expect bench.handle(:message(2, timeout)) == []
  expect bench.handle(:timer(1)) == [:broadcast(timeout), :set_timer(1)]
}

test "a replica in a large committee is quick to handle a message from everyone" {
  committee = Committee { size: 30_000 }
  var bench = Bench { notary: Notary(committee), replica: Replica(0, committee) }
  block = bench.notary.make_block(1, genesis_certificate, []).id
  for voter in committee.ids() { bench.notary.sign(Vote { voter, block }) }
  highest = Certificate { block, signers: List.filled(committee.size, true) }
  timeout = Timeout { round: 1, highest, last_vote: block }
  message = each(Message.certificate(highest), Message.timeout(timeout))
  for from in committee.ids() { _ = bench.handle(:message(from, message)) }
  expect bench.replica.round() == 2
}

test "a replica is quick to commit a long branch whose requests are all pending" {
  var bench = Bench()
  rounds = List.filled_by(150_000, i => i + 2)
  for request in requests(rounds) { _ = bench.handle(:request(request)) }
  _ = bench.handle(:message(1, :blocks(grow(edit bench.notary, rounds))))
  committed = rounds.size - 3
  expect bench.replica.pool.executed.keys() == requests(rounds[..committed])
  expect bench.replica.pool.pending.keys() == requests(rounds[committed..])
}

test "a certificate that begins a round is passed on, unless the round's proposal has it" {
  var bench = Bench()
  branch = grow(edit bench.notary, [1, 2, 3, 4, 5])
  news = branch.map(block => Message.certificate(block.certificate))
  expect not bench.offer(branch[1]).has(:broadcast(news[1]))
  expect bench.handle(:message(3, news[2])).has(:broadcast(news[2]))
  expect bench.handle(:message(2, news[2])) == []

  // It leads round 5 itself.
  expect not bench.handle(:message(3, news[4])).has(:broadcast(news[4]))
  expect bench.replica.round() == 5
}

test "an abandoned branch is pruned, and its requests are proposed again" {
  var bench = Bench()
  for request in requests([2, 3, 6]) { _ = bench.handle(:request(request)) }
  lost = grow(edit bench.notary, [2, 3])
  for block in lost { _ = bench.offer(block) }
  expect bench.replica.waiting() == requests([3, 6])

  won = grow(edit bench.notary, [6, 7, 8])
  for block in won { _ = bench.offer(block) }
  expect bench.replica.waiting() == requests([2, 3])

  certificate = certify(edit bench.notary, won[2].id)
  var actions = List<Action>()
  for from in 1..4 { actions += bench.handle(:message(from, :vote(won[2].id))) }
  expect lost.all(block => actions.has(:report(:pruned(block))))
  again = Block { id: BlockId { round: 9 }, certificate, requests: requests([2, 3]) }
  expect actions.has(:broadcast(:proposal(again)))
}

// The first three pose as a genuine block, under its id. The rest are hashed as they are.
type Flaw =
  | other_requests
  | other_parent
  | own_parent
  | unsigned_parent
  | too_few_signers
  | too_many_signers
  | parent_in_its_round
  | parent_in_later_round

// Makes a bad block for the same round as a genuine one, whose parent isn't genesis.
fn Bench.counterfeit(edit self, genuine: Block, flaw: Flaw) -> Block {
  round = genuine.round()
  real = genuine.certificate
  certificate = match flaw {
    :other_requests => return Block { ..genuine, requests: requests([99]) }
    :other_parent => return Block { ..genuine, certificate: genesis_certificate }
    :own_parent => return Block { ..genuine, certificate: certify(edit @notary, genuine.id) }
    :unsigned_parent => Certificate { ..real, block: BlockId { ..real.block, face: 9 } }
    :too_few_signers => Certificate { ..real, signers: [false, false, true, true] }
    :too_many_signers => Certificate { ..real, signers: real.signers + [true] }
    :parent_in_its_round => certify(edit @notary, genuine.id)
    :parent_in_later_round => certify(edit @notary, BlockId { round: round + 1 })
  }

  @notary.make_block(round, certificate, requests([99]))
}

// Proposes or supplies a block in its leader's name, and expects it to have no effect at all.
fn Bench.expect_dropped(edit self, bad: Block) {
  earlier = copy @replica
  message = each(Message.proposal(bad), Message.blocks([bad]))
  expect @handle(:message(four.leader(bad.round()), message)) == []
  expect @replica == earlier
}

test "a bad block doesn't keep the genuine proposal from its vote" {
  var bench = Bench()
  branch = grow(edit bench.notary, [1, 2])
  bad = bench.counterfeit(branch[1], each(Flaw.all))
  _ = bench.offer(branch[0])
  bench.expect_dropped(bad)
  expect bench.offer(branch[1]).has(:send(2, :vote(branch[1].id)))
  bench.expect_dropped(bad)
  expect bench.replica.block(branch[1].id) == branch[1]
}

test "a bad block doesn't stand in for an ancestor that's being fetched" {
  var bench = Bench()
  branch = grow(edit bench.notary, [2, 3, 4, 5, 6])
  bad = bench.counterfeit(branch[each(1..4)], each(Flaw.all))
  _ = bench.offer(branch[4])
  bench.expect_dropped(bad)

  // Nor does it spoil the genuine blocks that come in the same reply.
  expect bench.handle(:message(1, :blocks([bad] + branch[..4]))).has(:send(2, :vote(branch[4].id)))
  expect bench.replica.ledger.blocks[1..] == branch[..2]
  expect bench.replica.pool.executed.keys() == requests([2, 3])
}

test "a proposal for a round that has no leader is dropped" {
  var bench = Bench()
  earlier = copy bench.replica
  block = bench.notary.make_block(each(0, -1, Int.min_value()), genesis_certificate, [])
  expect bench.handle(:message(each(0..4), :proposal(each(block, genesis)))) == []
  expect bench.replica == earlier
}

test "a request still waits if a branch that a commit has ruled out is certified with it" {
  var bench = Bench()
  for request in requests([3, 6]) { _ = bench.handle(:request(request)) }
  for block in grow(edit bench.notary, [1, 2, 3, 4]) { _ = bench.offer(block) }
  expect bench.replica.ledger.tip().round == 1 and bench.replica.waiting() == requests([6])

  rival = grow(edit bench.notary, [6, 7])
  _ = bench.offer(rival[0])
  expect bench.offer(rival[1]).has(:report(:refused(rival[1].id, :ruled_out)))
  expect not bench.notary.is_signed(0, rival[1].id)
  expect bench.replica.waiting() == requests([3, 6])
}

test "without locks, a replica leaves its locked branch, but not its committed one" {
  var bench = Bench.without([:lock])
  branch = grow(edit bench.notary, [1, 2, 3, 4])
  _ = bench.handle(:message(1, :blocks(branch)))
  expect bench.replica.voter.lock == branch[1].id and bench.replica.ledger.tip() == branch[0].id

  below_commit = extend(edit bench.notary, genesis, 4)
  expect bench.offer(below_commit) == [:report(:refused(below_commit.id, :ruled_out))]
  below_lock = extend(edit bench.notary, branch[0], 4)
  expect bench.offer(below_lock)
    == [:report(:voted_against_lock(below_lock.id)), :send(0, :vote(below_lock.id))]
}

fn Bench.restart(edit self) {
  round = @replica.round()
  expect @handle(:restart) == [:report(:restarted(round))]
}

test "a restart keeps the commits and the requests, and the rest is fetched again" {
  var bench = Bench()
  for request in requests([1, 2, 9]) { _ = bench.handle(:request(request)) }
  branch = grow(edit bench.notary, [1, 2, 3, 4, 5, 6])
  for block in branch[..4] { _ = bench.offer(block) }
  bench.restart()
  expect bench.replica.ledger.blocks[1..] == branch[..1] and bench.replica.round() == 4
  expect bench.replica.tally.highest == genesis_certificate
  expect branch[1..].all(block => bench.replica.block(block.id) is none)

  // A request that it has executed doesn't wait again, even if the client repeats it.
  _ = bench.handle(:request(Request { number: 1 }))
  expect bench.replica.waiting() == requests([2, 9])

  expect bench.offer(branch[5]).has(:broadcast(:fetch(branch[4].id, 1)))
  actions = bench.handle(:message(1, :blocks(branch[..5])))
  expect actions.filter(action => action is :report(:committed(_)))
    == branch[1..3].map(block => Action.report(:committed(block)))
  expect bench.replica.pool.executed.keys() == requests([1, 2, 3])
}

test "a restart doesn't win a round's other face a vote" {
  var bench = Bench()
  branch = grow(edit bench.notary, [1, 2])
  other_face = extend(edit bench.notary, branch[0], 2)
  for block in branch { _ = bench.offer(block) }
  bench.restart()
  _ = bench.offer(other_face)
  expect bench.handle(:message(1, :blocks(branch[..1])))
    .has(:report(:refused(other_face.id, :already_voted)))
}

test "a restart doesn't open the lock" {
  var bench = Bench()
  for block in grow(edit bench.notary, [1, 2, 3]) { _ = bench.offer(block) }
  bench.restart()
  for from in 1..4 { _ = bench.handle(:message(from, timeout_in(3))) }
  stale = extend(edit bench.notary, genesis, 4)
  expect bench.offer(stale) == [:report(:refused(stale.id, :locked))]
}

test "a leader that restarts doesn't propose again, and its timer still counts" {
  var bench = Bench()
  bench.restart()
  expect bench.handle(:timer(1)) == [:broadcast(timeout_in(1)), :set_timer(1)]
}

test "a restart loses the votes that were collected" {
  var bench = Bench()
  block = extend(edit bench.notary, genesis, 1)
  certificate = certify(edit bench.notary, block.id)
  for from in 1..3 { _ = bench.handle(:message(from, :vote(block.id))) }
  bench.restart()
  expect bench.handle(:message(3, :vote(block.id))) == []
  for from in 1..3 { _ = bench.handle(:message(from, :vote(block.id))) }
  expect bench.replica.tally.highest == certificate
}

test "a restart loses the timeouts that were collected, so it joins the next two afresh" {
  var bench = Bench()
  for from in 1..3 { _ = bench.handle(:message(from, timeout_in(1))) }
  bench.restart()
  expect bench.handle(:message(3, timeout_in(1))) == []
  expect bench.handle(:message(1, timeout_in(1))) == [:broadcast(timeout_in(1))]
}

test "a restart loses a proposal that was waiting for its round" {
  var bench = Bench()
  early = extend(edit bench.notary, genesis, 2)
  _ = bench.offer(early)
  bench.restart()
  for from in 1..4 { _ = bench.handle(:message(from, timeout_in(1))) }
  expect bench.replica.round() == 2 and not bench.notary.is_signed(0, early.id)
}

test "after a restart, a certificate and a fetch that it had seen to are new again" {
  var bench = Bench()
  branch = grow(edit bench.notary, [1, 2])
  news = Event.message(1, :certificate(branch[1].certificate))
  asking: Action = :broadcast(:fetch(branch[0].id, 0))
  expect bench.handle(news).has(asking) and bench.handle(news) == []
  bench.restart()
  expect bench.handle(news) == [asking]
}
