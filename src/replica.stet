// The rules that each replica follows. It has no clock or network of its own: it takes an event,
// and returns what it wants done.
part replica_proofs

import ./block {
  Block, BlockId, Certificate, ReplicaId, Request, Round, Vote, base_of, genesis_id, next_round,
}
import ./committee { Committee }
import ./ledger { Ledger, ledger_still_agrees }
import ./message { Action, Event, Message, Timeout }
import ./notary { Notary, next_face, path_carries }
import ./pacemaker { Pacemaker }
import ./pool { Pool, log_continues, log_of }
import ./tally { Tally }
import ./tree { Tree }
import ./voter { Voter, voter_still_agrees }

pub type Replica {
  pub readonly voter: Voter,
  pub readonly ledger: Ledger = Ledger(),
  pub readonly tree: Tree = Tree(),
  pub readonly pool: Pool = Pool(),
  pub readonly tally: Tally = Tally(),
  pacemaker: Pacemaker,
  proposals: Map<Round, Block> = Map(),  // These wait for their round, or for their ancestors.
  last_proposed: Round = 0,
  last_given_up: Round = 0,
  asked_for: Set<BlockId> = Set(),  // What it has tried to fetch since it last set its timer.
}
  claim @tree.root == @ledger.tip()
  // It has executed the requests of its committed blocks, once each and in order, and no others.
  claim @pool.executed.keys() == log_of(@ledger.blocks)
  // It never undoes a commit, loses a request or moves its lock back.
  claim every method { (old @ledger.blocks).is_prefix_of(@ledger.blocks) }
  claim every method {
    every request in old @pool.pending { @pool.pending.has(request) or @pool.executed.has(request) }
  }
  claim every method {
    @voter.lock == old @voter.lock or @voter.lock.round > old @voter.lock.round
  }

pub fn Replica.new(id: ReplicaId, committee: Committee) -> Replica {
  Replica { voter: Voter(id), pacemaker: Pacemaker(committee) }
}

pub fn Replica.round(self) -> Round { @pacemaker.round }

// The requests that are neither committed nor on the branch of its highest certificate. A branch
// that a commit has ruled out holds no request back, however high its certificate is.
pub fn Replica.waiting(self) -> List<Request> {
  claim every request in result { @pool.pending.has(request) }
  claim if @tree.ancestry(@tally.highest.block) is :abandoned {
    every request in @pool.pending { result.has(request) }
  }

  top = @tally.highest.block
  @pool.waiting(if @tree.ancestry(top) is :abandoned { [] } else { @tree.branch(top) })
}

pub fn Replica.block(self, id: BlockId) -> read Block? { @tree.get(id) else @ledger.get(id) }

// Takes note of an event, and then applies each rule that has become ready.
pub fn Replica.handle(edit self, event: Event, edit notary: Notary) -> List<Action> {
  require if event is :message(from, _) { notary.committee.has(from) }
  proved require @is_sound(notary)
  claim @is_sound(notary)

  // Nothing that another replica sends can crash it, short of using up the numbers.
  claim never panics except [next_round, next_face]

  // Whatever the event, it keeps to the voting and commit rules, and signs only for itself.
  claim if (old self).agrees_with(old notary) { @agrees_with(notary) }
  claim notary.grew_from(old notary) and notary.has_same_votes_except(@voter.id, old notary)
  claim @voter.id == old @voter.id
  claim @has_voted_under(old @voter.lock, old notary, notary)

  // It takes every client's request, and never adopts one from a block.
  claim if event is :request(request) { @pool.pending.has(request) or @pool.executed.has(request) }
  claim every request in @pool.pending {
    (old @pool.pending).has(request) or event == :request(request)
  }

  claim every action in result {
    if action is :broadcast(:proposal(block)) and (old self).agrees_with(old notary) {
      @should_propose(block, notary)
    }
  }

  // A restart commits, executes, signs and sends nothing, and undoes none of that.
  claim if event is :restart {
    @has_restarted_from(old self)
      and identical(notary, old notary)
      and result == [:report(:restarted(@round()))]
  }

  var out = List<Action>()
  match event {
    :start => {}
    :message(from, message) => @receive(from, message, notary, edit out)
    :timer(round) => if round == @round() { @time_out(edit out) }
    :request(request) => {
      @pool.submit(request)
      return out
    }
    :restart => {
      @restart()
      return [:report(:restarted(@round()))]
    }
  }

  earlier_lock = @voter.lock
  @advance_round(edit out)
  @follow_certificates(notary, edit out)
  @vote(edit notary, edit out)
  if @voter.lock != earlier_lock { out.push(:report(:locked(@voter.lock))) }
  @join_timeouts(edit out)
  prove every action in out { action is not :broadcast(:proposal(_)) }
  @propose(edit notary, edit out)
  out
}

// Starts again as a new replica would, apart from what has to outlast a reboot. That includes its
// last vote and its lock, or it could vote twice in a round, or against a block that's committed.
fn Replica.restart(edit self) {
  self = Replica {
    voter: @voter,
    ledger: @ledger,
    tree: Tree(@ledger.tip()),
    pool: @pool,
    pacemaker: Pacemaker(@pacemaker.committee, @round()),
    last_proposed: @last_proposed,
  }
}

fn Replica.receive(
  edit self,
  from: ReplicaId,
  message: Message,
  notary: Notary,
  edit out: List<Action>,
) {
  require notary.committee.has(from)
  proved require @is_sound(notary)
  claim @is_sound(notary)

  match message {
    :proposal(block) => @receive_proposal(from, block, notary)
    :vote(block) => @tally.add_vote(Vote { voter: from, block }, notary)
    :certificate(certificate) => @tally.add_certificate(certificate, notary)
    :timeout(timeout) => {
      @tally.add_certificate(timeout.highest, notary)
      @tally.add_vote(Vote { voter: from, block: timeout.last_vote }, notary)
      @pacemaker.add_timeout(from, timeout.round)
    }
    :fetch(top, above) => {
      found = @history(top, above)
      if not found.is_empty() { out.push(:send(from, :blocks(found))) }
    }
    :blocks(blocks) => for block in blocks {
      if @store(block, notary) { out.push(:report(:fetched(block.id))) }
    }
  }
}

fn Replica.receive_proposal(edit self, from: ReplicaId, block: Block, notary: Notary) {
  proved require @is_sound(notary)
  claim @is_sound(notary)

  spec is_good = notary.is_valid_block(block)
    and block.round() >= 1
    and from == notary.committee.leader(block.round())
  claim is_good or identical(self, old self)

  // The first good proposal for a round that hasn't passed is the one that it will answer.
  claim if is_good and block.round() >= @round() {
    @proposals.get(block.round()) == ((old @proposals).get(block.round()) else block)
  }

  round = block.round()
  if round < 1 or from != notary.committee.leader(round) { return }
  if not notary.is_well_formed(block) { return }
  _ = @store(block, notary)
  if round >= @round() and not @proposals.has(round) { @proposals[round] = block }
}

// Keeps a block and its certificate. Returns false if the block isn't well formed, or isn't new.
fn Replica.store(edit self, block: Block, notary: Notary) -> Bool {
  proved require @is_sound(notary)
  claim @is_sound(notary)

  // A bad block changes nothing, and nothing that came earlier can keep a good one out.
  claim notary.is_valid_block(block) or identical(self, old self)
  claim if notary.is_valid_block(block) {
    @tree.get(block.id) == block or block.round() <= @ledger.tip().round
  }

  if not notary.is_well_formed(block) { return false }
  @tally.add_certificate(block.certificate, notary)
  @tree.add(block)
}

// The block `top` and those of its ancestors that come after a round, oldest first.
fn Replica.history(self, top: BlockId, above: Round) -> List<Block> {
  var found = List<Block>(), next = top
  while next != genesis_id and next.round > above and @block(next) is some(block) {
    found.push(block)
    next = block.parent()
  }

  found.reverse()
  found
}

fn Replica.fetch(edit self, missing: BlockId, edit out: List<Action>) {
  if @asked_for.has(missing) { return }
  @asked_for.add(missing)
  out.push(:broadcast(:fetch(missing, @tree.root.round)))
}

// A certificate counts even if a higher one came first, since that may be on another branch.
fn Replica.follow_certificates(edit self, notary: Notary, edit out: List<Action>) {
  proved require @is_sound(notary)
  claim @is_sound(notary)
  claim if (old self).agrees_with(notary) { @agrees_with(notary) }
  claim @voter.id == old @voter.id
  claim every request in @pool.pending { (old @pool.pending).has(request) }

  // The newest goes first, so that a replica that's catching up commits and prunes just once.
  for certificate in reverse @tally.unfollowed.values().sorted_by(held => held.block.round) {
    invariant @is_sound(notary) and @voter.id == old @voter.id
    invariant if (old self).agrees_with(notary) { @agrees_with(notary) }
    invariant (old @ledger.blocks).is_prefix_of(@ledger.blocks)
    invariant @voter.lock == old @voter.lock or @voter.lock.round > old @voter.lock.round
    invariant every request in @pool.pending { (old @pool.pending).has(request) }
    invariant every request in old @pool.pending {
      @pool.pending.has(request) or @pool.executed.has(request)
    }

    @follow(certificate, notary, edit out)
  }
}

// Locks, commits and prunes by a certificate, once its whole branch is here.
fn Replica.follow(edit self, certificate: Certificate, notary: Notary, edit out: List<Action>) {
  proved require @is_sound(notary) and notary.is_valid_certificate(certificate)
  claim @is_sound(notary)
  claim if (old self).agrees_with(notary) { @agrees_with(notary) }
  claim @voter.id == old @voter.id
  claim every request in @pool.pending { (old @pool.pending).has(request) }
  claim every request in old @pool.executed { @pool.executed.has(request) }

  top = certificate.block
  match @tree.ancestry(top) {
    :missing(id) => if top == @tally.highest.block { @fetch(id, edit out) }
    :abandoned => @tally.mark_followed(top)
    :rooted(branch) => {
      @tally.mark_followed(top)
      if branch.last() is some(certified) { @voter.lock_parent_of(certified) }
      @commit(branch, certificate, notary, edit out)
    }
  }
}

fn Replica.commit(
  edit self,
  branch: [Block],
  top: Certificate,
  notary: Notary,
  edit out: List<Action>,
) {
  claim every request in @pool.pending { (old @pool.pending).has(request) }

  count = @ledger.commit(branch, top, notary) catch _ {
    panic("the tree holds only verified blocks, and is rooted at the ledger's tip")
  }

  if count == 0 { return }
  @pool.execute(branch[..count])
  proof log_continues(old @ledger.blocks, branch[..count])
  for block in branch[..count] { out.push(:report(:committed(block))) }
  for block in @tree.prune(branch[..count]) { out.push(:report(:pruned(block))) }
}

fn Replica.advance_round(edit self, edit out: List<Action>) {
  if not @pacemaker.advance(@tally.highest.block.round) { return }
  entered = @round()
  @proposals.retain((round, _) => round >= entered)
  out.push(:report(:entered(entered)))
  @set_timer(edit out)
  @pass_on_certificate(edit out)
}

// A liar may have shown the certificate that began this round to just a few, so as to leave the
// rest behind. There's no need to pass it on if the leader's proposal does.
fn Replica.pass_on_certificate(self, edit out: List<Action>) {
  round = @round()
  certified = @tally.highest.block
  if certified == genesis_id or certified.round != round - 1 { return }
  if @pacemaker.committee.leader(round) == @voter.id { return }
  if @proposals.get(round)?.parent() == certified { return }
  out.push(:broadcast(:certificate(@tally.highest)))
}

// The timer is set again, so that a timeout or a fetch that gets lost is repeated.
fn Replica.time_out(edit self, edit out: List<Action>) {
  @give_up(edit out)
  @set_timer(edit out)
}

// With the liars' help, those who have given up may be in the next round already. A replica that
// waited for its own timer would get there just as they left.
fn Replica.join_timeouts(edit self, edit out: List<Action>) {
  if @last_given_up < @round() and @pacemaker.witnessed() == @round() { @give_up(edit out) }
}

fn Replica.give_up(edit self, edit out: List<Action>) {
  @last_given_up = @round()
  timeout = Timeout { round: @round(), highest: @tally.highest, last_vote: @voter.last_vote }
  out.push(:broadcast(:timeout(timeout)))
}

fn Replica.set_timer(edit self, edit out: List<Action>) {
  @asked_for.clear()
  out.push(:set_timer(@round()))
}

// Answers this round's proposal, once its ancestors are here. The vote goes to the next leader.
fn Replica.vote(edit self, edit notary: Notary, edit out: List<Action>) {
  require @round() >= 1
  proved require @is_sound(notary)
  claim @is_sound(notary)
  claim if (old self).agrees_with(old notary) { @agrees_with(notary) }
  claim notary.grew_from(old notary) and notary.has_same_votes_except(@voter.id, old notary)
  claim @voter.id == old @voter.id
  claim @has_voted_under(old @voter.lock, old notary, notary)

  round = @round()
  block = @proposals.get(round) else return
  match @tree.ancestry(block.parent()) {
    :missing(id) => return @fetch(id, edit out)
    :abandoned => out.push(:report(:refused(block.id, :ruled_out)))
    :rooted(_) => {
      parent = @block(block.parent()) else panic("a rooted block is in the tree or the ledger")
      cast_vote(edit @voter, block, parent, edit notary, edit out)
    }
  }

  _ = @proposals.swap_remove(round)
}

fn cast_vote(
  edit voter: Voter,
  block: Block,
  parent: Block,
  edit notary: Notary,
  edit out: List<Action>,
) {
  require notary.committee.has(voter.id) and block.round() >= 1

  is_against_lock = voter.is_locked_against(block)
  voter.vote(block, parent, edit notary) catch refusal {
    return out.push(:report(:refused(block.id, refusal)))
  }

  if is_against_lock { out.push(:report(:voted_against_lock(block.id))) }
  out.push(:send(notary.committee.leader(next_round(block.round())), :vote(block.id)))
}

// A leader extends its highest certificate. It needs that whole branch, to know what's waiting.
fn Replica.propose(edit self, edit notary: Notary, edit out: List<Action>) {
  require @round() >= 1
  proved require @is_sound(notary)
  claim @is_sound(notary)
  claim if (old self).agrees_with(old notary) { @agrees_with(notary) }
  claim notary.grew_from(old notary) and notary.has_same_votes_except(@voter.id, old notary)
  claim @voter.id == old @voter.id
  claim out == old out
    or (out.last() is some(:broadcast(:proposal(proposed)))
      and out[..out.size - 1] == old out
      and if (old self).agrees_with(old notary) { @should_propose(proposed, notary) })

  round = @round()
  if notary.committee.leader(round) != @voter.id or @last_proposed == round { return }
  :rooted(branch) = @tree.ancestry(@tally.highest.block) else return
  @last_proposed = round
  block = notary.make_block(round, @tally.highest, @pool.waiting(branch))
  prove if (old self).agrees_with(old notary) { @agrees_with(notary) }
  proof if @ledger.agrees_with(notary) { branch_is_enough(self, notary, branch) }

  out.push(:broadcast(:proposal(block)))
}
