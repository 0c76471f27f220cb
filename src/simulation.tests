import ./block { Block, BlockId, Certificate, Vote, genesis_id }
import ./fixtures { attacks, chain, four, requests, rule_subsets, script_for, timeout_in }
import ./message { Timeout }
import ./names
import ./rules { Rules }
import ./script { Conduct }
import ./storm { Picks, RestartPick, Seats, Storm, set_leader, stormy_rounds, with_few_liars }

data Outcome { cluster: Cluster, seen: List<Observation> }

fn play(script: Script) -> Outcome {
  var seen = List<Observation>()
  cluster = run(script, (_, observation) => seen.push(observation))
  Outcome { cluster, seen }
}

fn Outcome.executed(self, id: ReplicaId) -> List<Request> {
  @cluster.replicas[id].pool.executed.keys()
}

test "with no faults, each certificate commits the block two rounds before it" {
  outcome = play(script_for("-r 6 --requests 2"))

  // Only round 7's leader has the last certificate.
  expect chain(outcome.cluster, 2) == "b1 b2 b3 b4"
    and chain(outcome.cluster, each(0, 1, 3)) == "b1 b2 b3"
  expect outcome.executed(0) == requests([1, 2, 3, 4, 5, 6])
  expect not outcome.seen.any(seen => seen is :acted(_, :broadcast(:timeout(_))))
}

test "a replica that was cut off fetches what it missed" {
  script = script_for("-r 9 --cut D:1-9")
  expect chain(play(script).cluster, 3) == ""
  outcome = play(Script { ..script, rounds: 12 })
  expect chain(outcome.cluster, 3) == "b1 b2 b3 b5 b6 b7 b9"
  expect outcome.seen.any(seen => seen is :acted(3, :report(:fetched(_))))
}

test "a cut that leaves no quorum heals in the end" {
  outcome = play(script_for("-r 7 --cut A,B:2"))
  expect outcome.seen.filter(seen => seen is :stuck(_)) == [:stuck(2)]
  expect chain(outcome.cluster, 0) == "b1 b3 b4"
}

test "a run ends even if every message is lost" {
  outcome = play(script_for("-n {each(2..6)} -r 5 --loss 100"))
  expect chain(outcome.cluster, 0) == ""
}

// How long each message takes that arrives, of 1,000 from one replica to another.
fn delays(loss: Percent, late: Percent) -> List<Duration> {
  script = script_for("-r 1 --loss {loss} --late {late}")
  var simulation = Simulation { script, cluster: Cluster(four, []), rng: random.new(1) }
  for _ in 0..1000 { simulation.carry(0, 1, Frozen.of(Event.start)) }
  var taken = List<Duration>()
  while simulation.timeline.next() is some(delivery) { taken.push(delivery.at) }
  taken
}

test "a message takes 6 to 10 ms, or up to 300 ms if it's late, unless it's lost" {
  timely = delays(0, 0)
  expect timely.size == 1000 and timely.first() == 6ms and timely.last() == 10ms
  late = delays(0, 100)
  expect late.size == 1000 and late.first() == 6ms and late.last() == 300ms
  expect 650 < delays(30, 0).size < 750
  expect 250 < delays(0, 30).count(delay => delay > 10ms) < 350
}

test "a replica times out every 100 ms, and its round is stuck after a second" {
  var timeouts = List<Int>(), stuck = List<Int>()
  _ = run(script_for("-r 1 --loss 100"), (at, observation) => {
    if observation is :acted(0, :broadcast(:timeout(_))) { timeouts.push(at.ms()) }
    if observation is :stuck(_) { stuck.push(at.ms()) }
  })

  expect timeouts == List.filled_by(11, i => 100 * (i + 1))
  expect stuck is [ms] and 1000 < ms <= 1010
}

test "the seed decides the run" {
  script = script_for("-r 8 --loss 20 --late 20")
  expect play(script).seen == play(script).seen
  expect play(script).seen != play(Script { ..script, seed: 2 }).seen
}

test "a silent leader costs only its own round" {
  outcome = play(script_for("-r 12 --silent 4 --silent 8"))
  expect chain(outcome.cluster, 1) == "b1 b2 b3 b5 b6 b7 b9"
}

test "a silent leader sends nothing until it leaves its round" {
  var round = 0, spoke_in = Set<Round>()
  for seen in play(script_for("-r 4 --silent 2")).seen {
    if seen is :acted(1, :report(:entered(entered))) { round = entered }
    if seen is :acted(1, :send(_, _) | :broadcast(_)) { spoke_in.add(round) }
  }

  expect spoke_in.keys() == [1, 3, 4]
}

// What leaders sent while they were in a round that they were to be silent in. A stuck round lets
// them speak until it ends.
fn Outcome.broken_silences(self, script: Script) -> List<Observation> {
  var rounds = List.filled(script.committee.size, 0), stuck = 0, broken = List<Observation>()
  for seen in @seen {
    if seen is :stuck(round) { stuck = round }
    if seen is :acted(id, :report(:entered(round))) { rounds[id] = round }
    :acted(sender, :send(_, _) | :broadcast(_)) = seen else continue
    own = rounds[sender]
    is_silent = script.conduct(own) == :silent and script.committee.leader(own) == sender
    if is_silent and rounds.max() != stuck { broken.push(seen) }
  }

  broken
}

test "a liar that's silent in its round sends no votes for the next liar's blocks" {
  script = script_for("-n 7 -r 9 --two-faced 1 --silent 8 --two-faced 9 --seed {each(1..=5)}")
  expect play(script).broken_silences(script) == []
}

test "nothing commits while every third leader is silent" {
  outcome = play(script_for("-r 11 --silent 3 --silent 6 --silent 9"))
  expect chain(outcome.cluster, each(0..4)) == ""
}

test "one face wins, and the other's request is committed later" {
  outcome = play(script_for("-r 8 --two-faced 4"))
  expect chain(outcome.cluster, 1) == "b1 b2 b3 b4' b5"
  expect outcome.cluster.replicas[1].ledger.blocks[5].requests == requests([4, 5])
  expect outcome.seen.any(seen => seen is :acted(0, :report(:pruned(lost))) and "{lost.id}" == "b4")
}

test "neither face wins an even split" {
  expect chain(play(script_for("-n 7 -r 6 --two-faced 2")).cluster, 0) == "b1 b3"
}

test "locks stop a stale leader" {
  outcome = play(script_for("-r 8 --stale 4"))
  expect outcome.seen.has(
    :acted(each(0..3), :report(:refused(BlockId { round: 4, face: 1 }, :locked)))
  )
  expect chain(outcome.cluster, 1) == "b1 b2 b3 b5"
}

test "too many two-faced leaders can split the honest replicas" {
  script = script_for("-n 6 -r 4 --two-faced 1-4 --seed {each(1..=10)}")
  expect play(script).cluster.conflict() == (4, 5)
}

test "the tree keeps growing even if everyone is two-faced" {
  outcome = play(script_for("-r 4 --two-faced 1-4"))
  expect outcome.seen.any(seen => seen is :acted(3, :send(_, :proposal(_))))
}

// Each block of a round that a liar sent, with its parent and its recipient.
fn Outcome.shown(self, round: Round) -> List<Text> {
  @seen.filter_map(seen => {
    :acted(_, :send(to, :proposal(block))) = seen else return none
    if block.round() == round { "{block.id}:{block.parent()}:{names.replica(to)}" } else { none }
  })
}

test "a scripted leader sends each block once to its audience and to itself" {
  outcome = play(script_for("--propose 4:b3:B,B,D --propose 4:b0:C --propose 8:b7"))
  expect outcome.shown(4) == ["b4':b3:B", "b4':b3:D", "b4'':b0:C", "b4'':b0:D"]
  expect outcome.shown(8) == ["b8':b7:A", "b8':b7:B", "b8':b7:C", "b8':b7:D"]
}

test "a scripted leader proposes nothing if a parent is uncertified, unsent or never made" {
  parent = each("b4'", "b4", "b4''", "b0'")
  line = "--propose 4:b3:A --propose 8:b7 --propose 8:{parent} --propose 8:b1'"
  outcome = play(script_for(line))
  expect outcome.shown(8) == []
  expect outcome.seen.filter(seen => seen is :acted(_, :report(:no_certificate(_, _))))
      is [:acted(3, :report(:no_certificate(8, named)))]
    and named.text() == parent
  expect not outcome.cluster.notary.is_signed(3, BlockId { round: 8, face: 1 })
}

// The blocks that a replica has told anyone it voted for, in a vote or a timeout.
fn Outcome.votes_told(self, id: ReplicaId) -> Set<BlockId> {
  var told = Set<BlockId>()
  for seen in @seen {
    :acted(actor, :send(_, message) | :broadcast(message)) = seen else continue
    if actor != id { continue }
    if message is :vote(block) { told.add(block) }
    if message is :timeout(timeout) { told.add(timeout.last_vote) }
  }

  told
}

test "a liar signs a withheld vote, but not even its timeouts in a stuck round give it away" {
  outcome = play(script_for("-r 4 --stale 4 --withhold 2 --silent 3 --cut A,B:3"))
  b2 = BlockId { round: 2 }
  expect outcome.seen.has(:stuck(3)) and outcome.cluster.notary.is_signed(3, b2)
  expect outcome.votes_told(3).map(id => id.text()) == ["b1", "b0", "b4'"]
  expect outcome.votes_told(each(0..3)).has(b2)
}

test "withheld votes make a certificate that only a lying leader has" {
  outcome = play(script_for("-r 8 --propose 4:b3:B,C --withhold D --propose 8:b4':A"))
  expect chain(outcome.cluster, 0) == "b1 b2 b3 b5"
  expect outcome.shown(8) == ["b8':b4':A", "b8':b4':D"]
}

test "a run ends even if its last fetches take seconds" {
  // A and C each hold every other block of a hidden branch, whose top is certified at the end.
  var line = "-r 541 --stale 2", parent = "b0"
  for round in 1..=541 by 2 {
    leader = names.replica(four.leader(round))
    line.add(" --propose {round}:{parent}:{leader}")
    if round < 541 { line.add(" --withhold {round} --cut {leader}:{round}") }
    parent = "b{round}'"
  }

  var rounds_ended = 0s, run_ended = 0s
  _ = run(script_for(line), (at, observation) => {
    if observation is :acted(_, :report(:entered(_))) { rounds_ended = at }
    run_ended = at
  })

  expect run_ended - rounds_ended > patience * 2
}

// Checks the rules on what was sent and committed, without the replicas' own bookkeeping.
fn Outcome.check_rules(self, script: Script) {
  expect not @has_fork()
  @check_each_replica(script)
  @check_restart(script)
}

fn Outcome.has_fork(self) -> Bool {
  chains = @cluster.honest().map(id => @cluster.replicas[id].ledger.blocks)
  for ours in chains {
    for theirs in chains {
      for height, block in theirs {
        if ours.get(height) is some(own) and own != block { return true }
      }
    }
  }

  false
}

// These hold whichever rules are switched off.
fn Outcome.check_each_replica(self, script: Script) {
  for id in @cluster.honest() {
    replica = @cluster.replicas[id]
    var last_voted = 0
    for seen in @seen {
      if seen is :acted(actor, :send(_, :vote(block))) and actor == id {
        expect block.round > last_voted
        last_voted = block.round
      }
    }

    committed = replica.ledger.blocks.flat_map(block => block.requests)
    expect committed == @executed(id)
    known = (committed + replica.pool.pending.keys()).map(request => request.number)
    expect known.sorted() == List.filled_by(script.rounds, i => i + 1)
  }
}

// It restarts once if it votes in that round, and it never commits, locks or enters anything twice.
fn Outcome.check_restart(self, script: Script) {
  restart = script.restart else return
  var restarts = 0, has_voted = false, committed = List<Block>(), lock = 0, round = 0
  for seen in @seen {
    :acted(actor, action) = seen else continue
    if action is :report(:restarted(during)) {
      expect has_voted and restart == Restart { replica: actor, round: during }
      restarts += 1
    }

    if actor != restart.replica { continue }
    if action is :send(_, :vote(block)) and block.round == restart.round { has_voted = true }
    if action is :report(:committed(block)) { committed.push(block) }
    if action is :report(:locked(block)) { expect replace(edit lock, block.round) < block.round }
    if action is :report(:entered(next)) { expect replace(edit round, next) < next }
  }

  expect restarts == Int(has_voted)
  expect committed == @cluster.replicas[restart.replica].ledger.blocks[1..]
}

test "the rules hold in any storm, on any network, with or without a restart" (
  storm: Storm,
  restart: RestartPick,
) {
  stormy = with_few_liars(storm.script(16))
  for script in [stormy, restart.added_to(stormy, stormy.liars())] {
    play(script).check_rules(script)
  }
}

fn Simulation.finish(edit self, edit seen: List<Observation>) {
  while @timeline.next() is some(delivery) {
    @deliver(delivery, (_, observation) => seen.push(observation))
  }
}

// Sends a message from each replica to each, and says who gets one and how soon.
fn Simulation.probe(edit self) -> List<(ReplicaId, Duration)> {
  sent = @timeline.now
  for from in @script.committee.ids() {
    for to in @script.committee.ids() { @carry(from, to, Frozen.of(Event.start)) }
  }

  var arrivals = List<(ReplicaId, Duration)>()
  while @timeline.next() is some(delivery) { arrivals.push((delivery.to, delivery.at - sent)) }
  arrivals
}

test "after the last round, nothing gets stuck and its faults hold, however late a message is" (
  storm: Storm,
  delay_ms: u16,
) {
  script = storm.script()
  var simulation = Simulation.start(script), seen = List<Observation>()
  simulation.finish(edit seen)
  simulation.timeline.schedule(Duration.from_ms(delay_ms), 0, Frozen.of(Event.start))
  simulation.finish(edit seen)

  ended = seen.find_where(observation => {
    observation is :acted(_, :report(:entered(round))) and round > script.rounds
  }) else panic("a run gets past its last round")

  expect not seen[ended..].any(observation => observation is :stuck(_))

  var in_last_round = Simulation {
    script,
    cluster: simulation.cluster,
    rng: simulation.rng,
    round: script.rounds,
  }

  expect simulation.probe() == in_last_round.probe()
}

fn check_under_any_rules(take script: Script) {
  for dropped in rule_subsets {
    script.committee.rules = Rules.without(dropped)
    outcome = play(script)
    outcome.check_each_replica(script)
    expect (outcome.cluster.conflict() is not none) == outcome.has_fork()
    if dropped.is_empty() { expect not outcome.has_fork() }
  }
}

test "whatever is switched off, a storm breaks no other rule" (storm: Storm) {
  // With no loss, more blocks are certified for the weaker rules to commit.
  check_under_any_rules(Script { ..with_few_liars(storm.script(16)), loss: 0 })
}

test "whatever is switched off, a run goes on after an attack, and breaks no other rule" {
  check_under_any_rules(Script { ..script_for(each(attacks)), rounds: 20, seed: each(1..=5) })
}

test "soon after a storm, everyone has committed all of its requests, with or without a restart" (
  storm: Storm,
  restart: RestartPick,
) {
  // Loss and lateness would outlast the storm.
  stormy = Script { ..with_few_liars(storm.script(stormy_rounds + 6)), loss: 0, late: 0 }
  for script in [stormy, restart.added_to(stormy, stormy.liars())] {
    outcome = play(script)
    outcome.check_rules(script)
    for id in outcome.cluster.honest() { expect outcome.executed(id).size >= stormy_rounds }
  }
}

test "under any leaders, a silent one sends nothing, and each vote is sent once unless it's withheld" (
  storm: Storm,
) {
  // When every message arrives, most leaders get to propose.
  script = Script { ..storm.script(), cuts: [], loss: 0 }
  outcome = play(script)
  expect outcome.broken_silences(script) == []

  var sent = Map<Vote, Int>()
  for seen in outcome.seen {
    if seen is :acted(voter, :send(_, :vote(block))) { sent.increment(Vote { voter, block }) }
  }

  for seen in outcome.seen {
    :acted(_, :send(_, :proposal(block)) | :broadcast(:proposal(block))) = seen else continue
    for voter in script.committee.ids() {
      times = sent.get(Vote { voter, block: block.id }) else 0
      is_withheld = outcome.cluster.is_liar[voter] and script.withheld.has(block.round())
      expect times == Int(outcome.cluster.notary.is_signed(voter, block.id) and not is_withheld)
    }
  }

  for liar in outcome.cluster.liars() {
    expect not outcome.votes_told(liar).any(block => script.withheld.has(block.round))
  }
}

test "requests keep committing while fewer than a third are faulty" (
  size: Seats,
  faulty: [u8; 3],
  habits: [Conduct; 3],
  picks: [Picks; 3],
  withheld: u32,
  seed: Int,
) {
  var script = script_for("-n {size} -r 30 --seed {seed}")
  culprits = faulty[..(size - 1) / 3].map(pick => Int(pick) % size)
  for round in 1..=30 {
    if (withheld >> round) & 1 == 1 { script.withheld.add(round) }
    if culprits.has((round - 1) % size) {
      set_leader(edit script, round, habits[round % 3], picks[round % 3])
    }
  }

  outcome = play(script)
  outcome.check_rules(script)
  expect not outcome.seen.any(seen => seen is :stuck(_))

  // Each turn of the leaders has three honest ones in a row, and the last three rounds are open.
  // A scripted leader of the last round can keep one more certificate from a replica.
  open = if script.conduct(30) == :scripted { 4 } else { 3 }
  for id in outcome.cluster.honest() { expect outcome.executed(id).size >= 30 - open - (size - 1) }
}

test "a replica that a scripted leader leaves out catches up in the next round" {
  script = script_for("-r 8 --silent 4 --propose 8:b7:A,C")
  expect chain(play(script).cluster, 1) == "b1"
  expect chain(play(Script { ..script, rounds: 9 }).cluster, 1) == "b1 b2 b3 b5 b6 b7"
}

// What a liar might send to get in the way of a genuine proposal, beyond what a script can ask for.
type Heckle =
  | altered_proposal
  | altered_supply
  | rival_proposal
  | rival_supply
  | rival_vote
  | distant_proposal
  | distant_timeout
  | greedy_fetch

const heckler = 3

fn heckle(kind: Heckle, genuine: Block, edit cluster: Cluster) -> Message {
  altered = Block { ..genuine, requests: requests([99]) }
  rival = cluster.forge_block(genuine.round(), genuine.certificate, [])
  cluster.sign_as_liar(Vote { voter: heckler, block: rival.id })

  // The heckler's turn.
  distant = cluster.forge_block(Int.max_value() - 3, genuine.certificate, [])
  match kind {
    :altered_proposal => :proposal(altered)
    :altered_supply => :blocks([altered])
    :rival_proposal => :proposal(rival)
    :rival_supply => :blocks([rival, distant])
    :rival_vote => :vote(rival.id)
    :distant_proposal => :proposal(distant)
    :distant_timeout => {
      highest = Certificate { ..genuine.certificate, block: distant.id }
      :timeout(Timeout { round: Int.max_value(), highest, last_vote: distant.id })
    }
    :greedy_fetch => :fetch(genuine.parent(), Int.min_value())
  }
}

test "commits keep coming while a liar gets in just ahead of every proposal" (
  heckles: [Heckle; 3],
  seed: Int,
) {
  script = script_for("-r 19 --two-faced 4 --seed {seed}")
  var simulation = Simulation.start(script), seen = List<Observation>()
  while simulation.timeline.next() is some(delivery) {
    if delivery.event is :message(_, :proposal(genuine)) {
      for kind in heckles {
        event = Frozen.of(Event.message(heckler, heckle(kind, genuine, edit simulation.cluster)))
        simulation.deliver(
          Delivery { ..delivery, event },
          (_, observation) => seen.push(observation),
        )
      }
    }

    simulation.deliver(delivery, (_, observation) => seen.push(observation))
  }

  outcome = Outcome { cluster: simulation.cluster, seen }
  outcome.check_rules(script)
  for id in outcome.cluster.honest() { expect outcome.executed(id).size >= 13 }
}

// A set of replicas, with a bit for each.
type Audience = u8

// Liars who try to put the honest replicas out of step, by choosing who hears what, and when. The
// network is timely, and nothing that they send outruns it.
data Plot {
  hurried: Audience = 0,  // These are told that the liars have given up on every round.
  helped: Audience = 0,   // These get the votes and other messages that the honest rules ask for.
  shown: Audience = 0,    // These get a liar's proposals.
  told: Audience = 0,     // These get the certificate for one, if the liars overhear enough votes.
  skipped: Int = 0,       // How many certificates back a liar's proposal goes.
  show_delay: Duration = 0s,
  tell_delay: Duration = 0s,
}

data Conspiracy { plot: Plot, simulation: Simulation, untold: List<BlockId> = [] }

fn play_plot(plot: Plot, script: Script, liars: [ReplicaId]) -> Outcome {
  simulation = Simulation { ..Simulation.start(script), cluster: Cluster(script.committee, liars) }
  var conspiracy = Conspiracy { plot, simulation }, seen = List<Observation>()
  for liar in liars {
    conspiracy.whisper(liar, plot.hurried, timeout_in(Int.max_value()))
  }

  while conspiracy.simulation.timeline.next() is some(delivery) {
    if liars.has(delivery.to) {
      conspiracy.play_liar(delivery.to, delivery.event.value)
    } else {
      conspiracy.simulation.deliver(delivery, (_, observation) => seen.push(observation))
    }

    conspiracy.tell_certificates()
  }

  Outcome { cluster: conspiracy.simulation.cluster, seen }
}

// The other liars always hear it too.
fn Conspiracy.whisper(
  edit self,
  liar: ReplicaId,
  audience: Audience,
  message: Message,
  delay: Duration = 0s,
) {
  event = Frozen.of(Event.message(liar, message))
  for to in @simulation.script.committee.ids() {
    if (audience >> to) & 1 == 1 or @simulation.cluster.is_liar[to] {
      @simulation.timeline.schedule(delay + Duration.from_ms(min_delay_ms), to, event)
    }
  }
}

fn Conspiracy.play_liar(edit self, liar: ReplicaId, event: Event) {
  if @simulation.round >= @simulation.script.rounds { return }
  for action in @simulation.cluster.handle(liar, event) {
    match action {
      :broadcast(:proposal(real)) => @propose(liar, real)
      :broadcast(message) => @whisper(liar, @plot.helped, message)
      :send(to, message) => @whisper(liar, @plot.helped & (1 << to), message)
      :set_timer(_) => @simulation.perform(liar, action)
      :report(_) => {}
    }
  }
}

fn Conspiracy.propose(edit self, liar: ReplicaId, real: Block) {
  edit cluster = @simulation.cluster
  var certificate = real.certificate
  for _ in 0..@plot.skipped {
    skipped = cluster.replicas[liar].block(certificate.block) else panic("it holds its branch")
    certificate = skipped.certificate
  }

  block = cluster.forge_block(real.round(), certificate, [])
  for voter in cluster.liars() { cluster.sign_as_liar(Vote { voter, block: block.id }) }
  @untold.push(block.id)
  @whisper(liar, @plot.shown, :proposal(block), @plot.show_delay)
  @simulation.send_requests_after(block.round())
}

fn Conspiracy.tell_certificates(edit self) {
  committee = @simulation.script.committee
  for block in copy @untold {
    highest = Certificate { block, signers: List.filled(committee.size, true) }
    if not @simulation.cluster.notary.verifies(highest) { continue }
    @untold.retain(other => other != block)
    news = Timeout { round: 0, highest, last_vote: genesis_id }
    @whisper(committee.leader(block.round), @plot.told, :timeout(news), @plot.tell_delay)
  }
}

// Something has to be committed in each turn of the leaders, and the last three rounds are open.
fn expect_progress(
  plot: Plot,
  size: Int,
  liars: [ReplicaId],
  seed: Int,
  restart: RestartPick? = none,
) {
  var script = script_for("-n {size} -r 40 --seed {seed}")
  if restart is some(pick) { script = pick.added_to(script, liars) }
  outcome = play_plot(plot, script, liars)
  outcome.check_rules(script)
  for id in outcome.cluster.honest() { expect outcome.executed(id).size >= 40 - 3 - size }
}

const b_and_c: Audience = 0b0110

test "a liar can't stop the commits by hurrying all but the next leader" {
  expect_progress(Plot { hurried: b_and_c, shown: b_and_c }, 4, [3], each(1..=5))
}

test "a liar can't stop the commits by keeping a certificate from the next leader" {
  plot = Plot { hurried: b_and_c, shown: b_and_c, told: b_and_c, skipped: 1 }
  expect_progress(plot, 4, [3], each(1..=5))
}

test "commits keep coming, whichever replicas one liar in four tells what" {
  plot = Plot {
    hurried: u8(each(0..8)),
    shown: u8(each(0..8)),
    told: u8(each(0..8)),
    skipped: each(0..3),
  }

  expect_progress(plot, 4, [3], 1)
}

test "commits keep coming, whatever fewer than a third plot and when, with or without a restart" (
  partner: u8?,
  audiences: [Audience; 4],
  skipped: u8,
  delays_ms: [u8; 2],
  restart: RestartPick,
  seed: Int,
) {
  plot = Plot {
    hurried: audiences[0],
    helped: audiences[1],
    shown: audiences[2],
    told: audiences[3],
    skipped: skipped % 3,
    show_delay: Duration.from_ms(delays_ms[0]),
    tell_delay: Duration.from_ms(delays_ms[1]),
  }

  size = if partner is none { 4 } else { 7 }
  liars: List<ReplicaId> = if partner is some(pick) { [Int(pick % 6), 6] } else { [3] }
  expect_progress(plot, size, liars, seed)
  expect_progress(plot, size, liars, seed, restart)
}

test "no restart lets an attack through the full rules, or breaks another rule without them" {
  attack = Script { ..script_for(each(attacks)), rounds: stormy_rounds }
  honest = four.ids().filter(id => not attack.liars().has(id))
  restart = Restart { replica: honest[each(0..3)], round: each(1..=9) }
  check_under_any_rules(Script { ..attack, restart })
}

test "a replica that restarts between two faces votes for only the first" {
  line = "-r 5 --propose 4:b3:B --propose 4:b3:B --restart B:4 --seed {each(1..=5)}"
  outcome = play(script_for(line))
  expect outcome.seen.has(:acted(1, :report(:restarted(4))))
  expect [1, 2].count(face => outcome.cluster.notary.is_signed(1, BlockId { round: 4, face })) == 1
}

test "a restart costs no round, even if every quorum needs that replica" {
  script = script_for("-r 16 {each("-n 2", "-n 3", "--two-faced D --withhold 1-16")}")
  restart = Restart { replica: each(0..2), round: each(1..=12) }
  expect chain(play(Script { ..script, restart }).cluster, 0) == chain(play(script).cluster, 0)
}
