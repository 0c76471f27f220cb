import ./block { Block, BlockId, Certificate, Vote, genesis_id }
import ./fixtures { chain, four, requests, script_for, timeout_in }
import ./message { Timeout }
import ./names
import ./outcome { Outcome, play }
import ./storm { RestartPick, Storm }

test "a cut that leaves no quorum heals in the end" {
  outcome = play(script_for("-r 7 --cut A,B:2"))
  expect outcome.seen.filter(seen => seen is :stuck(_)) == [:stuck(2)]
  expect chain(outcome.cluster, 0) == "b1 b3 b4"
}

test "a run ends even if every message is lost" {
  outcome = play(script_for("-n {each(2..6)} -r 5 --loss 100"))
  expect chain(outcome.cluster, 0) == ""
}

// How long each message takes that arrives, of 1,000 from one replica to another.
fn delays(loss: Percent, late: Percent) -> List<Duration> {
  script = script_for("-r 1 --loss {loss} --late {late}")
  var simulation = Simulation { script, cluster: Cluster(four, []), rng: random.new(1) }
  for _ in 0..1000 { simulation.carry(0, 1, Frozen.of(Event.start)) }
  var taken = List<Duration>()
  while simulation.timeline.next() is some(delivery) { taken.push(delivery.at) }
  taken
}

test "a message takes 6 to 10 ms, or up to 300 ms if it's late, unless it's lost" {
  timely = delays(0, 0)
  expect timely.size == 1000 and timely.first() == 6ms and timely.last() == 10ms
  late = delays(0, 100)
  expect late.size == 1000 and late.first() == 6ms and late.last() == 300ms
  expect 650 < delays(30, 0).size < 750
  expect 250 < delays(0, 30).count(delay => delay > 10ms) < 350
}

test "a replica times out every 100 ms, and its round is stuck after a second" {
  var timeouts = List<Int>(), stuck = List<Int>()
  _ = run(script_for("-r 1 --loss 100"), (at, observation) => {
    if observation is :acted(0, :broadcast(:timeout(_))) { timeouts.push(at.ms()) }
    if observation is :stuck(_) { stuck.push(at.ms()) }
  })

  expect timeouts == List.filled_by(11, i => 100 * (i + 1))
  expect stuck is [ms] and 1000 < ms <= 1010
}

test "the seed decides the run" {
  script = script_for("-r 8 --loss 20 --late 20")
  expect play(script).seen == play(script).seen
  expect play(script).seen != play(Script { ..script, seed: 2 }).seen
}

test "a run ends even if its last fetches take seconds" {
  // A and C each hold every other block of a hidden branch, whose top is certified at the end.
  var line = "-r 541 --stale 2", parent = "b0"
  for round in 1..=541 by 2 {
    leader = names.replica(four.leader(round))
    line.add(" --propose {round}:{parent}:{leader}")
    if round < 541 { line.add(" --withhold {round} --cut {leader}:{round}") }
    parent = "b{round}'"
  }

  var rounds_ended = 0s, run_ended = 0s
  _ = run(script_for(line), (at, observation) => {
    if observation is :acted(_, :report(:entered(_))) { rounds_ended = at }
    run_ended = at
  })

  expect run_ended - rounds_ended > patience * 2
}

fn Simulation.finish(edit self, edit seen: List<Observation>) {
  while @timeline.next() is some(delivery) {
    @deliver(delivery, (_, observation) => seen.push(observation))
  }
}

// Sends a message from each replica to each, and says who gets one and how soon.
fn Simulation.probe(edit self) -> List<(ReplicaId, Duration)> {
  sent = @timeline.now
  for from in @script.committee.ids() {
    for to in @script.committee.ids() { @carry(from, to, Frozen.of(Event.start)) }
  }

  var arrivals = List<(ReplicaId, Duration)>()
  while @timeline.next() is some(delivery) { arrivals.push((delivery.to, delivery.at - sent)) }
  arrivals
}

test "after the last round, nothing gets stuck and its faults hold, however late a message is" (
  storm: Storm,
  delay_ms: u16,
) {
  script = storm.script()
  var simulation = Simulation.start(script), seen = List<Observation>()
  simulation.finish(edit seen)
  simulation.timeline.schedule(Duration.from_ms(delay_ms), 0, Frozen.of(Event.start))
  simulation.finish(edit seen)

  ended = seen.find_where(observation => {
    observation is :acted(_, :report(:entered(round))) and round > script.rounds
  }) else panic("a run gets past its last round")

  expect not seen[ended..].any(observation => observation is :stuck(_))

  var in_last_round = Simulation {
    script,
    cluster: simulation.cluster,
    rng: simulation.rng,
    round: script.rounds,
  }

  expect simulation.probe() == in_last_round.probe()
}

// What a liar might send to get in the way of a genuine proposal, beyond what a script can ask for.
type Heckle =
  | altered_proposal
  | altered_supply
  | rival_proposal
  | rival_supply
  | rival_vote
  | distant_proposal
  | distant_timeout
  | greedy_fetch

const heckler = 3

fn heckle(kind: Heckle, genuine: Block, edit cluster: Cluster) -> Message {
  altered = Block { ..genuine, requests: requests([99]) }
  rival = cluster.forge_block(genuine.round(), genuine.certificate, [])
  cluster.sign_as_liar(Vote { voter: heckler, block: rival.id })

  // The heckler's turn.
  distant = cluster.forge_block(Int.max_value() - 3, genuine.certificate, [])
  match kind {
    :altered_proposal => :proposal(altered)
    :altered_supply => :blocks([altered])
    :rival_proposal => :proposal(rival)
    :rival_supply => :blocks([rival, distant])
    :rival_vote => :vote(rival.id)
    :distant_proposal => :proposal(distant)
    :distant_timeout => {
      highest = Certificate { ..genuine.certificate, block: distant.id }
      :timeout(Timeout { round: Int.max_value(), highest, last_vote: distant.id })
    }
    :greedy_fetch => :fetch(genuine.parent(), Int.min_value())
  }
}

test "commits keep coming while a liar gets in just ahead of every proposal" (
  heckles: [Heckle; 3],
  seed: Int,
) {
  script = script_for("-r 19 --two-faced 4 --seed {seed}")
  var simulation = Simulation.start(script), seen = List<Observation>()
  while simulation.timeline.next() is some(delivery) {
    if delivery.event is :message(_, :proposal(genuine)) {
      for kind in heckles {
        event = Frozen.of(Event.message(heckler, heckle(kind, genuine, edit simulation.cluster)))
        simulation.deliver(
          Delivery { ..delivery, event },
          (_, observation) => seen.push(observation),
        )
      }
    }

    simulation.deliver(delivery, (_, observation) => seen.push(observation))
  }

  outcome = Outcome { cluster: simulation.cluster, seen }
  outcome.check_rules(script)
  for id in outcome.cluster.honest() { expect outcome.executed(id).size >= 13 }
}

// A set of replicas, with a bit for each.
type Audience = u8

// Liars who try to put the honest replicas out of step, by choosing who hears what, and when. The
// network is timely, and nothing that they send outruns it.
data Plot {
  hurried: Audience = 0,  // These are told that the liars have given up on every round.
  helped: Audience = 0,   // These get the votes and other messages that the honest rules ask for.
  shown: Audience = 0,    // These get a liar's proposals.
  told: Audience = 0,     // These get the certificate for one, if the liars overhear enough votes.
  skipped: Int = 0,       // How many certificates back a liar's proposal goes.
  show_delay: Duration = 0s,
  tell_delay: Duration = 0s,
}

data Conspiracy { plot: Plot, simulation: Simulation, untold: List<BlockId> = [] }

fn play_plot(plot: Plot, script: Script, liars: [ReplicaId]) -> Outcome {
  simulation = Simulation { ..Simulation.start(script), cluster: Cluster(script.committee, liars) }
  var conspiracy = Conspiracy { plot, simulation }, seen = List<Observation>()
  for liar in liars {
    conspiracy.whisper(liar, plot.hurried, timeout_in(Int.max_value()))
  }

  while conspiracy.simulation.timeline.next() is some(delivery) {
    if liars.has(delivery.to) {
      conspiracy.play_liar(delivery.to, delivery.event.value)
    } else {
      conspiracy.simulation.deliver(delivery, (_, observation) => seen.push(observation))
    }

    conspiracy.tell_certificates()
  }

  Outcome { cluster: conspiracy.simulation.cluster, seen }
}

// The other liars always hear it too.
fn Conspiracy.whisper(
  edit self,
  liar: ReplicaId,
  audience: Audience,
  message: Message,
  delay: Duration = 0s,
) {
  event = Frozen.of(Event.message(liar, message))
  for to in @simulation.script.committee.ids() {
    if (audience >> to) & 1 == 1 or @simulation.cluster.is_liar[to] {
      @simulation.timeline.schedule(delay + Duration.from_ms(min_delay_ms), to, event)
    }
  }
}

fn Conspiracy.play_liar(edit self, liar: ReplicaId, event: Event) {
  if @simulation.round >= @simulation.script.rounds { return }
  for action in @simulation.cluster.handle(liar, event) {
    match action {
      :broadcast(:proposal(real)) => @propose(liar, real)
      :broadcast(message) => @whisper(liar, @plot.helped, message)
      :send(to, message) => @whisper(liar, @plot.helped & (1 << to), message)
      :set_timer(_) => @simulation.perform(liar, action)
      :report(_) => {}
    }
  }
}

fn Conspiracy.propose(edit self, liar: ReplicaId, real: Block) {
  edit cluster = @simulation.cluster
  var certificate = real.certificate
  for _ in 0..@plot.skipped {
    skipped = cluster.replicas[liar].block(certificate.block) else panic("it holds its branch")
    certificate = skipped.certificate
  }

  block = cluster.forge_block(real.round(), certificate, [])
  for voter in cluster.liars() { cluster.sign_as_liar(Vote { voter, block: block.id }) }
  @untold.push(block.id)
  @whisper(liar, @plot.shown, :proposal(block), @plot.show_delay)
  @simulation.send_requests_after(block.round())
}

fn Conspiracy.tell_certificates(edit self) {
  committee = @simulation.script.committee
  for block in copy @untold {
    highest = Certificate { block, signers: List.filled(committee.size, true) }
    if not @simulation.cluster.notary.verifies(highest) { continue }
    @untold.retain(other => other != block)
    news = Timeout { round: 0, highest, last_vote: genesis_id }
    @whisper(committee.leader(block.round), @plot.told, :timeout(news), @plot.tell_delay)
  }
}

// Something has to be committed in each turn of the leaders, and the last three rounds are open.
fn expect_progress(
  plot: Plot,
  size: Int,
  liars: [ReplicaId],
  seed: Int,
  restart: RestartPick? = none,
) {
  var script = script_for("-n {size} -r 40 --seed {seed}")
  if restart is some(pick) { script = pick.added_to(script, liars) }
  outcome = play_plot(plot, script, liars)
  outcome.check_rules(script)
  for id in outcome.cluster.honest() { expect outcome.executed(id).size >= 40 - 3 - size }
}

const b_and_c: Audience = 0b0110

test "a liar can't stop the commits by hurrying all but the next leader" {
  expect_progress(Plot { hurried: b_and_c, shown: b_and_c }, 4, [3], each(1..=5))
}

test "a liar can't stop the commits by keeping a certificate from the next leader" {
  plot = Plot { hurried: b_and_c, shown: b_and_c, told: b_and_c, skipped: 1 }
  expect_progress(plot, 4, [3], each(1..=5))
}

test "commits keep coming, whichever replicas one liar in four tells what" {
  plot = Plot {
    hurried: u8(each(0..8)),
    shown: u8(each(0..8)),
    told: u8(each(0..8)),
    skipped: each(0..3),
  }

  expect_progress(plot, 4, [3], 1)
}

test "commits keep coming, whatever fewer than a third plot and when, with or without a restart" (
  partner: u8?,
  audiences: [Audience; 4],
  skipped: u8,
  delays_ms: [u8; 2],
  restart: RestartPick,
  seed: Int,
) {
  plot = Plot {
    hurried: audiences[0],
    helped: audiences[1],
    shown: audiences[2],
    told: audiences[3],
    skipped: skipped % 3,
    show_delay: Duration.from_ms(delays_ms[0]),
    tell_delay: Duration.from_ms(delays_ms[1]),
  }

  size = if partner is none { 4 } else { 7 }
  liars: List<ReplicaId> = if partner is some(pick) { [Int(pick % 6), 6] } else { [3] }
  expect_progress(plot, size, liars, seed)
  expect_progress(plot, size, liars, seed, restart)
}
