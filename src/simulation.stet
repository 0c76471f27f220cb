// Runs a script: it carries the replicas' messages over a simulated network, rings their timers
// and plays the clients.
import random
import ./adversary { Adversary, Deed, NoCertificate, Turn }
import ./block { ReplicaId, Request, Round }
import ./cluster { Cluster }
import ./message { Action, Event, Message }
import ./script { Percent, Script }
import ./timeline { Delivery, Timeline }

const min_delay_ms = 6
const max_delay_ms = 10
const max_late_delay_ms = 300
const round_timeout = 100ms

// Faults are scripted by round, so one that kept its round from ending would last forever. After
// this long the round is stuck, and every message gets through until the next one begins.
const patience = 1s

pub type Observation =
  | acted(replica: ReplicaId, action: Action)
  | stuck(Round)  // The round outlasted the network's patience.
  | no_certificate(NoCertificate)

type Simulation {
  script: Script,
  cluster: Cluster,
  rng: random.Rng,
  adversary: Adversary = Adversary(),
  timeline: Timeline = Timeline(),
  round: Round = 0,  // The furthest that any replica has got.
  round_began: Duration = 0s,
  is_stuck: Bool = false,
  rounds_supplied: Round = 0,
  requests_sent: Int = 0,
}

// Returns the replicas as they are at the end. The same script always gives the same run.
pub fn run(script: Script, observe: fn(Duration, Observation)) -> Cluster {
  var simulation = Simulation.start(script)
  while simulation.timeline.next() is some(delivery) { simulation.deliver(delivery, observe) }
  simulation.cluster
}

fn Simulation.start(script: Script) -> Simulation {
  cluster = Cluster(script.committee, script.liars())
  var simulation = Simulation { script, cluster, rng: random.new(script.seed) }
  simulation.send_requests_after(0)
  simulation.tell_everyone(:start)
  simulation
}

fn Simulation.deliver(edit self, delivery: Delivery, observe: fn(Duration, Observation)) {
  if @is_draining() and delivery.event is :timer(_) { return }
  @notice_if_stuck(observe)

  actor = delivery.to
  actions = @cluster.handle(actor, delivery.event.value)
  if actions.is_empty() { return }  // Most events lead to nothing.
  restarts = @is_restart_due(actor, actions)
  @act(actor, actions, observe)
  if restarts { @restart(actor, observe) }
}

// After the last round, timers stop and the messages that are left drain away.
fn Simulation.is_draining(self) -> Bool { @round > @script.rounds }

// Draining has no time limit, since a scattered branch is fetched a block at a time.
fn Simulation.notice_if_stuck(edit self, observe: fn(Duration, Observation)) {
  lasted = @timeline.now - @round_began
  if @is_draining() or lasted <= patience { return }
  if lasted > patience * 2 { panic("a round ends once every message gets through") }
  if @is_stuck { return }
  @is_stuck = true
  observe(@timeline.now, :stuck(@round))
}

// The replica is honest and votes once in a round, so this is true at most once in a run.
fn Simulation.is_restart_due(self, actor: ReplicaId, actions: [Action]) -> Bool {
  restart = @script.restart else return false
  actor == restart.replica
    and actions.any(action => action is :send(_, :vote(block)) and block.round == restart.round)
}

// This skips the timeline, where another event of the same moment could get in first.
fn Simulation.restart(edit self, actor: ReplicaId, observe: fn(Duration, Observation)) {
  for report in @cluster.handle(actor, :restart) { observe(@timeline.now, :acted(actor, report)) }
}

// Carries out what a replica asked for, as far as the script lets it.
fn Simulation.act(
  edit self,
  actor: ReplicaId,
  take actions: List<Action>,
  observe: fn(Duration, Observation),
) {
  for action in take actions {
    deeds = @apply_script(Deed { actor, action }) catch lack {
      observe(@timeline.now, :no_certificate(lack))
      continue
    }

    for deed in deeds {
      observe(@timeline.now, :acted(deed.actor, deed.action))
      @perform(deed.actor, deed.action)
    }
  }
}

// What's really done in place of what the honest rules asked for.
//
// Silence is enforced only here. A silent leader proposes nothing, and doesn't endorse another
// liar's block. Its other messages get out only in a stuck round, which may need them to end.
fn Simulation.apply_script(edit self, take deed: Deed) -> List<Deed> {
  match deed.action {
    :broadcast(:proposal(block)) if block.round() > @script.rounds => []
    :broadcast(:proposal(_)) if @is_silent(deed.actor) => []
    :broadcast(_) | :send(_, _) if @is_silent(deed.actor) and not @is_stuck => []
    :broadcast(:proposal(real)) if @script.conduct(real.round()).is_lie => {
      endorsers = @cluster.liars().filter(id => not @is_silent(id))
      @adversary.lie(Turn { leader: deed.actor, real, endorsers }, @script, edit @cluster)
    }
    else => @adversary.rewrite(deed, @script, @cluster)
  }
}

// A leader is silent for as long as it's in its silent round.
fn Simulation.is_silent(self, replica: ReplicaId) -> Bool {
  round = @cluster.replicas[replica].round()
  @script.conduct(round) == :silent and @script.committee.leader(round) == replica
}

fn Simulation.perform(edit self, actor: ReplicaId, action: Action) {
  match action {
    :send(to, message) => @send(actor, [to], message)
    :broadcast(message) => @send(actor, @script.committee.ids(), message)
    :set_timer(round) => @timeline.schedule(round_timeout, actor, Frozen.of(Event.timer(round)))
    :report(:entered(round)) => if round > @round { @begin(round) }
    :report(_) => {}
  }
}

fn Simulation.send(edit self, from: ReplicaId, recipients: [ReplicaId], message: Message) {
  event = Frozen.of(Event.message(from, message))
  for to in recipients { @carry(from, to, event) }
  if message is :proposal(block) { @send_requests_after(block.round()) }
  if message is :timeout(timeout) { @send_requests_after(timeout.round) }
}

fn Simulation.carry(edit self, from: ReplicaId, to: ReplicaId, event: Frozen<Event>) {
  var slowest_ms = max_delay_ms
  if from != to and not @is_stuck {
    // A cut in the last round stays while the run drains, so that the drawing shows its effect.
    is_cut = @script.separates(from, to, min(@round, @script.rounds))
    if is_cut or @happens(@script.loss) { return }
    if @happens(@script.late) { slowest_ms = max_late_delay_ms }
  }

  @timeline.schedule(Duration.from_ms(@rng.between(min_delay_ms, slowest_ms)), to, event)
}

fn Simulation.happens(edit self, chance: Percent) -> Bool { @rng.below(100) < chance }

fn Simulation.begin(edit self, round: Round) {
  (@round, @round_began, @is_stuck) = (round, @timeline.now, false)
}

// Once a round has a proposal or a timeout, clients send every replica the next round's requests.
fn Simulation.send_requests_after(edit self, round: Round) {
  if round < @rounds_supplied or round >= @script.rounds { return }
  @rounds_supplied += 1
  for _ in 0..@script.requests_per_round {
    @requests_sent += 1
    @tell_everyone(:request(Request { number: @requests_sent }))
  }
}

fn Simulation.tell_everyone(edit self, take event: Event) {
  frozen = Frozen.of(event)
  for to in @script.committee.ids() { @timeline.schedule(0s, to, frozen) }
}
