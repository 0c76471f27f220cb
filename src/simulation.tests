// The network and its clock: delays, losses, stuck rounds, and how a run ends.
import server/scenarios
import ./fixtures { chain, four, script_for }
import ./main { expect_run }
import ./names
import ./outcome { Outcome, play }
import ./storm { Storm }

// A run that a test takes a delivery at a time, so that it can interfere. It's in this file because
// no other can see inside a Simulation.
pub type ManualRun { simulation: Simulation, seen: List<Observation> = [] }

// The test can sign for these liars, even if the script gives them no lie.
pub fn ManualRun.new(script: Script, liars: [ReplicaId]) -> ManualRun {
  cluster = Cluster(script.committee, liars)
  ManualRun { simulation: Simulation { ..Simulation.start(script), cluster } }
}

pub fn ManualRun.cluster(self) -> edit Cluster { @simulation.cluster }
pub fn ManualRun.round(self) -> Round { @simulation.round }
pub fn ManualRun.next(edit self) -> Delivery? { @simulation.timeline.next() }

pub fn ManualRun.deliver(edit self, delivery: Delivery) {
  @simulation.deliver(delivery, (_, observation) => @seen.push(observation))
}

fn ManualRun.schedule(edit self, delay: Duration, to: ReplicaId, take event: Event) {
  @simulation.timeline.schedule(delay, to, Frozen.of(event))
}

// Sends a message after a wait. It then travels as fast as any can.
pub fn ManualRun.send_after(
  edit self,
  wait: Duration,
  from: ReplicaId,
  to: ReplicaId,
  message: Message,
) {
  @schedule(wait + Duration.from_ms(min_delay_ms), to, :message(from, message))
}

pub fn ManualRun.perform(edit self, actor: ReplicaId, action: Action) {
  @simulation.perform(actor, action)
}

pub fn ManualRun.send_requests_after(edit self, round: Round) {
  @simulation.send_requests_after(round)
}

fn ManualRun.finish(edit self) {
  while @next() is some(delivery) { @deliver(delivery) }
}

pub fn ManualRun.outcome(take self) -> Outcome {
  Outcome { cluster: @simulation.cluster, seen: @seen }
}

// Delays and losses.

// How long each message takes that arrives, of 1,000 from one replica to another.
fn delays(loss: Percent, late: Percent) -> List<Duration> {
  script = script_for("-r 1 --loss {loss} --late {late}")
  var simulation = Simulation { script, cluster: Cluster(four, []), rng: random.new(1) }
  for _ in 0..1000 { simulation.carry(0, 1, Frozen.of(Event.start)) }
  var taken = List<Duration>()
  while simulation.timeline.next() is some(delivery) { taken.push(delivery.at) }
  taken
}

test "a message takes 6 to 10 ms, or up to 300 ms if it's late, unless it's lost" {
  timely = delays(0, 0)
  expect timely.size == 1000 and timely.first() == 6ms and timely.last() == 10ms
  late = delays(0, 100)
  expect late.size == 1000 and late.first() == 6ms and late.last() == 300ms
  expect 650 < delays(30, 0).size < 750
  expect 250 < delays(0, 30).count(delay => delay > 10ms) < 350
}

test "the seed decides the run" {
  script = script_for("-r 8 --loss 20 --late 20")
  expect play(script).seen == play(script).seen
  expect play(script).seen != play(Script { ..script, seed: 2 }).seen
}

// Timeouts and stuck rounds.

test "a replica times out every 100 ms, and its round is stuck after a second" {
  var timeouts = List<Int>(), stuck = List<Int>()
  _ = run(script_for("-r 1 --loss 100"), (at, observation) => {
    if observation is :acted(0, :broadcast(:timeout(_))) { timeouts.push(at.ms()) }
    if observation is :stuck(_) { stuck.push(at.ms()) }
  })

  expect timeouts == List.filled_by(11, i => 100 * (i + 1))
  expect stuck is [ms] and 1000 < ms <= 1010
}

test "a cut that leaves no quorum heals in the end" {
  outcome = play(script_for("-r 7 --cut A,B:2"))
  expect outcome.seen.filter(seen => seen is :stuck(_)) == [:stuck(2)]
  expect chain(outcome.cluster, 0) == "b1 b3 b4"
}

test "an even split is stuck until the network lets everything through" with scenarios {
  drawn = """
    round  leader                   tree    votes  requests
                                    ■ b0
        1  A                        ■ b1        4  r1
        2  B (A B cut off) (stuck)  ├─✕ b2      2  r2        r2 moved to b3
        3  C                        ■ b3        4  r2 r3
        4  D                        ■ b4        4  r4        ◀ commit A B C
        5  A                        ■ b5        4  r5        ◀ commit D  ◁ lock A B C
        6  B                        ● b6        4  r6        ◁ lock D
        7  C                        ● b7        4  r7

    ■ committed   ● certified   ○ proposed   ✕ abandoned

    replica  lock  commit  round  executed  waiting  fetched  pruned
    A        b5    b4          7         4        1        0       1
    B        b5    b4          7         4        1        0       1
    C        b5    b4          7         4        1        0       0
    D        b6    b5          8         5        0        0       0

    0 of 4 lied, which is fewer than a third. A quorum is 3.
    The honest replicas' committed chains agree.
    """
  expect_run("-r 7 --cut A,B:2", 0, drawn)
}

test "a run ends even if every message is lost" {
  outcome = play(script_for("-n {each(2..6)} -r 5 --loss 100"))
  expect chain(outcome.cluster, 0) == ""
}

// After the last round.

test "a run ends even if its last fetches take seconds" {
  // A and C each hold every other block of a hidden branch, whose top is certified at the end.
  var line = "-r 541 --stale 2", parent = "b0"
  for round in 1..=541 by 2 {
    leader = names.replica(four.leader(round))
    line.add(" --propose {round}:{parent}:{leader}")
    if round < 541 { line.add(" --withhold {round} --cut {leader}:{round}") }
    parent = "b{round}'"
  }

  var rounds_ended = 0s, run_ended = 0s
  _ = run(script_for(line), (at, observation) => {
    if observation is :acted(_, :report(:entered(_))) { rounds_ended = at }
    run_ended = at
  })

  expect run_ended - rounds_ended > patience * 2
}

// Sends a message from each replica to each, and says who gets one and how soon.
fn Simulation.probe(edit self) -> List<(ReplicaId, Duration)> {
  sent = @timeline.now
  for from in @script.committee.ids() {
    for to in @script.committee.ids() { @carry(from, to, Frozen.of(Event.start)) }
  }

  var arrivals = List<(ReplicaId, Duration)>()
  while @timeline.next() is some(delivery) { arrivals.push((delivery.to, delivery.at - sent)) }
  arrivals
}

test "after the last round, nothing gets stuck and its faults hold, however late a message is" (
  storm: Storm,
  delay_ms: u16,
) {
  script = storm.script()
  var manual = ManualRun(script, script.liars())
  manual.finish()
  manual.schedule(Duration.from_ms(delay_ms), 0, :start)
  manual.finish()

  var ManualRun { simulation, seen } = take manual
  ended = seen.find_where(observation => {
    observation is :acted(_, :report(:entered(round))) and round > script.rounds
  }) else panic("a run gets past its last round")

  expect not seen[ended..].any(observation => observation is :stuck(_))

  var in_last_round = Simulation {
    script,
    cluster: simulation.cluster,
    rng: simulation.rng,
    round: script.rounds,
  }

  expect simulation.probe() == in_last_round.probe()
}
