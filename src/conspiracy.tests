// Liars who try to put the honest replicas out of step, by choosing who hears what, and when. The
// network is timely, and nothing that they send outruns it.
import ./block { Block, BlockId, Certificate, ReplicaId, Vote, genesis_id }
import ./fixtures { script_for, timeout_in }
import ./message { Event, Message, Timeout }
import ./outcome { Outcome }
import ./script { Script }
import ./simulation { ManualRun }
import ./storm { RestartPick }

// A set of replicas, with a bit for each.
type Audience = u8

data Plot {
  hurried: Audience = 0,  // These are told that the liars have given up on every round.
  helped: Audience = 0,   // These get the votes and other messages that the honest rules ask for.
  shown: Audience = 0,    // These get a liar's proposals.
  told: Audience = 0,     // These get the certificate for one, if the liars overhear enough votes.
  skipped: Int = 0,       // How many certificates back a liar's proposal goes.
  show_delay: Duration = 0s,
  tell_delay: Duration = 0s,
}

data Conspiracy { plot: Plot, script: Script, run: ManualRun, untold: List<BlockId> = [] }

fn play_plot(plot: Plot, script: Script, liars: [ReplicaId]) -> Outcome {
  var conspiracy = Conspiracy { plot, script, run: ManualRun(script, liars) }
  for liar in liars {
    conspiracy.whisper(liar, plot.hurried, timeout_in(Int.max_value()))
  }

  while conspiracy.run.next() is some(delivery) {
    if liars.has(delivery.to) {
      conspiracy.play_liar(delivery.to, delivery.event.value)
    } else {
      conspiracy.run.deliver(delivery)
    }

    conspiracy.tell_certificates()
  }

  conspiracy.run.outcome()
}

// The other liars always hear it too.
fn Conspiracy.whisper(
  edit self,
  liar: ReplicaId,
  audience: Audience,
  message: Message,
  delay: Duration = 0s,
) {
  for to in @script.committee.ids() {
    if (audience >> to) & 1 == 1 or @run.cluster().is_liar[to] {
      @run.send_after(delay, liar, to, message)
    }
  }
}

fn Conspiracy.play_liar(edit self, liar: ReplicaId, event: Event) {
  if @run.round() >= @script.rounds { return }
  for action in @run.cluster().handle(liar, event) {
    match action {
      :broadcast(:proposal(real)) => @propose(liar, real)
      :broadcast(message) => @whisper(liar, @plot.helped, message)
      :send(to, message) => @whisper(liar, @plot.helped & (1 << to), message)
      :set_timer(_) => @run.perform(liar, action)
      :report(_) => {}
    }
  }
}

fn Conspiracy.propose(edit self, liar: ReplicaId, real: Block) {
  edit cluster = @run.cluster()
  var certificate = real.certificate
  for _ in 0..@plot.skipped {
    skipped = cluster.replicas[liar].block(certificate.block) else panic("it holds its branch")
    certificate = skipped.certificate
  }

  block = cluster.forge_block(real.round(), certificate, [])
  for voter in cluster.liars() { cluster.sign_as_liar(Vote { voter, block: block.id }) }
  @untold.push(block.id)
  @whisper(liar, @plot.shown, :proposal(block), @plot.show_delay)
  @run.send_requests_after(block.round())
}

fn Conspiracy.tell_certificates(edit self) {
  committee = @script.committee
  for block in copy @untold {
    highest = Certificate { block, signers: List.filled(committee.size, true) }
    if not @run.cluster().notary.verifies(highest) { continue }
    @untold.retain(other => other != block)
    news = Timeout { round: 0, highest, last_vote: genesis_id }
    @whisper(committee.leader(block.round), @plot.told, :timeout(news), @plot.tell_delay)
  }
}

// Something has to be committed in each turn of the leaders, and the last three rounds are open.
fn expect_progress(
  plot: Plot,
  size: Int,
  liars: [ReplicaId],
  seed: Int,
  restart: RestartPick? = none,
) {
  var script = script_for("-n {size} -r 40 --seed {seed}")
  if restart is some(pick) { script = pick.added_to(script, liars) }
  outcome = play_plot(plot, script, liars)
  outcome.check_rules(script)
  for id in outcome.cluster.honest() { expect outcome.executed(id).size >= 40 - 3 - size }
}

const b_and_c: Audience = 0b0110

test "a liar can't stop the commits by hurrying all but the next leader" {
  expect_progress(Plot { hurried: b_and_c, shown: b_and_c }, 4, [3], each(1..=5))
}

test "a liar can't stop the commits by keeping a certificate from the next leader" {
  plot = Plot { hurried: b_and_c, shown: b_and_c, told: b_and_c, skipped: 1 }
  expect_progress(plot, 4, [3], each(1..=5))
}

test "commits keep coming, whichever replicas one liar in four tells what" {
  plot = Plot {
    hurried: u8(each(0..8)),
    shown: u8(each(0..8)),
    told: u8(each(0..8)),
    skipped: each(0..3),
  }

  expect_progress(plot, 4, [3], 1)
}

test "commits keep coming, whatever fewer than a third plot and when, with or without a restart" (
  partner: u8?,
  audiences: [Audience; 4],
  skipped: u8,
  delays_ms: [u8; 2],
  restart: RestartPick,
  seed: Int,
) {
  plot = Plot {
    hurried: audiences[0],
    helped: audiences[1],
    shown: audiences[2],
    told: audiences[3],
    skipped: skipped % 3,
    show_delay: Duration.from_ms(delays_ms[0]),
    tell_delay: Duration.from_ms(delays_ms[1]),
  }

  size = if partner is none { 4 } else { 7 }
  liars: List<ReplicaId> = if partner is some(pick) { [Int(pick % 6), 6] } else { [3] }
  expect_progress(plot, size, liars, seed)
  expect_progress(plot, size, liars, seed, restart)
}
