// A liar sends junk just ahead of each genuine proposal, which no script can ask for.
import ./block { Block, Certificate, Vote }
import ./cluster { Cluster }
import ./fixtures { requests, script_for }
import ./message { Event, Message, Timeout }
import ./simulation { ManualRun }
import ./timeline { Delivery }

type Heckle =
  | altered_proposal
  | altered_supply
  | rival_proposal
  | rival_supply
  | rival_vote
  | distant_proposal
  | distant_timeout
  | greedy_fetch

const heckler = 3

fn heckle(kind: Heckle, genuine: Block, edit cluster: Cluster) -> Message {
  altered = Block { ..genuine, requests: requests([99]) }
  rival = cluster.forge_block(genuine.round(), genuine.certificate, [])
  cluster.sign_as_liar(Vote { voter: heckler, block: rival.id })

  // The heckler's turn.
  distant = cluster.forge_block(Int.max_value() - 3, genuine.certificate, [])
  match kind {
    :altered_proposal => :proposal(altered)
    :altered_supply => :blocks([altered])
    :rival_proposal => :proposal(rival)
    :rival_supply => :blocks([rival, distant])
    :rival_vote => :vote(rival.id)
    :distant_proposal => :proposal(distant)
    :distant_timeout => {
      highest = Certificate { ..genuine.certificate, block: distant.id }
      :timeout(Timeout { round: Int.max_value(), highest, last_vote: distant.id })
    }
    :greedy_fetch => :fetch(genuine.parent(), Int.min_value())
  }
}

test "commits keep coming while a liar gets in just ahead of every proposal" (
  heckles: [Heckle; 3],
  seed: Int,
) {
  script = script_for("-r 19 --two-faced 4 --seed {seed}")
  var run = ManualRun(script, [heckler])
  while run.next() is some(delivery) {
    if delivery.event is :message(_, :proposal(genuine)) {
      for kind in heckles {
        event = Frozen.of(Event.message(heckler, heckle(kind, genuine, edit run.cluster())))
        run.deliver(Delivery { ..delivery, event })
      }
    }

    run.deliver(delivery)
  }

  outcome = run.outcome()
  outcome.check_rules(script)
  for id in outcome.cluster.honest() { expect outcome.executed(id).size >= 13 }
}
