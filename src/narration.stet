// Puts a run into words, a line for each thing that happens.
import ./block { Block }
import ./message { Action, Message, Report }
import ./names
import ./simulation { Observation }

pub fn line(at: Duration, observation: Observation) -> Text? {
  sentence = match observation {
    :acted(actor, action) => "{names.replica(actor)} {try doing(action)}"
    :stuck(round) => "round {round} is stuck, so every message gets through until it ends"
    :no_certificate(_) => return none  // The picture shows this.
  }

  "{at.ms()}".pad_start(6) + " ms  {sentence}"
}

fn doing(action: Action) -> Text? {
  match action {
    :send(to, message) => "→ {names.replica(to)}: {saying(message)}"
    :broadcast(message) => "→ all: {saying(message)}"
    :report(report) => reporting(report)
    :set_timer(_) => none
  }
}

fn saying(message: Message) -> Text {
  match message {
    :proposal(block) => "propose {with_requests(block)} on {block.parent()}"
    :vote(block) => "vote for {block}"
    :certificate(certificate) => "pass on the certificate for {certificate.block}"
    :timeout(timeout) => "time out in round {timeout.round} (highest {timeout.highest.block}, last vote {timeout.last_vote})"
    :fetch(top, _) => "fetch {top}"
    :blocks(blocks) => "supply " + blocks.map(block => block.id.text()).join(" ")
  }
}

fn reporting(report: Report) -> Text? {
  match report {
    :entered(round) => "enters round {round}"
    :refused(block, refusal) => "refuses {block}: {refusal.reason}"
    :fetched(block) => "stores {block}"
    :locked(block) => "locks {block}"
    :committed(block) => "commits {with_requests(block)}"
    :pruned(block) => "prunes {with_requests(block)}"
    :restarted(_) => "restarts"
    :voted_against_lock(_) => none  // The picture shows this.
  }
}

fn with_requests(block: Block) -> Text { "{block.id} [{names.requests(block.requests)}]" }
