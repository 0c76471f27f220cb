// What goes into a replica, and what comes out.
import ./block { Block, BlockId, Certificate, ReplicaId, Request, Round }
import ./voter { Refusal }

pub type Message =
  | proposal(Block)
  | vote(BlockId)
  | certificate(Certificate)
  | timeout(Timeout)
  | fetch(top: BlockId, above: Round)  // Asks for a block, and its ancestors after that round.
  | blocks(List<Block>)

// The sender has given up on a round. It repeats its last vote to everyone, so that the leader who
// was sent the votes can't bury a certificate by keeping quiet.
pub data Timeout { round: Round, highest: Certificate, last_vote: BlockId }

pub type Event =
  | start
  | request(Request)
  | message(from: ReplicaId, message: Message)
  | timer(Round)
  | restart

pub type Action =
  | send(to: ReplicaId, message: Message)
  | broadcast(Message)  // To every replica, including the sender.
  | set_timer(Round)
  | report(Report)

// What a replica tells an observer. The protocol doesn't depend on these.
pub type Report =
  | entered(Round)
  | refused(block: BlockId, refusal: Refusal)
  | voted_against_lock(BlockId)
  | fetched(BlockId)
  | locked(BlockId)
  | committed(Block)
  | pruned(Block)
  | restarted(Round)
