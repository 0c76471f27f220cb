// What an observer remembers of a run, including the blocks that every replica has pruned.
import ./block { Block, BlockId, ReplicaId, Round }
import ./simulation { Observation }

pub data Chronicle {
  proposals: Map<BlockId, Block> = Map(),
  refusers: Map<BlockId, List<ReplicaId>> = Map(),
  voters_against_lock: Map<BlockId, List<ReplicaId>> = Map(),
  fetched: Map<ReplicaId, Int> = Map(),
  pruned: Map<ReplicaId, Int> = Map(),
  uncertified_parents: Map<Round, BlockId> = Map(),
  restarted: Map<Round, ReplicaId> = Map(),
  stuck_rounds: Set<Round> = Set(),
}

// This is inline because it sees every action of a run, and keeps few of them.
pub inline fn Chronicle.record(edit self, observation: Observation) {
  match observation {
    :stuck(round) => @stuck_rounds.add(round)
    :no_certificate(lack) => @uncertified_parents[lack.round] = lack.parent
    :acted(actor, action) => match action {
      :broadcast(:proposal(block)) | :send(_, :proposal(block)) => @proposals[block.id] = block
      :report(:refused(id, _)) => @refusers.get_or_insert(id, []).push(actor)
      :report(:voted_against_lock(id)) => @voters_against_lock.get_or_insert(id, []).push(actor)
      :report(:fetched(_)) => @fetched.increment(actor)
      :report(:pruned(_)) => @pruned.increment(actor)
      :report(:restarted(round)) => @restarted[round] = actor
      else => {}
    }
  }
}
