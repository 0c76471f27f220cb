// The requests that a replica knows of.
//
// A request stays pending until it's committed, and waiting isn't stored: it's whatever is pending
// and not on the branch being extended. So leaving a branch puts its requests back by itself.
import ./block { Block, Request }

// Both sets keep their order, so `executed` is the replica's log.
pub type Pool {
  pub readonly pending: Set<Request> = Set(),
  pub readonly executed: Set<Request> = Set(),
}
  // A request that has been executed is never pending again.
  claim every request in @pending { not @executed.has(request) }
  // No request is lost.
  claim every method {
    every request in old @pending { @pending.has(request) or @executed.has(request) }
  }

pub fn Pool.new() -> Pool { Pool {} }

// A log, followed by each of these requests that it doesn't have yet.
pub spec fn appended(log: [Request], requests: [Request]) -> [Request] {
  claim log.is_prefix_of(result)
  claim every request: Request {
    result.has(request) == (log.has(request) or requests.has(request))
  }

  last = requests.last() else return log
  earlier = appended(log, requests[..requests.size - 1])
  if earlier.has(last) { earlier } else { earlier + [last] }
}

// A log, followed by the requests of these blocks, in order and without repeats.
pub spec fn log_after(log: [Request], blocks: [Block]) -> [Request] {
  claim every request: Request {
    result.has(request) == (log.has(request) or any block in blocks { block.requests.has(request) })
  }

  last = blocks.last() else return log
  appended(log_after(log, blocks[..blocks.size - 1]), last.requests)
}

// The requests of a chain of blocks, in order and without repeats.
pub spec fn log_of(chain: [Block]) -> [Request] {
  claim every request: Request {
    result.has(request) == any block in chain { block.requests.has(request) }
  }

  log_after([], chain)
}

// Executing a chain in two parts gives the same log.
pub proof fn log_continues(chain: [Block], later: [Block]) {
  claim log_of(chain + later) == log_after(log_of(chain), later)

  if later.size > 0 { log_continues(chain, later[..later.size - 1]) }
}

pub fn Pool.submit(edit self, request: Request) {
  claim @pending.has(request) or @executed.has(request)
  claim identical(@executed, old @executed)

  if not @executed.has(request) { @pending.add(request) }
}

// Executes the requests of newly committed blocks. One that a liar has repeated is skipped.
//
// This visits every pending request, and a replica that's catching up has all that it missed
// pending. So give it a whole commit at once, and not a block at a time.
pub fn Pool.execute(edit self, committed: [Block]) {
  claim every request: Request {
    @executed.has(request)
      == ((old @executed).has(request) or any block in committed { block.requests.has(request) })
  }

  claim @executed.keys() == log_after((old @executed).keys(), committed)
  claim every request in @pending { (old @pending).has(request) }

  for at, block in committed {
    invariant @executed.keys() == log_after((old @executed).keys(), committed[..at])

    append(edit @executed, block.requests)
  }

  @pending.retain(request => not @executed.has(request))
}

fn append(edit log: Set<Request>, requests: [Request]) {
  claim log.keys() == appended((old log).keys(), requests)

  log.extend(requests)
}

// The requests that still need a place on this branch, oldest first.
pub fn Pool.waiting(self, branch: [Block]) -> List<Request> {
  claim every request: Request {
    result.has(request)
      == (@pending.has(request) and every block in branch { not block.requests.has(request) })
  }

  var carried = Set<Request>()
  for at, block in branch {
    invariant every request: Request {
      carried.has(request) == any i in 0..at { branch[i].requests.has(request) }
    }

    carried.extend(block.requests)
  }

  @pending.keys().filter(request => not carried.has(request))
}
