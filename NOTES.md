# Notes

## Rules that must always hold
These hold under any script, and across a restart. Only `--without` loosens any: `lock` lifts rule 3, `third` and `consecutive` change which blocks rule 4 asks for, and each gives up rules 1 and 6, which rest on those.

1. With fewer than a third of the replicas lying, honest replicas' committed chains never conflict.
2. A replica votes at most once in a round.
3. A replica leaves its locked branch only for a certificate that's newer than its lock.
4. A block is committed only when it, or a descendant, is the first of three certified blocks in consecutive rounds. A replica commits it as soon as it holds those certificates and their whole branch, in whatever order they came. A commit is never undone.
5. No request is lost or carried out twice. One on an abandoned branch goes back to waiting.
6. With fewer than a third of the replicas silent or lying, and a timely network, commits keep coming, and a replica that fell behind catches up. It executes the same requests in the same order as the others, once each.
7. A forged or malformed block, proposed or supplied, neither makes a replica panic nor keeps it from the genuine block.
8. The verdict and the exit code report a conflict exactly when two honest replicas' committed chains have forked, however many lie. One that's only behind isn't in conflict.
9. Every run ends without a crash.

## Other rules that a user would notice
These are the ones that neither SPEC.md nor README.md gives.

### Replicas
- A replica locks whether or not it goes on to vote, and votes only once it holds the block's ancestors.
- It counts votes only for blocks of later rounds than its highest certificate. It fetches only for that certificate and for its round's proposal.
- A replica that times out tells everyone its last vote, so that anyone can make the certificate. A round that fails leaves a gap in the round numbers, not a dummy block.
- So that liars can't leave some replicas behind, a replica times out early once a third or more have timed out in its round. If a certificate takes it into a round that another leads, it passes that on to everyone, unless the round's proposal has it.
- `--without` takes a rule from the liars' replicas too. Whatever is off, a replica refuses a branch that its own commit has ruled out.

### Silent and lying leaders
- A silent leader sends nothing while it's in its round, and isn't counted as a liar. One two-faced, stale or scripted round makes a replica a liar for the whole run, even if it never gets to propose.
- A two-faced leader shows its real block to the first half of the honest replicas, rounded down, and an empty one to the rest. If its real block extends a face of the leader before, and both faces were certified, it extends both.
- A stale leader proposes an empty block two certificates back.
- When a scripted leader would have proposed, it sends a block for each `--propose` of its round, once to each recipient. They're named b4', b4'' and so on, in the order given, and may arrive in any order. If any parent but b0 lacks a quorum of votes, it sends none, and its label names the first such parent. One that never gets to propose has no such label.
- Every liar votes for every two-faced, stale or scripted block, whoever it's sent to. One that's being silent when the block is made answers it later, by the honest rules.
- Withheld votes aren't sent even to a liar or in a stuck round, and a timeout gives b0 in place of one.

### Restarts
- A replica first finishes with the message that led to its vote, so the trace may show it lock or time out between the vote and "B restarts".
- Besides what README.md lists, it keeps its timer, and that it has proposed in its round. All else is as in a new replica, so it may ask again for a block that it had asked for, and may time out early in a round that it had timed out in.

### The network
- Clients send each request to every replica. A message takes 6 to 10 ms, or up to 300 ms if it's late. A round times out after 100 ms, with no backoff. The same options always give the same run.
- A cut's replicas still reach each other, and its rounds are those of the replica that's furthest ahead. A name that's repeated within a cut counts once.
- A stuck round lets even a silent leader's messages through until it ends, apart from its proposal.
- Once a replica passes the last round, timers stop and the messages in flight are delivered, so replicas can end at different commits. Nothing becomes stuck after that, and the last round's cuts, the loss and the lateness hold until the run ends.

### The picture
- A block is drawn committed if an honest replica has committed it, and abandoned if such a commit rules it out (in a conflict, if every side has ruled it out). It's drawn certified if a quorum has voted for it, even if the votes were withheld or never collected.
- "too soon" marks a committed block, other than b0, if neither it nor a descendant, even an abandoned one, is the first of three certified blocks in consecutive rounds, by the votes drawn. The trace has no line for that, for an ignored lock or for a missing certificate.
- "moved to" names a block that has the request and is drawn committed, or failing that certified, or failing that proposed. Among equals it names the last drawn. With no such block, the request is "waiting again".
- A block counts under fetched or pruned each time that happens to it, and a replica may fetch one that it has pruned, to see where a certificate leads. Losing a block in a restart doesn't count as pruning it.

### What's refused
- A script may have any number of liars, but is refused if it does any of these:
  - It names a round or a replica that the run lacks.
  - It gives a round two kinds of leader.
  - It has a parent that isn't from an earlier round, or isn't spelled as it would be drawn.
  - It withholds votes with no liar.
  - It has a cut that names every replica, even if there's only one. A separate cut for each is allowed.
  - It has a second restart, or restarts a liar or the only replica. A silent leader may restart.
- Replicas, rounds and requests have no upper limit. A run that doesn't fit in memory stops with exit code 102.
