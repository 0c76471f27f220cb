# Notes

## Open questions
None.

## Rules that must always hold
These hold under any script, and across a restart. Only `--without` loosens any: `lock` lifts rule 3, `third` and `consecutive` change which blocks rule 4 asks for, and each gives up rules 1 and 6, which rest on those.

1. With fewer than a third of the replicas lying, honest replicas' committed chains never conflict.
2. A replica votes at most once in a round.
3. A replica leaves its locked branch only for a certificate that's newer than its lock.
4. A block is committed only when it, or a descendant, is the first of three certified blocks in consecutive rounds. A replica commits it as soon as it holds those certificates and their whole branch, in whatever order they came. A commit is never undone.
5. No request is lost or carried out twice. One on an abandoned branch goes back to waiting.
6. With fewer than a third of the replicas silent or lying, and a timely network, commits keep coming, and a replica that fell behind catches up. It executes the same requests in the same order as the others, once each.
7. A forged or malformed block, proposed or supplied, neither makes a replica panic nor keeps it from the genuine block.
8. The verdict and the exit code report a conflict exactly when two honest replicas' committed chains have forked, however many lie. One that's only behind isn't in conflict.
9. Every run ends without a crash.

## Other rules that a user would notice
- A quorum is more than two thirds, so with three replicas or fewer it's all of them.
- A block's parent is the block that its certificate is for. A round that fails leaves a gap in the round numbers, not a dummy block.
- Votes go to the next leader. A replica that times out tells everyone its last vote, so that anyone can make the certificate.
- A branch's requests wait again as soon as a replica follows a newer certificate on another branch. Its blocks are pruned later, once a commit rules them out.
- A replica locks a certified block's parent, whether or not it goes on to vote. It votes only in its current round, and only once it holds the block's ancestors.
- A replica counts votes only for blocks of later rounds than its highest certificate. It fetches only for that certificate and for its round's proposal.
- Clients send each request to every replica, and a leader takes all that are waiting. A replica doesn't adopt a request that it has only seen in a block.
- If a replica's highest certificate is on a branch that its own commit has ruled out, which takes a third or more lying, a rule switched off or a restart, all of its pending requests wait. It proposes nothing until a newer certificate is on its own branch.
- A silent leader sends nothing while it's in its round, and isn't counted as a liar. One two-faced, stale or scripted round makes a replica a liar for the whole run, even if it never gets to propose.
- A two-faced leader shows its real block to the first half of the honest replicas, rounded down, and an empty one, such as b4', to the rest. If its real block extends a face of the leader before, and both faces were certified, it extends both.
- A stale leader proposes an empty block two certificates back. Every liar votes for every two-faced, stale or scripted block, whoever it's sent to. One that's being silent when the block is made answers it later, by the honest rules.
- When a scripted leader would have proposed, it sends an empty block for each `--propose` of its round, once to each replica named and to itself. They're named b4', b4'' and so on, in the order given, and may arrive in any order.
- It has a parent's certificate if that's b0, or if a quorum has voted for it by then. If it lacks any, it proposes nothing, and its label names the first. One that never gets to propose has no such label.
- The liars' votes for a withheld round's blocks go to nobody, not even to a liar or in a stuck round, and their timeouts give b0 in place of one. They still count in the drawing, and toward a lying leader's certificate for a parent.
- Without `lock`, locks move but never stop a vote, and a branch that a replica's own commit has ruled out is still refused. Without `third`, two certified blocks commit the first. Without `consecutive`, their rounds don't matter. Liars' replicas lose the rule too.
- "lock ignored by" names the honest voters whose locks would have refused a block. "too soon" marks a committed block, other than b0, if neither it nor a descendant, even an abandoned one, is the first of three certified blocks in consecutive rounds, by the votes drawn. The trace has no line for these, or for a missing certificate.
- A script may have a third or more lying, to show what breaks. It's refused if it gives a round two kinds of leader, names a round or a replica that the run lacks, has a parent that isn't from an earlier round or isn't spelled as it would be drawn, or withholds votes with no liar.
- `--restart` restarts one honest replica once, just after it votes for a block of that round. It first finishes with the message that led to the vote, so the trace may show it lock or time out between the vote and "B restarts". With no such vote there's no restart and no label.
- A restart keeps the committed chain, the executed and pending requests, the last vote, the lock, the round and its timer, and that the replica has proposed in that round, even under `--without`. All else is as in a new replica: its highest certificate is b0's, it may ask again for a block that it had asked for, and it may time out early in a round that it had timed out in. It fetches nothing until a certificate or a proposal calls for it.
- The blocks that a restart loses don't count under pruned. One that's fetched again counts under fetched, and under pruned if a commit then rules it out.
- A restart is refused if it's the second, is of a liar or of the only replica, or names a round or a replica that the run lacks. A silent leader may restart.
- A message takes 6 to 10 ms, or up to 300 ms if it's late. A round times out after 100 ms, with no backoff. The same options always give the same run.
- So that liars can't leave some replicas behind, a replica times out early once a third or more have timed out in its round. If a certificate takes it into a round that another leads, it passes that on to everyone, unless the round's proposal has it.
- A cut's rounds are those of the replica that's furthest ahead.
- A cut's replicas still reach each other, so one that names every replica is refused, even if there's only one. A separate cut for each is allowed. A name that's repeated within a cut counts once.
- A round that lasts a second is marked as stuck. Every message then gets through until it ends, apart from a silent leader's proposal, so every run ends.
- Once a replica passes the last round, timers stop and the messages in flight are delivered. So replicas can end at different commits. Nothing becomes stuck after that, and the last round's cuts, the loss and the lateness hold until the run ends.
- The drawing marks only honest replicas' locks and commits. It calls a block committed if one of them has committed it, abandoned if such a commit rules it out (in a conflict, if every side has ruled it out), and certified if a quorum has voted for it, even if nobody collected the votes.
- "moved to" names a block that has the request and is drawn committed, or failing that certified, or failing that proposed. Among equals it names the last drawn. With no such block, the request is "waiting again".
- A replica may fetch a block that it has pruned, to see where a certificate leads. It then counts again under fetched and pruned.
- Replicas, rounds and requests have no upper limit. A run that doesn't fit in memory stops with exit code 102.
