# Notes

## Open questions
- **May a block's parent differ from the block that its certificate is for?** The spec only says "an earlier block". Here they're the same block, as in DiemBFT, and a round that fails leaves a gap in the round numbers, not a dummy block.
- **Who collects the votes when the next leader is silent?** If only that leader did, one silent replica in four would stop every commit, since three rounds in a row would never be certified. Here a replica that times out tells everyone its last vote, so that anyone can make the certificate.
- **When is a branch abandoned?** Here its requests wait again as soon as a replica follows a newer certificate on another branch. Its blocks are pruned later, once a commit rules them out.

## Rules that must always hold
1. With fewer than a third of the replicas lying, honest replicas' committed chains never conflict.
2. A replica votes at most once in a round.
3. A replica leaves its locked branch only for a certificate that's newer than its lock.
4. A block is committed only when it, or a descendant, is the first of three certified blocks in consecutive rounds. A commit is never undone.
5. No request is lost or carried out twice. One on an abandoned branch goes back to waiting.
6. With fewer than a third of the replicas silent or lying, and a timely network, commits keep coming, and a replica that fell behind catches up.
