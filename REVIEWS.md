# Reviews

## 2027-01-08, at 6cf7496

One bug, which is about speed. I saw no wrong answer, lost request or panic.

### Bug: catching up after a long cut takes minutes

- **Input:** `tmp/main -r 10000 --requests 300 --cut D:1-9990`. That's the cut in test/run.sh, with more requests.
- **Right answer:** the picture in a few seconds. The same run takes 2.4 s with no cut, where D executes the same requests, and 2.3 s with `--cut D:1-10000`, where D never comes back. README.md lets a long stall be slow, but A, B and C commit throughout, and it gives no such limit for catching up.
- **What it did:** it took 233 s, and 45 s for half as many rounds. With the default requests, `-r 200000 --cut D:1-199990` took 109 s, against 2 s with no cut.

### For the owner to decide

Each of these is a gap that README.md or NOTES.md names.

1. **Should the picture say when a run has halted for good?** In `-n 7 -r 100 --two-faced 2 --stale 3 --without third`, nobody proposes after round 3, since everyone's highest certificate is on a branch that its own commit has ruled out. The 97 empty rounds have no label, the last line says that the chains agree, and the exit code is 0. That's the harm that the missing rule did, and it's easy to miss.
2. **Should blocks carry their leader's signature?** A replica stores any well-formed block that's supplied to it, even one that it didn't ask for and that the round's leader never proposed. It doesn't vote for it. I saw this in a scratch test, and no option can script it. README.md said that no forged block gets into a tree, so I've made it say what "forged" means.

### What I tried

- The 16 given cases and README.md's five pictures all match.
- 300,000 random scripts, with 1 to 10 replicas, mixed every kind of leader with withheld votes, cuts, loss, late messages, `--without` and `--restart`. A separate checker read each trace for double votes, votes against a lock, repeated or reordered requests, wrong prunes and recovery once the faults end. It also compared the trace with the tree's lines and marks, the counts, the restart's label, the verdict and the exit code.
- In 20,000 more, fewer than a third were faulty in every round that they led, most with a cut or a restart too. Commits always kept coming.
- By hand: restarts in the last round, before the first commit, before a silent leader and before a cut; one replica; all liars; and about 30 odd or malformed options.
- Large runs, of up to 200,000 rounds, 3,000 replicas or 500,000 requests a round. README.md's two stalls cost about what it says. I stopped its scattered branch after 40 s, and also `-n 1000 -r 340 --two-faced 1-333`.
- In a scratch test, a quorum's timeouts for the largest round number make a replica panic, as README.md allows. No option can send those.
