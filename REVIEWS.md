# Reviews

Both bugs below have since been fixed, and the owner has settled all four questions. README.md and NOTES.md say what holds now.

## 2027-01-08, at 6cf7496

One bug, which is about speed. I saw no wrong answer, lost request or panic.

### Bug: catching up after a long cut takes minutes

- **Input:** `tmp/main -r 10000 --requests 300 --cut D:1-9990`. That's the cut in test/run.sh, with more requests.
- **Right answer:** the picture in a few seconds. The same run takes 2.4 s with no cut, where D executes the same requests, and 2.3 s with `--cut D:1-10000`, where D never comes back. README.md lets a long stall be slow, but A, B and C commit throughout, and it gives no such limit for catching up.
- **What it did:** it took 233 s, and 45 s for half as many rounds. With the default requests, `-r 200000 --cut D:1-199990` took 109 s, against 2 s with no cut.

### For the owner to decide

Each of these is a gap that README.md or NOTES.md names.

1. **Should the picture say when a run has halted for good?** In `-n 7 -r 100 --two-faced 2 --stale 3 --without third`, nobody proposes after round 3, since everyone's highest certificate is on a branch that its own commit has ruled out. The 97 empty rounds have no label, the last line says that the chains agree, and the exit code is 0. That's the harm that the missing rule did, and it's easy to miss.
2. **Should blocks carry their leader's signature?** A replica stores any well-formed block that's supplied to it, even one that it didn't ask for and that the round's leader never proposed. It doesn't vote for it. I saw this in a scratch test, and no option can script it. README.md said that no forged block gets into a tree, so I've made it say what "forged" means.

### What I tried

- The 16 given cases and README.md's five pictures all match.
- 300,000 random scripts, with 1 to 10 replicas, mixed every kind of leader with withheld votes, cuts, loss, late messages, `--without` and `--restart`. A separate checker read each trace for double votes, votes against a lock, repeated or reordered requests, wrong prunes and recovery once the faults end. It also compared the trace with the tree's lines and marks, the counts, the restart's label, the verdict and the exit code.
- In 20,000 more, fewer than a third were faulty in every round that they led, most with a cut or a restart too. Commits always kept coming.
- By hand: restarts in the last round, before the first commit, before a silent leader and before a cut; one replica; all liars; and about 30 odd or malformed options.
- Large runs, of up to 200,000 rounds, 3,000 replicas or 500,000 requests a round. README.md's two stalls cost about what it says. I stopped its scattered branch after 40 s, and also `-n 1000 -r 340 --two-faced 1-333`.
- In a scratch test, a quorum's timeouts for the largest round number make a replica panic, as README.md allows. No option can send those.

## 2027-01-08, again, at ac76568

One small bug, in the trace. I saw no wrong verdict, lost request or panic. The code hasn't changed since the review above, so its bug and its two questions still stand.

### Bug: the trace calls a round stuck that the run doesn't have

- **Input:** `tmp/main -n 7 -r 3 --late 100 --loss 20 --cut E:1-3 --seed 484 --trace`.
- **Right answer:** no round is stuck. The run has three rounds, and none lasts a second. After them, NOTES.md has the timers stop and the messages in flight arrive, and nothing more.
- **What it did:** the trace ends with "round 4 is stuck, so every message gets through until it ends". The picture has no round 4 and no "(stuck)". It happened in 6 of 200,000 short runs with `--late 100` and a cut. It also happens with the script of the test "a run ends even if its last fetches take seconds", as round 542 of 541. I tried to get a message across the last round's cut after that line, and saw none cross.

### For the owner to decide

1. **Which block should "moved to" name, when several that aren't abandoned have the request?** In `-r 9 --late 75 --seed 6921 --stale A`, it says "r1 r2 r3 moved to b8". But b8 has one vote and was refused, while b6 took them first, is certified, and has every honest replica's lock. With `-r 100`, b6 is committed and the same rows say "moved to b6". No document gives the rule, and b8 does have the requests, so I didn't count it as a bug.
2. **Should a cut that names every replica be refused?** `--cut A,B,C,D:2-3` is labelled "(A B C D cut off)", but cuts nothing, since a group's members still reach each other. Someone who wanted a blackout sees four votes in each of those rounds.

### What I tried

- 60,000 random scripts, with 2 to 40 replicas, every kind of fault and `--without`:
  - Without `--restart`, each printed the same trace and picture as a build from before that option (a789d6b). About half had no attack options, and those also matched a build from before them (4e8dd3f).
  - Adding `--restart` changed nothing before "restarts" in the trace, and nothing at all if there was no such vote. `--trace` never changed the picture.
  - Each block that an honest replica voted for, or that anyone fetched, had been sent to it at least 6 ms earlier, and not across a cut unless the round was stuck.
  - Each "moved to" named a block that has the request and isn't abandoned, and each "waiting again" had no such block.
- About 50 large runs on bad networks: up to 100 in 100 lost or late, lasting even splits, a quarter of 100 replicas catching up at once, and a restart or a return at the end of a long stall. None took minutes. The slowest was `-n 3000 --silent 3`, at 29 s against 3 s with no silent leader.
- By hand: other spellings of a second `--restart`, the most negative seed, replica names at the edge of the numbers, bytes that aren't text, a committee too large for memory, and a full disk for the output. Each ran or stopped as it should. `--cut A,A:4` is labelled "(A A cut off)", which is harmless.
