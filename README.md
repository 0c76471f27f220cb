# A Pipeline of Certificates

This program is a readable model of chained HotStuff, a protocol by which several machines agree on the order of their clients' requests even though some of them lie. It's for engineers who want to see how the protocol works, and why it needs each of its rules. You script which leaders misbehave, and the program runs the protocol on a simulated network and draws what happened.

## The protocol in brief

- A **replica** is one of the machines. They're named A, B, C and so on. A **liar** is a replica that may break the rules, and the rest are **honest**.
- A run is divided into **rounds**, and the replicas take turns to be a round's **leader**. If a round takes too long, they time out and move on.
- The leader proposes a **block**, which holds the requests that are waiting, and each replica votes for at most one block in a round. The votes go to the next leader. Requests are named r1, r2 and so on. Round 3's block is b3, and a liar's extra block for that round is b3'.
- A **quorum** is more than two thirds of the replicas, such as three of four.
- A **certificate** is a quorum's votes for one block, and a block with that many votes is **certified**. Each block carries a certificate for an earlier block, its parent, so the blocks form a tree that grows from b0. An honest leader extends its **highest** certificate, which is the one from the latest round.
- A replica's **lock** is the newest block that it has seen a certified child of. It votes for a block on another branch only if that block's certificate is newer than its lock.
- A replica **commits** a block when that block, its child and its grandchild are all certified, in consecutive rounds. That makes the block and its ancestors final, and the replica executes their requests.
- When a replica leaves a branch, that branch's requests wait for another block. Once a commit rules the branch out, it's **abandoned**, and the replica **prunes** its blocks. A replica that lacks a block **fetches** it from the others.

## Running it

Build the program, and then run it with the faults that you want. Here round 3's leader is two-faced, which means that it shows different blocks to different replicas, and round 6's leader is silent.

```
$ stet build
$ tmp/main --rounds 11 --two-faced 3 --silent 6
round  leader       tree    votes  requests
                    ■ b0
    1  A            ■ b1        4  r1
    2  B            ■ b2        4  r2
    3  C two-faced  ├─✕ b3      2  r3        r3 moved to b4
                    ■ b3'       3
    4  D            ■ b4        3  r3 r4
    5  A            ■ b5        4  r5
    6  B silent     │
    7  C            ■ b7        4  r6 r7
    8  D            ■ b8        4  r8        ◀ commit A B
    9  A            ■ b9        4  r9        ◀ commit D  ◁ lock A B
   10  B            ● b10       4  r10       ◁ lock D
   11  C            ● b11       4  r11

■ committed   ● certified   ○ proposed   ✕ abandoned

replica   lock  commit  round  executed  waiting  fetched  pruned
A         b9    b8         11         8        1        1       1
B         b9    b8         11         8        1        0       0
C (liar)  b9    b8         11         8        1        0       1
D         b10   b9         12         9        0        0       0

1 of 4 lied, which is fewer than a third. A quorum is 3.
The honest replicas' committed chains agree.
```

The first table is the tree, and marks where each honest replica's lock and last commit ended up. The second gives each replica's final state, with how many requests it has executed or still has waiting, and how many blocks it fetched and pruned. The last line is the verdict.

In this run, C showed b3 to one replica and b3' to the others. b3' was certified, so A fetched it and pruned b3, and the request r3 went back to waiting until b4 took it. D is a step ahead, because the last votes went to it as the next leader.

Here are some more runs to try. By default there are four replicas and twelve rounds, with one request for each round.

| Options | What you'll see |
|-|-|
| `--two-faced D` | D lies in every round that it leads, and the next leader picks up the requests that it dropped. |
| `--silent 3 --silent 6 --silent 9 --silent 12` | Blocks are certified, but never three in a row, so nothing commits. |
| `--stale 8` | A leader extends an old certificate, and the locks refuse it. |
| `--cut D:2-7` | D is cut off for six rounds, and then fetches what it missed. |
| `--rounds 20 --loss 15 --late 25 --seed 1` | A bad network makes forks with no liar at all. |
| `--replicas 6 --rounds 4 --two-faced 1-4` | Too many lie, and two honest replicas commit different chains. |
| `--rounds 3 --silent 2 --trace` | Each message, timeout and lock, as it happens. |

`--help` lists the options. The exit code is 0 if the honest replicas agree, 1 for a conflict and 2 for a wrong option.

## Restarting a replica

`--restart B:5` restarts B just after it votes for a block of round 5. If it casts no such vote, nothing happens. A run can have one restart, of an honest replica that isn't the only one. In this example and the later ones, … stands for lines that are left out.

```
$ tmp/main -r 8 --restart B:5
round  leader          tree  votes  requests
                       ■ b0
    1  A               ■ b1      4  r1
    2  B               ■ b2      4  r2
    3  C               ■ b3      4  r3
    4  D               ■ b4      4  r4
    5  A (B restarts)  ■ b5      4  r5        ◀ commit B C D
    6  B               ■ b6      4  r6        ◀ commit A  ◁ lock B C D
    7  C               ● b7      4  r7        ◁ lock A
    8  D               ● b8      4  r8

■ committed   ● certified   ○ proposed   ✕ abandoned

replica  lock  commit  round  executed  waiting  fetched  pruned
A        b7    b6          9         6        0        0       0
B        b6    b5          8         5        1        3       0
C        b6    b5          8         5        1        0       0
D        b6    b5          8         5        1        0       0
…
```

B had committed b2, so it lost b3, b4 and b5, with its certificates and any proposals, votes and timeouts that it held. The votes for b5 then reached it as the next leader, so it made that certificate, fetched the three blocks and proposed b6. Add `--trace` to watch.

A replica comes back in the same round, with its committed chain and its pending requests. It also keeps its last vote and its lock, as a real one must write them to disk before it sends a vote. Otherwise it could vote twice in a round, or help to overturn a block that another replica has committed.

## Why each rule is there

Three options script an attack, and take away the rule that stops it. Each can be repeated.

| Option | What it does |
|-|-|
| `--propose 4:b2:B,C` | Round 4's leader lies, and sends B, C and itself an empty block on b2. Without `:B,C` it goes to everyone. If no quorum has voted for b2 by then, the leader proposes nothing. Quote a parent such as `b4'` for the shell. |
| `--withhold 4-6` | The liars vote for those rounds' blocks but tell nobody. A lying leader can still put those votes in a certificate. |
| `--without lock` | Locks still move, but never stop a vote. |
| `--without third` | Two certified blocks, parent and child, commit the first. |
| `--without consecutive` | The blocks that make a commit may be from any rounds. |

The picture says "lock ignored by" where honest voters' locks would have refused a block, and "too soon" where the full commit rule wouldn't have committed one. Each attack below has just one liar in four. Leave out `--without` to see it fail.

### The lock

```
$ tmp/main -r 7 --withhold 3 --cut D:4-7 --propose 5:b0 --without lock
round  leader                  tree    votes  requests
                               ■ b0
    1  A                       ├─■ b1      4  r1        ◀ commit D
    2  B                       │ ● b2      4  r2        ◁ lock D
    3  C (liars withhold)      │ ● b3      4  r3
    4  D (D cut off)           │ ○ b4      1  r4
    5  A scripted (D cut off)  ■ b5'       3            ◀ commit B C  lock ignored by B C
    6  B (D cut off)           ● b6        3  r1..r6    ◁ lock B C
    7  C (D cut off)           ● b7        3  r7
…
Rules switched off: lock.
CONFLICT: B and D have committed different chains.
```

D collects the certificate for b3, commits b1 and is cut off. A withholds its vote, so B and C can't make that certificate for themselves. A then starts again from b0, and they follow it.

With the full rules, B and C locked b1 when they voted for b3, so they refuse b5'. Whenever anyone commits a block, a quorum has cast the vote that locks it, and every other quorum has an honest member of that one.

### The third certificate

```
$ tmp/main -r 5 --withhold 2 --cut C:3-5 --propose 4:b0 --without third
round  leader                  tree    votes  requests
                               ■ b0                     ◀ commit A  ◁ lock A
    1  A                       ├─■ b1      4  r1        ◀ commit C  ◁ lock C  too soon
    2  B (liars withhold)      │ ● b2      4  r2
    3  C (C cut off)           │ ○ b3      1  r3
    4  D scripted (C cut off)  ■ b4'       3            ◀ commit B  ◁ lock B  too soon
    5  A (C cut off)           ● b5        3  r1..r5
…
Rules switched off: third.
CONFLICT: B and C have committed different chains.
```

C collects the certificate for b2, commits b1 and is cut off. A and B never saw that certificate, so they're still locked on b0, and nothing keeps them from voting for b4'.

With the full rules, the second certificate only locks b1, and C has promised nothing. The third shows that a quorum has seen the second and locked b1 too, so only then is b1 committed.

### Consecutive rounds

```
$ tmp/main -r 9 --propose 4:b2:B,C --withhold 4-6 --cut C:7-9 --propose "8:b4'" --without consecutive
round  leader                       tree     votes  requests
                                    ■ b0
    1  A                            ■ b1         4  r1
    2  B                            ■ b2         4  r2        ◀ commit A  too soon
    3  C                            ├─■ b3       4  r3        ◀ commit C  too soon
    4  D scripted (liars withhold)  ■ │ b4'      3            ◀ commit B  ◁ lock A  too soon
    5  A (liars withhold)           │ ● b5       4  r4 r5     ◁ lock C
    6  B (liars withhold)           │ ● b6       4  r6
    7  C (C cut off)                │ ○ b7       1  r7
    8  D scripted (C cut off)       ● b8'        3            ◁ lock B
    9  A (C cut off)                ● b9         3  r3..r9
…
Rules switched off: consecutive.
CONFLICT: B and C have committed different chains.
```

B and C vote for b4', and D withholds the vote that certifies it. The others build b5 and b6 on b3, so C commits b3, and is cut off. A and B are locked on b3, but D now shows its certificate for b4', which is newer and so opens their locks.

With the full rules, b3, b5 and b6 commit nothing, since round 4 may hide such a certificate. Three consecutive rounds leave no gap for one, as no round can certify two blocks.

### A stall with no conflict

Taking a rule away can also halt a run while the chains still agree. Nothing is proposed after round 4 of this one.

```
$ tmp/main -n 7 -r 100 --two-faced 2 --stale 3 --without third
…
Rules switched off: third.
Stalled on a ruled-out branch: A D E F G.
The honest replicas' committed chains agree.
```

The "Stalled" line names each honest replica whose highest certificate, when the run ends, is for a block that's neither in its committed chain nor a descendant of its last commit. That takes a rule switched off, a third or more lying, or a restart. A leader has to extend its highest certificate, and its own commit has ruled that branch out, so it proposes nothing until it has a newer certificate on its own branch. The line goes by the tree as drawn, whichever blocks the replica holds, so one that's only behind isn't named. It can come with either verdict, and changes neither that nor the exit code. A run can also stall for reasons that it doesn't report, such as too many silent leaders.

## What's proved

`stet prove` proves the statements below. They hold of the code that runs, for any number of replicas, whatever messages arrive in whatever order, whatever the liars sign, and whichever replicas restart, however often. They assume ideal cryptography, and that a restart falls between two events and damages nothing that's kept.

They hold whatever is switched off, except where they name the rules that they need. The parsed options keep every rule that `--without` doesn't name, and a run's rules never change.

**Agreement**
- With **the full rules** and fewer than a third lying, honest replicas' committed chains never conflict: one always begins the other. So do their lists of executed requests.
- However many lie, the comparison behind the verdict finds a conflict exactly when two honest replicas' chains have forked, at any height, and it names two that have.

**Votes and commits**
- An honest replica never signs two blocks of one round.
- It votes only in its current round, and its lock only moves forward. With **`lock`**, it votes only for a child of its locked block or a block whose certificate is newer than its lock.
- Its committed chain is made of certified blocks, and it never undoes a commit. With **`third` and `consecutive`**, the chain ends at b0 or at the first of three certified blocks in consecutive rounds. Without `third` that's two blocks, and without `consecutive` any rounds.

**Requests**
- A replica's list of executed requests is exactly those in its committed blocks, once each and in their order.
- A client's request stays pending until it's executed, and nothing else makes a request pending.
- Requests on abandoned branches go back to waiting. An honest replica follows the branch of its highest certificate, and every pending request that isn't on that branch waits.
- Once it holds that whole branch, no request on it waits. But if the blocks that it holds show that its own commit rules the branch out, every pending request waits.
- An honest leader's proposal extends its highest certificate, and has exactly the pending requests that aren't on that branch.

**Restarts**
- A restart leaves a replica's committed chain, executed and pending requests, last vote, lock and round as they were, and signs and sends nothing. So it undoes no commit, and no request is carried out again.
- The replica loses its uncommitted blocks, the proposals that it had yet to answer and the certificates that it had yet to act on. Its highest certificate goes back to b0's.

**Bad messages**
- A replica never keeps a forged or malformed block, in its tree or as a proposal to answer. That means one whose contents don't match its id, or whose certificate is false or isn't for an earlier round. Blocks aren't signed, so a tree can hold a well-formed one that the round's leader never proposed.
- A false certificate never becomes a replica's highest.
- No event makes a replica panic, unless the round numbers or one round's block ids run out, or a message's sender isn't one of the replicas. This doesn't cover running out of memory.

## What's only tested

`stet test --scripts` runs the tests. Nothing in this section is proved.

**Progress.** The proofs don't say that anything is ever proposed, voted for or committed, that leaders take turns, or that a run ends. Tests with generated scripts check that, under the full rules, commits keep coming with fewer than a third faulty, that everyone catches up once faults end, and that no request is committed twice. They try the scripted liars, one that sends junk ahead of every proposal, and liars who choose which replicas hear their proposals, certificates and timeouts, and when. That isn't every way to lie.

**The rest of a replica's behavior.**
- It notices each newer certificate in a message, fetches the blocks that it lacks and prunes the right ones.
- It locks and commits as soon as it holds the certificates and their branch.
- It proposes requests in the order that they came.
- After a forged or malformed block, it still votes for the genuine one.
- Under `--without lock`, it does vote against its lock.
- After a restart, it has lost the votes and timeouts that it had collected, doesn't propose again in its round, and recovers.

**Attacks and restarts.** The three attacks are tested with and without their rules. They and the generated scripts also run with every combination of rules switched off, to check that each run ends and breaks no other rule. Generated scripts run with a restart too, to check that it comes only after the scripted vote, breaks no rule and doesn't stop the commits. No restart lets one of the three attacks through the full rules.

**What the program reports.** The proofs are about the replicas themselves, so only tests check that the trace, the picture, the last line and the exit code report them truly. "Too soon", "moved to" and the list of stalled replicas are compared with slow models.

**The simulation.** The network, the options, and the scripted liars with their withheld votes are tested. Code outside a replica isn't proved never to panic. A round that lasts a second of simulated time is called stuck, and the network then lets every message through. That it ends within another second is checked on every run.

**Speed.** The time to catch up is compared with that of the same run with no cut, in eight large runs.

## What large runs cost

Catching up after a cut costs time in proportion to what was missed, so `-r 200000 --cut D:1-199990` takes about 2 s, as it does with no cut.

A long stall costs time and memory in proportion to the square of its length, since a replica reads its whole uncommitted branch in each round, and each proposal has every waiting request. `-n 3 --silent C -r 8000` takes 5 s, and `--silent 1-20000 -r 20005` takes 1.5 GB. A replica on the losing side of a conflict is stalled for the rest of the run. If liars who make a quorum by themselves scatter a hidden branch among them, fetching it costs the cube of its length, which is most of a minute for 1,600 blocks.

## Reading the model

Each file begins by saying what it's for. They're best read in this order.

| In src/ | What it has |
|-|-|
| replica.stet | What a replica does with each event. Start here, with block.stet and message.stet beside it. |
| voter.stet, ledger.stet | The voting rules and the commit rule, which safety rests on. |
| tree.stet, pool.stet, tally.stet, pacemaker.stet | Pruning, waiting requests, making certificates, and changing rounds. |
| committee.stet, rules.stet, notary.stet | Quorums and leaders, which rules are in force, and ideal hashes and signatures. |
| cluster.stet, agreement.stet | All the replicas together, the verdict, and the proof that they agree. |
| replica_proofs.stet | The terms that a replica's claims use, and the proof that abandoned requests wait. |
| script.stet, simulation.stet, adversary.stet | The faults, the network with its silent leaders, and the scripted liars. |
| chronicle.stet, findings.stet | What happened in a run, and what became of each block, request and replica. |
| main.stet, options.stet, picture.stet, narration.stet | The command line, the picture and the trace. |

The tests of x.stet are in x.tests. Those that span the whole protocol are filed by subject.

| In src/ | What it has |
|-|-|
| safety.tests, progress.tests | Whole runs keep the rules, and keep committing. |
| silence.tests, restart.tests, attacks.tests | Silent leaders, restarts and the three attacks. |
| heckle.tests, conspiracy.tests | Liars who do what no option can script. |
| fixtures.tests, storm.tests, outcome.tests | The shared helpers, which make fixed scripts, generate others and check a run. |
