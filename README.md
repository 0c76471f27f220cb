# A Pipeline of Certificates

A readable model of chained HotStuff. Replicas A, B, C and so on lead in turn, on a simulated network. You script which leaders are silent or two-faced, and it draws the tree of blocks with its locks and commits.

```
$ stet build
$ tmp/main --rounds 11 --two-faced 3 --silent 6
round  leader       tree    votes  requests
                    ■ b0
    1  A            ■ b1        4  r1
    2  B            ■ b2        4  r2
    3  C two-faced  ├─✕ b3      2  r3        r3 moved to b4
                    ■ b3'       3
    4  D            ■ b4        3  r3 r4
    5  A            ■ b5        4  r5
    6  B silent     │
    7  C            ■ b7        4  r6 r7
    8  D            ■ b8        4  r8        ◀ commit A B
    9  A            ■ b9        4  r9        ◀ commit D  ◁ lock A B
   10  B            ● b10       4  r10       ◁ lock D
   11  C            ● b11       4  r11

■ committed   ● certified   ○ proposed   ✕ abandoned

replica   lock  commit  round  executed  waiting  fetched  pruned
A         b9    b8         11         8        1        1       1
B         b9    b8         11         8        1        0       0
C (liar)  b9    b8         11         8        1        0       1
D         b10   b9         12         9        0        0       0

1 of 4 lied, which is fewer than a third. A quorum is 3.
The honest replicas' committed chains agree.
```

C showed b3 to one replica and b3' to the others. b3' was certified, so A fetched it and pruned b3, and the request r3 went back to waiting until b4 took it. D is a step ahead, because the last votes went to it as the next leader.

| Options | What you'll see |
|-|-|
| `--two-faced D` | D lies in every round that it leads, and the next leader picks up the requests that it dropped. |
| `--silent 3 --silent 6 --silent 9 --silent 12` | Blocks are certified, but never three in a row, so nothing commits. |
| `--stale 8` | A leader extends an old certificate, and the locks refuse it. |
| `--cut D:2-7` | D is cut off for six rounds, and then fetches what it missed. |
| `--rounds 20 --loss 15 --late 25 --seed 1` | A bad network makes forks with no liar at all. |
| `--replicas 6 --rounds 4 --two-faced 1-4` | Too many lie, and two honest replicas commit different chains. |
| `--rounds 3 --silent 2 --trace` | Each message, timeout and lock, as it happens. |

`--help` lists the options. The exit code is 0 if the honest replicas agree, 1 for a conflict and 2 for a wrong option.

## Reading the model

| In src/ | What it has |
|-|-|
| replica.stet | What a replica does with each event. Start here, with block.stet and message.stet beside it. |
| voter.stet, ledger.stet | The voting rules and the commit rule, which safety rests on. |
| tree.stet, pool.stet, tally.stet, pacemaker.stet | Pruning, waiting requests, making certificates, and changing rounds. |
| committee.stet, notary.stet | Quorums and leaders, and ideal hashes and signatures. |
| cluster.stet, agreement.stet | All the replicas together, the verdict, and the proof that they agree. |
| replica_proofs.stet | The terms that a replica's claims use, and the proof that abandoned requests wait. |
| script.stet, simulation.stet, adversary.stet | The faults, the network and the scripted liars. |

## What's proved

These hold of the code that runs, for any number of replicas, whatever messages arrive in whatever order, and whatever the liars sign. They assume ideal cryptography, and replicas that never forget their state.

**Agreement**
- With fewer than a third lying, honest replicas' committed chains never conflict: one always begins the other. So do their lists of executed requests.
- However many lie, the comparison behind the verdict finds a conflict exactly when two honest replicas' chains have forked, at any height, and it names two that have. Turning that into the last line and the exit code is only tested.

**Votes and commits**
- An honest replica never signs two blocks of one round.
- It votes only in its current round, and only for a child of its locked block or a block whose certificate is newer than its lock. Its lock only moves forward.
- Its committed chain is made of certified blocks, and ends at genesis or at the first of three certified blocks in consecutive rounds. It never undoes a commit. That it locks and commits as soon as it holds the certificates and their branch is only tested.

**Requests**
- A replica has executed exactly the requests in its committed blocks, once each and in their order.
- A client's request stays pending until it's executed, and nothing else makes a request pending.
- At an honest replica, a pending request waits unless the block of its highest certificate, or a real ancestor of that block, has it. Once it holds that whole branch, no other request waits. If the blocks that it holds show that its last commit rules the branch out, every pending request waits. That it notices each newer certificate in a message is only tested.
- An honest leader's proposal extends its highest certificate, and has exactly the pending requests that aren't on that branch. Their order is only tested.

**Bad messages**
- A forged or malformed block, proposed or supplied, never gets into a replica's tree or among the proposals that it will answer, so it can't take the genuine block's place. Nor does a false certificate become its highest. That the genuine block then gets its vote is only tested.
- No event makes a replica panic, unless the round numbers or one round's block ids run out. That a message's sender is one of the replicas is checked on every call. This doesn't cover running out of memory.

## What's only tested

The proofs don't say that anything is ever proposed, voted for or committed, that leaders take turns, or that a run ends. Tests with generated scripts check that commits keep coming with fewer than a third faulty, that everyone catches up once faults end, and that no request is committed twice. They try the scripted liars, one that sends junk ahead of every proposal, and liars who choose which replicas hear their proposals, certificates and timeouts, and when. That isn't every way to lie.

Fetching, which blocks are pruned, the network, the scripted liars, the options and the drawing are tested too. Code outside a replica isn't proved never to panic. That a stuck round ends within another second is checked on every run.
