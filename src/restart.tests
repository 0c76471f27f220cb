// Restarts in whole runs. replica.tests has what a restart keeps and loses, and the generated runs
// in safety.tests, progress.tests and conspiracy.tests are tried with one too.
import ./block { BlockId }
import ./fixtures { attacks, chain, four, script_for }
import ./outcome { check_under_any_rules, play }
import ./script { Restart, Script }

test "a replica that restarts between two faces votes for only the first" {
  line = "-r 5 --propose 4:b3:B --propose 4:b3:B --restart B:4 --seed {each(1..=5)}"
  outcome = play(script_for(line))
  expect outcome.seen.has(:acted(1, :report(:restarted(4))))
  expect [1, 2].count(face => outcome.cluster.notary.is_signed(1, BlockId { round: 4, face })) == 1
}

test "a restart costs no round, even if every quorum needs that replica" {
  script = script_for("-r 16 {each("-n 2", "-n 3", "--two-faced D --withhold 1-16")}")
  restart = Restart { replica: each(0..2), round: each(1..=12) }
  expect chain(play(Script { ..script, restart }).cluster, 0) == chain(play(script).cluster, 0)
}

test "no restart lets an attack through the full rules, or breaks another rule without them" {
  attack = Script { ..script_for(each(attacks)), rounds: 12 }
  honest = four.ids().filter(id => not attack.liars().has(id))
  restart = Restart { replica: honest[each(0..3)], round: each(1..=9) }
  check_under_any_rules(Script { ..attack, restart })
}
