// Whole runs keep the safety rules: no fork, no second vote, and no request lost or repeated.
import ./fixtures { attacks, script_for }
import ./outcome { check_under_any_rules, play }
import ./script { Script }
import ./storm { RestartPick, Storm, with_few_liars }

test "the rules hold in any storm, on any network, with or without a restart" (
  storm: Storm,
  restart: RestartPick,
) {
  stormy = with_few_liars(storm.script(16))
  for script in [stormy, restart.added_to(stormy, stormy.liars())] {
    play(script).check_rules(script)
  }
}

test "whatever is switched off, a storm breaks no other rule" (storm: Storm) {
  // With no loss, more blocks are certified for the weaker rules to commit.
  check_under_any_rules(Script { ..with_few_liars(storm.script(16)), loss: 0 })
}

test "whatever is switched off, a run goes on after an attack, and breaks no other rule" {
  check_under_any_rules(Script { ..script_for(each(attacks)), rounds: 20, seed: each(1..=5) })
}
