// Runs chained HotStuff on a simulated network, and draws the tree of blocks.
import cli
import system
import ./chronicle { Chronicle }
import ./narration
import ./options { Options }
import ./picture
import ./simulation

// Exits with 1 if honest replicas' commits conflict, and with 2 for a mistake in the options.
fn main() -> u8 {
  options = cli.read<Options>("hotstuff") catch e { return cli.report(e) }

  // cli keeps just the last use of an option, and for a List its help would invite more.
  if Env.args().count(word => word.cut('=').0 == "--restart") > 1 {
    return refuse("--restart can be given only once")
  }

  script = options.script() catch mismatch { return refuse(mismatch.message()) }
  var chronicle = Chronicle {}
  cluster = simulation.run(script, (at, observation) => {
    chronicle.record(observation)
    if options.trace and narration.line(at, observation) is some(line) { Console.print(line) }
  })

  Console.print(picture.draw(script, cluster, chronicle))
  if cluster.conflict() is none { 0 } else { 1 }
}

fn refuse(reason: Str) -> u8 {
  cli.report(cli.invalid("hotstuff", system.unquoted_line(reason)))
}
