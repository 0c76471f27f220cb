// Runs chained HotStuff on a simulated network, and draws the tree of blocks.
import cli
import system
import ./chronicle { Chronicle }
import ./narration
import ./options { Options }
import ./picture
import ./simulation

// Exits with 1 if honest replicas' commits conflict, and with 2 for a mistake in the options.
fn main() -> u8 {
  options = cli.read<Options>("hotstuff") catch e { return cli.report(e) }
  arguments = Env.args()
  script = options.script(arguments.map(word => word[..])) catch mismatch {
    return cli.report(cli.invalid("hotstuff", system.unquoted_line(mismatch.message())))
  }

  var chronicle = Chronicle {}
  cluster = simulation.run(script, (at, observation) => {
    chronicle.record(observation)
    if options.trace and narration.line(at, observation) is some(line) { Console.print(line) }
  })

  Console.print(picture.draw(script, cluster, chronicle))
  if cluster.conflict() is none { 0 } else { 1 }
}
