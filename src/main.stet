// Runs chained HotStuff on a simulated network, and draws the tree of blocks.
import io
import ./chronicle { Chronicle }
import ./committee { Committee }
import ./picture
import ./script { Script }
import ./simulation

fn main() {
  script = Script { committee: Committee { size: 4 }, rounds: 12 }
  var chronicle = Chronicle {}
  cluster = simulation.run(script, (_, observation) => chronicle.record(observation))
  io.write_stdout(picture.draw(script, cluster, chronicle))
}
