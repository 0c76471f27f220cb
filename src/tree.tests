import ./block { genesis }
import ./fixtures { extend, four, grow }
import ./notary { Notary }

test "a branch is missing its newest absent ancestor, until all of them arrive" {
  var notary = Notary(four), tree = Tree()
  branch = grow(edit notary, [1, 2, 3])
  for block in reverse branch {
    expect tree.ancestry(branch[2].id) == :missing(block.id)
    expect tree.add(block) and not tree.add(block)
  }

  expect tree.ancestry(branch[2].id) == :rooted(branch)
}

test "pruning keeps a block whose ancestors may yet arrive" {
  var notary = Notary(four), tree = Tree()
  branch = grow(edit notary, [1, 2, 3])
  expect tree.add(branch[0]) and tree.add(branch[2])
  expect tree.prune(branch[..1]) == []
  expect tree.ancestry(branch[2].id) == :missing(branch[1].id)
  expect tree.ancestry(genesis_id) == :abandoned
  expect tree.ancestry(BlockId { round: 1, face: 1 }) == :abandoned
  expect not tree.add(branch[0])
}

test "a commit keeps its descendants and prunes every other branch" (parents: List<u8>, pick: u8) {
  var notary = Notary(four), tree = Tree()
  var paths: List<List<Block>> = [[genesis]]  // The path from genesis to each round's block.
  for parent in parents {
    var path = copy paths[Int(parent) % paths.size]
    child = extend(edit notary, path[path.size - 1], paths.size)
    expect tree.add(child)
    path.push(child)
    paths.push(path)
  }

  committed = paths[Int(pick) % paths.size]
  pruned = tree.prune(committed[1..])
  for path in paths {
    top = path[path.size - 1]
    is_above = path.size > committed.size and path[..committed.size] == committed
    expect (tree.get(top.id) is not none) == is_above
    expect pruned.has(top) == (not is_above and not committed.has(top))
  }
}
