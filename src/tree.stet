// The blocks that a replica holds above its last commit.
import ./block { Block, BlockId, base_of, genesis_id, is_path }

// A block may arrive before its ancestors, so not every block is joined to the root yet.
pub type Tree { pub readonly root: BlockId, blocks: Map<BlockId, Block> = Map() }
  claim every id, block in @blocks { block.id == id and block.parent().round < id.round }
  claim every id, _ in @blocks { id.round > @root.round }

pub type Ancestry =
  | rooted(List<Block>)  // The whole branch above the root, oldest first.
  | missing(BlockId)     // The newest block that has yet to arrive.
  | abandoned            // The branch doesn't pass through the root, so it can never commit.

pub fn Tree.new(root: BlockId = genesis_id) -> Tree { Tree { root } }

pub fn Tree.get(self, id: BlockId) -> read Block? { @blocks.get(id) }

pub spec fn Tree.has_path(self, branch: [Block], top: BlockId) -> Bool {
  is_path(branch, top) and every block in branch { @get(block.id) == block }
}

// Returns false if the block is here already, or is too old to matter.
pub fn Tree.add(edit self, block: Block) -> Bool {
  require block.parent().round < block.round()
  claim result == (block.round() > @root.round and (old self).get(block.id) is none)
  claim every id: BlockId {
    if result and id == block.id { @get(id) == block } else { @get(id) == (old self).get(id) }
  }

  if block.round() <= @root.round or @blocks.has(block.id) { return false }
  @blocks[block.id] = block
  true
}

// The block `top` and its ancestors, as far down as they're here, oldest first.
pub fn Tree.branch(self, top: BlockId) -> List<Block> {
  claim @has_path(result, top) and @get(base_of(result, top)) is none

  var branch = List<Block>(), next = top
  while @blocks.get(next) is some(block) {
    invariant every found in branch { @get(found.id) == found }
    invariant every i in 1..branch.size { branch[i - 1].parent() == branch[i].id }
    invariant if branch.size == 0 {
      next == top
    } else {
      branch[0].id == top and next == branch[branch.size - 1].parent()
    }

    branch.push(block)
    next = block.parent()
  }

  branch.reverse()
  branch
}

pub fn Tree.ancestry(self, top: BlockId) -> Ancestry {
  spec oldest = base_of(@branch(top), top)
  claim match result {
    :rooted(path) => @has_path(path, top) and base_of(path, top) == @root
    :missing(id) => id == oldest and id.round > @root.round
    :abandoned => oldest != @root and oldest.round <= @root.round
  }

  branch = @branch(top)
  base = branch.first()?.parent() else top
  if base == @root { return :rooted(branch) }
  if base.round > @root.round { :missing(base) } else { :abandoned }
}

// Moves the root up through newly committed blocks. Removes and returns the blocks that this rules
// out, oldest first.
pub fn Tree.prune(edit self, committed: [Block]) -> List<Block> {
  claim @root == (committed.last()?.id else old @root)
  claim every id: BlockId { @get(id) is none or @get(id) == (old self).get(id) }

  for at, block in committed {
    invariant @root == (committed[..at].last()?.id else old @root)
    invariant every id, kept in @blocks { (old @blocks).get(id) == kept }

    _ = @blocks.swap_remove(block.id)
    @root = block.id
  }

  var pruned = Map<BlockId, Block>()
  oldest_first = @blocks.keys().sorted_by(key => key.round)
  for at, id in oldest_first {
    invariant every i in 0..at {
      oldest_first[i].round > @root.round or pruned.has(oldest_first[i])
    }

    parent = @blocks[id].parent()
    if pruned.has(parent) or (parent != @root and parent.round <= @root.round) {
      pruned[id] = @blocks[id]
    }
  }

  @blocks.retain((id, _) => not pruned.has(id))
  pruned.values()
}
