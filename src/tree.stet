// The blocks that a replica holds above its last commit.
import ./block { Block, BlockId, genesis_id }

// A block may arrive before its ancestors, so not every block is joined to the root yet.
pub type Tree { pub readonly root: BlockId = genesis_id, blocks: Map<BlockId, Block> = Map() }

pub type Ancestry =
  | rooted(List<Block>)  // The whole branch above the root, oldest first.
  | missing(BlockId)     // The newest block that has yet to arrive.
  | abandoned            // The branch doesn't pass through the root, so it can never commit.

pub fn Tree.new() -> Tree { Tree {} }

pub fn Tree.get(self, id: BlockId) -> read Block? { @blocks.get(id) }

// Returns false if the block is here already, or is too old to matter.
pub fn Tree.add(edit self, block: Block) -> Bool {
  require block.parent().round < block.round()

  if block.round() <= @root.round or @blocks.has(block.id) { return false }
  @blocks[block.id] = block
  true
}

// The block `top` and its ancestors, as far down as they're here, oldest first.
pub fn Tree.branch(self, top: BlockId) -> List<Block> {
  var branch = List<Block>(), next = top
  while @blocks.get(next) is some(block) {
    branch.push(block)
    next = block.parent()
  }

  branch.reverse()
  branch
}

pub fn Tree.ancestry(self, top: BlockId) -> Ancestry {
  branch = @branch(top)
  base = branch.first()?.parent() else top
  if base == @root { return :rooted(branch) }
  if base.round > @root.round { :missing(base) } else { :abandoned }
}

// Moves the root up through newly committed blocks. Removes and returns the blocks that this rules
// out, oldest first.
pub fn Tree.prune(edit self, committed: [Block]) -> List<Block> {
  for block in committed {
    _ = @blocks.swap_remove(block.id)
    @root = block.id
  }

  var pruned = Map<BlockId, Block>()
  for id in @blocks.keys().sorted_by(key => key.round) {
    parent = @blocks[id].parent()
    if pruned.has(parent) or (parent != @root and parent.round <= @root.round) {
      pruned[id] = @blocks[id]
    }
  }

  @blocks.retain((id, _) => not pruned.has(id))
  pruned.values()
}
