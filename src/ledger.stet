// The commit rule, and the chain of blocks that one replica has committed.
import ./block { Block, BlockId, Certificate, genesis, genesis_id }
import ./notary { Notary }

pub type Ledger { pub readonly blocks: List<Block> }
  // The blocks are one chain from genesis.
  claim @blocks.size > 0 and @blocks[0].id == genesis_id
  claim every i in 1..@blocks.size { @blocks[i].parent() == @blocks[i - 1].id }
  // A commit is never undone.
  claim every method { (old @blocks).is_prefix_of(@blocks) }

// What was offered isn't a certified branch that grows from the ledger's tip.
pub type BadEvidence {}

pub fn Ledger.new() -> Ledger { Ledger { blocks: [genesis] } }

pub fn Ledger.tip(self) -> BlockId { @blocks[@blocks.size - 1].id }

pub fn Ledger.get(self, id: BlockId) -> read Block? {
  found = try @blocks.get(@blocks.partition_point(block => block.round() < id.round))
  if found.id == id { found } else { none }
}

// Commits as much of a branch as is decided, and returns how many blocks that is. The certificate
// is for the branch's last block, and each block has the one for the block before it.
pub fn Ledger.commit(edit self, branch: [Block], certificate: Certificate, notary: Notary) -> Size
    fails BadEvidence {
  claim if succeeds {
    result == decided_count(branch) and @blocks == old @blocks + branch[..result]
  }

  claim if fails { @blocks == old @blocks }

  if not is_certified_branch(@tip(), branch, certificate, notary) { fail BadEvidence {} }
  count = decided_count(branch)
  @blocks.extend(branch[..count])
  count
}

fn is_certified_branch(root: BlockId, branch: [Block], top: Certificate, notary: Notary) -> Bool {
  is_linked = every i, block in branch {
    block.parent() == if i == 0 { root } else { branch[i - 1].id }
  }

  is_linked
    and branch.all(block => notary.is_well_formed(block))
    and top.block == (branch.last()?.id else root)
    and notary.verifies(top)
}

spec fn begins_three_chain(branch: [Block], at: Int) -> Bool {
  0 <= at < branch.size - 2
    and branch[at + 1].round() == branch[at].round() + 1
    and branch[at + 2].round() == branch[at].round() + 2
}

// How many blocks at the start of a certified branch are decided.
fn decided_count(branch: [Block]) -> Size {
  // They end at the last block that's the first of three in consecutive rounds.
  claim result == 0 or begins_three_chain(branch, result - 1)
  claim every at in result..branch.size { not begins_three_chain(branch, at) }

  for top in reverse 2..branch.size {
    if is_next(branch[top - 2], branch[top - 1]) and is_next(branch[top - 1], branch[top]) {
      return top - 1
    }
  }

  0
}

fn is_next(parent: Block, child: Block) -> Bool { child.round() == parent.round() + 1 }
