// The commit rule, and the chain of blocks that one replica has committed.
import ./block { Block, BlockId, Certificate, base_of, genesis, genesis_id, is_path }
import ./notary { Notary }
import ./rules { Rules }

pub type Ledger { pub readonly blocks: List<Block> }
  // The blocks are one chain from genesis.
  claim @blocks.size > 0 and @blocks[0].id == genesis_id
  claim every i in 1..@blocks.size { @blocks[i].parent() == @blocks[i - 1].id }
  claim every i in 1..@blocks.size { @blocks[i].round() > @blocks[i - 1].round() }
  claim every block in @blocks { block.round() >= 0 }
  // A commit is never undone.
  claim every method { (old @blocks).is_prefix_of(@blocks) }

// What was offered isn't a certified branch that grows from the ledger's tip.
pub type BadEvidence {}

pub fn Ledger.new() -> Ledger { Ledger { blocks: [genesis] } }

pub fn Ledger.tip(self) -> BlockId { @blocks[@blocks.size - 1].id }

pub fn Ledger.get(self, id: BlockId) -> read Block? {
  claim if id == @tip() { result is not none }
  claim if result is some(block) { block.id == id and @blocks.has(block) }

  found = try @blocks.get(@blocks.partition_point(block => block.round() < id.round))
  if found.id == id { found } else { none }
}

// Commits as much of a branch as is decided, and returns how many blocks that is. The certificate
// is for the branch's last block, and each block has the one for the block before it.
pub fn Ledger.commit(edit self, branch: [Block], certificate: Certificate, notary: Notary) -> Size
    fails BadEvidence {
  claim succeeds == is_good_evidence(old @tip(), branch, certificate, notary)
  claim if succeeds {
    result == decided_count(branch, notary.committee.rules)
      and @blocks == old @blocks + branch[..result]
  }

  claim if fails { @blocks == old @blocks }
  claim if (old self).agrees_with(notary) { @agrees_with(notary) }

  if not is_certified_branch(@tip(), branch, certificate, notary) { fail BadEvidence {} }
  rules = notary.committee.rules
  count = decided_count(branch, rules)

  // This names the block whose certificate decides the new tip.
  prove if count > 0 {
    decides(branch[count + Int(rules.third)].id, branch[count - 1].id, notary)
  }

  @blocks.extend(branch[..count])
  count
}

// Valid blocks lead from the root up to the block of a valid certificate.
spec fn is_good_evidence(root: BlockId, branch: [Block], top: Certificate, notary: Notary) -> Bool {
  is_path(branch, top.block)
    and base_of(branch, top.block) == root
    and notary.is_valid_certificate(top)
    and every block in branch { notary.is_valid_block(block) }
}

fn is_certified_branch(root: BlockId, branch: [Block], top: Certificate, notary: Notary) -> Bool {
  claim result == is_good_evidence(root, branch, top, notary)
  claim if result {
    every block in branch { is_genuine_and_certified(block, notary) }
  }

  claim if result {
    every i in 1..branch.size { branch[i].parent() == branch[i - 1].id }
  }

  claim if result and branch.size > 0 { branch[0].parent() == root }

  is_linked = every i, block in branch {
    block.parent() == if i == 0 { root } else { branch[i - 1].id }
  }

  is_linked
    and branch.all(block => notary.is_well_formed(block))
    and top.block == (branch.last()?.id else root)
    and notary.verifies(top)
}

// The block is the first of three in consecutive rounds, or of as much of that as the rules ask.
spec fn begins_deciding_chain(branch: [Block], at: Int, rules: Rules) -> Bool {
  0 <= at < branch.size - (if rules.third { 2 } else { 1 })
    and if rules.consecutive {
      branch[at + 1].round() == branch[at].round() + 1
        and if rules.third { branch[at + 2].round() == branch[at].round() + 2 }
    }
}

// How many blocks at the start of a certified branch are decided.
fn decided_count(branch: [Block], rules: Rules) -> Size {
  // They end at the last block that begins a deciding chain.
  claim result == 0 or begins_deciding_chain(branch, result - 1, rules)
  claim every at in result..branch.size { not begins_deciding_chain(branch, at, rules) }

  links = if rules.third { 2 } else { 1 }
  for top in reverse links..branch.size {
    first = top - links
    is_consecutive =
      is_next(branch[first], branch[first + 1]) and is_next(branch[top - 1], branch[top])
    if is_consecutive or not rules.consecutive { return first + 1 }
  }

  0
}

fn is_next(parent: Block, child: Block) -> Bool { child.round() == parent.round() + 1 }

// `first` and `last` are the ends of three certified blocks in consecutive rounds, or of as much of
// that as the rules ask.
pub spec fn decides(last: BlockId, first: BlockId, notary: Notary) -> Bool {
  if not notary.committee.rules.third { return is_certified_link(first, last, notary) }
  second = notary.parent_of(last)
  is_certified_link(first, second, notary) and is_certified_link(second, last, notary)
}

spec fn is_certified_link(parent: BlockId, child: BlockId, notary: Notary) -> Bool {
  notary.knows(child)
    and notary.parent_of(child) == parent
    and notary.is_certified(parent)
    and notary.is_certified(child)
    and if notary.committee.rules.consecutive { child.round == parent.round + 1 }
}

spec fn is_genuine_and_certified(block: Block, notary: Notary) -> Bool {
  notary.block_of(block.id) == block and notary.is_certified(block.id)
}

// Every committed block is genuine and certified, and the last one has been decided.
pub spec fn Ledger.agrees_with(self, notary: Notary) -> Bool {
  (every block in @blocks { is_genuine_and_certified(block, notary) })
    and (@blocks.size == 1 or any last: BlockId { decides(last, @tip(), notary) })
}

// Nothing that's signed later takes away the grounds for a commit.
pub proof fn ledger_still_agrees(ledger: Ledger, earlier: Notary, later: Notary) {
  require later.grew_from(earlier)
  claim if ledger.agrees_with(earlier) { ledger.agrees_with(later) }
}
