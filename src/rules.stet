// The rules that a run may switch off, to show what each is there for.

pub type Rule =
  | lock         // A lock refuses a block on another branch, unless its certificate is newer.
  | third        // A commit takes a chain of three certified blocks, and not just two.
  | consecutive  // Those blocks are from consecutive rounds.

// Which of them are in force.
pub data Rules { lock: Bool = true, third: Bool = true, consecutive: Bool = true }

pub fn Rules.without(dropped: [Rule]) -> Rules {
  claim every rule: Rule { result.has(rule) == not dropped.has(rule) }
  claim if dropped.is_empty() { result.are_full() }

  Rules {
    lock: not dropped.has(:lock),
    third: not dropped.has(:third),
    consecutive: not dropped.has(:consecutive),
  }
}

pub fn Rules.has(self, rule: Rule) -> Bool {
  match rule {
    :lock => @lock
    :third => @third
    :consecutive => @consecutive
  }
}

pub spec fn Rules.are_full(self) -> Bool { @lock and @third and @consecutive }
