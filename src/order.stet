// What it means for a queue to keep its order. Only proofs use this.

// `after` is `before` with some of its names left out, and the rest in the same order.
pub spec fn is_kept(after: [Text], before: [Text]) -> Bool {
  if after.is_empty() { return true }
  if before.is_empty() { return false }
  (after[0] == before[0] and is_kept(after[1..], before[1..])) or is_kept(after, before[1..])
}

pub proof fn unchanged(after: [Text], before: [Text]) {
  about is_kept(after, before)
  claim if after == before { is_kept(after, before) }
}

pub proof fn one_leaves(after: [Text], before: [Text], at: Int) {
  require is_kept(after, before), 0 <= at < after.size
  claim is_kept(after.without(at), before)

  if after[0] == before[0] and is_kept(after[1..], before[1..]) {
    if at > 0 { one_leaves(after[1..], before[1..], at - 1) }
  } else {
    one_leaves(after, before[1..], at)
  }
}

// Nobody overtakes. Whoever is ahead of another now was ahead of them before.
pub proof fn nobody_overtakes(after: [Text], before: [Text], ahead: Int, behind: Int) {
  require is_kept(after, before), 0 <= ahead < behind < after.size
  claim any at in 0..before.size {
    before[at] == after[ahead] and before[at + 1..].has(after[behind])
  }

  if after[0] != before[0] or not is_kept(after[1..], before[1..]) {
    nobody_overtakes(after, before[1..], ahead, behind)
  } else if ahead > 0 {
    nobody_overtakes(after[1..], before[1..], ahead - 1, behind - 1)
  } else {
    nobody_is_added(after[1..], before[1..], behind - 1)
  }
}

proof fn nobody_is_added(after: [Text], before: [Text], at: Int) {
  require is_kept(after, before), 0 <= at < after.size
  claim before.has(after[at])
}
