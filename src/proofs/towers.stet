// The terms and lemmas behind the claim about towers higher up.
part of towers

spec fn TallTowers.joins(self, upper: Int, lower: Int) -> Bool {
  @sets.smallest_in_set(upper) == @sets.smallest_in_set(lower)
    and any first in @firsts { first == @sets.smallest_in_set(upper) }
}

// Each carton from `first` on is joined to those that it grips.
spec fn TallTowers.has_grips_of(self, stack: [Stacked], first: Size) -> Bool {
  every id in first..stack.size {
    every contact in stack[id].contacts {
      if contact.is_grip { @joins(id, contact.below) }
    }
  }
}

// Nothing is joined or counted but by grips from `level` upward.
spec fn TallTowers.has_only_grips_from(self, stack: [Stacked], level: Int) -> Bool {
  (every is_lifted: [Bool] {
    if comes_apart_from(stack, level, is_lifted) { never_mixes(@sets, is_lifted) }
  }) and every first in @firsts { has_grip_in(@sets, stack, level, first) }
}

spec fn has_grip_in(sets: UnionFind, stack: [Stacked], level: Int, first: Int) -> Bool {
  any upper in 0..stack.size, lower in 0..stack.size {
    grips_from(stack, level, upper, lower) and sets.smallest_in_set(upper) == first
  }
}

spec fn TallTowers.is_after_joining(self, before: TallTowers, upper: Int, lower: Int) -> Bool {
  (one, other) = (before.sets.smallest_in_set(upper), before.sets.smallest_in_set(lower))
  (every id: Int {
    first = before.sets.smallest_in_set(id)
    @sets.smallest_in_set(id)
      == if first == one or first == other { min(one, other) } else { first }
  })
    and every first: Size {
      @firsts.has(first)
        == (first == min(one, other) or (first != max(one, other) and before.firsts.has(first)))
    }
}

proof fn joins_by_grip(
  before: TallTowers,
  after: TallTowers,
  stack: [Stacked],
  level: Size,
  upper: Size,
  lower: Size,
) {
  require after.is_after_joining(before, upper, lower) and grips_from(stack, level, upper, lower)
  require before.has_only_grips_from(stack, level)

  claim after.has_only_grips_from(stack, level)

  prove every first in after.firsts { has_grip_in(after.sets, stack, level, first) }
}

proof fn counts_tall_towers(tall: TallTowers, stack: [Stacked], next: Size, level: Size) {
  require has_only_real_contacts(stack) and has_all_contacts(stack)
  require every id in 0..stack.size {
    if stack[id].level > level { id >= next }
  }

  require tall.has_only_grips_from(stack, level) and tall.has_grips_of(stack, next)

  claim every is_lifted: [Bool] {
    if comes_in_two_from(stack, level, is_lifted) { tall.firsts.size >= 2 }
  }

  claim if tall.firsts.size >= 2 {
    any is_lifted: [Bool] { comes_in_two_from(stack, level, is_lifted) }
  }

  if tall.firsts.size >= 2 {
    first = tall.firsts.keys()[0]
    is_first = range_list(0, stack.size).map(id => tall.sets.smallest_in_set(id) == first)
    prove tall.firsts.has(first) and tall.firsts.has(tall.firsts.keys()[1])
    prove comes_in_two_from(stack, level, is_first)
  }
}
