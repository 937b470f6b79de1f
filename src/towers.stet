// Finds the groups of cartons that no grip joins to one another.
part proofs/towers

import graph { UnionFind }
import ./support { Stacked, grips, has_all_contacts, has_only_real_contacts, rises }

// `of[id]` is that carton's tower. Towers are numbered from 0, in the order of their first cartons.
pub data Towers { count: Size, of: List<Size> }

// The layers from `level` upward have `count` towers that are two or more layers high.
pub data UpperTowers { level: Size, count: Size }

// Whether the cartons for which `is_lifted` is true could be parted from the rest, because no
// carton of either group grips one of the other.
pub spec fn comes_apart(stack: [Stacked], is_lifted: [Bool]) -> Bool {
  is_lifted.size == stack.size and every upper in 0..stack.size, lower in 0..stack.size {
    if grips(stack[upper], stack[lower]) { is_lifted[upper] == is_lifted[lower] }
  }
}

// The same, with at least one carton in each group.
pub spec fn comes_in_two(stack: [Stacked], is_lifted: [Bool]) -> Bool {
  comes_apart(stack, is_lifted) and is_lifted.has(true) and is_lifted.has(false)
}

// Whether the layers from `level` upward could be parted into two groups, with neither gripping the
// other, and with a tower of two or more layers in each.
pub spec fn comes_in_two_from(stack: [Stacked], level: Int, is_lifted: [Bool]) -> Bool {
  comes_apart_from(stack, level, is_lifted)
    and has_grip_from(stack, level, is_lifted, true)
    and has_grip_from(stack, level, is_lifted, false)
}

spec fn comes_apart_from(stack: [Stacked], level: Int, is_lifted: [Bool]) -> Bool {
  is_lifted.size == stack.size and every upper in 0..stack.size, lower in 0..stack.size {
    if grips_from(stack, level, upper, lower) { is_lifted[upper] == is_lifted[lower] }
  }
}

spec fn has_grip_from(stack: [Stacked], level: Int, is_lifted: [Bool], group: Bool) -> Bool {
  is_lifted.size == stack.size and any upper in 0..stack.size, lower in 0..stack.size {
    grips_from(stack, level, upper, lower) and is_lifted[upper] == group
  }
}

// Whether one carton grips the other, and neither is below `level`.
spec fn grips_from(stack: [Stacked], level: Int, upper: Int, lower: Int) -> Bool {
  0 <= upper < stack.size
    and 0 <= lower < stack.size
    and stack[lower].level >= level
    and grips(stack[upper], stack[lower])
}

pub fn find(stack: [Stacked]) -> Towers {
  proved require has_only_real_contacts(stack) and has_all_contacts(stack)

  claim result.of.size == stack.size and every tower in result.of { tower < result.count }

  // No tower is counted that has no carton.
  claim every tower in 0..result.count { result.of.has(tower) }

  // More than one tower is counted only if the stack really comes apart.
  claim if result.count > 1 {
    any is_lifted: [Bool] { comes_in_two(stack, is_lifted) }
  }

  // Cartons that can be parted are never said to be in one tower.
  claim every is_lifted: [Bool] {
    if comes_apart(stack, is_lifted) {
      every a in 0..stack.size, b in 0..stack.size {
        if is_lifted[a] != is_lifted[b] { result.of[a] != result.of[b] }
      }
    }
  }

  // A carton is always in the same tower as those that it grips.
  claim every upper in 0..stack.size, lower in 0..stack.size {
    if grips(stack[upper], stack[lower]) { result.of[upper] == result.of[lower] }
  }

  towers = numbered(first_cartons(stack))

  // The first tower can be lifted away from any others.
  spec is_first = towers.of.map(tower => tower == 0)
  prove if towers.count > 1 { comes_in_two(stack, is_first) }

  towers
}

// For each carton, the smallest id in its tower.
fn first_cartons(stack: [Stacked]) -> List<Size> {
  proved require has_only_real_contacts(stack)

  claim result.size == stack.size
  claim every is_lifted: [Bool] {
    if comes_apart(stack, is_lifted) { is_unmixed(result, is_lifted) }
  }

  claim every id in 0..stack.size {
    every contact in stack[id].contacts {
      if contact.is_grip { result[id] == result[contact.below] }
    }
  }

  var sets = UnionFind.new()
  for id, carton in stack {
    for at, contact in carton.contacts {
      invariant every is_lifted: [Bool] {
        if comes_apart(stack, is_lifted) { never_mixes(sets, is_lifted) }
      }

      invariant joins_contacts(sets, stack, id)
      invariant every done in carton.contacts[..at] {
        if done.is_grip { sets.smallest_in_set(id) == sets.smallest_in_set(done.below) }
      }

      if contact.is_grip { _ = sets.union(id, contact.below) }
    }
  }

  sets.labels(stack.size)
}

spec fn never_mixes(sets: UnionFind, is_lifted: [Bool]) -> Bool {
  every a in 0..is_lifted.size, b in 0..is_lifted.size {
    if sets.smallest_in_set(a) == sets.smallest_in_set(b) { is_lifted[a] == is_lifted[b] }
  }
}

// Each of the first `count` cartons is in the same set as those that it grips.
spec fn joins_contacts(sets: UnionFind, stack: [Stacked], count: Int) -> Bool {
  every id in 0..min(count, stack.size) {
    every contact in stack[id].contacts {
      if contact.is_grip {
        sets.smallest_in_set(id) == sets.smallest_in_set(contact.below)
      }
    }
  }
}

spec fn is_unmixed(labels: [Size], is_lifted: [Bool]) -> Bool {
  every a in 0..labels.size, b in 0..labels.size {
    if labels[a] == labels[b] { is_lifted.get(a) == is_lifted.get(b) }
  }
}

// Replaces labels by 0, 1, 2 and so on, in the order in which they first appear.
fn numbered(labels: [Size]) -> Towers {
  claim result.of.size == labels.size and every tower in result.of { tower < result.count }
  claim every tower in 0..result.count { result.of.has(tower) }
  claim every a in 0..labels.size, b in 0..labels.size {
    (result.of[a] == result.of[b]) == (labels[a] == labels[b])
  }

  var numbers = Map<Size, Size>(), of = List<Size>()
  for at, label in labels {
    invariant of.size == at and every id in 0..at { numbers.get(labels[id]) == of[id] }
    invariant every _, number in numbers { number < numbers.size }
    invariant every a, m in numbers {
      every b, n in numbers {
        if m == n { a == b }
      }
    }

    if not numbers.has(label) { numbers[label] = numbers.size }
    of.push(numbers.get(label) else panic("it was just numbered"))
  }

  Towers { count: numbers.size, of }
}

// Finds the lowest layer above the first from which the stack is two or more tall towers. It adds
// the layers from the top down, so that each grip is looked at once, however many layers there are.
pub fn find_upper(stack: [Stacked]) -> UpperTowers? {
  proved require has_only_real_contacts(stack) and has_all_contacts(stack) and rises(stack)

  claim is_lowest_parting(stack, 1, result)

  top = stack.last() else return none
  var tall = TallTowers { sets: UnionFind.new(), firsts: Set() }
  var next: Size = stack.size, lowest: UpperTowers? = none
  for level in reverse 1..max(top.level, 1) {
    invariant tall.has_only_grips_from(stack, level) and tall.has_grips_of(stack, next)

    // `lowest` is the answer for the layers that have been added so far.
    invariant is_lowest_parting(stack, level, lowest)

    while next > 0 and stack[next - 1].level > level {
      next -= 1
      tall.add_grips(stack, next, level)
    }

    proof counts_tall_towers(tall, stack, next, level)
    if tall.firsts.size >= 2 { lowest = UpperTowers { level, count: tall.firsts.size } }
  }

  lowest
}

// Whether `found` is the lowest level from `first` upward at which the stack comes in two, or is
// none and there's no such level.
pub spec fn is_lowest_parting(stack: [Stacked], first: Int, found: UpperTowers?) -> Bool {
  (every level: Size, is_lifted: [Bool] {
    if level >= first and comes_in_two_from(stack, level, is_lifted) {
      found is some(upper) and upper.level <= level
    }
  })
    and if found is some(upper) {
      upper.level >= first
        and upper.count >= 2
        and any is_lifted: [Bool] { comes_in_two_from(stack, upper.level, is_lifted) }
    }
}

// The cartons that some grips join. `firsts` has the smallest id of each group of two or more.
type TallTowers { sets: UnionFind, firsts: Set<Size> }

fn TallTowers.add_grips(edit self, stack: [Stacked], id: Size, level: Size) {
  proved require has_only_real_contacts(stack) and id < stack.size and stack[id].level > level
  proved require @has_only_grips_from(stack, level) and @has_grips_of(stack, id + 1)

  claim @has_only_grips_from(stack, level) and @has_grips_of(stack, id)

  for at, contact in stack[id].contacts {
    invariant @has_only_grips_from(stack, level) and @has_grips_of(stack, id + 1)
    invariant every done in stack[id].contacts[..at] {
      if done.is_grip { @joins(id, done.below) }
    }

    if not contact.is_grip { continue }
    spec before = self
    @join(id, contact.below)
    proof joins_by_grip(before, self, stack, level, id, contact.below)
  }
}

fn TallTowers.join(edit self, upper: Size, lower: Size) {
  claim @is_after_joining(old self, upper, lower)

  (one, other) = (@sets.find(upper), @sets.find(lower))
  _ = @sets.union(upper, lower)
  @firsts.swap_remove(max(one, other))
  @firsts.add(min(one, other))
}
