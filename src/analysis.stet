// Everything that the program works out about a plan. The screen and the sheets only show this.
part proofs/roles

import ./geometry { Axis, Offset }
import ./loads {
  add_up_but_for_rounding, denominator, is_true_load_rounded, max_cartons_proved, numerator,
}
import ./plan { Plan }
import ./splits { Split, cuts_through, is_split }
import ./support {
  Stacked, are_in_order, area_held, grips, has_all_contacts, has_only_real_contacts, is_from,
}
import ./tipping { is_lowest_tipping }
import ./towers { UpperTowers, comes_apart, comes_in_two, is_lowest_parting }

pub table Role | meaning: Str {
  tie          | "grips two or more cartons, each by over 10 mm both ways"
  held         | "is held by a tie somewhere above it"
  loose        | "stands in a column with no tie above it"
}

// What was found about one carton.
pub data Finding {
  role: Role,
  // It has less than the chosen share of its base supported.
  lacks_support: Bool,
  is_overloaded: Bool,
  carried_grams: Int,
  tower: Size,
}

// A mark is a ! for too little support, or a # for too much load. A carton may have both.
pub fn Finding.is_marked(self) -> Bool { @lacks_support or @is_overloaded }

pub fn Finding.marks(self) -> Str {
  claim result.has('!') == @lacks_support and result.has('#') == @is_overloaded

  match (@lacks_support, @is_overloaded) {
    (false, false) => ""
    (true, false) => "!"
    (false, true) => "#"
    (true, true) => "!#"
  }
}

// `stack` and `findings` are both indexed by a carton's id.
pub data Analysis {
  stack: List<Stacked>,
  findings: List<Finding>,
  grams_on_pallet: Int,
  tower_count: Size,
  // These are looked for only if the whole stack is one tower.
  upper_towers: UpperTowers?,
  // The lowest layer that the cartons above it would tip over.
  tipping_level: Size?,
  splits: List<Split>,
}

spec fn grips_two(stack: [Stacked], carton: Stacked) -> Bool {
  any b in 0..stack.size, a in 0..b { grips(carton, stack[a]) and grips(carton, stack[b]) }
}

spec fn has_tie_over(stack: [Stacked], findings: [Finding], id: Size) -> Bool {
  id < stack.size and findings.size == stack.size and any tie in 0..stack.size {
    grips_two(stack, stack[tie])
      and findings[tie].tower == findings[id].tower
      and stack[tie].level >= stack[id].level
  }
}

pub fn analyse(plan: Plan) -> Analysis {
  // Every carton of the plan has a finding.
  claim result.stack.size == plan.layers.sum(layer => layer.cartons.size)
  claim result.findings.size == result.stack.size
  claim every id, carton in result.stack { is_from(plan.layers, id, carton) }

  // A carton lacks support exactly when less than the chosen share of its base is supported.
  claim every id, carton in result.stack {
    result.findings[id].lacks_support
      == (area_held(plan.layers, carton.level, carton.rect) * 100
        < plan.setup.min_support * carton.rect.size.width * carton.rect.size.depth)
  }

  // Its load is its true share of the weight above it, by area of contact, to the nearest gram.
  claim has_only_real_contacts(result.stack) and has_all_contacts(result.stack)
  claim every carton in result.stack { are_in_order(carton.contacts) }
  claim if result.stack.size <= max_cartons_proved {
    every id, finding in result.findings {
      is_true_load_rounded(result.stack, plan.setup.carton_grams, id, finding.carried_grams)
    }
  }

  // One that's truly within the limit is never overloaded, and one a gram beyond it always is.
  claim if result.stack.size <= max_cartons_proved and plan.setup.limits.load is some(most) {
    every id, finding in result.findings {
      if finding.is_overloaded {
        numerator(result.stack, plan.setup.carton_grams, id + 1, id)
          > most * denominator(result.stack, id + 1)
      } else {
        numerator(result.stack, plan.setup.carton_grams, id + 1, id)
          < (most + 1) * denominator(result.stack, id + 1)
      }
    }
  }

  // A carton is overloaded exactly when the load that's shown for it is beyond the limit.
  claim every finding in result.findings {
    finding.is_overloaded == (plan.setup.limits.load is some(most) and finding.carried_grams > most)
  }

  claim result.grams_on_pallet
    == plan.layers.sum(layer => layer.cartons.size) * plan.setup.carton_grams

  // The loads that are shown for the lowest cartons add up to the same, but for their rounding.
  claim add_up_but_for_rounding(
    result.stack,
    result.findings.map(finding => finding.carried_grams),
    plan.setup.carton_grams,
    result.grams_on_pallet,
  )

  // The total that's printed is the pallet and what reaches it.
  claim plan.total_grams() == plan.setup.pallet_grams + result.grams_on_pallet

  // If the stack can be parted in two, more than one tower is reported.
  claim every is_lifted: [Bool] {
    if comes_in_two(result.stack, is_lifted) { result.tower_count > 1 }
  }

  // If it can't, it's one tower, unless the pallet is empty.
  claim if every is_lifted: [Bool] { not comes_in_two(result.stack, is_lifted) } {
    result.tower_count == min(result.stack.size, 1)
  }

  // The count is exact. Each tower has a carton, and each carton has a tower, which it shares with
  // those that it grips and with none that it can be parted from.
  claim every tower in 0..result.tower_count {
    any finding in result.findings { finding.tower == tower }
  }

  claim every finding in result.findings { finding.tower < result.tower_count }
  claim every is_lifted: [Bool] {
    if comes_apart(result.stack, is_lifted) {
      every a in 0..result.stack.size, b in 0..result.stack.size {
        if is_lifted[a] != is_lifted[b] { result.findings[a].tower != result.findings[b].tower }
      }
    }
  }

  claim every upper in 0..result.stack.size, lower in 0..result.stack.size {
    if grips(result.stack[upper], result.stack[lower]) {
      result.findings[upper].tower == result.findings[lower].tower
    }
  }

  // One tower that comes apart higher up is reported, at the lowest layer from which it does.
  claim if result.tower_count == 1 {
    is_lowest_parting(result.stack, 1, result.upper_towers)
  } else {
    result.upper_towers is none
  }

  claim is_lowest_tipping(plan.layers, result.tipping_level)

  // A tie grips two or more cartons. Any other is held if a tie or a held carton grips it, and
  // otherwise loose.
  claim every id, carton in result.stack {
    (result.findings[id].role is :tie) == grips_two(result.stack, carton)
  }

  claim every id, carton in result.stack {
    result.findings[id].role is :tie
      or (result.findings[id].role is :held) == any upper in 0..result.stack.size {
        grips(result.stack[upper], carton) and result.findings[upper].role is not :loose
      }
  }

  // A carton never passes for safe unless there's a tie in its own tower, at its height or above.
  claim every id, finding in result.findings {
    finding.role is :loose or has_tie_over(result.stack, result.findings, id)
  }

  claim every split in result.splits { is_split(plan.layers, split.level, split.axis, split.gap) }

  claim every axis: Axis, at: Offset {
    if cuts_through(plan.layers, 0, axis, at) {
      result.splits.any(split => {
        split.axis == axis and split.level == 0 and split.gap.is_at(at)
      })
    }
  }

  // A split that stops part of the way down is reported if it parts two layers, and only then.
  claim every axis: Axis, level: Size, at: Offset {
    if level < plan.layers.size
        and cuts_through(plan.layers, level, axis, at)
        and cuts_through(plan.layers, level + 1, axis, at) {
      result.splits.any(split => split.parts_like(plan.layers, level, axis, at + 10))
    }
  }

  claim every split in result.splits { split.level == 0 or split.parts_two_layers(plan.layers) }

  stack = support.stack_up(plan.layers)
  weights = loads.pass_down(stack, plan.setup.carton_grams)
  found = towers.find(stack)
  roles = roles_of(stack)
  findings = List.filled_by(stack.size, id => Finding {
    role: roles[id],
    lacks_support: stack[id].lacks_support(plan.setup.min_support),
    is_overloaded: not plan.setup.limits.allows_load(weights.carried[id]),
    carried_grams: weights.carried[id],
    tower: found.of[id],
  })

  prove every id in 0..stack.size {
    findings[id].role is :loose or has_tie_over(stack, findings, id)
  } by {
    ties_are_over(stack, roles, findings, id)
  }

  Analysis {
    stack,
    findings,
    grams_on_pallet: weights.on_pallet,
    tower_count: found.count,
    upper_towers: if found.count == 1 { towers.find_upper(stack) } else { none },
    tipping_level: tipping.find(plan.layers),
    splits: splits.along(plan.layers, :x) + splits.along(plan.layers, :y),
  }
}

// Works from the top down, since being held passes down from a tie through each grip.
fn roles_of(stack: [Stacked]) -> List<Role> {
  proved require has_only_real_contacts(stack) and has_all_contacts(stack)
  proved require every carton in stack { are_in_order(carton.contacts) }

  claim are_settled(stack, result, 0)

  var roles = List.filled(stack.size, Role.loose)
  for id, carton in reverse stack {
    invariant are_settled(stack, roles, id)

    proof counts_grips(stack, id)
    if carton.contacts.count(contact => contact.is_grip) >= 2 { roles[id] = :tie }
    if roles[id] is :loose { continue }
    spec before = roles
    for at, contact in carton.contacts {
      invariant roles.size == stack.size and every lower in 0..stack.size {
        roles[lower]
          == if carton.contacts[..at].any(done => done.is_grip and done.below == lower) {
            Role.held
          } else {
            before[lower]
          }
      }

      if contact.is_grip { roles[contact.below] = :held }
    }

    prove every lower in 0..stack.size {
      roles[lower] == if grips(carton, stack[lower]) { Role.held } else { before[lower] }
    }
  }

  roles
}

// The id of a layer's first carton. For an empty layer, it's the id of the next carton above.
pub fn Analysis.first_id(self, level: Size) -> Size {
  @stack.partition_point(carton => carton.level < level)
}

// The findings about one layer, in the order of its cartons.
pub fn Analysis.findings_in(self, level: Size) -> [Finding] {
  @findings[@first_id(level)..@first_id(level + 1)]
}

// Each carton of one layer, in order, with what was found about it.
pub fn Analysis.cartons_in(self, level: Size) -> List<(read Stacked, read Finding)> {
  var cartons = List<(read Stacked, read Finding)>()
  for id in @first_id(level)..@first_id(level + 1) { cartons.push((@stack[id], @findings[id])) }
  cartons
}

// The splits that part a layer, and so are drawn in its picture.
pub fn Analysis.splits_in(self, level: Size) -> List<Split> {
  @splits.filter(split => split.level <= level)
}
