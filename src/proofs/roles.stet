// The lemmas behind the claims about ties, held cartons and loose ones.
part of analysis

// The cartons from `first` upward have their roles, and have passed being held to those they grip.
spec fn are_settled(stack: [Stacked], roles: [Role], first: Size) -> Bool {
  roles.size == stack.size and every id, carton in stack {
    (roles[id] is :tie) == (id >= first and grips_two(stack, carton))
      and (roles[id] is :tie
        or (roles[id] is :held) == any upper in first..stack.size {
          grips(stack[upper], carton) and roles[upper] is not :loose
        })
  }
}

proof fn counts_grips(stack: [Stacked], id: Size) {
  require has_only_real_contacts(stack) and has_all_contacts(stack)
  require id < stack.size and are_in_order(stack[id].contacts)

  claim (stack[id].contacts.count(contact => contact.is_grip) >= 2) == grips_two(stack, stack[id])
}

// Following the grips upward from a held carton ends at a tie.
proof fn ties_are_over(stack: [Stacked], roles: [Role], findings: [Finding], id: Size) {
  require has_only_real_contacts(stack) and has_all_contacts(stack)
  require are_settled(stack, roles, 0) and id < stack.size and findings.size == stack.size
  require every upper in 0..stack.size, lower in 0..stack.size {
    if grips(stack[upper], stack[lower]) { findings[upper].tower == findings[lower].tower }
  }

  claim roles[id] is :loose or has_tie_over(stack, findings, id)
  decreases stack.size - id

  prove every upper in 0..stack.size {
    if grips(stack[upper], stack[id]) and roles[upper] is not :loose {
      has_tie_over(stack, findings, id)
    }
  } by {
    ties_are_over(stack, roles, findings, upper)
  }
}
