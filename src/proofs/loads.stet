// The lemmas behind the claims about loads.
part of loads

// Rounding moves each load by half a gram at most.
proof fn rounding_adds_little(
  stack: [Stacked],
  parts: [Int],
  grams: [Int],
  carton_grams: Int,
  first: Int,
) {
  require 0 <= first <= stack.size and parts.size == stack.size and grams.size == stack.size
  require every id in 0..stack.size {
    -parts_per_gram <= 2 * (grams[id] * parts_per_gram - parts[id]) <= parts_per_gram
  }

  spec lowest = stack[first..].count(carton => carton.contacts.is_empty())
  spec added = set_down(stack, grams, carton_grams, first) * parts_per_gram
    - set_down(stack, parts, carton_grams * parts_per_gram, first)
  claim -lowest * parts_per_gram <= 2 * added <= lowest * parts_per_gram

  decreases stack.size - first

  if first < stack.size {
    rounding_adds_little(stack, parts, grams, carton_grams, first + 1)
  }
}
