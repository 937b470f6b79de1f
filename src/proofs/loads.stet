// The lemmas behind the claims about loads.
part of loads

// Rounding moves each load by half a gram at most.
proof fn rounding_adds_little(
  stack: [Stacked],
  parts: [Int],
  grams: [Int],
  carton_grams: Int,
  first: Int,
) {
  require 0 <= first <= stack.size and parts.size == stack.size and grams.size == stack.size
  require every id in 0..stack.size {
    -parts_per_gram <= 2 * (grams[id] * parts_per_gram - parts[id]) <= parts_per_gram
  }

  spec lowest = stack[first..].count(carton => carton.contacts.is_empty())
  spec added = set_down(stack, grams, carton_grams, first) * parts_per_gram
    - set_down(stack, parts, carton_grams * parts_per_gram, first)
  claim -lowest * parts_per_gram <= 2 * added <= lowest * parts_per_gram

  decreases stack.size - first

  if first < stack.size {
    rounding_adds_little(stack, parts, grams, carton_grams, first + 1)
  }
}

const max_area = max_side * max_side

spec fn is_share(parts: Int, pressure: Int, area: Int) -> Bool {
  pressure * area <= parts <= (pressure + 1) * area
}

spec fn distance(a: Int, b: Int) -> Int { max(a - b, b - a) }

// How many parts this is from what the cartons from `first` upward truly put on the one at `id`,
// times their denominator.
spec fn error(stack: [Stacked], carton_grams: Int, first: Int, id: Int, parts: Int) -> Int {
  claim result >= 0

  distance(
    parts * denominator(stack, first),
    parts_per_gram * numerator(stack, carton_grams, first, id),
  )
}

// The sum of that over the lowest `count` cartons.
spec fn total_error(
  stack: [Stacked],
  carton_grams: Int,
  first: Int,
  carried: [Int],
  count: Int,
) -> Int {
  claim result >= 0
  decreases count

  if not (0 < count <= carried.size) { return 0 }
  total_error(stack, carton_grams, first, carried, count - 1)
    + error(stack, carton_grams, first, count - 1, carried[count - 1])
}

spec fn is_close(stack: [Stacked], carton_grams: Int, id: Int, parts: Int) -> Bool {
  error(stack, carton_grams, id + 1, id, parts)
    <= stack.size * max_area * denominator(stack, id + 1)
}

// The cartons from `first` upward have their loads. Each has passed its own error on without making
// it larger, and has added at most one part for each square millimetre of its base.
spec fn are_close(stack: [Stacked], carton_grams: Int, carried: [Int], first: Int) -> Bool {
  0 <= first <= stack.size
    and carried.size == stack.size
    and total_error(stack, carton_grams, first, carried, first)
      <= (stack.size - first) * max_area * denominator(stack, first)
    and every id in first..stack.size { is_close(stack, carton_grams, id, carried[id]) }
}

// The carton at `id` has given each one below it its share.
spec fn has_shared(
  stack: [Stacked],
  carton_grams: Int,
  before: [Int],
  after: [Int],
  id: Int,
) -> Bool {
  0 <= id < stack.size
    and before.size == stack.size
    and after.size == stack.size
    and before[id] >= 0
    and carton_grams >= 0
    and every lower in 0..id {
      is_share(
        after[lower] - before[lower],
        (before[id] + carton_grams * parts_per_gram) / whole_area(stack[id].contacts),
        area_on(stack[id].contacts, lower),
      )
    }
}

proof fn stay_close(stack: [Stacked], carton_grams: Int, before: [Int], after: [Int], id: Int) {
  require has_shared(stack, carton_grams, before, after, id)
  require every upper in id..stack.size { after[upper] == before[upper] }
  require whole_area(stack[id].contacts) <= max_area
  require are_close(stack, carton_grams, before, id + 1)

  claim are_close(stack, carton_grams, after, id)

  spec area = whole_area(stack[id].contacts)
  spec scale = denominator(stack, id + 1)
  spec own = error(stack, carton_grams, id + 1, id, before[id])
  spec rest = total_error(stack, carton_grams, id + 1, before, id)
  prove own + rest <= (stack.size - id - 1) * max_area * scale
  errors_are_shared(stack, carton_grams, before, after, id, id)
  prove total_error(stack, carton_grams, id, after, id) <= area * (rest + own + max_area * scale)
}

spec fn area_below(contacts: [Contact], count: Int) -> Int {
  contacts.sum(contact => if contact.below < count { contact.area } else { 0 })
}

proof fn errors_are_shared(
  stack: [Stacked],
  carton_grams: Int,
  before: [Int],
  after: [Int],
  id: Int,
  count: Int,
) {
  require has_shared(stack, carton_grams, before, after, id) and 0 <= count <= id

  spec area = whole_area(stack[id].contacts)
  spec scale = denominator(stack, id + 1)
  spec own = error(stack, carton_grams, id + 1, id, before[id])
  claim total_error(stack, carton_grams, id, after, count)
    <= area * total_error(stack, carton_grams, id + 1, before, count)
      + area_below(stack[id].contacts, count) * (own + area * scale)

  decreases count

  if count > 0 {
    errors_are_shared(stack, carton_grams, before, after, id, count - 1)
    error_is_shared(stack, carton_grams, before, after, id, count - 1)
    prove area_below(stack[id].contacts, count)
      == area_below(stack[id].contacts, count - 1) + area_on(stack[id].contacts, count - 1)
  }
}

proof fn error_is_shared(
  stack: [Stacked],
  carton_grams: Int,
  before: [Int],
  after: [Int],
  id: Int,
  lower: Int,
) {
  require has_shared(stack, carton_grams, before, after, id) and 0 <= lower < id

  spec area = whole_area(stack[id].contacts)
  spec covered = area_on(stack[id].contacts, lower)
  spec scale = denominator(stack, id + 1)
  claim error(stack, carton_grams, id, lower, after[lower])
    <= area * error(stack, carton_grams, id + 1, lower, before[lower])
      + covered * (error(stack, carton_grams, id + 1, id, before[id]) + area * scale)

  spec parts = before[id] + carton_grams * parts_per_gram
  spec slip = (after[lower] - before[lower]) * area - parts * covered
  spec had = before[lower] * scale - parts_per_gram * numerator(stack, carton_grams, id + 1, lower)
  spec passed = before[id] * scale - parts_per_gram * numerator(stack, carton_grams, id + 1, id)
  prove covered >= 0
  prove -covered * area <= slip <= covered * area

  // The lower carton's error is what it had, its share of the upper one's, and this share's slip.
  prove after[lower] * denominator(stack, id)
      - parts_per_gram * numerator(stack, carton_grams, id, lower)
    == area * had + covered * passed + slip * scale
  distances_add(area, had, covered, passed, slip, scale)
}

proof fn distances_add(area: Int, had: Int, covered: Int, passed: Int, slip: Int, scale: Int) {
  require area >= 0 and covered >= 0 and scale >= 0 and distance(slip, 0) <= covered * area

  claim distance(area * had + covered * passed + slip * scale, 0)
    <= area * distance(had, 0) + covered * (distance(passed, 0) + area * scale)
}
