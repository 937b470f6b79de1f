// Passes the cartons' weight down the stack. It's shared out in tiny parts of a gram, and a load is
// rounded only to be shown or judged, so that rounding doesn't build up from layer to layer.
part proofs/loads

import ./geometry { Area, max_side }
import ./plan { Grams }
import ./support { Contact, Stacked, has_only_real_contacts }

// A weight, in parts of a gram.
pub type Parts = i128

const parts_per_gram = 1_000_000_000_000_000_000

// Each carton puts a load out by a few million parts at most, so it takes more cartons than this,
// and more than fit in memory, to put one out by a tenth of a gram.
pub const max_cartons_proved = 10_000_000_000

// `carried[id]` is the weight on top of that carton, without its own, to the nearest gram.
pub data Loads { carried: List<Int>, on_pallet: Int }

pub fn pass_down(stack: [Stacked], carton_grams: Grams) -> Loads {
  proved require has_only_real_contacts(stack)

  claim result.on_pallet == stack.size * carton_grams
  claim result.carried.size == stack.size and every grams in result.carried { grams >= 0 }
  claim add_up_but_for_rounding(stack, result.carried, carton_grams, result.on_pallet)
  claim if stack.size <= max_cartons_proved {
    every id, grams in result.carried { is_true_load_rounded(stack, carton_grams, id, grams) }
  }

  (carried, on_pallet) = pass_parts_down(stack, carton_grams)
  rounded = carried.map(parts => nearest_gram(parts))
  proof rounding_adds_little(stack, carried, rounded, carton_grams, 0)
  Loads { carried: rounded, on_pallet: nearest_gram(on_pallet) }
}

// Returns each carton's load, and what reaches the pallet. A carton that rests on no other, whether
// it's in the bottom layer or in mid-air, gives its weight straight to the pallet.
fn pass_parts_down(stack: [Stacked], carton_grams: Grams) -> (List<Parts>, Parts) {
  proved require has_only_real_contacts(stack)

  claim result.1 == stack.size * carton_grams * parts_per_gram
  claim result.0.size == stack.size and every parts in result.0 { parts >= 0 }

  // What reaches the pallet is what the lowest cartons carry, and their own weight.
  claim result.1 == set_down(stack, result.0, carton_grams * parts_per_gram, 0)
  claim every id, parts in result.0 { is_close(stack, carton_grams, id, parts) }

  weight = in_parts(carton_grams)
  var carried = List<Parts>.filled(stack.size, 0), on_pallet: Parts = 0
  for id in reverse 0..stack.size {
    invariant carried.size == stack.size and every parts in carried { parts >= 0 }
    invariant on_pallet + carried[..id].sum() == (stack.size - id) * weight
    invariant on_pallet == set_down(stack, carried, weight, id)
    invariant are_close(stack, carton_grams, carried, id)

    spec before = carried
    parts = carried[id] + weight
    if stack[id].contacts.is_empty() {
      on_pallet += parts
    } else {
      share_out(parts, stack[id].contacts, edit carried[..id])
    }

    proof stay_close(stack, carton_grams, before, carried, id)
  }

  (carried, on_pallet)
}

// The loads that one layer puts on the `count` cartons below it, whose ids start from 0. Each of
// its cartons has its list of contacts, and the load that it carries.
pub fn pass_one_layer(
  layer: [List<Contact>],
  carried: [Parts],
  carton_grams: Grams,
  count: Size,
) -> List<Parts> {
  require carried.size == layer.size and carried.all(parts => parts >= 0)
  require layer.all(contacts => {
    contacts.size > 0 and contacts.all(contact => contact.below < count and contact.area > 0)
  })

  var below = List<Parts>.filled(count, 0)
  for index, contacts in layer {
    share_out(carried[index] + in_parts(carton_grams), contacts, edit below)
  }

  below
}

fn in_parts(grams: Grams) -> Parts { i128(grams) * parts_per_gram }

pub fn nearest_gram(parts: Parts) -> Int { Int((parts + parts_per_gram / 2) / parts_per_gram) }

// `grams` is the carton's true load to the nearest gram, or either way within a tenth of halfway.
pub spec fn is_true_load_rounded(stack: [Stacked], carton_grams: Int, id: Int, grams: Int) -> Bool {
  scale = denominator(stack, id + 1)
  -6 * scale <= 10 * (grams * scale - numerator(stack, carton_grams, id + 1, id)) <= 6 * scale
}

// The cartons from `first` upward put exactly `numerator / denominator` grams on the one at `id`.
// Each passes on its weight and its own load, times its area on that one, over its area on any.
pub spec fn numerator(stack: [Stacked], carton_grams: Int, first: Int, id: Int) -> Int {
  decreases stack.size - first

  if not (0 <= first < stack.size) { return 0 }
  passed =
    carton_grams * denominator(stack, first + 1) + numerator(stack, carton_grams, first + 1, first)
  numerator(stack, carton_grams, first + 1, id) * whole_area(stack[first].contacts)
    + passed * area_on(stack[first].contacts, id)
}

pub spec fn denominator(stack: [Stacked], first: Int) -> Int {
  claim result >= 1
  decreases stack.size - first

  if not (0 <= first < stack.size) { return 1 }
  denominator(stack, first + 1) * whole_area(stack[first].contacts)
}

spec fn area_on(contacts: [Contact], id: Int) -> Int {
  contacts.sum(contact => if contact.below == id { contact.area } else { 0 })
}

// It's 1 for a carton that rests on no other, which has nothing to divide.
spec fn whole_area(contacts: [Contact]) -> Int { max(contacts.sum(contact => contact.area), 1) }

// The weight and the load of the cartons that rest on no other come to `on_pallet`, give or take
// half a gram for each of them.
pub spec fn add_up_but_for_rounding(
  stack: [Stacked],
  carried: [Int],
  carton_grams: Int,
  on_pallet: Int,
) -> Bool {
  lowest = stack.count(carton => carton.contacts.is_empty())
  -lowest <= 2 * (set_down(stack, carried, carton_grams, 0) - on_pallet) <= lowest
}

// The weight and the load of the cartons from `first` upward that rest on no other.
spec fn set_down(stack: [Stacked], carried: [Int], weight: Int, first: Int) -> Int {
  decreases stack.size - first

  if not (0 <= first < min(stack.size, carried.size)) { return 0 }
  own = if stack[first].contacts.is_empty() { carried[first] + weight } else { 0 }
  own + set_down(stack, carried, weight, first + 1)
}

// Shares a weight by area of contact. Each square millimetre takes the same number of parts, and
// the first ones take one more until none is left over.
fn share_out(parts: Parts, contacts: [Contact], edit carried: [Parts]) {
  proved require parts >= 0 and contacts.size > 0
  proved require every contact in contacts { contact.below < carried.size and contact.area > 0 }
  proved require every load in carried { load >= 0 }

  claim carried.sum() == (old carried).sum() + parts
  claim every load in carried { load >= 0 }
  claim whole_area(contacts) <= max_area
  claim every id in 0..carried.size {
    is_share(carried[id] - (old carried)[id], parts / whole_area(contacts), area_on(contacts, id))
  }

  area: Area = contacts.sum(contact => contact.area)
  pressure = parts / area
  var left_over = parts - pressure * area
  for at, contact in contacts {
    invariant 0 <= left_over <= contacts[at..].sum(each => each.area)
    invariant carried.sum() + pressure * contacts[at..].sum(each => each.area) + left_over
      == (old carried).sum() + parts
    invariant every id in 0..carried.size {
      is_share(carried[id] - (old carried)[id], pressure, area_on(contacts[..at], id))
    }

    extra = min(left_over, contact.area)
    carried[contact.below] += pressure * contact.area + extra
    left_over -= extra
  }
}
