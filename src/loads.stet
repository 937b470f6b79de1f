// Passes the cartons' weight down the stack, in whole grams.
import ./plan { Grams }
import ./support { Contact, Stacked, has_only_real_contacts }

// `carried[id]` is the weight on top of that carton, without its own.
pub data Loads { carried: List<Int>, on_pallet: Int }

// A carton that rests on no other, whether it's in the bottom layer or in mid-air, gives its weight
// straight to the pallet.
pub fn pass_down(stack: [Stacked], carton_grams: Grams) -> Loads {
  proved require has_only_real_contacts(stack)

  claim result.on_pallet == stack.size * carton_grams
  claim result.carried.size == stack.size and every grams in result.carried { grams >= 0 }

  // What reaches the pallet is what the lowest cartons are said to carry, and their own weight.
  claim result.on_pallet == grams_set_down(stack, result.carried, carton_grams, 0)

  var carried = List.filled(stack.size, 0), on_pallet = 0
  for id in reverse 0..stack.size {
    invariant carried.size == stack.size and every grams in carried { grams >= 0 }
    invariant on_pallet + carried[..id].sum() == (stack.size - id) * carton_grams
    invariant on_pallet == grams_set_down(stack, carried, carton_grams, id)

    grams = carried[id] + carton_grams
    if stack[id].contacts.is_empty() {
      on_pallet += grams
    } else {
      share_out(grams, stack[id].contacts, edit carried[..id])
    }
  }

  Loads { carried, on_pallet }
}

// The loads that one layer puts on the `count` cartons below it, whose ids start from 0. Each of
// its cartons has its list of contacts, and the load that it carries.
pub fn pass_one_layer(
  layer: [List<Contact>],
  carried: [Int],
  carton_grams: Grams,
  count: Size,
) -> List<Int> {
  require carried.size == layer.size and carried.all(grams => grams >= 0)
  require layer.all(contacts => {
    contacts.size > 0 and contacts.all(contact => contact.below < count and contact.area > 0)
  })

  var below = List.filled(count, 0)
  for index, contacts in layer {
    share_out(carried[index] + carton_grams, contacts, edit below)
  }

  below
}

// The weight and the load of the cartons from `first` upward that rest on no other.
pub spec fn grams_set_down(stack: [Stacked], carried: [Int], carton_grams: Int, first: Int) -> Int {
  decreases stack.size - first

  if not (0 <= first < min(stack.size, carried.size)) { return 0 }
  own = if stack[first].contacts.is_empty() { carried[first] + carton_grams } else { 0 }
  own + grams_set_down(stack, carried, carton_grams, first + 1)
}

// Shares a weight by area of contact. Each share is taken from what's left, so rounding loses none.
fn share_out(grams: Int, contacts: [Contact], edit carried: [Int]) {
  proved require grams >= 0 and contacts.size > 0
  proved require every contact in contacts { contact.below < carried.size and contact.area > 0 }
  proved require every load in carried { load >= 0 }

  claim carried.sum() == (old carried).sum() + grams
  claim every load in carried { load >= 0 }

  var grams_left = grams, area_left: Int = contacts.sum(contact => contact.area)
  for at, contact in contacts {
    invariant area_left == contacts[at..].sum(each => each.area)
    invariant grams_left >= 0 and (at < contacts.size or grams_left == 0)
    invariant carried.sum() + grams_left == (old carried).sum() + grams

    share = grams_left * contact.area / area_left
    carried[contact.below] += share
    grams_left -= share
    area_left -= contact.area
  }
}
