// What rests on what. A carton's *id* is its position when the layers are listed from the bottom
// up, so whatever it rests on has a smaller id.
import ./geometry { Area, Rect }
import ./layer { Layer }
import ./plan { Percent }

// `below` is the id of a carton underneath, and `area` is how much of it is covered. Every contact
// gives support and takes weight, but only a grip ties the two cartons together.
pub data Contact { below: Size, area: Area, is_grip: Bool }

// The carton at `index` in the layer at `level`, where the bottom layer's level is 0.
pub data Stacked { level: Size, index: Size, rect: Rect, contacts: List<Contact> }

pub spec fn rests_on(upper: Stacked, lower: Stacked) -> Bool {
  upper.level == lower.level + 1 and upper.rect.overlaps(lower.rect)
}

pub spec fn grips(upper: Stacked, lower: Stacked) -> Bool {
  upper.level == lower.level + 1 and upper.rect.overlaps_by_more_than(10, lower.rect)
}

// Every contact is with a carton that this one really rests on, and gives their overlap's area and
// whether it grips it.
pub spec fn has_only_real_contacts(stack: [Stacked]) -> Bool {
  every id in 0..stack.size {
    every contact in stack[id].contacts {
      contact.below < id
        and contact.area > 0
        and contact.area == stack[id].rect.shared_area(stack[contact.below].rect)
        and rests_on(stack[id], stack[contact.below])
        and contact.is_grip == grips(stack[id], stack[contact.below])
    }
  }
}

pub spec fn has_all_contacts(stack: [Stacked]) -> Bool {
  every upper in 0..stack.size, lower in 0..stack.size {
    if rests_on(stack[upper], stack[lower]) {
      stack[upper].contacts.any(contact => contact.below == lower)
    }
  }
}

// The contacts are listed by id, so none is listed twice.
pub spec fn are_in_order(contacts: [Contact]) -> Bool {
  every j in 0..contacts.size, i in 0..j { contacts[i].below < contacts[j].below }
}

// The cartons are listed from the bottom layer up.
pub spec fn rises(stack: [Stacked]) -> Bool {
  every upper in 0..stack.size, lower in 0..upper { stack[lower].level <= stack[upper].level }
}

// How much of a carton's base lies on the layer below, or on the pallet.
pub spec fn area_held(layers: [Layer], level: Int, carton: Rect) -> Int {
  if 0 < level <= layers.size {
    layers[level - 1].cartons.sum(other => carton.shared_area(other))
  } else {
    carton.size.width * carton.size.depth
  }
}

pub spec fn first_id(layers: [Layer], level: Int) -> Int {
  layers.first_items(level).sum(layer => layer.cartons.size)
}

// The entry is the carton of the plan that has this id, and its contacts add up to what holds it.
pub spec fn is_from(layers: [Layer], id: Int, carton: Stacked) -> Bool {
  carton.level < layers.size
    and carton.index < layers[carton.level].cartons.size
    and id == first_id(layers, carton.level) + carton.index
    and carton.rect == layers[carton.level].cartons[carton.index]
    and (carton.level == 0
      or carton.contacts.sum(contact => contact.area)
        == area_held(layers, carton.level, carton.rect))
}

pub fn stack_up(layers: [Layer]) -> List<Stacked> {
  claim result.size == layers.sum(layer => layer.cartons.size)
  claim every id in 0..result.size { is_from(layers, id, result[id]) }
  claim has_only_real_contacts(result) and has_all_contacts(result) and rises(result)
  claim every carton in result { are_in_order(carton.contacts) }

  var stack = List<Stacked>()
  for level, layer in layers {
    invariant stack.size == first_id(layers, level)

    invariant every id in 0..stack.size {
      stack[id].level < level and is_from(layers, id, stack[id])
    }

    below: [Rect] = if level == 0 { [] } else { layers[level - 1].cartons }
    first_below = stack.size - below.size
    spec first = stack.size
    prove every id in 0..first { (stack[id].level == level - 1) == (id >= first_below) }
    for index, rect in layer.cartons {
      invariant every id in 0..stack.size {
        stack[id].level <= level and is_from(layers, id, stack[id])
      }

      invariant every id in 0..stack.size {
        (stack[id].level == level - 1) == (first_below <= id < first)
      }

      invariant has_only_real_contacts(stack) and has_all_contacts(stack)

      stack.push(Stacked { level, index, rect, contacts: contacts(rect, below, first_below) })
    }
  }

  stack
}

// `first` is the id of the first carton in `below`.
pub fn contacts(carton: Rect, below: [Rect], first: Size) -> List<Contact> {
  claim result.sum(contact => contact.area) == below.sum(other => carton.shared_area(other))
  claim are_in_order(result)
  claim every contact in result {
    first <= contact.below < first + below.size
      and contact.area > 0
      and contact.area == carton.shared_area(below[contact.below - first])
      and carton.overlaps(below[contact.below - first])
      and contact.is_grip == carton.overlaps_by_more_than(10, below[contact.below - first])
  }

  claim every id in first..first + below.size {
    if carton.overlaps(below[id - first]) { result.any(contact => contact.below == id) }
  }

  var found = List<Contact>()
  for at, other in below {
    invariant are_in_order(found) and every contact in found { contact.below < first + at }

    area = carton.shared_area(other)
    if area > 0 {
      found.push(Contact { below: first + at, area, is_grip: carton.can_grip(other) })
    }
  }

  found
}

pub fn contact_area(contacts: [Contact]) -> Int { contacts.sum(contact => contact.area) }

// Whether `supported_area` is less than the chosen share of a carton's base.
pub fn is_too_little(supported_area: Int, carton: Rect, minimum: Percent) -> Bool {
  supported_area * 100 < minimum * carton.size.area()
}

pub fn Stacked.supported_area(self) -> Int {
  if @level == 0 { @rect.size.area() } else { contact_area(@contacts) }
}

// Rounded down, so that a carton that lacks support never shows the share that it misses.
pub fn Stacked.supported_percent(self) -> Int { @supported_area() * 100 / @rect.size.area() }

pub fn Stacked.lacks_support(self, minimum: Percent) -> Bool {
  claim result == (@supported_area() * 100 < minimum * @rect.size.width * @rect.size.depth)

  is_too_little(@supported_area(), @rect, minimum)
}
