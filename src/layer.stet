// One layer of cartons. Only this module can change a Layer, so its claims hold everywhere.
import ./geometry { Extent, Rect }

pub type Layer { pub readonly pallet: Extent, pub readonly cartons: List<Rect> = [] }
  // No carton hangs over the pallet's edge, and no two overlap.
  claim every carton in @cartons { carton.is_within(@pallet) }
  claim every i in 0..@cartons.size, j in 0..i { not @cartons[i].overlaps(@cartons[j]) }

pub fn Layer.empty(pallet: Extent) -> Layer { Layer { pallet } }

// Returns none if a carton is off the pallet or overlaps another.
pub fn Layer.of(pallet: Extent, cartons: [Rect]) -> Layer? {
  claim if result is some(layer) { layer.pallet == pallet and layer.cartons == cartons }
  claim (result is not none)
    == ((every carton in cartons { carton.is_within(pallet) })
      and every i in 0..cartons.size, j in 0..i { not cartons[i].overlaps(cartons[j]) })

  var layer = Layer.empty(pallet)
  for carton in cartons {
    if not layer.add(carton) { return none }
  }

  layer
}

// Whether the two have cartons in the same places, however those are numbered.
pub fn Layer.has_pattern_of(self, other: Layer) -> Bool {
  @cartons.size == other.cartons.size
    and in_reading_order(@cartons) == in_reading_order(other.cartons)
}

pub fn in_reading_order(cartons: [Rect]) -> List<Rect> {
  cartons.sorted_by(carton => (carton.y, carton.x))
}

pub fn Layer.has_room_for(self, carton: Rect) -> Bool {
  carton.is_within(@pallet) and not @cartons.any(other => carton.overlaps(other))
}

// Returns false, and changes nothing, if the place isn't free.
pub fn Layer.add(edit self, carton: Rect) -> Bool {
  claim result
    == (carton.is_within(@pallet) and every other in old @cartons { not carton.overlaps(other) })
  claim @cartons == if result { old @cartons + [carton] } else { old @cartons }

  if not @has_room_for(carton) { return false }
  @cartons.push(carton)
  true
}

// Puts a carton in another place. Returns false, and changes nothing, if that place isn't free.
pub fn Layer.move(edit self, index: Size, to: Rect) -> Bool {
  require index < @cartons.size

  claim result
    == (to.is_within(@pallet)
      and every i, other in old @cartons { i == index or not to.overlaps(other) })
  claim @cartons.size == old @cartons.size
  claim every i in 0..@cartons.size {
    @cartons[i] == if result and i == index { to } else { (old @cartons)[i] }
  }

  if not to.is_within(@pallet) { return false }
  for i, other in @cartons {
    if i != index and to.overlaps(other) { return false }
  }

  @cartons[index] = to
  true
}

pub fn Layer.remove(edit self, index: Size) {
  require index < @cartons.size

  claim @cartons == (old @cartons).without(index)

  _ = @cartons.remove(index)
}
