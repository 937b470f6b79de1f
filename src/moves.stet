// Sliding and turning one carton. These only propose places, and the Layer decides.
import ./geometry { Axis, Extent, Offset, Rect }
import ./layer { Layer }

pub table Direction | axis: Axis | sign: Int {
  left              | :x         | -1
  right             | :x         | 1
  back              | :y         | -1
  front             | :y         | 1
}

// Slides a carton by `distance`, or until it touches another or the pallet's edge. Returns false if
// it was already touching.
pub fn slide(edit layer: Layer, index: Size, direction: Direction, distance: Offset) -> Bool {
  carton = layer.cartons[index]
  travel = min(distance, clearance(layer, carton, direction))
  to = carton.starting_at(direction.axis, carton.start(direction.axis) + travel * direction.sign)
  travel > 0 and layer.move(index, to)
}

fn clearance(layer: Layer, carton: Rect, direction: Direction) -> Int {
  axis = direction.axis
  is_forward = direction.sign > 0
  var room = if is_forward {
    layer.pallet.along(axis) - carton.end(axis)
  } else {
    carton.start(axis)
  }

  for other in layer.cartons {
    gap = if is_forward {
      other.start(axis) - carton.end(axis)
    } else {
      carton.start(axis) - other.end(axis)
    }

    if gap >= 0 and carton.overlaps_along(axis.other(), other) { room = min(room, gap) }
  }

  room
}

// Turns a carton a quarter turn about its middle. If that place isn't free, it takes the nearest
// one that still covers some of where it stood, and returns false if there is none.
pub fn turn(edit layer: Layer, index: Size) -> Bool {
  carton = layer.cartons[index]
  var others = copy layer
  others.remove(index)
  shift = (carton.size.width - carton.size.depth) / 2
  places = free_places(others, carton.size.turned(), carton.x + shift, carton.y - shift)
  to = places.first_where(place => place.overlaps(carton)) else return false
  layer.move(index, to)
}

// Adds a carton in the free place nearest to (x, y), turned if it only fits that way. Returns false
// if there's no room for it anywhere.
pub fn add_near(edit layer: Layer, size: Extent, x: Offset, y: Offset) -> Bool {
  for facing in [size, size.turned()] {
    if free_places(layer, facing, x, y).first() is some(place) { return layer.add(place) }
  }

  false
}

// Free places for a carton, the nearest to (x, y) first. A carton that fits anywhere also fits
// pushed up against others or the pallet's edges, so only those places are tried beside (x, y).
fn free_places(layer: Layer, size: Extent, x: Int, y: Int) -> List<Rect> {
  var places = List<Rect>()
  for left in stops(layer.pallet, layer.cartons, size, :x, x) {
    lane = Rect { x: left, y: 0, size }
    in_lane = layer.cartons.filter(other => other.overlaps_along(:x, lane))
    for back in stops(layer.pallet, in_lane, size, :y, y) {
      place = Rect { x: left, y: back, size }
      if not in_lane.any(other => other.overlaps(place)) { places.push(place) }
    }
  }

  places.sort_by(place => ((place.x - x).pow(2) + (place.y - y).pow(2), place.y, place.x))
  places
}

// The offsets along one axis at which a carton is at `wanted`, or level with the side of something.
fn stops(pallet: Extent, cartons: [Rect], size: Extent, axis: Axis, wanted: Int) -> List<Int> {
  last = pallet.along(axis) - size.along(axis)
  var offsets = Set.of([wanted, 0, last])
  for other in cartons {
    offsets.extend([other.end(axis), other.start(axis) - size.along(axis)])
  }

  offsets.keys().filter(offset => 0 <= offset <= last)
}
