// Rectangles seen from above, in whole millimetres. x runs from the pallet's left edge, and y from
// its back edge, which is at the top of every picture.

pub const min_side = 50
pub const max_side = 2500

// No packer works to the millimetre, so a strip of overlap this wide, or narrower, ties nothing.
pub const slack = 10

pub type Side = Int where min_side <= it <= max_side
pub type Offset = Int where 0 <= it <= max_side
pub type Area = Int where 0 <= it <= max_side * max_side

pub type Axis = x | y

pub table Axis.other(self) -> Axis {
  :x => :y
  :y => :x
}

// The size of a pallet or a carton: `width` along x, and `depth` along y.
pub data Extent { width: Side, depth: Side }

pub fn Extent.turned(self) -> Extent { Extent { width: @depth, depth: @width } }

pub fn Extent.area(self) -> Area { @width * @depth }

pub fn Extent.fits_on(self, pallet: Extent) -> Bool {
  @width <= pallet.width and @depth <= pallet.depth
}

pub fn Extent.along(self, axis: Axis) -> Side {
  match axis {
    :x => @width
    :y => @depth
  }
}

pub data Rect { x: Offset, y: Offset, size: Extent }

pub fn Rect.right(self) -> Int { @x + @size.width }

pub fn Rect.front(self) -> Int { @y + @size.depth }

pub fn Rect.start(self, axis: Axis) -> Offset {
  claim result == if axis is :x { @x } else { @y }

  match axis {
    :x => @x
    :y => @y
  }
}

pub fn Rect.end(self, axis: Axis) -> Int {
  claim result == if axis is :x { @x + @size.width } else { @y + @size.depth }

  @start(axis) + @size.along(axis)
}

pub fn Rect.starting_at(self, axis: Axis, start: Offset) -> Rect {
  match axis {
    :x => Rect { ..self, x: start }
    :y => Rect { ..self, y: start }
  }
}

// Whether the rectangle covers the square millimetre whose back left corner is at (x, y).
pub spec fn Rect.covers(self, x: Int, y: Int) -> Bool {
  @x <= x < @x + @size.width and @y <= y < @y + @size.depth
}

pub fn Rect.is_within(self, pallet: Extent) -> Bool {
  claim result == (@x + @size.width <= pallet.width and @y + @size.depth <= pallet.depth)

  @right() <= pallet.width and @front() <= pallet.depth
}

// Rectangles that only touch along an edge don't overlap.
pub fn Rect.overlaps(self, other: Rect) -> Bool {
  claim every x: Int, y: Int {
    if @covers(x, y) and other.covers(x, y) { result }
  }

  claim if result {
    @covers(max(@x, other.x), max(@y, other.y)) and other.covers(max(@x, other.x), max(@y, other.y))
  }

  @x < other.right() and other.x < @right() and @y < other.front() and other.y < @front()
}

// Whether the two would overlap if they were level on the other axis.
pub fn Rect.overlaps_along(self, axis: Axis, other: Rect) -> Bool {
  @start(axis) < other.end(axis) and other.start(axis) < @end(axis)
}

pub fn Rect.shared_area(self, other: Rect) -> Area {
  claim (result > 0) == @overlaps(other)
  claim result <= @size.area()
  claim result
    == shared_length(@x, @size.width, other.x, other.size.width)
      * shared_length(@y, @size.depth, other.y, other.size.depth)

  if not @overlaps(other) { return 0 }
  width: Offset = min(@right(), other.right()) - max(@x, other.x)
  depth: Offset = min(@front(), other.front()) - max(@y, other.y)
  width * depth
}

// Whether the overlap is wide enough for one carton to grip the other.
pub fn Rect.can_grip(self, other: Rect) -> Bool {
  claim result == @overlaps_by_more_than(10, other)

  min(@right(), other.right()) - max(@x, other.x) > slack
    and min(@front(), other.front()) - max(@y, other.y) > slack
}

// Whether the overlap is more than this long both from left to right and from back to front.
pub spec fn Rect.overlaps_by_more_than(self, length: Int, other: Rect) -> Bool {
  shared_length(@x, @size.width, other.x, other.size.width) > length
    and shared_length(@y, @size.depth, other.y, other.size.depth) > length
}

// The smallest rectangle around all of the cartons, or none if there aren't any.
pub fn bounds(cartons: [Rect]) -> Rect? {
  claim (result is none) == cartons.is_empty()
  claim if result is some(outline) {
    every axis: Axis {
      (every each in cartons {
        outline.start(axis) <= each.start(axis) and each.end(axis) <= outline.end(axis)
      })
        and (any each in cartons { each.start(axis) == outline.start(axis) })
        and any each in cartons { each.end(axis) == outline.end(axis) }
    }
  }

  x = try cartons.map(carton => carton.x).min()
  y = try cartons.map(carton => carton.y).min()
  right = try cartons.map(carton => carton.right()).max()
  front = try cartons.map(carton => carton.front()).max()
  Rect { x, y, size: Extent { width: right - x, depth: front - y } }
}

// The length that two intervals have in common: the first, less what lies before and after the
// other.
spec fn shared_length(start: Int, length: Int, other_start: Int, other_length: Int) -> Int {
  before = max(other_start - start, 0)
  after = max(start + length - other_start - other_length, 0)
  max(length - before - after, 0)
}
