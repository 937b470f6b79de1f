// Values that the tests of several modules use.
import ./geometry { Extent, Offset, Rect, Side }

pub const pallet = Extent { width: 1200, depth: 1000 }

pub fn rect(x: Offset, y: Offset, width: Side = 400, depth: Side = 300) -> Rect {
  Rect { x, y, size: Extent { width, depth } }
}
