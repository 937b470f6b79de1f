// Cartons, layers and plans that are written out by hand.
import ../geometry { Extent, Offset, Rect, Side }
import ../layer { Layer }
import ../plan { Plan, Setup }

pub const pallet = Extent { width: 1200, depth: 1000 }

pub fn rect(x: Offset, y: Offset, width: Side = 400, depth: Side = 300) -> Rect {
  Rect { x, y, size: Extent { width, depth } }
}

// Two cartons side by side, and one that lies evenly across their joint.
pub const pair: List<Rect> = [rect(0, 0), rect(400, 0)]
pub const bridge: List<Rect> = [rect(200, 0)]

pub fn layer_of(cartons: [Rect], deck: Extent = pallet) -> Layer {
  Layer.of(deck, cartons) else panic("the cartons don't fit")
}

// A new plan's settings have 400 × 300 cartons that weigh 8.5 kg each.
pub fn plan_of(layers: [List<Rect>], setup: Setup = Setup {}) -> Plan {
  Plan.of(setup, layers.map(cartons => layer_of(cartons, setup.pallet)))
}
