// Cartons, layers and plans that are written out by hand.
import ../geometry { Extent, Offset, Rect, Side }
import ../layer { Layer }
import ../plan { Plan, Setup }

pub const pallet = Extent { width: 1200, depth: 1000 }

pub fn rect(x: Offset, y: Offset, width: Side = 400, depth: Side = 300) -> Rect {
  Rect { x, y, size: Extent { width, depth } }
}

pub fn layer_of(cartons: [Rect]) -> Layer {
  Layer.of(pallet, cartons) else panic("the cartons don't fit")
}

// A plan of 400 × 300 cartons that weigh 8.5 kg each.
pub fn plan_of(layers: [List<Rect>]) -> Plan {
  Plan.of(Setup {}, layers.map(cartons => layer_of(cartons)))
}
