// Plans that are made from a test's generated values.
import random
import ../geometry { Extent, Offset, Rect }
import ../layer { Layer }
import ../plan { GramsLimit, HeightLimit, Limits, Plan, Setup }
import ../support { stack_up }
import ./models { model_towers }
import ./samples { layer_of, pallet, rect }

// The same pattern, with its cartons numbered in another order.
pub fn renumbered(layer: Layer, seed: u64) -> Layer {
  var rng = random.new(seed), cartons = copy layer.cartons
  rng.shuffle(edit cartons)
  layer_of(cartons, layer.pallet)
}

// Generated cartons lie on a grid of this many millimetres, so that they often touch exactly.
pub const grid = 100

pub type Cell = Int where 0 <= it < 10
pub data Spot { column: Cell, row: Cell, is_turned: Bool }

// A layer with a 300 × 200 carton at each spot that's still free.
pub fn scattered(spots: [Spot]) -> Layer {
  var layer = Layer.empty(pallet)
  for spot in spots {
    (width, depth) = if spot.is_turned { (200, 300) } else { (300, 200) }
    _ = layer.add(rect(spot.column * grid, spot.row * grid, width, depth))
  }

  layer
}

pub type Pile = List<List<Spot>> where 1 <= it.size <= 6

// A plan of scattered layers, whose cartons weigh a prime number of grams so that shares are
// uneven.
pub fn scattered_plan(pile: Pile) -> Plan {
  setup = Setup { carton: Extent { width: 300, depth: 200 }, carton_grams: 7919 }
  Plan.of(setup, pile.map(spots => scattered(spots)))
}

pub data RoughSpot { column: u8, row: u8, is_turned: Bool, x_slip: u8, y_slip: u8 }
pub type RoughPile = List<List<RoughSpot>> where 1 <= it.size <= 6

// Generated cartons that slip by these amounts overlap by strips of 9, 10 and 11 mm, among others.
const slips: List<Int> = [0, 1, 5, 15, 16]

// A plan of 195 × 95 cartons, crowded into one corner and each a little off the grid.
pub fn rough_plan(pile: RoughPile) -> Plan {
  carton = Extent { width: 195, depth: 95 }
  Plan.of(Setup { carton }, pile.map(spots => {
    var layer = Layer.empty(pallet)
    for spot in spots {
      _ = layer.add(Rect {
        x: Int(spot.column % 4) * grid + slips[spot.x_slip % slips.size],
        y: Int(spot.row % 3) * grid + slips[spot.y_slip % slips.size],
        size: if spot.is_turned { carton.turned() } else { carton },
      })
    }

    layer
  }))
}

// A plan with any measurements. Generated numbers lean toward small ones, which would leave room
// for few cartons, so the seed chooses most pallets, and all of the cartons.
pub data Draft { setup: Setup, seed: u64 }

pub fn Draft.plan(self) -> Plan {
  var rng = random.new(@seed)
  deck = if rng.chance(0.25) { @setup.pallet } else { extent_up_to(edit rng, 2500, 2500) }
  divisor = rng.between(1, 6)
  carton = extent_up_to(edit rng, deck.width / divisor, deck.depth / divisor)
  left = rng.between(0, max(deck.width - 3 * carton.width, 0))
  back = rng.between(0, max(deck.depth - 3 * carton.depth, 0))

  var layers = List.filled(rng.between(1, 5), Layer.empty(deck))
  for edit layer in layers {
    if rng.chance(0.1) { continue }
    for _ in 0..rng.between(1, 2) { add_block(edit layer, edit rng, carton, left, back) }
  }

  plan = Plan.of(Setup { ..@setup, pallet: deck, carton }, layers)
  limits = if rng.chance(0.25) { @setup.limits } else { close_limits(plan, edit rng) }
  Plan.of(Setup { ..plan.setup, limits }, layers)
}

// That plan with more layers on top, each of which is one of its own, numbered afresh.
pub fn Draft.repeating_plan(self) -> Plan {
  plan = @plan()
  var rng = random.new(@seed)
  repeats = List.filled_by(rng.between(1, 4), _ => {
    renumbered(plan.layers[rng.below(plan.layers.size)], @seed)
  })

  Plan.of(plan.setup, plan.layers + repeats)
}

// Each limit is missing, or else is within one unit of what the plan comes to, or of the weight of
// one or two cartons.
fn close_limits(plan: Plan, edit rng: random.Rng) -> Limits {
  load = rng.between(1, 2) * plan.setup.carton_grams
  Limits {
    height: if rng.chance(0.5) {
      HeightLimit.of(plan.total_height() + rng.between(-1, 1))
    } else {
      none
    },
    weight: if rng.chance(0.5) {
      GramsLimit.of(plan.total_grams() + rng.between(-1, 1))
    } else {
      none
    },
    load: if rng.chance(0.5) { GramsLimit.of(load + rng.between(-1, 1)) } else { none },
  }
}

fn extent_up_to(edit rng: random.Rng, width: Int, depth: Int) -> Extent {
  Extent { width: rng.between(50, max(width, 50)), depth: rng.between(50, max(depth, 50)) }
}

// Adds those that fit of some rows of touching cartons. They start at (left, back) or half a carton
// from it, and then slip a little.
fn add_block(edit layer: Layer, edit rng: random.Rng, carton: Extent, left: Int, back: Int) {
  size = if rng.chance(0.3) { carton.turned() } else { carton }
  x = left + rng.below(2) * size.width / 2 + slips[rng.below(slips.size)]
  y = back + rng.below(2) * size.depth / 2 + slips[rng.below(slips.size)]
  (columns, rows) = (rng.between(1, 4), rng.between(1, 3))
  for row in 0..rows {
    for column in 0..columns {
      _ = layer.add(Rect {
        x: Offset.of(x + column * size.width) else continue,
        y: Offset.of(y + row * size.depth) else continue,
        size,
      })
    }
  }
}

// The plan with only its largest tower, since few generated plans are one tower by chance.
pub fn largest_tower(plan: Plan) -> Plan {
  stack = stack_up(plan.layers)
  of = model_towers(stack).of
  largest = of.max_by(tower => of.count(other => other == tower))
  var layers = List.filled(plan.layers.size, Layer.empty(plan.setup.pallet))
  for id, carton in stack {
    if of[id] == largest { _ = layers[carton.level].add(carton.rect) }
  }

  Plan.of(plan.setup, layers)
}

// One tower that branches: each layer has many cartons, and most of them repeat the layer below.
pub fn branching_plan(seed: u64) -> Plan {
  var rng = random.new(seed), pile: List<List<Spot>> = [[]]
  for _ in 0..rng.between(3, 5) {
    kept = pile[pile.size - 1].filter(_ => rng.chance(0.7))
    added = List.filled_by(8, _ => {
      Spot { column: rng.below(10), row: rng.below(5), is_turned: rng.chance(0.5) }
    })

    pile.push(if rng.chance(0.5) { kept + added } else { added })
  }

  largest_tower(scattered_plan(copy pile[rng.below(2)..]))
}
