// Values that the tests of several modules use.
import random
import ./analysis { Analysis }
import ./geometry { Extent, Offset, Rect, Side }
import ./layer { Layer }
import ./plan { GramsLimit, HeightLimit, Limits, Plan, Setup }
import ./support { Stacked, stack_up }
import ./towers { Towers }

pub const pallet = Extent { width: 1200, depth: 1000 }

pub fn rect(x: Offset, y: Offset, width: Side = 400, depth: Side = 300) -> Rect {
  Rect { x, y, size: Extent { width, depth } }
}

pub fn layer_of(cartons: [Rect]) -> Layer {
  Layer.of(pallet, cartons) else panic("the cartons don't fit")
}

// A plan of 400 × 300 cartons that weigh 8.5 kg each.
pub fn plan_of(layers: [List<Rect>]) -> Plan {
  Plan.of(Setup {}, layers.map(cartons => layer_of(cartons)))
}

// The same pattern, with its cartons numbered in another order.
pub fn renumbered(layer: Layer, seed: u64) -> Layer {
  var rng = random.new(seed), cartons = copy layer.cartons
  rng.shuffle(edit cartons)
  Layer.of(layer.pallet, cartons) else panic("they haven't moved")
}

// Generated cartons lie on a grid of this many millimetres, so that they often touch exactly.
pub const grid = 100

pub type Cell = Int where 0 <= it < 10
pub data Spot { column: Cell, row: Cell, is_turned: Bool }

// A layer with a 300 × 200 carton at each spot that's still free.
pub fn scattered(spots: [Spot]) -> Layer {
  var layer = Layer.empty(pallet)
  for spot in spots {
    (width, depth) = if spot.is_turned { (200, 300) } else { (300, 200) }
    _ = layer.add(rect(spot.column * grid, spot.row * grid, width, depth))
  }

  layer
}

pub type Pile = List<List<Spot>> where 1 <= it.size <= 6

// A plan of scattered layers, whose cartons weigh a prime number of grams so that shares are
// uneven.
pub fn scattered_plan(pile: Pile) -> Plan {
  setup = Setup { carton: Extent { width: 300, depth: 200 }, carton_grams: 7919 }
  Plan.of(setup, pile.map(spots => scattered(spots)))
}

// The squares of the grid that a generated carton covers. Models use these in place of the
// program's geometry.
pub fn squares(carton: Rect) -> List<(Int, Int)> {
  var covered = List<(Int, Int)>()
  for x in carton.x..carton.x + carton.size.width by grid {
    for y in carton.y..carton.y + carton.size.depth by grid { covered.push((x, y)) }
  }

  covered
}

pub data RoughSpot { column: u8, row: u8, is_turned: Bool, x_slip: u8, y_slip: u8 }
pub type RoughPile = List<List<RoughSpot>> where 1 <= it.size <= 6

// Generated cartons that slip by these amounts overlap by strips of 9, 10 and 11 mm, among others.
const slips: List<Int> = [0, 1, 5, 15, 16]

// A plan of 195 × 95 cartons, crowded into one corner and each a little off the grid.
pub fn rough_plan(pile: RoughPile) -> Plan {
  carton = Extent { width: 195, depth: 95 }
  Plan.of(Setup { carton }, pile.map(spots => {
    var layer = Layer.empty(pallet)
    for spot in spots {
      _ = layer.add(Rect {
        x: Int(spot.column % 4) * grid + slips[spot.x_slip % slips.size],
        y: Int(spot.row % 3) * grid + slips[spot.y_slip % slips.size],
        size: if spot.is_turned { carton.turned() } else { carton },
      })
    }

    layer
  }))
}

// A plan with any measurements. Generated numbers lean toward small ones, which would leave room
// for few cartons, so the seed chooses most pallets, and all of the cartons.
pub data Draft { setup: Setup, seed: u64 }

pub fn Draft.plan(self) -> Plan {
  var rng = random.new(@seed)
  deck = if rng.chance(0.25) { @setup.pallet } else { extent_up_to(edit rng, 2500, 2500) }
  divisor = rng.between(1, 6)
  carton = extent_up_to(edit rng, deck.width / divisor, deck.depth / divisor)
  left = rng.between(0, max(deck.width - 3 * carton.width, 0))
  back = rng.between(0, max(deck.depth - 3 * carton.depth, 0))

  var layers = List.filled(rng.between(1, 5), Layer.empty(deck))
  for edit layer in layers {
    if rng.chance(0.1) { continue }
    for _ in 0..rng.between(1, 2) { add_block(edit layer, edit rng, carton, left, back) }
  }

  plan = Plan.of(Setup { ..@setup, pallet: deck, carton }, layers)
  limits = if rng.chance(0.25) { @setup.limits } else { close_limits(plan, edit rng) }
  Plan.of(Setup { ..plan.setup, limits }, layers)
}

// That plan with more layers on top, each of which is one of its own, numbered afresh.
pub fn Draft.repeating_plan(self) -> Plan {
  plan = @plan()
  var rng = random.new(@seed)
  repeats = List.filled_by(rng.between(1, 4), _ => {
    renumbered(plan.layers[rng.below(plan.layers.size)], @seed)
  })

  Plan.of(plan.setup, plan.layers + repeats)
}

// Each limit is missing, or else is within one unit of what the plan comes to, or of the weight of
// one or two cartons.
fn close_limits(plan: Plan, edit rng: random.Rng) -> Limits {
  load = rng.between(1, 2) * plan.setup.carton_grams
  Limits {
    height: if rng.chance(0.5) {
      HeightLimit.of(plan.total_height() + rng.between(-1, 1))
    } else {
      none
    },
    weight: if rng.chance(0.5) {
      GramsLimit.of(plan.total_grams() + rng.between(-1, 1))
    } else {
      none
    },
    load: if rng.chance(0.5) { GramsLimit.of(load + rng.between(-1, 1)) } else { none },
  }
}

fn extent_up_to(edit rng: random.Rng, width: Int, depth: Int) -> Extent {
  Extent { width: rng.between(50, max(width, 50)), depth: rng.between(50, max(depth, 50)) }
}

// Adds those that fit of some rows of touching cartons. They start at (left, back) or half a carton
// from it, and then slip a little.
fn add_block(edit layer: Layer, edit rng: random.Rng, carton: Extent, left: Int, back: Int) {
  size = if rng.chance(0.3) { carton.turned() } else { carton }
  x = left + rng.below(2) * size.width / 2 + slips[rng.below(slips.size)]
  y = back + rng.below(2) * size.depth / 2 + slips[rng.below(slips.size)]
  (columns, rows) = (rng.between(1, 4), rng.between(1, 3))
  for row in 0..rows {
    for column in 0..columns {
      _ = layer.add(Rect {
        x: Offset.of(x + column * size.width) else continue,
        y: Offset.of(y + row * size.depth) else continue,
        size,
      })
    }
  }
}

// The lowest layer that a layer repeats, by comparing their cartons as sets.
pub fn model_original(plan: Plan, level: Size) -> Size? {
  places = Set.of(plan.layers[level].cartons)
  plan.layers[..level].find_where(lower => Set.of(lower.cartons) == places)
}

// The marks that a carton should have, as in ["!", "62%", "#"].
pub fn model_marks(plan: Plan, found: Analysis, id: Size) -> List<Text> {
  var marks = List<Text>()
  if found.findings[id].is_marked {
    marks.extend(["!", "{found.stack[id].supported_percent()}%"])
  }

  if plan.setup.limits.load is some(most) and found.findings[id].carried_grams > most {
    marks.push("#")
  }

  marks
}

// The same where there's less room, as in "!#".
pub fn brief(marks: [Text]) -> Text { marks.filter(mark => not mark.ends_with("%")).join("") }

// Each layer's part of the text sheet, from its heading on.
pub fn text_sections(sheet: Str) -> List<Text> {
  sheet.split_text("\nLayer ").list()[2..].map(part => "Layer {part.trim_end()}")
}

// The same for the HTML sheet, where a layer starts with its picture, or a repeat with its heading.
pub fn html_sections(sheet: Str) -> List<Text> {
  marked = sheet.replace("<figure", "\x00<figure").replace("<h2>", "\x00<h2>")
  marked.split('\x00').list()[1..].map(part => "{part.trim_suffix("</html>\n").trim_end()}")
}

// Reads what a sheet says under a repeat's heading as a packer would, with its original's picture
// at hand, and checks that this gives each carton just its own marks.
pub fn expect_repeat_marks(plan: Plan, found: Analysis, level: Size, said: Str, listed: [Text]) {
  original = model_original(plan, level) else panic("it's no repeat")
  places = plan.layers[original].cartons
  if said.is_empty() {
    expect listed.is_empty() and marks_in(plan, found, original).all(marks => marks.is_empty())
  }

  for_all = said.cut_text("Every carton of layer {level + 1} is marked ").1 else ""
  var read_back = List.filled(places.size, "{for_all.cut('.').0.cut(',').0}")
  for line in listed {
    expect said.contains("Numbers are layer {original + 1}'s.")
    (number, some(rest)) = line.cut_text(" at ") else panic("{line} has no place")
    index = (number.to_int() else panic("{line} has no number")) - 1
    (place, size) = (places[index], places[index].size)
    read_back[index] = rest.strip_prefix("{place.x}, {place.y}, {size.width} × {size.depth}, ")
      else panic("{line} isn't at {place}")
  }

  own = marks_in(plan, found, level)
  for index, place in plan.layers[level].cartons {
    expect read_back[places.find(place) else panic("it's a repeat")] == own[index]
  }

  // It's never the whole list, and names no carton that has no mark.
  expect listed.is_empty() or listed.size < places.size
  expect listed.size <= own.count(marks => not marks.is_empty())
}

fn marks_in(plan: Plan, found: Analysis, level: Size) -> List<Text> {
  ids = List.filled_by(found.stack.size, id => id).filter(id => found.stack[id].level == level)
  ids.map(id => model_marks(plan, found, id).join(" "))
}

// Each carton's true load in grams, by id. Floats are good to far less than a thousandth of a gram
// at the sizes that are tested.
pub fn model_loads(plan: Plan) -> List<F64> {
  var loads = plan.layers.map(layer => List.filled(layer.cartons.size, 0.0))
  for level in reverse 1..plan.layers.size {
    for index, upper in plan.layers[level].cartons {
      grams = loads[level][index] + F64(plan.setup.carton_grams)
      areas = plan.layers[level - 1].cartons.map(lower => upper.shared_area(lower))
      for below, area in areas {
        if area > 0 {
          loads[level - 1][below] += grams * F64(area) / F64(areas.sum())
        }
      }
    }
  }

  loads.flat_map(layer => layer)
}

// The rule for a grip, by counting millimetres. Models use this in place of the program's geometry.
pub fn model_grips(upper: Stacked, lower: Stacked) -> Bool {
  (a, b) = (upper.rect, lower.rect)
  upper.level == lower.level + 1
    and List.filled_by(a.size.width, mm => a.x + mm).count(x => b.x <= x < b.right()) > 10
    and List.filled_by(a.size.depth, mm => a.y + mm).count(y => b.y <= y < b.front()) > 10
}

// Each carton's tower, by spreading from carton to carton.
pub fn model_towers(stack: [Stacked]) -> Towers {
  var of = List<Size?>.filled(stack.size, none), count = 0
  for start in 0..stack.size {
    if of[start] is not none { continue }
    var waiting: List<Int> = [start]
    while waiting.pop() is some(id) {
      of[id] = count
      for other in 0..stack.size {
        if of[other] is none and are_joined(stack[id], stack[other]) { waiting.push(other) }
      }
    }

    count += 1
  }

  Towers { count, of: of.filter_map(tower => tower) }
}

fn are_joined(a: Stacked, b: Stacked) -> Bool { model_grips(a, b) or model_grips(b, a) }

// The first warning that a stack should get about towers, by setting its layers aside one by one.
pub fn model_tower_warning(stack: [Stacked]) -> Text? {
  count = model_towers(stack).count
  if count > 1 { return "{count} unconnected towers" }
  top = try stack.last()
  for level in 1..=top.level {
    rest = stack.filter(carton => carton.level >= level)
    var levels = Map<Size, Set<Size>>()
    for id, tower in model_towers(rest).of {
      levels.get_or_insert(tower, Set()).add(rest[id].level)
    }

    tall = levels.count((_, spanned) => spanned.size >= 2)
    if tall >= 2 { return "{tall} towers from layer {level + 1} up" }
  }

  none
}

// The plan with only its largest tower, since few generated plans are one tower by chance.
pub fn largest_tower(plan: Plan) -> Plan {
  stack = stack_up(plan.layers)
  of = model_towers(stack).of
  largest = of.max_by(tower => of.count(other => other == tower))
  var layers = List.filled(plan.layers.size, Layer.empty(plan.setup.pallet))
  for id, carton in stack {
    if of[id] == largest { _ = layers[carton.level].add(carton.rect) }
  }

  Plan.of(plan.setup, layers)
}

// One tower that branches: each layer has many cartons, and most of them repeat the layer below.
pub fn branching_plan(seed: u64) -> Plan {
  var rng = random.new(seed), pile: List<List<Spot>> = [[]]
  for _ in 0..rng.between(3, 5) {
    kept = pile[pile.size - 1].filter(_ => rng.chance(0.7))
    added = List.filled_by(8, _ => {
      Spot { column: rng.below(10), row: rng.below(5), is_turned: rng.chance(0.5) }
    })

    pile.push(if rng.chance(0.5) { kept + added } else { added })
  }

  largest_tower(scattered_plan(copy pile[rng.below(2)..]))
}

// The warning that a stack should get about tipping, by finding each centre of weight afresh.
pub fn model_tipping_warning(plan: Plan) -> Text? {
  for level, layer in plan.layers {
    above = plan.layers[level + 1..].flat_map(upper => upper.cartons)
    if layer.cartons.is_empty() or above.is_empty() { continue }
    x = above.sum(each => F64(each.x) + F64(each.size.width) / 2.0) / F64(above.size)
    y = above.sum(each => F64(each.y) + F64(each.size.depth) / 2.0) / F64(above.size)
    is_inside = layer.cartons.any(each => F64(each.x) < x)
      and layer.cartons.any(each => x < F64(each.right()))
      and layer.cartons.any(each => F64(each.y) < y)
      and layer.cartons.any(each => y < F64(each.front()))
    if not is_inside { return "Tips over above layer {level + 1}" }
  }

  none
}
