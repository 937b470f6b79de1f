// Slow, plain versions of the program's rules. Keep them apart from the code that they check,
// however alike they look, or one slip would change both.
import ../analysis { Analysis, Finding }
import ../geometry { Rect }
import ../plan { Plan }
import ../support { Stacked }
import ../towers { Towers }
import ./generators { grid }

// The squares of the grid that a generated carton covers. Models use these in place of the
// program's geometry.
pub fn squares(carton: Rect) -> List<(Int, Int)> {
  var covered = List<(Int, Int)>()
  for x in carton.x..carton.x + carton.size.width by grid {
    for y in carton.y..carton.y + carton.size.depth by grid { covered.push((x, y)) }
  }

  covered
}

// The lowest layer that a layer repeats, by comparing their cartons as sets.
pub fn model_original(plan: Plan, level: Size) -> Size? {
  places = Set.of(plan.layers[level].cartons)
  plan.layers[..level].find_where(lower => Set.of(lower.cartons) == places)
}

// The ids of one layer's cartons, by looking at every carton of the stack.
pub fn model_ids(found: Analysis, level: Size) -> List<Int> {
  List.filled_by(found.stack.size, id => id).filter(id => found.stack[id].level == level)
}

// The marks that a carton should have, as in ["!", "62%", "#"].
pub fn model_marks(plan: Plan, found: Analysis, id: Size) -> List<Text> {
  var marks = List<Text>()
  if found.findings[id].lacks_support {
    marks.extend(["!", "{found.stack[id].supported_percent()}%"])
  }

  if model_is_overloaded(plan, found.findings[id]) { marks.push("#") }
  marks
}

// The same where there's less room, as in "!#".
pub fn brief(marks: [Text]) -> Text { marks.filter(mark => not mark.ends_with("%")).join("") }

// Each carton's true load in grams, by id. Floats are good to far less than a thousandth of a gram
// at the sizes that are tested.
pub fn model_loads(plan: Plan) -> List<F64> {
  var loads = plan.layers.map(layer => List.filled(layer.cartons.size, 0.0))
  for level in reverse 1..plan.layers.size {
    for index, upper in plan.layers[level].cartons {
      grams = loads[level][index] + F64(plan.setup.carton_grams)
      areas = plan.layers[level - 1].cartons.map(lower => upper.shared_area(lower))
      for below, area in areas {
        if area > 0 {
          loads[level - 1][below] += grams * F64(area) / F64(areas.sum())
        }
      }
    }
  }

  loads.flat_map(layer => layer)
}

// The rule for a grip, by counting millimetres. Models use this in place of the program's geometry.
pub fn model_grips(upper: Stacked, lower: Stacked) -> Bool {
  (a, b) = (upper.rect, lower.rect)
  upper.level == lower.level + 1
    and List.filled_by(a.size.width, mm => a.x + mm).count(x => b.x <= x < b.right()) > 10
    and List.filled_by(a.size.depth, mm => a.y + mm).count(y => b.y <= y < b.front()) > 10
}

// Each carton's tower, by spreading from carton to carton.
pub fn model_towers(stack: [Stacked]) -> Towers {
  var of = List<Size?>.filled(stack.size, none), count = 0
  for start in 0..stack.size {
    if of[start] is not none { continue }
    var waiting: List<Int> = [start]
    while waiting.pop() is some(id) {
      of[id] = count
      for other in 0..stack.size {
        if of[other] is none and are_joined(stack[id], stack[other]) { waiting.push(other) }
      }
    }

    count += 1
  }

  Towers { count, of: of.filter_map(tower => tower) }
}

fn are_joined(a: Stacked, b: Stacked) -> Bool { model_grips(a, b) or model_grips(b, a) }

// The first warning that a stack should get about towers, by setting its layers aside one by one.
pub fn model_tower_warning(stack: [Stacked]) -> Text? {
  count = model_towers(stack).count
  if count > 1 { return "{count} unconnected towers" }
  top = try stack.last()
  for level in 1..=top.level {
    rest = stack.filter(carton => carton.level >= level)
    var levels = Map<Size, Set<Size>>()
    for id, tower in model_towers(rest).of {
      levels.get_or_insert(tower, Set()).add(rest[id].level)
    }

    tall = levels.count((_, spanned) => spanned.size >= 2)
    if tall >= 2 { return "{tall} towers from layer {level + 1} up" }
  }

  none
}

// The warning that a stack should get about tipping, by finding each centre of weight afresh.
pub fn model_tipping_warning(plan: Plan) -> Text? {
  for level, layer in plan.layers {
    above = plan.layers[level + 1..].flat_map(upper => upper.cartons)
    if layer.cartons.is_empty() or above.is_empty() { continue }
    x = above.sum(each => F64(each.x) + F64(each.size.width) / 2.0) / F64(above.size)
    y = above.sum(each => F64(each.y) + F64(each.size.depth) / 2.0) / F64(above.size)
    is_inside = layer.cartons.any(each => F64(each.x) < x)
      and layer.cartons.any(each => x < F64(each.right()))
      and layer.cartons.any(each => F64(each.y) < y)
      and layer.cartons.any(each => y < F64(each.front()))
    if not is_inside { return "Tips over above layer {level + 1}" }
  }

  none
}

// How far an amount is beyond a limit. Returns none if it's within it, or if there's no limit.
pub fn model_excess(limit: Int?, amount: Int) -> Int? {
  if amount > try limit { amount - try limit } else { none }
}

pub fn model_is_overloaded(plan: Plan, finding: Finding) -> Bool {
  model_excess(plan.setup.limits.load, finding.carried_grams) is not none
}
