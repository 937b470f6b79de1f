// The results in words, for the screen and both sheets.
import ./analysis { Analysis, Finding, analyse }
import ./geometry { Rect }
import ./plan { Plan, Setup, excess, loaded_count }
import ./splits { Split }
import ./support { Stacked }
import ./tipping { tips_above }
import ./towers { comes_in_two_from }

pub type Kilograms = Decimal(3)

// Exact to the gram, as in "8.5" or "1,020".
pub fn kilograms(grams: Int) -> Text {
  Kilograms.units(grams).text().without_trailing_zeros().with_commas()
}

pub fn totals(plan: Plan) -> List<Text> {
  spec cartons = plan.layers.sum(layer => layer.cartons.size)
  spec layers = loaded_count(plan.layers)
  spec setup = plan.setup
  claim result.size == 3
  claim result[0] == counted(cartons, "carton") + " in " + counted(layers, "layer")
  claim result[1]
    == decimal_with_commas(setup.pallet_height + layers * setup.carton_height)
      + " mm high with pallet"
  claim result[2] == kilograms(plan.total_grams()) + " kg with pallet"

  [
    cartons_in_layers(plan),
    "{plan.total_height().with_commas()} mm high with pallet",
    "{kilograms(plan.total_grams())} kg with pallet",
  ]
}

fn cartons_in_layers(plan: Plan) -> Text {
  layer_count = plan.loaded_layers().size
  "{plan.carton_count().with_noun("carton", "cartons")} in {layer_count.with_noun("layer", "layers")}"
}

// What was built, if anything, and what tying it costs.
pub fn build_text(built: Plan?, untied_count: Int) -> Text {
  (text, count) = match built {
    some(plan) => ("Built {cartons_in_layers(plan)}.", plan.carton_count())
    none => ("Found no tied stack within the limits.", 0)
  }

  if untied_count > count { "{text} Untied, {untied_count.with_commas()} would fit." } else { text }
}

pub fn kept_text(kept_count: Int, found_count: Int) -> Text {
  "Kept your {kept_count.with_commas()} cartons. The fullest stack found has {found_count.with_commas()}."
}

spec fn counted(count: Int, noun: [u8]) -> [u8] {
  decimal_with_commas(count) + " " + if count == 1 { noun } else { noun + "s" }
}

// The pallet, the carton, and each limit that's set.
pub fn measurements(setup: Setup) -> List<Text> {
  (pallet, carton, limits) = (setup.pallet, setup.carton, setup.limits)
  var lines: List<Text> = [
    "Pallet {pallet.width} × {pallet.depth} × {setup.pallet_height} mm, {kilograms(setup.pallet_grams)} kg",
    "Carton {carton.width} × {carton.depth} × {setup.carton_height} mm, {kilograms(setup.carton_grams)} kg",
  ]

  if limits.height is some(mm) { lines.push("Height limit {mm.with_commas()} mm") }
  if limits.weight is some(grams) { lines.push("Weight limit {kilograms(grams)} kg") }
  if limits.load is some(grams) { lines.push("Load limit {kilograms(grams)} kg") }
  lines
}

// A repeat's title names its original, which is the layer that's drawn for it.
pub fn layer_title(plan: Plan, level: Size, original: Size?) -> Text {
  layer = plan.layers[level]
  title = "Layer {level + 1}: {layer.cartons.size.with_noun("carton", "cartons")}"
  if original is some(lower) { "{title}, same as layer {lower + 1}" } else { title }
}

// A carton's marks, with its share of support after any !, as in "! 62% #".
pub fn marks_in_full(carton: Stacked, finding: Finding) -> Text {
  if not finding.lacks_support { return finding.marks() }
  support = "! {carton.supported_percent()}%"
  if finding.is_overloaded { "{support} #" } else { support }
}

// Each sheet says this once.
pub const place_key =
  "A place is the back left corner of a carton, and a size is left to right first."

// This goes just above a list of cartons.
pub const list_key = "Places are in mm from the left and the back:"

pub fn place_text(rect: Rect) -> Text { "{rect.x}, {rect.y}, {size_text(rect)}" }

pub fn size_text(rect: Rect) -> Text { "{rect.size.width} × {rect.size.depth}" }

// A line for each carton of a layer, for a sheet whose picture doesn't give their places and sizes.
pub fn carton_lines(found: Analysis, level: Size) -> List<Text> {
  var lines = List<Text>()
  for (carton, finding) in found.cartons_in(level) {
    var line = "{carton.index + 1} {finding.role.name} at {place_text(carton.rect)}"
    if finding.is_marked() { line.add(", {marks_in_full(carton, finding)}") }
    lines.push(line)
  }

  lines
}

// A short line for each kind of trouble, the worst first. A sound stack has none.
pub fn warnings(plan: Plan, found: Analysis) -> List<Text> {
  claim if found.tower_count > 1 {
    result.size > 0 and result[0] == decimal_with_commas(found.tower_count) + " unconnected towers"
  }

  claim if found.tower_count <= 1 and found.upper_towers is some(upper) {
    result.size > 0
      and result[0]
        == decimal_with_commas(upper.count)
          + " towers from layer "
          + decimal(upper.level + 1)
          + " up"
  }

  // Each limit that's passed has its line next, in this order.
  spec too_high = excess(plan.total_height(), plan.setup.limits.height)
  spec too_heavy = excess(plan.total_grams(), plan.setup.limits.weight)
  spec crushed = found.findings.count(finding => finding.is_overloaded)
  spec first = if found.tower_count > 1 or found.upper_towers is not none { 1 } else { 0 }
  spec second = first + min(too_high, 1)
  spec third = second + min(too_heavy, 1)
  claim if too_high > 0 {
    first < result.size and result[first] == decimal_with_commas(too_high) + " mm too high"
  }

  claim if too_heavy > 0 {
    second < result.size and result[second] == kilograms(plan.excess_grams()) + " kg too heavy"
  }

  claim if crushed > 0 {
    third < result.size and result[third] == decimal_with_commas(crushed) + " overloaded"
  }

  spec fourth = third + min(crushed, 1)
  claim if found.tipping_level is some(level) {
    fourth < result.size and result[fourth] == "Tips over above layer " + decimal(level + 1)
  }

  claim result.is_empty()
    == (found.tower_count <= 1
      and found.upper_towers is none
      and plan.excess_height() == 0
      and plan.excess_grams() == 0
      and found.tipping_level is none
      and found.splits.is_empty()
      and every finding in found.findings {
        not finding.lacks_support and not finding.is_overloaded and finding.role is not :loose
      })

  overloaded = found.findings.count(finding => finding.is_overloaded)
  unsupported = found.findings.count(finding => finding.lacks_support)
  loose = found.findings.count(finding => finding.role is :loose)
  var lines = List<Text>()
  if found.tower_count > 1 {
    lines.push("{found.tower_count.with_commas()} unconnected towers")
  } else if found.upper_towers is some(upper) {
    lines.push("{upper.count.with_commas()} towers from layer {upper.level + 1} up")
  }

  if plan.excess_height() > 0 {
    lines.push("{plan.excess_height().with_commas()} mm too high")
  }

  if plan.excess_grams() > 0 { lines.push("{kilograms(plan.excess_grams())} kg too heavy") }
  if overloaded > 0 { lines.push("{overloaded.with_commas()} overloaded") }
  if found.tipping_level is some(level) { lines.push("Tips over above layer {level + 1}") }
  if unsupported > 0 {
    lines.push("{unsupported.with_commas()} under {plan.setup.min_support}% support")
  }

  if found.splits.size > 0 {
    lines.push(found.splits.size.with_noun("unbridged split", "unbridged splits"))
  }

  if loose > 0 { lines.push("{loose.with_commas()} in loose columns") }
  lines
}

// No stack gets the all-clear if its layers from any one upward part into towers.
pub proof fn warns_of_towers_at_any_height(plan: Plan, level: Size, is_lifted: [Bool]) {
  claim if analyse(plan) returns found and warnings(plan, found) returns lines {
    if comes_in_two_from(found.stack, level, is_lifted) { not lines.is_empty() }
  }
}

// Nor does one that would topple.
pub proof fn warns_of_tipping(plan: Plan, level: Size) {
  claim if analyse(plan) returns found and warnings(plan, found) returns lines {
    if tips_above(plan.layers, level) { not lines.is_empty() }
  }
}

// The warnings, and then where each split is.
pub fn problems(plan: Plan, found: Analysis) -> List<Text> {
  warnings(plan, found) + found.splits.map(split => split_text(split))
}

// What to say in place of warnings when there are none.
pub fn all_clear(found: Analysis) -> Str {
  if found.stack.is_empty() { "The pallet is empty" } else { "Tied into one stack" }
}

fn split_text(split: Split) -> Text {
  (start, end) = (min(split.gap.near, split.gap.far), max(split.gap.near, split.gap.far))
  offset = if start == end { "{start}" } else { "{start} to {end}" }
  edge = if split.axis is :x { "left" } else { "back" }
  depth = if split.level == 0 { "top to bottom" } else { "from layer {split.level + 1} up" }
  "Split {offset} mm from the {edge}, {depth}"
}

// Where a carton is, what it rests on and what it carries. Cartons are numbered from 1 in a layer.
// A brief text counts those that it rests on, if that's shorter than listing them.
pub fn carton_text(found: Analysis, id: Size, is_brief: Bool = false) -> Text {
  (carton, finding) = (found.stack[id], found.findings[id])
  listed = carton.contacts.map(contact => "{found.stack[contact.below].index + 1}").join(", ")
  count = carton.contacts.size.with_noun("carton", "cartons")
  below = if is_brief and count.size < listed.size { count } else { listed }
  base = if carton.level == 0 { "the pallet" } else if below.is_empty() { "nothing" } else { below }

  "Carton {carton.index + 1} is {carton.rect.x} mm from the left and {carton.rect.y} from the back. "
    + "It rests on {base}, is {carton.supported_percent()}% supported, "
    + "and carries {kilograms(finding.carried_grams)} kg."
}
