// The form in which the pallet, the carton, the share of support and the limits are chosen.
import ./geometry { Extent, max_side, min_side }
import ./plan { Limits, Setup, max_grams, max_grams_limit, max_height_limit }
import ./wording { Kilograms }

// Weights are typed in kilograms, and their ranges here are in grams.
pub table Field | title: Str      | unit: Str | low: Int | high: Int {
  pallet_width  | "Pallet length" | "mm"      | min_side | max_side
  pallet_depth  | "Pallet width"  | "mm"      | min_side | max_side
  pallet_height | "Pallet height" | "mm"      | 1        | max_side
  pallet_weight | "Pallet weight" | "kg"      | 1        | max_grams
  carton_width  | "Carton length" | "mm"      | min_side | max_side
  carton_depth  | "Carton width"  | "mm"      | min_side | max_side
  carton_height | "Carton height" | "mm"      | 1        | max_side
  carton_weight | "Carton weight" | "kg"      | 1        | max_grams
  min_support   | "Least support" | "%"       | 1        | 100
  height_limit  | "Height limit"  | "mm"      | 1        | max_height_limit
  weight_limit  | "Weight limit"  | "kg"      | 1        | max_grams_limit
  load_limit    | "Load limit"    | "kg"      | 1        | max_grams_limit
}

pub data Invalid { message: Text }

// Why the last Enter didn't apply the form.
pub type Problem = invalid(message: Text) | wont_fit(Setup)

pub fn Problem.message(self) -> Text {
  match self {
    :invalid(message) => message
    :wont_fit(_) =>
      "The cartons wouldn't fit where they are. Press Enter again to empty the pallet."
  }
}

pub data Form {
  // What's typed in each field, in the order of Field.all.
  entries: List<Text>,
  problem: Problem? = none,
}

pub fn Form.new(setup: Setup) -> Form {
  Form { entries: Field.all.map(field => field.format(field.value_in(setup) else return "")) }
}

pub fn Form.read(self) -> Setup {
  setup = Setup {
    pallet: Extent { width: @number(:pallet_width), depth: @number(:pallet_depth) },
    pallet_height: @number(:pallet_height),
    pallet_grams: @number(:pallet_weight),
    carton: Extent { width: @number(:carton_width), depth: @number(:carton_depth) },
    carton_height: @number(:carton_height),
    carton_grams: @number(:carton_weight),
    min_support: @number(:min_support),
    limits: Limits {
      height: @limit(:height_limit),
      weight: @limit(:weight_limit),
      load: @limit(:load_limit),
    },
  }

  if not setup.carton.fits_on(setup.pallet) and not setup.carton.turned().fits_on(setup.pallet) {
    fail Invalid { message: "That carton is larger than the pallet." }
  }

  setup
}

fn Form.limit(self, field: Field) -> Int? {
  if @entries[Int(field)].is_blank() { none } else { @number(field) }
}

fn Form.number(self, field: Field) -> Int {
  typed = @entries[Int(field)].trim()
  number = if field.is_weight() { Kilograms.read(typed)?.units } else { typed.to_int() }
  if number is some(value) and field.low <= value <= field.high { return value }

  range = "{field.format(field.low)} to {field.format(field.high)} {field.unit}"
  precision = if field.is_weight() { "to the gram" } else { "a whole number" }
  fail Invalid { message: "{field.title} must be {range}, {precision}." }
}

fn Field.is_weight(self) -> Bool {
  self is :pallet_weight | :carton_weight | :weight_limit | :load_limit
}

fn Field.format(self, value: Int) -> Text {
  if @is_weight() { Kilograms.units(value).text().without_trailing_zeros() } else { "{value}" }
}

fn Field.value_in(self, setup: Setup) -> Int? {
  match self {
    :pallet_width => setup.pallet.width
    :pallet_depth => setup.pallet.depth
    :pallet_height => setup.pallet_height
    :pallet_weight => setup.pallet_grams
    :carton_width => setup.carton.width
    :carton_depth => setup.carton.depth
    :carton_height => setup.carton_height
    :carton_weight => setup.carton_grams
    :min_support => setup.min_support
    :height_limit => setup.limits.height
    :weight_limit => setup.limits.weight
    :load_limit => setup.limits.load
  }
}
