// Reads and writes a plan as JSON.
import io
import json { Json }
import ./geometry { Extent, Offset, Rect, Side }
import ./layer { Layer }
import ./plan { Grams, GramsLimit, Height, HeightLimit, Limits, Percent, Plan, Setup }

// The file has types of its own, so that the program's can change without changing it.
data SavedPlan {
  pallet: Measurements,
  carton: Measurements,
  min_support_percent: Percent,
  height_limit_mm: HeightLimit?,
  weight_limit_grams: GramsLimit?,
  load_limit_grams: GramsLimit?,
  layers: List<List<Placement>>,
} where layers.size >= 1, "a plan needs a layer"

data Measurements { length_mm: Side, width_mm: Side, height_mm: Height, grams: Grams }
data Placement { x: Offset, y: Offset, turned: Bool }

SavedPlan is Json { is_saved = true }

pub type Problem = cartons_collide(level: Size) | changed_elsewhere

pub Problem is Shown {
  fn text(self) -> LogLine {
    match self {
      :cartons_collide(level) => "cartons in layer {level + 1} overlap or leave the pallet"
      :changed_elsewhere => "something else has changed the file"
    }
  }
}

pub fn encode(plan: Plan) -> Text { json.encode(SavedPlan.of(plan)) + "\n" }

pub fn decode(source: [u8]) -> Plan { json.decode_saved<SavedPlan>(source).plan() }

// Every plan is accepted again after it's written, and is the same plan.
pub proof fn opens_as_saved(plan: Plan) {
  claim SavedPlan.of(plan).plan() == plan
  claim decode(encode(plan)) == plan
}

fn SavedPlan.of(plan: Plan) -> SavedPlan {
  claim result.describes(plan)

  setup = plan.setup
  SavedPlan {
    pallet: Measurements.of(setup.pallet, setup.pallet_height, setup.pallet_grams),
    carton: Measurements.of(setup.carton, setup.carton_height, setup.carton_grams),
    min_support_percent: setup.min_support,
    height_limit_mm: setup.limits.height,
    weight_limit_grams: setup.limits.weight,
    load_limit_grams: setup.limits.load,
    layers: plan.layers.map(layer => layer.cartons.map(carton => {
      Placement { x: carton.x, y: carton.y, turned: carton.size != setup.carton }
    })),
  }
}

spec fn SavedPlan.describes(self, plan: Plan) -> Bool {
  @setup() == plan.setup
    and @layers.size == plan.layers.size
    and every level, placements in @layers {
      cartons_at(placements, plan.setup.carton) == plan.layers[level].cartons
    }
}

fn SavedPlan.plan(self) -> Plan {
  claim every plan: Plan {
    if @describes(plan) { succeeds and result == plan }
  }

  setup = @setup()
  var layers = List<Layer>()
  for level, placements in @layers {
    invariant layers.size == level

    cartons = cartons_at(placements, setup.carton)
    layers.push(Layer.of(setup.pallet, cartons) else fail Problem.cartons_collide(level))
  }

  Plan.of(setup, layers)
}

fn SavedPlan.setup(self) -> Setup {
  Setup {
    pallet: @pallet.extent(),
    pallet_height: @pallet.height_mm,
    pallet_grams: @pallet.grams,
    carton: @carton.extent(),
    carton_height: @carton.height_mm,
    carton_grams: @carton.grams,
    min_support: @min_support_percent,
    limits: Limits {
      height: @height_limit_mm,
      weight: @weight_limit_grams,
      load: @load_limit_grams,
    },
  }
}

fn cartons_at(placements: [Placement], carton: Extent) -> List<Rect> {
  placements.map(placed => {
    Rect { x: placed.x, y: placed.y, size: if placed.turned { carton.turned() } else { carton } }
  })
}

fn Measurements.of(extent: Extent, height_mm: Height, grams: Grams) -> Measurements {
  Measurements { length_mm: extent.width, width_mm: extent.depth, height_mm, grams }
}

fn Measurements.extent(self) -> Extent { Extent { width: @length_mm, depth: @width_mm } }

// What this run knows of its file.
pub type PlanFile {
  // The plan that was last read or written. If there's no file yet, it's the empty plan.
  pub readonly plan: Frozen<Plan>,
  // The plan of a save that failed, and so may or may not have reached the disk.
  attempted: Frozen<Plan>? = none,
  // Whether this run has put work of its own in the file.
  has_written: Bool = false,
}

pub fn load(path: Path) -> PlanFile {
  source = io.read(path) catch io.Error { reason: :missing, .. } {
    return PlanFile { plan: Frozen.of(Plan.new(Setup {})) }
  }

  PlanFile { plan: Frozen.of(decode(source)) }
}

pub fn PlanFile.holds(self, plan: Frozen<Plan>) -> Bool { @attempted is none and @plan == plan }

// Refuses to replace anything but the plan that this run last read or wrote.
pub fn PlanFile.save(edit self, path: Path, plan: Frozen<Plan>) {
  // Work that was saved earlier may have gone since, if the file was removed or replaced.
  if @holds(plan) and (not @has_written or is_on_disk(path, plan.value)) { return }
  io.update(path, contents => {
    if contents is some(source) {
      current = Frozen.of(decode(source) catch _ { fail Problem.changed_elsewhere })
      if current != @plan and current != @attempted { fail Problem.changed_elsewhere }
      @plan = current
    }

    @attempted = plan
    encode(plan.value).into_bytes()
  })

  (@plan, @attempted, @has_written) = (plan, none, true)
}

// If the file can't be read, the save that follows will say why.
fn is_on_disk(path: Path, plan: Plan) -> Bool {
  (decode(io.read(path)) == plan) catch _ { false }
}
