import random
import ./geometry { Extent }
import ./plan { Limits }
import ./testing/models { model_loads }
import ./tipping
import ./transforms

fn built(setup: Setup) -> Plan? {
  best_stack(setup, patterns.fills(setup.pallet, setup.carton))
}

// The cartons and the layers.
fn totals(plan: Plan) -> (Int, Int) { (plan.carton_count(), plan.layers.size) }

const euro_pallet = Extent { width: 1200, depth: 800 }

test "each limit can decide the stack" {
  (limits, expected) = each(
    (Limits { height: 1650 }, (60, 6)),
    (Limits { height: 1650, weight: 500_000 }, (51, 6)),
    (Limits { height: 1650, weight: 400_000 }, (43, 5)),
    (Limits { height: 1650, load: 30_000 }, (40, 4)),
  )

  expect built(Setup { limits }).map(plan => totals(plan)) == expected
}

test "the layer that ties goes on top, whichever that leaves at the bottom" {
  counts = [1650, 1400].map(height => {
    plan = built(Setup { pallet: euro_pallet, limits: Limits { height } }) else panic("it ties")
    plan.layers.map(layer => layer.cartons.size)
  })

  expect counts == [[8, 7, 8, 7, 8, 7], [7, 8, 7, 8, 7]]
}

test "a stack has 2 to 50 layers" {
  (height, layers) = each<(Int, Int?)>((149, none), (151, none), (152, 2), (200, 50), (201, 50))
  expect built(Setup { carton_height: 1, limits: Limits { height } })?.layers.size == layers
}

test "nothing is built of cartons that can't tie, or that are larger than the pallet" {
  carton = each(Extent { width: 400, depth: 400 }, Extent { width: 1300, depth: 400 })
  expect built(Setup { pallet: euro_pallet, carton, limits: Limits { height: 1650 } }) is none
}

// Each of `f`'s patterns, as it is and after `m`, `M` or `r`.
fn model_layers(setup: Setup) -> List<Layer> {
  var layers = List<Layer>()
  for fill in patterns.fills(setup.pallet, setup.carton) {
    layer = fill.layer()
    layers.extend([
      layer,
      transforms.mirrored(layer, :x),
      transforms.mirrored(layer, :y),
      transforms.half_turned(layer),
    ])
  }

  layers
}

// The model builds every stack that's low enough, and asks for its warnings.
fn model_best(setup: Setup) -> (Int, Int)? {
  choices = model_layers(setup)
  var best: (Int, Int)? = none
  for count in 2..=50 {
    if setup.pallet_height + count * setup.carton_height > (setup.limits.height else 10_000) {
      break
    }

    for bottom in choices {
      for second in choices {
        plan = Plan.of(setup, List.filled_by(count, level => if level % 2 == 0 {
          bottom
        } else {
          second
        }))

        if plan.carton_count() > (best?.0 else 0)
            and wording.warnings(plan, analyse(plan)).is_empty() {
          best = totals(plan)
        }
      }
    }
  }

  along_path = model_path_stack(setup).map(plan => totals(plan))
  if (along_path?.0 else 0) > (best?.0 else 0) { along_path } else { best }
}

// The tallest stack of the closed path's two patterns, with the second on top, that has no warning.
fn model_path_stack(setup: Setup) -> Plan? {
  pair = closed_path.fills(setup.pallet, setup.carton).map(fill => fill.layer())
  if pair.is_empty() { return none }
  for count in reverse 2..=(setup.limits.height else 10_000) / setup.carton_height {
    plan = Plan.of(setup, List.filled_by(count, level => pair[(count - level) % 2]))
    if wording.warnings(plan, analyse(plan)).is_empty() { return plan }
  }

  none
}

// A few cartons to a layer, and limits that allow a few layers.
fn small_setup(seed: u64) -> Setup {
  var rng = random.new(seed)
  unit = if rng.chance(0.5) { 1 } else { 50 }
  carton = Extent {
    width: rng.between(300 / unit, 500 / unit) * unit,
    depth: rng.between(250 / unit, 400 / unit) * unit,
  }

  pallet = Extent {
    width: rng.between(700 / unit, 1200 / unit) * unit,
    depth: rng.between(700 / unit, 1000 / unit) * unit,
  }

  limits = Limits {
    height: rng.between(600, 1500),
    weight: if rng.chance(0.4) { rng.between(50_000, 250_000) } else { none },
    load: if rng.chance(0.4) { rng.between(8000, 40_000) } else { none },
  }

  Setup { pallet, carton, min_support: rng.between(30, 90), limits }
}

test "the stack is as good as the best of all, and alternates two patterns" (seed: u64) {
  set_time_limit(120s)
  setup = small_setup(seed)
  result = built(setup)
  expect result.map(plan => totals(plan)) == model_best(setup)
  plan = result else return
  expect plan.setup == setup
  expect plan.layers[..2].all(layer => model_layers(setup).has(layer))
    or model_path_stack(setup) == plan
  for level, layer in plan.layers { expect layer == plan.layers[level % 2] }
}

test "a limit that the stack just meets doesn't spoil it, and one gram less is kept to" (
  seed: u64,
) {
  setup = small_setup(seed)
  plan = built(setup) else return
  load =
    analyse(plan).findings.map(finding => finding.carried_grams).max() else panic("it has cartons")
  exact = Limits { height: plan.total_height(), weight: plan.total_grams(), load }
  expect built(Setup { ..setup, limits: exact }).map(again => totals(again)) == totals(plan)

  limits =
    each(Limits { ..exact, load: load - 1 }, Limits { ..exact, weight: plan.total_grams() - 1 })
  lighter = built(Setup { ..setup, limits }) else return
  expect lighter.total_grams() <= (limits.weight else 0)
  expect analyse(lighter).findings.all(finding => finding.carried_grams <= (limits.load else 0))
}

test "a load limit that the true loads are within costs no carton" (seed: u64) {
  setup = small_setup(seed)
  plan = built(setup) else return
  heaviest = model_loads(plan).max_by(grams => grams) else panic("it has cartons")

  // This is the tightest limit that the heaviest load is sure to be judged within.
  load = (heaviest + 0.6).floor().to_int() else panic("it's finite")
  limits = Limits { height: plan.total_height(), weight: plan.total_grams(), load }
  expect built(Setup { ..setup, limits }).map(again => totals(again)) == totals(plan)
}

test "the untied count is of the tallest straight stack that's over no limit" (seed: u64) {
  setup = small_setup(seed)
  fills = patterns.fills(setup.pallet, setup.carton)
  var expected = 0
  for count in 1..=6 {
    plan = Plan.of(setup, List.filled(count, fills[0].layer()))
    is_over = wording.warnings(plan, analyse(plan))
      .any(line => line.contains(" too ") or line.contains("overloaded"))
    if not is_over { expected = plan.carton_count() }
  }

  expect untied_count(setup, fills) == expected
}

test "an untied stack has up to 50 layers, and may be exactly at a limit" {
  (limits, expected) = each(
    (Limits { height: 10_000 }, 500),
    (Limits { height: 149 }, 0),
    (Limits { weight: 24_999 }, 0),
    (Limits { weight: 195_000 }, 20),
    (Limits { weight: 194_999 }, 10),
    (Limits { load: 17_000 }, 30),
    (Limits { load: 16_999 }, 20),
  )

  setup = Setup { carton_height: 10, limits }
  expect untied_count(setup, patterns.fills(setup.pallet, setup.carton)) == expected
}

test "the search is cut short only if the first fill has over 60 cartons" {
  (pallet, count) =
    each((Extent { width: 1500, depth: 600 }, 60), (Extent { width: 1150, depth: 800 }, 61))
  setup = Setup {
    pallet,
    carton: Extent { width: 150, depth: 100 },
    limits: Limits { height: 1650 },
  }

  fills = patterns.fills(setup.pallet, setup.carton)
  expect fills[0].cartons.size == count
  expect (search(setup, fills, work_limit: 0) == search(setup, fills, max_work)) == (count == 60)
}

// Long, thin cartons leave strips that support but don't grip, and pinwheels with wide holes.
test "the search and the analysis agree on any two fills, of any carton" (seed: u64) {
  var rng = random.new(seed)
  carton = Extent { width: rng.between(50, 250), depth: rng.between(50, 120) }
  setup = Setup {
    pallet: Extent { width: rng.between(250, 500), depth: rng.between(250, 500) },
    carton,
    min_support: rng.between(1, 90),
    limits: Limits { load: if rng.chance(0.5) { rng.between(8000, 50_000) } else { none } },
  }

  fills = patterns.fills(setup.pallet, carton)
  (top, under) = (rng.below(fills.size), rng.below(fills.size))
  for axes in mirrorings {
    most = judge(setup, fills[top].cartons, axes, fills[under].cartons, 5).layers else 0
    for layers in 2..=5 {
      plan = Choice { top, under, axes, layers }.plan(setup, fills)
      expect wording.warnings(plan, analyse(plan)).is_empty() == (layers <= most)
    }
  }
}

// The search relies on this. A long, thin carton gives the narrowest fills and the most lopsided.
test "no fill tips over any other" (seed: u64) {
  var rng = random.new(seed)
  pallet = Extent { width: rng.between(100, 700), depth: rng.between(100, 700) }
  carton = Extent { width: rng.between(100, 700), depth: rng.between(50, each(100, 400)) }
  layers = model_layers(Setup { pallet, carton })
  for under in layers {
    for top in layers { expect tipping.find([under, top]) is none }
  }
}

// Cartons that are within 22 mm of twice as long as wide, entered either way round. The limits are
// ones that every closed path meets alike: a carton has at least 75% support on any, and the loads
// are even if the cartons fill their squares.
fn domino_setup(seed: u64) -> Setup {
  var rng = random.new(seed)
  width = rng.between(50, 300)
  extra = if rng.chance(0.5) {
    rng.between(-22, 22)
  } else {
    [-21, -20, 0, 0, 20, 21][rng.below(6)]
  }

  carton = Extent { width: 2 * width + extra, depth: width }
  Setup {
    pallet: Extent { width: rng.between(width, 8 * width), depth: rng.between(width, 8 * width) },
    carton: if rng.chance(0.25) { carton.turned() } else { carton },
    min_support: rng.between(1, 75),
    limits: Limits {
      height: rng.between(600, 2000),
      weight: if rng.chance(0.3) { rng.between(50_000, 800_000) } else { none },
      load: if extra == 0 and rng.chance(0.5) {
        8500 * rng.between(1, 4) - rng.below(2)
      } else {
        none
      },
    },
  }
}

// How many cartons can be tied by hand along a closed path, by counting its squares.
fn model_path_count(setup: Setup) -> Int {
  (pallet, carton, limits) = (setup.pallet, setup.carton, setup.limits)
  (length, width) = (max(carton.width, carton.depth), min(carton.width, carton.depth))
  side = max(width, (length + 1) / 2)
  (columns, rows) = (pallet.width / side, pallet.depth / side)
  if length < 2 * width - 20 or length > 2 * width + 20 or columns < 2 or rows < 2 { return 0 }
  for layers in reverse 2..=50 {
    count = columns * rows / 2 * layers
    amounts: List<(Int, Int?)> = [
      (setup.pallet_height + layers * setup.carton_height, limits.height),
      (setup.pallet_grams + count * setup.carton_grams, limits.weight),
      ((layers - 1) * setup.carton_grams, limits.load),
    ]

    if amounts.all(((amount, limit)) => amount <= (limit else amount)) { return count }
  }

  0
}

test "a closed path is built whenever it holds more than the patterns do, and only then" (
  seed: u64,
) {
  setup = domino_setup(seed)
  fills = patterns.fills(setup.pallet, setup.carton)
  of_patterns = search(setup, fills, max_work).map(choice => choice.plan(setup, fills))
  if model_path_count(setup) > (of_patterns?.carton_count() else 0) {
    expect built(setup)?.carton_count() == model_path_count(setup)
  } else {
    expect built(setup) == of_patterns
  }
}

test "a closed path is as tall as its support and its loads allow" (seed: u64) {
  var rng = random.new(seed)
  even = domino_setup(seed)
  load = 8500 * rng.between(1, 4) + rng.between(-500, 500)
  setup = Setup {
    ..even,
    min_support: rng.between(75, 100),
    limits: Limits { ..even.limits, load },
  }

  expect path_stack(setup) == model_path_stack(setup)
}
