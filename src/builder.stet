// Searches for the fullest stack that alternates two fills and has no warning. The search judges a
// pair of fills without stacking them, and the real analysis then checks the one that it chose.
import graph { UnionFind }
import ./analysis { analyse }
import ./closed_path
import ./geometry { Axis, Rect }
import ./layer { Layer }
import ./loads
import ./patterns { Fill }
import ./plan { Plan, Setup, excess }
import ./support { Contact }
import ./tipping { tips_above }
import ./transforms
import ./wording

const max_layers = 50

type LayerCount = Int where 2 <= it <= max_layers

// If the first fill has more cartons than this, the search stops when it has done `max_work`.
// That's counted and not timed, so that the same settings always give the same stack.
const max_cartons_searched_in_full = 60

// A unit of work is about the time that it takes to compare two cartons.
const max_work = 250_000_000
const carton_work = 50
const contact_work = 10

// Mirroring a whole stack changes no warning, so only one fill of each pair needs these.
const mirrorings: List<List<Axis>> = [[], [:y], [:x], [:x, :y]]

// A stack, described from the top down, because more layers underneath change nothing above them.
// `top` and `under` are indexes of fills, and the top one is mirrored along `axes`.
data Choice { top: Size, under: Size, axes: List<Axis>, layers: LayerCount }

// The most layers that a pair of fills can have with no warning, and the work it took to find out.
data Verdict { layers: LayerCount?, work: Int }

// Of the stacks of two fills, the one with the most cartons, and then the fewest layers. A stack
// along a closed path takes its place only if it has more cartons.
pub fn best_stack(setup: Setup, fills: [Fill]) -> Plan? {
  claim if result is some(plan) { plan.setup == setup and 2 <= plan.layers.size <= 50 }

  claim if result is some(plan)
      and analyse(plan) returns found
      and wording.warnings(plan, found) returns lines {
    lines.is_empty()
  }

  searched = search(setup, fills, max_work).map(choice => choice.plan(setup, fills))
  along_path = path_stack(setup)
  is_path_fuller = (along_path?.carton_count() else 0) > (searched?.carton_count() else 0)
  plan = try (if is_path_fuller { along_path } else { searched })
  if not wording.warnings(plan, analyse(plan)).is_empty() { panic("the search missed a warning") }
  plan
}

// What's built never falls apart or topples, and is never refused by the carrier or crushed.
pub proof fn builds_nothing_unsafe(setup: Setup, fills: [Fill]) {
  claim if best_stack(setup, fills) returns some(plan) and analyse(plan) returns found {
    found.tower_count <= 1
      and found.upper_towers is none
      and found.splits.is_empty()
      and (every level: Size { not tips_above(plan.layers, level) })
      and excess(plan.total_height(), setup.limits.height) == 0
      and excess(plan.total_grams(), setup.limits.weight) == 0
      and every finding in found.findings {
        not finding.lacks_support
          and finding.role is not :loose
          and excess(finding.carried_grams, setup.limits.load) == 0
      }
  }
}

// How many cartons whole layers of the first fill hold within the limits, if they're stacked
// straight. Each carton then carries just its own column.
pub fn untied_count(setup: Setup, fills: [Fill]) -> Int {
  count = (fills.first() else return 0).cartons.size
  var layers = layers_allowed(setup, count, count)
  if setup.limits.load is some(grams) { layers = min(layers, grams / setup.carton_grams + 1) }
  layers * count
}

fn Choice.plan(self, setup: Setup, fills: [Fill]) -> Plan {
  claim result.setup == setup and result.layers.size == @layers

  var top = fills[@top].layer()
  for axis in @axes { top = transforms.mirrored(top, axis) }
  pair = [top, fills[@under].layer()]
  Plan.of(setup, List<Layer>.filled_by(@layers, level => pair[(@layers - 1 - level) % 2]))
}

fn search(setup: Setup, fills: [Fill], work_limit: Int) -> Choice? {
  var best: Choice? = none, best_rank = (0, 0), work = 0
  for (top, under) in pairs(fills.size) {
    if work >= work_limit and fills[0].cartons.size > max_cartons_searched_in_full { break }
    (upper, lower) = (fills[top].cartons, fills[under].cartons)
    most = LayerCount.of(layers_allowed(setup, upper.size, lower.size)) else continue
    for axes in mirrorings {
      if rank(upper.size, lower.size, most) <= best_rank { break }
      verdict = judge(setup, upper, axes, lower, most)
      work += verdict.work
      if verdict.layers is some(layers) and rank(upper.size, lower.size, layers) > best_rank {
        best = Choice { top, under, axes, layers }
        best_rank = rank(upper.size, lower.size, layers)
      }
    }
  }

  best
}

// The tallest stack along a closed path that has no warning. It's judged whatever work that takes.
fn path_stack(setup: Setup) -> Plan? {
  claim if result is some(plan) { plan.setup == setup and 2 <= plan.layers.size <= 50 }

  fills = closed_path.fills(setup.pallet, setup.carton)
  [under, top] = fills else return none
  most = try LayerCount.of(layers_allowed(setup, top.cartons.size, under.cartons.size))
  layers = try judge(setup, top.cartons, [], under.cartons, most).layers
  Choice { top: 1, under: 0, axes: [], layers }.plan(setup, fills)
}

// Every ordered pair of indexes. All those among the fuller fills come before any with a later one.
fn pairs(count: Size) -> List<(Size, Size)> {
  var found = List<(Size, Size)>()
  for later in 0..count {
    for earlier in 0..later { found.extend([(later, earlier), (earlier, later)]) }
    found.push((later, later))
  }

  found
}

// A better stack has a higher rank.
fn rank(top_count: Size, under_count: Size, layers: Int) -> (Int, Int) {
  (layers.ceil_div(2) * top_count + layers / 2 * under_count, -layers)
}

// How many alternating layers the height and weight limits allow.
fn layers_allowed(setup: Setup, top_count: Size, under_count: Size) -> Int {
  var layers = max_layers
  if setup.limits.height is some(mm) {
    layers = min(layers, max(mm - setup.pallet_height, 0) / setup.carton_height)
  }

  if setup.limits.weight is some(grams) {
    (cartons, pair) =
      (max(grams - setup.pallet_grams, 0) / setup.carton_grams, top_count + under_count)
    layers = min(layers, cartons / pair * 2 + if cartons % pair >= top_count { 1 } else { 0 })
  }

  layers
}

// Judges the stacks of up to `most` layers that alternate two fills, with the top one mirrored
// along `axes`. This stands in for the analysis, so it has to allow for every kind of warning.
fn judge(setup: Setup, top: [Rect], axes: [Axis], under: [Rect], most: LayerCount) -> Verdict {
  var work = 0
  down = ties_on(setup, top, axes, under, edit work) else return Verdict { layers: none, work }
  layers = sound_layers(setup, down, under, most)
  work += (layers + 1) * contact_work * down.sum(contacts => contacts.size)
  Verdict { layers: LayerCount.of(layers), work }
}

// What each carton of the top layer rests on. Returns none unless each is well supported, and is a
// tie, since nothing above could hold it.
fn ties_on(
  setup: Setup,
  top: [Rect],
  axes: [Axis],
  under: [Rect],
  edit work: Int,
) -> List<List<Contact>>? {
  // Most pairs fail over a whole region, which a few cartons that are far apart will show.
  for index in 0..top.size by top.size.isqrt() + 1 {
    _ = try tie_on(setup, top[index], axes, under, edit work)
  }

  var down = List<List<Contact>>()
  for carton in top { down.push(try tie_on(setup, carton, axes, under, edit work)) }
  down
}

fn tie_on(
  setup: Setup,
  carton: Rect,
  axes: [Axis],
  under: [Rect],
  edit work: Int,
) -> List<Contact>? {
  var rect = carton
  for axis in axes { rect = transforms.reflected(rect, setup.pallet, axis) }

  // A fill is in reading order, so the rows that could reach this carton are together.
  longer_side = max(rect.size.width, rect.size.depth)
  first = under.partition_point(other => other.y + longer_side <= rect.y)
  end = under.partition_point(other => other.y < rect.front())
  contacts = support.contacts(rect, under[first..end], first)
  work += carton_work + end - first + contact_work * contacts.size

  is_tie = contacts.count(contact => contact.is_grip) >= 2
  if is_tie and not lacks_support(setup, rect, contacts) { contacts } else { none }
}

fn lacks_support(setup: Setup, rect: Rect, contacts: [Contact]) -> Bool {
  support.is_too_little(support.contact_area(contacts), rect, setup.min_support)
}

// How many layers, up to `most`, have no warning, if the top one is all ties with these contacts.
// Where two layers are one tower, so is any run of them, which leaves no split and no loose carton.
// Nothing tips, since each fill's centre of weight is inside every other's outline.
fn sound_layers(setup: Setup, down: [List<Contact>], under: [Rect], most: Int) -> Int {
  var sets = UnionFind.new(), towers = down.size + under.size
  var up = List.filled(under.size, List<Contact>())
  for index, contacts in down {
    for contact in contacts {
      if contact.is_grip and sets.union(under.size + index, contact.below) { towers -= 1 }
      up[contact.below].push(Contact { ..contact, below: index })
    }
  }

  if towers > 1 { return 0 }

  // From three layers on, the second fill stands on the first as well.
  for index, rect in under {
    if lacks_support(setup, rect, up[index]) { return layers_borne(setup, down, up, 2) }
  }

  layers_borne(setup, down, up, most)
}

// How many layers, up to `most`, can be put under one another before a carton is overloaded.
fn layers_borne(setup: Setup, down: [List<Contact>], up: [List<Contact>], most: Int) -> Int {
  if setup.limits.load is none { return most }
  var carried = List<loads.Parts>.filled(down.size, 0)
  for layers in 1..most {
    (contacts, count_below) = if layers % 2 == 1 { (down, up.size) } else { (up, down.size) }
    carried = loads.pass_one_layer(contacts, carried, setup.carton_grams, count_below)
    if not carried.all(parts => setup.limits.allows_load(loads.nearest_gram(parts))) {
      return layers
    }
  }

  most
}
