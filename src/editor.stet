// The plan that's being edited, the selection, and what the user can do to them. This module knows
// nothing about the screen.
import ./analysis { Analysis, analyse }
import ./builder
import ./geometry { Axis, Offset, Rect, max_side }
import ./layer { Layer, in_reading_order }
import ./moves { Direction }
import ./patterns
import ./plan { Plan }
import ./transforms
import ./wording

pub type Action =
  | pick_next
  | pick_previous
  | pick_toward(Direction)
  | layer_up
  | layer_down
  | next_step
  | undo
  | redo
  | change(Change)

// The actions that change the plan, and so can be undone.
pub type Change =
  | slide(Direction)
  | push(Direction)
  | turn
  | add_carton
  | remove_carton
  | fill
  | mirror(Axis)
  | half_turn
  | quarter_turn
  | centre
  | add_layer
  | remove_layer
  | copy_to_alternate_layers

pub table Refusal | message: Str {
  no_carton       | "This layer has no cartons."
  blocked         | "That carton can't slide any further."
  no_room_to_turn | "There's no room to turn that carton."
  layer_full      | "There's no room for another carton."
  too_long        | "This pattern is too long to lie across the pallet."
  no_effect       | "That would change nothing."
  nothing_to_undo | "There's nothing to undo."
  nothing_to_redo | "There's nothing to redo."
}

// How far one press slides a carton, in millimetres.
const steps: List<Offset> = [50, 10, 1, 100]

// A plan, and the place in it. `selected` is an index in that layer, and is 0 if it's empty.
pub data Version { plan: Frozen<Plan>, level: Size = 0, selected: Size = 0 }

// One change, as it was first shown. Undo shows `before` again, and redo shows `after`.
data Edit { before: Version, after: Version }

// An Editor is copied at every key, so its plans and its analysis are shared.
pub type Editor {
  pub readonly now: Version,
  pub readonly found: Frozen<Analysis>,
  step_index: Size = 0,
  past: List<Edit> = [],
  undone: List<Edit> = [],
}
  // What's shown is never out of date.
  claim @found.value == analyse(@now.plan.value)

pub fn Editor.new(plan: Plan) -> Editor {
  Editor { now: Version { plan: Frozen.of(plan) }, found: Frozen.of(analyse(plan)) }
}

pub fn Editor.step(self) -> Offset { steps[@step_index] }

// Fails with a Refusal, and then nothing has changed.
pub fn Editor.apply(edit self, action: Action) {
  match action {
    :pick_next => @select(@now.level, (@now.carton_index() + 1) % @now.layer().cartons.size)
    :pick_previous =>
      @select(@now.level, (@now.carton_index() - 1).floor_mod(@now.layer().cartons.size))
    :pick_toward(direction) => @select(@now.level, @now.neighbour(direction))
    :layer_up => if @now.level + 1 < @now.plan.layers.size { @select(@now.level + 1, 0) }
    :layer_down => if @now.level > 0 { @select(@now.level - 1, 0) }
    :next_step => @step_index = (@step_index + 1) % steps.size
    :undo => {
      last = @past.pop() else fail Refusal.nothing_to_undo
      @undone.push(last)
      @show(last.before)
    }
    :redo => {
      next = @undone.pop() else fail Refusal.nothing_to_redo
      @past.push(next)
      @show(next.after)
    }
    :change(change) => {
      next = @now.after(change, @step())
      if next.plan == @now.plan { fail Refusal.no_effect }
      @commit(next)
    }
  }
}

// Swaps in another plan, as one step that can be undone. The selection stays if its carton does.
pub fn Editor.replace_plan(edit self, take plan: Plan) {
  if plan == @now.plan.value { return }
  level = min(@now.level, plan.layers.size - 1)
  selected = if @now.selected < plan.layers[level].cartons.size { @now.selected } else { 0 }
  @commit(Version { plan: Frozen.of(plan), level, selected })
}

// Replaces all the layers with the best stack, if there is one, unless they're fuller and have no
// warning. Returns what to tell the user.
pub fn Editor.build(edit self) -> Text {
  // It leaves the plan alone, or else leaves one with the same settings and no warning.
  claim @now.plan.setup == old @now.plan.setup
  claim if wording.warnings(@now.plan.value, @found.value) returns lines {
    @now.plan == old @now.plan or lines.is_empty()
  }

  // A stack with no warning never gives way to one with fewer cartons.
  spec before = old @now.plan.value
  claim if wording.warnings(before, old @found.value) returns lines and lines.is_empty() {
    @now.plan.layers.sum(layer => layer.cartons.size)
      >= before.layers.sum(layer => layer.cartons.size)
  }

  setup = @now.plan.setup
  if setup.limits.height is none { return "Set a height limit first." }
  fills = patterns.fills(setup.pallet, setup.carton)
  built = builder.best_stack(setup, fills)
  if built is some(plan) {
    (present, fullest) = (@now.plan.carton_count(), plan.carton_count())
    if present > fullest and wording.warnings(@now.plan.value, @found.value).is_empty() {
      return wording.kept_text(present, fullest)
    }

    @commit(Version { plan: Frozen.of(plan) })
  }

  wording.build_text(built, builder.untied_count(setup, fills))
}

fn Editor.select(edit self, level: Size, selected: Size) {
  (@now.level, @now.selected) = (level, selected)
}

fn Editor.commit(edit self, take next: Version) {
  @past.push(Edit { before: @now, after: next })
  @undone.clear()
  @show(next)
}

fn Editor.show(edit self, take version: Version) {
  @found = Frozen.of(analyse(version.plan.value))
  @now = version
}

pub fn Version.layer(self) -> read Layer { @plan.layers[@level] }

pub fn Version.selection(self) -> Size? {
  if @layer().cartons.is_empty() { none } else { @selected }
}

fn Version.carton_index(self) -> Size { @selection() else fail Refusal.no_carton }

// The nearest carton in that direction, preferring those in line. It's the selected one if there is
// none.
fn Version.neighbour(self, direction: Direction) -> Size {
  cartons = @layer().cartons
  (from, axis) = (cartons[@carton_index()], direction.axis)
  ahead = cartons.filter(other => offset(from, other, axis) * direction.sign > 0)
  nearest = ahead.min_by(
    other => (
      not from.overlaps_along(axis.other(), other),
      offset(from, other, axis).abs() + offset(from, other, axis.other()).abs(),
    )
  ) else return @selected
  cartons.find(nearest) else panic("it's one of them")
}

// Twice the distance from one carton's middle to another's.
fn offset(from: Rect, to: Rect, axis: Axis) -> Int {
  to.start(axis) + to.end(axis) - from.start(axis) - from.end(axis)
}

fn Version.after(self, change: Change, step: Offset) -> Version {
  var plan = copy @plan.value, layer = copy @layer(), selected = @selected
  match change {
    :slide(direction) | :push(direction) => {
      distance = if change is :push(_) { max_side } else { step }
      if not moves.slide(edit layer, @carton_index(), direction, distance) { fail Refusal.blocked }
    }
    :turn => if not moves.turn(edit layer, @carton_index()) { fail Refusal.no_room_to_turn }
    :add_carton => {
      near = layer.cartons.get(selected) else Rect { x: 0, y: 0, size: plan.setup.carton }
      if not moves.add_near(edit layer, near.size, near.x, near.y) { fail Refusal.layer_full }
      selected = layer.cartons.size - 1
    }
    :remove_carton => {
      layer.remove(@carton_index())
      selected = max(selected - 1, 0)
    }
    :fill => (layer, selected) = (next_fill(plan, layer), 0)
    :mirror(axis) => layer = transforms.mirrored(layer, axis)
    :half_turn => layer = transforms.half_turned(layer)
    :quarter_turn => layer = transforms.quarter_turned(layer) else fail Refusal.too_long
    :centre => layer = transforms.centred(layer)
    :copy_to_alternate_layers => plan.copy_to_alternate_layers(@level)
    :add_layer => {
      plan.add_layer()
      return Version { plan: Frozen.of(plan), level: @plan.layers.size }
    }
    :remove_layer => {
      plan.remove_layer(@level)
      return Version { plan: Frozen.of(plan), level: max(@level - 1, 0) }
    }
  }

  // allow(slow-guard): it looks at one layer, once for each key.
  plan.set_layer(@level, layer)
  Version { plan: Frozen.of(plan), level: @level, selected }
}

// The fill after the one that the layer has, or else the fullest.
fn next_fill(plan: Plan, layer: Layer) -> Layer {
  fills = patterns.fills(plan.setup.pallet, plan.setup.carton)
  if fills.is_empty() { fail Refusal.layer_full }
  cartons = in_reading_order(layer.cartons)
  at = fills.find_where(fill => fill.cartons == cartons) else return fills[0].layer()
  fills[(at + 1) % fills.size].layer()
}
