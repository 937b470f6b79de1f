import ./testing/generators { Draft, renumbered }
import ./testing/samples { pair, plan_of, rect }

fn edited(plan: Plan, actions: [Action]) -> Editor {
  var editor = Editor.new(plan)
  for action in actions { editor.apply(action) }
  editor
}

fn one_carton() -> Plan { plan_of([[rect(0, 0)]]) }

test "a carton slides by the chosen step, or is pushed as far as it goes" {
  editor = edited(one_carton(), [
    :change(:slide(:right)),
    :next_step,
    :change(:slide(:right)),
    :change(:push(:front)),
  ])
  expect editor.now.plan.value == plan_of([[rect(60, 700)]])
}

test "a new carton goes beside the selected one, and is selected" {
  editor =
    edited(plan_of([[]]), [:change(:add_carton), :change(:add_carton), :change(:slide(:right))])
  expect editor.now.plan.value == plan_of([[rect(0, 0), rect(50, 300)]])
}

test "the selection goes round the layer, or to a neighbour" {
  plan = plan_of([[rect(0, 0), rect(100, 300), rect(800, 0)]])
  expect edited(plan, [:pick_previous]).now.selected == 2
  expect edited(plan, [:pick_previous, :pick_next]).now.selected == 0
  expect edited(plan, [:pick_toward(:right)]).now.selected == 2
  expect edited(plan, [:pick_toward(:front)]).now.selected == 1
  expect edited(plan, [:pick_toward(:left)]).now.selected == 0
}

test "filling again gives the next pattern, and then starts over" {
  counts = [1, 2, 7, 8].map(times => {
    edited(plan_of([[]]), List.filled(times, Action.change(:fill))).now.plan.carton_count()
  })

  expect counts == [10, 9, 7, 10]
}

test "a fill that a mirror leaves as it was is followed by the next" {
  editor = edited(plan_of([[]]), [:change(:fill), :change(:mirror(:x)), :change(:fill)])
  expect editor.now.plan.carton_count() == 9
}

test "the next fill doesn't depend on how the cartons are numbered" (draft: Draft, choice: u8) {
  setup = draft.plan().setup
  fills = patterns.fills(setup.pallet, setup.carton)
  at = choice % fills.size
  plan = Plan.of(setup, [renumbered(fills[at].layer(), draft.seed)])
  expect next_fill(plan, plan.layers[0]) == fills[(at + 1) % fills.size].layer()
}

test "a mirrored second layer ties the stack, and further layers alternate" {
  editor = edited(plan_of([[]]), [
    :change(:fill),
    :change(:add_layer),
    :change(:mirror(:y)),
    :change(:add_layer),
  ])
  expect editor.now.level == 2 and editor.now.layer() == editor.now.plan.layers[0]
  expect editor.found.tower_count == 1
}

test "a refusal says why" {
  expect edited(one_carton(), [:change(:slide(:left))]) fails Refusal.blocked
  expect edited(plan_of([[]]), [
    each(Action.pick_next, :pick_previous, :change(:turn)),
  ]) fails Refusal.no_carton
  expect edited(plan_of([[]]), [:change(:fill), :change(:add_carton)]) fails Refusal.layer_full
  expect edited(plan_of([[]]), [:change(:fill), :change(:quarter_turn)]) fails Refusal.too_long
  expect edited(plan_of([[]]), [
    :change(:fill),
    :change(:mirror(:x)),
    :undo,
    :undo,
    :undo,
  ]) fails Refusal.nothing_to_undo
  expect edited(one_carton(), [:change(:centre), :change(:centre)]) fails Refusal.no_effect
}

test "undo goes back to the layer that changed, and a new change ends redo" {
  plan = plan_of([[rect(0, 0)], [rect(0, 0)]])
  editor = edited(plan, [:layer_up, :change(:turn), :layer_down, :undo])
  expect editor.now.plan.value == plan and editor.now.level == 1
  expect edited(plan, [
    :change(:turn),
    :undo,
    :change(:centre),
    :redo,
  ]) fails Refusal.nothing_to_redo
}

test "any actions keep the selection valid, and can be undone and redone" (actions: List<Action>) {
  var editor = Editor.new(one_carton())
  for action in actions {
    before = copy editor
    editor.apply(action) catch _ { expect editor == before }
    expect editor.now.selected < max(editor.now.layer().cartons.size, 1)
  }

  last = copy editor.now.plan.value
  changes = editor.past.size
  for _ in 0..changes { editor.apply(:undo) }
  expect editor.now.plan.value == one_carton()
  for _ in 0..changes { editor.apply(:redo) }
  expect editor.now.plan.value == last
}

// The model is a list of what was on the screen before and after each change.
test "undo and redo show what was shown before and after the change" (actions: List<Action>) {
  var editor = Editor.new(plan_of([pair, pair]))
  var changes = List<(Version, Version)>(), done = 0
  for action in actions + [:undo, :undo, :layer_up, :redo, :pick_next, :redo, :undo] {
    before = copy editor.now
    editor.apply(action) catch _ { continue }
    match action {
      :change(_) => {
        changes.truncate(done)
        changes.push((before, editor.now))
        done += 1
      }
      :undo => {
        done -= 1
        expect editor.now == changes[done].0
      }
      :redo => {
        expect editor.now == changes[done].1
        done += 1
      }
      else => {}
    }
  }
}

test "only picking a carton moves the selection while the plan and the layer stay" (
  actions: List<Action>,
) {
  var editor = Editor.new(plan_of([pair, pair]))
  for action in actions {
    before = copy editor.now
    editor.apply(action) catch _ {}
    is_pick = action is :pick_next | :pick_previous | :pick_toward(_)
    if not is_pick and editor.now.plan == before.plan and editor.now.level == before.level {
      expect editor.now.selected == before.selected
    }
  }
}
